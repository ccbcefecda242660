test "it knows regular endings, and not their usual misspellings" {
  dictionary = Dictionary.english()
  right = """
    ponies donkeys churches hoped hopped hoping hopping hurried hurrying dying agreeing visited
    rowed happily shyly terribly palely basically bigger funniest until
    """
  wrong = "ponys donkies churchs hopeing stoped hurryed visitted happyly basicly biger untill"
  for word in right.words() { expect dictionary.knows(word_of(word)) }
  for word in wrong.words() { expect not dictionary.knows(word_of(word)) }
}
