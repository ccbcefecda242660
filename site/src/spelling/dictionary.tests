import ./speller

// These look like a word and its ending, but aren't English, so the soup may take them for slips.
const false_endings: Str = embed "samples/false_endings.txt"

test "it knows regular endings, and not their usual misspellings" {
  dictionary = Dictionary.english()
  right = """
    ponies donkeys churches hoped hopped hoping hopping hurried hurrying dying agreeing visited
    rowed happily shyly terribly palely basically bigger funniest until
    """
  wrong = "ponys donkies churchs hopeing stoped hurryed visitted happyly basicly biger untill"
  for word in right.words() { expect dictionary.knows(word_of(word)) }
  for word in wrong.words() { expect not dictionary.knows(word_of(word)) }
}

test "it makes up no words by adding endings" {
  english = Dictionary.english()
  made_up = ["dullly", "stomaches", "usualest", "awfuler", "mainer"]
  expect made_up.filter(word => english.knows(word_of(word))) == []
  expect speller.judge(word_of("manier"), english) == :unsure
}

test "no word that it knows has a shape that English forbids" {
  english = Dictionary.english()
  all = english.words.map(word => word) + english.lookalikes.map(word => word)
  known = all.map(word => alphabet.text_of(word))
  expect known.filter(word => word.bytes.any(byte => word.contains("{Char(byte)}".repeat(3)))) == []

  // These take "more" and "most".
  long_endings = ["ual", "nal", "tal", "gal", "mal", "ic", "ful", "ous", "ent", "ive", "est", "que"]
  for adjective in "{adjectives} {lookalike_adjectives}".words() {
    if long_endings.any(end => adjective.ends_with(end)) {
      expect not english.knows(word_of(ending(adjective, "est")))
    }
  }
}

// English makes verbs of its nouns and adjectives, as in "striped" and "freeing", and nouns of its
// verbs, as in "sticker". So this tries the endings that a word's own list doesn't give it.
test "no word with an ending is taken for a slip, unless there's no such word" {
  set_time_limit(120s)
  var formed = List<Text>()
  for word in nouns.words().list() + adjectives.words().list() {
    formed.extend([with_s(word), with_ing(word), ending(word, "ed")])
  }

  for noun in nouns.words() { formed.extend(["{noun}less", "{noun}ful"]) }
  for verb in verbs.words().list() + irregular_verbs.words().list() {
    formed.extend([ending(verb, "er"), ending(verb, "ers"), "{verb}less", "{verb}ful"])
  }

  for adjective in adjectives.words() {
    formed.extend([ending(adjective, "er"), ending(adjective, "est"), "{adjective}ness"])
  }

  // The rest could be any part of speech.
  for list in [others, lookalike_nouns, lookalike_verbs, lookalike_adjectives, lookalike_others] {
    for word in list.words() {
      formed.extend([with_s(word), with_ing(word)])
      formed.extend(["ed", "er", "est"].map(suffix => ending(word, suffix)))
    }
  }

  english = Dictionary.english()
  mistaken = formed.filter(word => speller.judge(word_of(word), english) is :wrong(_))
  not_english = false_endings.words().list()
  expect mistaken.filter(word => not not_english.has(word)) == []
  expect not_english.filter(word => not mistaken.has(word)) == []
}
