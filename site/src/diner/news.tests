import ../spelling/dictionary { Dictionary }

// Otherwise the soup might "correct" a word that he had spelled rightly.
test "every word of his news is in the soup's dictionary, and every gap has a topic" {
  (news, english) = (News.new(), Dictionary.english())
  var strangers = List<Text>()
  for word in news.topics.values().flat_map(phrases => phrases).join(" ").words() {
    letters = alphabet.word_of(word)
    is_known = if word.has('{') {
      news.topics.has(alphabet.text_of(letters))
    } else {
      english.suggests(letters)
    }

    if not is_known { strangers.push(word) }
  }

  expect strangers == []
}

test "a sentence has a capital, an end and no gaps" (seed: u32) {
  var rng = random.new(seed)
  sentence = News.new().drafts(1, edit rng)[0]
  expect sentence[0] is 'A'..='Z' and sentence[sentence.size - 1] is '.' | '?'
  expect not sentence.has('{') and not sentence.has('}')
}
