// The 26 shapes of pasta, and the words that can be spelled with them.

pub const letter_count = 26

const punctuation = `.,;:!?()"'“”‘’…`

pub type Letter = u8 where 'a' <= it <= 'z'
pub type Word = List<Letter>

// A letter's place in the alphabet, where A is 0.
pub type Rank = Int where 0 <= it < letter_count

pub fn rank(letter: Letter) -> Rank { Int(letter - 'a') }

pub fn letter_at(place: Rank) -> Letter { 'a' + u8(place) }

pub fn is_vowel(letter: Letter) -> Bool { letter is 'a' | 'e' | 'i' | 'o' | 'u' }

pub fn capital(letter: Letter) -> Text { "{Char(letter)}".upper_ascii() }

// There's no pasta for digits, accents or punctuation, so those are left out.
pub fn word_of(text: Str) -> Word { text.lower_ascii().bytes.filter_map(byte => Letter.of(byte)) }

// The word in a piece of text, if that's just a word with perhaps some punctuation around it. The
// soup can't be sure of anything else, such as "we'll", "café" or "2nd".
pub fn plain_word(text: Str) -> Word? {
  word = word_of(text)
  if word.is_empty() { return none }
  (before, after) = text.lower_ascii().cut_text(text_of(word))
  for mark in "{before}{try after}".chars {
    if not punctuation.contains("{mark}") { return none }
  }

  word
}

// Where a plain word starts in its text, after any brackets or quotes.
pub fn first_letter_at(text: Str) -> Size {
  text.lower_ascii().bytes.find_where(byte => Letter.of(byte) is not none)
    else panic("a plain word has a letter")
}

pub fn text_of(word: [Letter]) -> Text {
  var text = ""
  for letter in word { text.push(letter) }
  text
}

pub fn capitalized(text: Str) -> Text {
  first = text.first_bytes(1)
  first.upper_ascii() + text[first.size..]
}

expect text_of(word_of("Don't, Zoë!")) == "dontzo"
expect plain_word("“Untill!”") == word_of("untill")
expect ["untill", "(Untill)", "(“UNTILL"].map(text => first_letter_at(text)) == [0, 1, 4]
expect ["we'll", "café", "2nd", "...", ""].all(text => plain_word(text) is none)
expect ["untill", "", "élan"].map(text => capitalized(text)) == ["Untill", "", "élan"]

test "a plain word has all of its text's letters" (text: Text) {
  if plain_word(text) is some(word) { expect text.lower_ascii().contains(text_of(word)) }
}
