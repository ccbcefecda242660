// The 26 shapes of pasta, and the words that can be spelled with them.

pub const letter_count = 26

pub type Letter = u8 where 'a' <= it <= 'z'
pub type Word = List<Letter>

// A letter's place in the alphabet, where A is 0.
pub type Rank = Int where 0 <= it < letter_count

pub fn rank(letter: Letter) -> Rank { Int(letter - 'a') }

pub fn letter_at(place: Rank) -> Letter { 'a' + u8(place) }

pub fn is_vowel(letter: Letter) -> Bool { letter is 'a' | 'e' | 'i' | 'o' | 'u' }

pub fn capital(letter: Letter) -> Text { "{Char(letter)}".upper_ascii() }

// There's no pasta for digits, accents or punctuation, so those are left out.
pub fn word_of(text: Str) -> Word { text.lower_ascii().bytes.filter_map(byte => Letter.of(byte)) }

pub fn text_of(word: [Letter]) -> Text {
  var text = ""
  for letter in word { text.push(letter) }
  text
}

pub fn capitalized(text: Str) -> Text {
  first = text.first_bytes(1)
  first.upper_ascii() + text[first.size..]
}

expect text_of(word_of("Don't, Zoë!")) == "dontzo"
expect ["untill", "", "élan"].map(text => capitalized(text)) == ["Untill", "", "élan"]
