// The bad habits that a diner can have, and what each does to a word.
import ../spelling/alphabet { Letter, Word, capital, is_vowel }
import ../spelling/mend { Mend }

pub type Habit =
  | doubles(Letter)
  | halves(Letter)
  | adds_e
  | drops_e
  | drops_h
  | swaps_ie
  | swaps_le
  | mumbles(meant: Letter, written: Letter)

// How likely a diner is to pick up each habit, compared with the others.
pub const odds: List<(Habit, F64)> = [
  (:doubles('l'), 10), (:doubles('t'), 4), (:doubles('r'), 4), (:doubles('n'), 4),
  (:doubles('s'), 3),
  (:doubles('d'), 2), (:doubles('m'), 1), (:doubles('p'), 1), (:adds_e, 3),
  (:drops_e, 16), (:drops_h, 2), (:halves('l'), 3), (:halves('t'), 2), (:halves('r'), 1),
  (:halves('p'), 1), (:halves('s'), 1),
  (:swaps_ie, 12), (:swaps_le, 2), (:mumbles('a', 'e'), 1), (:mumbles('i', 'a'), 1),
  (:mumbles('e', 'i'), 1),
]

// What a habit does to the land: it raises it, digs it away, or only stirs things about.
pub type Effect = raises | digs | stirs

pub fn Habit.effect(self) -> Effect {
  match (@spare(), @missing()) {
    (some(_), none) => :raises
    (none, some(_)) => :digs
    else => :stirs
  }
}

// The letter that he puts in.
pub fn Habit.spare(self) -> Letter? {
  match self {
    :doubles(letter) | :mumbles(_, letter) => letter
    :adds_e => 'e'
    else => none
  }
}

// The letter that he leaves out.
pub fn Habit.missing(self) -> Letter? {
  match self {
    :halves(letter) | :mumbles(letter, _) => letter
    :drops_e => 'e'
    :drops_h => 'h'
    else => none
  }
}

pub fn Habit.description(self) -> Text {
  match self {
    :doubles(letter) => "doubling his {capital(letter)}s"
    :halves(letter) => "making one {capital(letter)} do for two"
    :adds_e => "ending words in E"
    :drops_e => "leaving out Es"
    :drops_h => "dropping his Hs"
    :swaps_ie => "muddling I and E"
    :swaps_le => "writing EL for LE"
    :mumbles(meant, written) => "writing {capital(written)} for {capital(meant)}"
  }
}

// The word as he'd write it, or none if this habit finds nothing in it to get wrong.
pub fn Habit.misspell(self, word: Word) -> Word? {
  if word.size < 4 { return none }
  for at in reverse 1..word.size {
    if @slip_at(word, at) is some(slip) { return slip.applied_to(word) }
  }

  none
}

// A slip is the same kind of change as a mend, made to a word that didn't need it.
fn Habit.slip_at(self, word: Word, at: Size) -> Mend? {
  (before, here, after) = (word[at - 1], word[at], word.get(at + 1))
  is_unstressed = word.size >= 6 and not is_vowel(before) and word[..at].any(is_vowel)
  ends_syllable = after is none or after is some('a' | 'e' | 'i' | 'o' | 'u' | 'y')
  match self {
    :doubles(letter) if here == letter and is_vowel(before) and ends_syllable => :insert(at, here)
    :halves(letter) if here == letter and before == letter => :pluck(at)
    :adds_e if word.size >= 5 and after is none and here is 'd' | 'k' | 'm' | 'n' | 'p' | 't' =>
      :insert(at + 1, 'e')
    :drops_e if here == 'e' and is_unstressed => :pluck(at)
    :drops_h if here == 'h' and before is 'w' | 'c' | 'g' | 'r' => :pluck(at)
    :swaps_ie if at > 1 and (before, here) is ('i', 'e') | ('e', 'i') => :swap(at - 1)
    :swaps_le if at > 2 and (before, here) is ('l', 'e') and not is_vowel(word[at - 2]) =>
      :swap(at - 1)
    :mumbles(meant, written) if here == meant and is_unstressed and after is not none =>
      :exchange(at, written)
    else => none
  }
}
