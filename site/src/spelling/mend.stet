// The four things that the soup can do to a word.
import ./alphabet { Letter, Word }

pub type Mend =
  | pluck(at: Size)
  | insert(at: Size, letter: Letter)
  | exchange(at: Size, letter: Letter)
  | swap(at: Size)  // The letter at `at` changes places with the next.

pub fn Mend.at(self) -> Size {
  match self {
    :pluck(at) | :insert(at, _) | :exchange(at, _) | :swap(at) => at
  }
}

// The letter that has to be found for the word.
pub fn Mend.missing(self) -> Letter? {
  match self {
    :insert(_, letter) | :exchange(_, letter) => letter
    else => none
  }
}

pub fn Mend.fits(self, word: [Letter]) -> Bool {
  match self {
    :pluck(at) | :exchange(at, _) => at < word.size
    :insert(at, _) => at <= word.size
    :swap(at) => at + 1 < word.size
  }
}

pub fn Mend.applied_to(self, written: Word) -> Word {
  require @fits(written)

  // It makes one change, and every other letter keeps its order.
  claim match self {
    :pluck(at) => result == written[..at] + written[at + 1..]
    :insert(at, letter) => result == written[..at] + [letter] + written[at..]
    :exchange(at, letter) => result == written[..at] + [letter] + written[at + 1..]
    :swap(at) => result == written[..at] + [written[at + 1], written[at]] + written[at + 2..]
  }

  var word = written
  match self {
    :pluck(at) => _ = word.remove(at)
    :insert(at, letter) => word.insert(at, letter)
    :exchange(at, letter) => word[at] = letter
    :swap(at) => word.swap(at, at + 1)
  }

  word
}

// A word as it was written, and what to do about it.
pub data Fix { written: Word, mend: Mend } where mend.fits(written)

// The letter that the word gives up.
pub fn Fix.spare(self) -> Letter? {
  match @mend {
    :pluck(at) | :exchange(at, _) => @written[at]
    else => none
  }
}

pub fn Fix.missing(self) -> Letter? { @mend.missing() }

pub fn Fix.mended(self) -> Word {
  // Apart from the spare letter and the missing one, it's made of the very same pasta.
  claim every letter: Letter {
    result.count(other => other == letter) + one_if(@spare() == letter)
      == @written.count(other => other == letter) + one_if(@missing() == letter)
  }

  @mend.applied_to(@written)
}

pub spec fn one_if(condition: Bool) -> Int {
  if condition { 1 } else { 0 }
}
