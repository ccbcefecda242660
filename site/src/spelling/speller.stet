// The soup's manners. It sees only what was written, and never what the writer meant. So it mends
// a word only if the likely slips all point to the same one of its dictionary's suggestions.
import ./alphabet { Letter, Word, is_vowel, letter_at, letter_count, rank }
import ./dictionary { Dictionary }
import ./mend { Fix, Mend }

pub type Verdict = right | unsure | wrong(Fix)

// The word isn't known, a likely slip explains it, and no likely slip points to a different word.
pub spec fn is_sure_of(fix: Fix, dictionary: Dictionary) -> Bool {
  not dictionary.knows(fix.written)
    and explains(fix.mend, fix.written, dictionary)
    and every other: Mend {
      if explains(other, fix.written, dictionary) { other.applied_to(fix.written) == fix.mended() }
    }
}

pub fn judge(written: Word, dictionary: Dictionary) -> Verdict {
  // A word that it knows is never touched.
  claim (result is :right) == dictionary.knows(written)

  // A fix makes a word that the dictionary suggests, and no likely slip points to a different one.
  claim if result is :wrong(fix) { fix.written == written and is_sure_of(fix, dictionary) }

  // It's only unsure if no likely slip explains the word, or if two of them disagree.
  claim if result is :unsure {
    every one: Mend {
      if explains(one, written, dictionary) {
        any other: Mend {
          explains(other, written, dictionary)
            and other.applied_to(written) != one.applied_to(written)
        }
      }
    }
  }

  if dictionary.knows(written) { return :right }
  found = explanations(written, dictionary)
  first = found.first() else return :unsure
  meant = first.applied_to(written)
  if found.any(other => other.applied_to(written) != meant) { return :unsure }
  :wrong(Fix { written, mend: first })
}

// They come from right to left, so that it's the last L of UNTILL that gets plucked.
fn explanations(written: Word, dictionary: Dictionary) -> List<Mend> {
  claim every mend: Mend { result.has(mend) == explains(mend, written, dictionary) }

  var found = List<Mend>()
  for at in reverse 0..=written.size {
    invariant every mend: Mend {
      found.has(mend) == (mend.at() > at and explains(mend, written, dictionary))
    }

    found.append(mends_at(at).filter(mend => explains(mend, written, dictionary)))
  }

  found
}

fn mends_at(at: Size) -> List<Mend> {
  claim every mend: Mend { result.has(mend) == (mend.at() == at) }

  var mends: List<Mend> = [:pluck(at), :swap(at)]
  for place in 0..letter_count {
    invariant every mend: Mend {
      mends.has(mend)
        == (mend.at() == at and (if mend.missing() is some(letter) { rank(letter) < place }))
    }

    mends.push(:insert(at, letter_at(place)))
    mends.push(:exchange(at, letter_at(place)))
  }

  mends
}

fn explains(mend: Mend, written: Word, dictionary: Dictionary) -> Bool {
  mend.fits(written) and is_likely(mend, written) and dictionary.suggests(mend.applied_to(written))
}

// A short word that the soup doesn't know may well be a real one, and so may a word that differs
// from a known one at either end. So the odder a slip is, the longer the word has to be.
fn is_likely(mend: Mend, word: [Letter]) -> Bool {
  require mend.fits(word)

  match mend {
    :pluck(at) => at > 0 and is_likely_spare(word, at)
    :insert(at, letter) => at > 0 and is_likely_missing(word, at, letter)
    :exchange(at, letter) => is_vowel(letter) and is_mumbled_vowel(word, at)
    :swap(at) => at > 0
  }
}

fn is_likely_spare(word: [Letter], at: Size) -> Bool {
  (before, letter) = (word[at - 1], word[at])
  if letter == before { return word.size >= 4 }
  if letter == 'e' or (before, letter) is ('c', 'k') { return word.size >= 6 }
  word.size >= 8 and at < word.size - 2
}

// The vowels that people mix up are those in the middle of a long word, which have no stress.
fn is_mumbled_vowel(word: [Letter], at: Size) -> Bool {
  word.size >= 7 and at < word.size - 1 and is_vowel(word[at]) and word[..at].any(is_vowel)
}

fn is_likely_missing(word: [Letter], at: Size, letter: Letter) -> Bool {
  before = word[at - 1]
  if letter == before { return word.size >= 4 or (word.size == 3 and letter == 'l') }
  if letter == 'h' and before is 'w' | 'c' | 'g' | 'r' { return word.size >= 4 }
  if letter == 'e' { return word.size >= 5 }
  word.size >= 7 and at < word.size
}
