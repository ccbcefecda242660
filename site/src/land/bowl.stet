// Every letter in the soup is either in a pile on the bottom of the bowl, or adrift. Words are
// spelled with those that are adrift. Once the soup is served, only `correct` can move a letter, so
// the rules here hold whatever the other modules do.
import ../spelling/alphabet { Letter, letter_count, rank }
import ../spelling/mend { Fix }
import ./grid { Plot, plot_count }

// There are this many of each letter.
pub const supply = 20_000

// A pile that's taller than this stands out of the soup.
pub const sea_level = 24

pub type Writer = diner | guest

// A word that was mended, where its spare letter went, and where its missing one came from.
pub data Correction {
  fix: Fix,
  writer: Writer,
  second: Int,
  stranded_at: Plot?,
  quarried_at: Plot?,
}
  where (stranded_at is none) == (fix.spare() is none)
    and (quarried_at is none) == (fix.missing() is none)

spec fn Correction.strands(self, letter: Letter, plot: Plot) -> Bool {
  @stranded_at == plot and @fix.spare() == letter
}

spec fn Correction.quarries(self, letter: Letter, plot: Plot) -> Bool {
  @quarried_at == plot and @fix.missing() == letter
}

// A pile runs from the bottom up.
pub type Pile = List<Letter>

// `served` has the piles as they were when the soup came to the table.
pub type Bowl {
  pub readonly piles: List<Pile>,
  pub readonly adrift: List<Int>,
  pub readonly served: List<Pile>,
  pub readonly corrections: List<Correction>,
} where piles.size == plot_count and served.size == plot_count and adrift.size == letter_count
  // No letter is ever made, lost or turned into another. The number is README.md's.
  claim every letter: Letter {
    @adrift[rank(letter)] >= 0
      and @adrift[rank(letter)] + @piles.sum(pile => copies(letter, pile)) == 20_000
  }
  // Every hill and bay is accounted for, letter by letter, by the corrections on record.
  claim every plot: Plot {
    every letter: Letter {
      copies(letter, @piles[plot])
        == copies(letter, @served[plot])
          + @corrections.count(correction => correction.strands(letter, plot))
          - @corrections.count(correction => correction.quarries(letter, plot))
    }
  }
  // So is its height.
  claim every plot: Plot {
    @piles[plot].size
      == @served[plot].size
        + @corrections.count(correction => correction.stranded_at == plot)
        - @corrections.count(correction => correction.quarried_at == plot)
  }
  // The past is never rewritten to make the accounts add up.
  claim every method {
    @served == old @served and (old @corrections).is_prefix_of(@corrections)
  }

fn copies(letter: Letter, pile: [Letter]) -> Int { pile.count(other => other == letter) }

// Returns none if the piles would take more of some letter than there is.
pub fn Bowl.serve(piles: List<Pile>) -> Bowl? {
  require piles.size == plot_count

  adrift = List.filled_by(
    letter_count,
    place => supply - piles.sum(pile => copies(alphabet.letter_at(place), pile)),
  )
  if adrift.any(count => count < 0) { return none }
  Bowl { piles, adrift, served: piles, corrections: [] }
}

// How far a pile stands above the soup, in letters. It's dry land from 1 up.
pub fn Bowl.height(self, plot: Plot) -> Int { @piles[plot].size - sea_level }

pub fn Bowl.is_dry(self, plot: Plot) -> Bool {
  claim result == (@piles[plot].size > sea_level)

  @height(plot) > 0
}

// How many letters the corrections have added to a pile, less those that they've taken.
pub fn Bowl.rise(self, plot: Plot) -> Int { @piles[plot].size - @served[plot].size }

// Moves a correction's letters and records it. If one of them isn't there to be moved, this does
// nothing and returns false.
pub fn Bowl.correct(edit self, correction: Correction) -> Bool {
  claim result == (old self).has_letters_for(correction)
  claim if result {
    @corrections == old @corrections + [correction]
  } else {
    identical(self, old self)
  }

  claim @served == old @served

  if not @has_letters_for(correction) { return false }

  if correction.quarried_at is some(plot) and correction.fix.missing() is some(letter) {
    topmost = @piles[plot].find_last_where(other => other == letter) else panic("it was just seen")
    _ = @piles[plot].remove(topmost)
    @adrift[rank(letter)] += 1
  }

  if correction.stranded_at is some(plot) and correction.fix.spare() is some(letter) {
    @adrift[rank(letter)] -= 1
    @piles[plot].push(letter)
  }

  @corrections.push(correction)
  true
}

fn Bowl.has_letters_for(self, correction: Correction) -> Bool {
  if correction.fix.spare() is some(letter) and @adrift[rank(letter)] == 0 { return false }
  (some(plot), some(letter)) = (correction.quarried_at, correction.fix.missing()) else return true
  @piles[plot].has(letter)
}
