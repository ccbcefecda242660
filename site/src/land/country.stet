// The soup at work: it reads a word, and finds places in the bowl for the letters that must move.
import random { Rng }
import shading { Vec2 }
import ../spelling/alphabet { Word, rank }
import ../spelling/dictionary { Dictionary }
import ../spelling/mend { Fix }
import ../spelling/speller { is_sure_of }
import ./bowl { Bowl, Correction, Writer }
import ./chronicle { Chronicle }
import ./grid { Plot }
import ./ranges { Ranges }
import ./serving { Layout }
import ./shore

// A word is `short` if the soup is sure of it, but can't move the letters that would mend it.
pub type Outcome = right | unsure | short | corrected(Correction)

pub type Country {
  pub readonly bowl: Bowl,
  pub readonly whirlpool: Vec2,
  pub readonly chronicle: Chronicle = Chronicle.new(),
  dictionary: Dictionary,
  ranges: Ranges,
  rng: Rng,
}
  // The chronicle has noted just what's on the bowl's record.
  claim @chronicle.noted == @bowl.corrections
  // The soup was sure of every correction on record.
  claim every correction in @bowl.corrections { is_sure_of(correction.fix, @dictionary) }
  // Whatever counts as a likely slip, no known word is changed, and none is mended into a
  // lookalike.
  claim every correction in @bowl.corrections {
    not @dictionary.knows(correction.fix.written) and @dictionary.suggests(correction.fix.mended())
  }

pub fn Country.new(take rng: Rng) -> Country {
  layout = Layout.new(edit rng)
  served = layout.serve(edit rng)
  Country {
    bowl: served,
    whirlpool: layout.whirlpool,
    dictionary: Dictionary.english(),
    ranges: Ranges.new(layout.reserved()),
    rng,
  }
}

// The whirlpool widens with each swap, both in the picture and to the touch.
pub fn Country.whirlpool_radius(self) -> F32 {
  swaps = F32(@chronicle.swaps)
  4 + 6 * swaps / (swaps + 200)
}

// Whether a word could float here, clear of the land, the whirlpool's throat and the bowl's side.
pub fn Country.is_open_water(self, place: Vec2) -> Bool {
  place.length() < grid.radius - 2
    and (place - @whirlpool).length() > 5.5
    and not @bowl.is_dry(grid.plot_at(place))
}

// A missing letter has to be on a shore, and a spare one has to be adrift.
spec fn can_move_letters(fix: Fix, soup: Bowl) -> Bool {
  (if fix.missing() is some(letter) { shore.is_on_a_shore(letter, soup) })
    and (if fix.spare() is some(letter) { soup.adrift[rank(letter)] > 0 })
}

// Corrects a word that has floated up at `place`, if the soup is sure of it.
pub fn Country.proofread(
  edit self,
  word: Word,
  place: Vec2,
  writer: Writer,
  second: Int,
) -> Outcome {
  // The land only changes for a word that has just one likely meaning, and then that word is mended
  // into one that the dictionary suggests.
  claim match result {
    :corrected(correction) => @bowl.corrections == old @bowl.corrections + [correction]
      and correction.fix.written == word
      and correction.writer == writer
      and correction.second == second
      and is_sure_of(correction.fix, @dictionary)
      and @dictionary.suggests(correction.fix.mended())
    else => identical(@bowl, old @bowl)
  }

  // A word that it's sure of does get mended, unless its letters can't be moved.
  claim match speller.judge(word, @dictionary) {
    :right => result is :right
    :unsure => result is :unsure
    :wrong(fix) if can_move_letters(fix, old @bowl) =>
      result is :corrected(correction) and correction.fix == fix
    :wrong(_) => result is :short
  }

  // A word is only said to be short of a letter if it is.
  claim if result is :short {
    speller.judge(word, @dictionary) is :wrong(fix)
      and fix.missing() is some(letter)
      and not shore.is_on_a_shore(letter, old @bowl)
  }

  // A missing letter comes from the nearest shore that had it.
  claim if result is :corrected(correction) { shore.digs_nearest(correction, place, old @bowl) }

  match speller.judge(word, @dictionary) {
    :right => :right
    :unsure => :unsure
    :wrong(fix) => {
      correction = @plan(fix, place, writer, second) else return :short
      if not @bowl.correct(correction) { return :short }
      @chronicle.note(correction, @whirlpool)
      :corrected(correction)
    }
  }
}

fn Country.plan(edit self, fix: Fix, place: Vec2, writer: Writer, second: Int) -> Correction? {
  var quarried_at: Plot? = none, stranded_at: Plot? = none
  if fix.missing() is some(letter) {
    quarried_at = try shore.nearest_with(letter, grid.plot_at(place), @bowl)
  }

  if fix.spare() is some(letter) {
    stranded_at = match writer {
      :diner => @ranges.landing(letter, @bowl, edit @rng)
      :guest => ranges.guest_landing(@bowl, edit @rng)
    }
  }

  Correction { fix, writer, second, stranded_at, quarried_at }
}
