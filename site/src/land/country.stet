// The soup at work: it reads a word, and finds places in the bowl for the letters that must move.
import random { Rng }
import shading { Vec2 }
import ../spelling/alphabet { Letter, Word, rank }
import ../spelling/dictionary { Dictionary }
import ../spelling/mend { Fix }
import ../spelling/speller { is_sure_of }
import ./bowl { Bowl, Correction, Writer }
import ./chronicle { Chronicle }
import ./grid { Plot }
import ./ranges { Ranges }
import ./serving { Layout }
import ./shore

// The soup may be sure of a word and yet not mend it. It's `short` if no shore has its missing
// letter, and `glutted` if every copy of its spare one is in a pile already.
pub type Outcome = right | unsure | short | glutted(Letter) | corrected(Correction)

pub type Country {
  pub readonly bowl: Bowl,
  pub readonly whirlpool: Vec2,
  pub readonly chronicle: Chronicle = Chronicle.new(),
  dictionary: Dictionary,
  ranges: Ranges,
  rng: Rng,
}
  // The chronicle has noted just what's on the bowl's record.
  claim @chronicle.noted == @bowl.corrections
  // The soup was sure of every correction on record.
  claim every correction in @bowl.corrections { is_sure_of(correction.fix, @dictionary) }
  // Whatever counts as a likely slip, no known word is changed, and none is mended into a
  // lookalike.
  claim every correction in @bowl.corrections {
    not @dictionary.knows(correction.fix.written) and @dictionary.suggests(correction.fix.mended())
  }

pub fn Country.new(take rng: Rng) -> Country {
  layout = Layout.new(edit rng)
  served = layout.serve(edit rng)
  Country {
    bowl: served,
    whirlpool: layout.whirlpool,
    dictionary: Dictionary.english(),
    ranges: Ranges.new(layout.reserved()),
    rng,
  }
}

// The whirlpool widens with each swap, both in the picture and to the touch.
pub fn Country.whirlpool_radius(self) -> F32 {
  swaps = F32(@chronicle.swaps)
  4 + 6 * swaps / (swaps + 200)
}

// Whether a word could float here, clear of the land, the whirlpool's throat and the bowl's side.
pub fn Country.is_open_water(self, place: Vec2) -> Bool {
  place.length() < grid.radius - 2
    and (place - @whirlpool).length() > 5.5
    and not @bowl.is_dry(grid.plot_at(place))
}

// Corrects a word that has floated up at `place`, if the soup is sure of it.
pub fn Country.proofread(
  edit self,
  word: Word,
  place: Vec2,
  writer: Writer,
  second: Int,
) -> Outcome {
  // The land only changes for a word that has just one likely meaning, and then that word is mended
  // into one that the dictionary suggests.
  claim match result {
    :corrected(correction) => @bowl.corrections == old @bowl.corrections + [correction]
      and correction.fix.written == word
      and correction.writer == writer
      and correction.second == second
      and is_sure_of(correction.fix, @dictionary)
      and @dictionary.suggests(correction.fix.mended())
    else => identical(@bowl, old @bowl)
  }

  // A word that it's sure of does get mended, or else the true reason is given. A missing letter
  // has to be on a shore, and a spare one has to be adrift.
  claim match speller.judge(word, @dictionary) {
    :right => result is :right
    :unsure => result is :unsure
    :wrong(fix) if fix.missing() is some(letter) and not shore.is_on_a_shore(letter, old @bowl) =>
      result is :short
    :wrong(fix) if fix.spare() is some(letter) and (old @bowl).adrift[rank(letter)] == 0 =>
      result == :glutted(letter)
    :wrong(fix) => result is :corrected(correction) and correction.fix == fix
  }

  // A missing letter comes from the nearest shore that had it.
  claim if result is :corrected(correction) { shore.digs_nearest(correction, place, old @bowl) }

  match speller.judge(word, @dictionary) {
    :right => :right
    :unsure => :unsure
    :wrong(fix) => {
      correction = @plan(fix, place, writer, second) else return :short
      if not @bowl.correct(correction) {
        return :glutted(fix.spare() else panic("its missing letter was just found"))
      }

      @chronicle.note(correction, @whirlpool)
      :corrected(correction)
    }
  }
}

fn Country.plan(edit self, fix: Fix, place: Vec2, writer: Writer, second: Int) -> Correction? {
  var quarried_at: Plot? = none, stranded_at: Plot? = none
  if fix.missing() is some(letter) {
    quarried_at = try shore.nearest_with(letter, grid.plot_at(place), @bowl)
  }

  if fix.spare() is some(letter) {
    stranded_at = match writer {
      :diner => @ranges.landing(letter, @bowl, edit @rng)
      :guest => ranges.guest_landing(@bowl, edit @rng)
    }
  }

  Correction { fix, writer, second, stranded_at, quarried_at }
}
