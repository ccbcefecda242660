// All that the guest has sent at this table. It can be long, so it's no part of each report.
import shading { Vec2 }
import ../land/bowl { Correction }
import ../land/grid { Plot }
import ../meal { Meal, Turn }
import ../spelling/alphabet { capital }

// The words that have had their `turns` come first, and then those that are `waiting`.
pub type GuestLetter {
  pub readonly turns: List<Turn> = [],
  pub readonly waiting: List<Text> = [],
  pub readonly mended: Int = 0,
  pub readonly stranded: Int = 0,
  pub readonly quarried: Int = 0,
  pub readonly swapped: Int = 0,
  whirlpool: Vec2 = Vec2.zero(),
}

pub fn GuestLetter.new() -> GuestLetter { GuestLetter {} }

pub fn GuestLetter.of(dinner: Meal) -> GuestLetter {
  claim identical(result.turns, dinner.turns) and result.waiting == dinner.guest_words.stand_in()

  // The tally is that of the guest's corrections on the bowl's record.
  spec own = dinner.country.bowl.corrections.filter(one => one.writer == :guest)
  claim result.mended == own.size
  claim result.stranded == own.count(one => one.fix.spare() is not none)
  claim result.quarried == own.count(one => one.fix.missing() is not none)
  claim result.swapped == own.count(one => one.fix.mend is :swap(_))

  mends = dinner.turns.filter_map(turn => turn.correction())
  GuestLetter {
    turns: dinner.turns,
    waiting: dinner.guest_words.stand_in(),
    mended: mends.size,
    stranded: mends.count(one => one.stranded_at is not none),
    quarried: mends.count(one => one.quarried_at is not none),
    swapped: mends.count(one => one.fix.mend is :swap(_)),
    whirlpool: dinner.country.whirlpool,
  }
}

pub fn GuestLetter.word_count(self) -> Int { @turns.size + @waiting.size }

// Keeps the words that have had their turn in the meal. The last few may still be waiting here.
pub fn GuestLetter.take_back(edit self, turns_had: Size) {
  @waiting.truncate(turns_had - @turns.size)
}

// Apart from `take_back`, which this copy and its meal both do, the two lists only change by a word
// that's sent or has its turn. So their sizes tell.
pub fn GuestLetter.is_behind(self, dinner: Meal) -> Bool {
  @turns.size != dinner.turns.size or @waiting.size != dinner.guest_words.size
}

pub fn GuestLetter.tally(self) -> Text {
  words = @word_count().with_noun("word", "words")
  waiting = if @waiting.is_empty() { "none" } else { @waiting.size.with_commas() }
  stranded = @stranded.with_noun("letter", "letters")
  swapped = @swapped.with_noun("pair", "pairs")
  "{words}, {waiting} waiting, {@mended.with_commas()} mended. "
    + "{stranded} stranded, {@quarried.with_commas()} dug out and {swapped} turned round."
}

// A spot where a mended word left its mark.
pub data Trace { plot: Plot, label: Text }

// A trade has two, and any other mend has one.
pub fn GuestLetter.traces_of(self, correction: Correction) -> List<Trace> {
  spec plots = result.map(found => found.plot)
  claim match (correction.stranded_at, correction.quarried_at) {
    (some(landed), some(dug)) => plots == [landed, dug]
    (some(plot), none) | (none, some(plot)) => plots == [plot]
    (none, none) => plots == [grid.plot_at(@whirlpool)]
  }

  var traces = List<Trace>()
  if correction.stranded_at is some(plot) and correction.fix.spare() is some(letter) {
    traces.push(Trace { plot, label: "Where its {capital(letter)} landed" })
  }

  if correction.quarried_at is some(plot) and correction.fix.missing() is some(letter) {
    traces.push(Trace { plot, label: "Where its {capital(letter)} was dug" })
  }

  if correction.fix.mend is :swap(_) {
    traces.push(Trace { plot: grid.plot_at(@whirlpool), label: "Where its pair was turned round" })
  }

  traces
}
