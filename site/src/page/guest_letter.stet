// All that the guest has sent at this table. It can be long, so it's no part of each report.
import ../meal { Meal, Turn }

// The words that have had their `turns` come first, and then those that are `waiting`.
pub data GuestLetter {
  turns: List<Turn> = [],
  waiting: List<Text> = [],
  mended: Int = 0,
  stranded: Int = 0,
  quarried: Int = 0,
  swapped: Int = 0,
}

pub fn GuestLetter.of(dinner: Meal) -> GuestLetter {
  mends = dinner.turns.filter_map(turn => turn.correction())
  GuestLetter {
    turns: dinner.turns,
    waiting: dinner.guest_words.stand_in(),
    mended: mends.size,
    stranded: mends.count(one => one.stranded_at is not none),
    quarried: mends.count(one => one.quarried_at is not none),
    swapped: mends.count(one => one.fix.mend is :swap(_)),
  }
}

pub fn GuestLetter.word_count(self) -> Int { @turns.size + @waiting.size }

// Both lists only change by a word that's sent or has its turn, so their sizes tell.
pub fn GuestLetter.is_behind(self, dinner: Meal) -> Bool {
  @turns.size != dinner.turns.size or @waiting.size != dinner.guest_words.size
}

pub fn GuestLetter.tally(self) -> Text {
  words = @word_count().with_noun("word", "words")
  waiting = if @waiting.is_empty() { "none" } else { @waiting.size.with_commas() }
  stranded = @stranded.with_noun("letter", "letters")
  swapped = @swapped.with_noun("pair", "pairs")
  "{words}, {waiting} waiting, {@mended.with_commas()} mended. "
    + "{stranded} stranded, {@quarried.with_commas()} dug out and {swapped} turned round."
}
