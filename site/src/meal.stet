// The whole meal, with nothing about how it's drawn. Time passes, the diner and the guest write,
// and the soup corrects them.
import json { Json }
import random
import ./diner/diner { Diner }
import ./diner/pen { Pen, Spot }
import ./excerpt { Excerpt }
import ./land/bowl { Correction, Writer }
import ./land/chronicle { keeps_words }
import ./land/country { Country, Outcome }
import ./land/landmark { Place }
import ./land/shore
import ./spelling/alphabet { Word, plain_word, word_of }

pub const seconds_afloat = 6.5
const seconds_a_lesson = 170.0
const seconds_without_pasta: F32 = 1
const ticks_a_second = 16.0

// Counting the Es takes a look at every plot, so it's only done once a second.
const ticks_a_count = 16

// A word that's on the surface. `text` is just what was written, and `letters` are its pasta.
pub data Floater {
  text: Text,
  letters: Word,
  spot: Spot,
  writer: Writer,
  outcome: Outcome,
  risen_at: F64,
}

// A word of the guest's that has had its turn. It can't float if it has no letter from A to Z.
pub type Turn = floated(Floater) | no_pasta(text: Text, second: Int)

pub fn Turn.text(self) -> Text {
  match self {
    :floated(word) => word.text
    :no_pasta(text, _) => text
  }
}

pub fn Turn.second(self) -> Int {
  match self {
    :floated(word) => word.risen_at.to_int_clamped()
    :no_pasta(_, second) => second
  }
}

pub fn Turn.correction(self) -> Correction? {
  :floated(word) = self else return none
  :corrected(correction) = word.outcome else return none
  correction
}

// A time that the diner spent waiting for words that the guest then took back.
pub data Wait { from: F64, until: F64 }
pub Wait is Json

// `next_word` is the diner's, and is waiting for room, as the guest's are in `guest_words`. Those
// go on to `turns`, so the two lists make up the guest's letter.
// The guest's pen may move on for a word that's still waiting, so `idle_pen` is that pen as it
// would be if none were. `risen` has every word that has come up, which only proofs need.
pub type Meal {
  pub readonly country: Country,
  pub readonly diner: Diner,
  pub readonly afloat: List<Floater> = [],
  pub readonly seconds: F64 = 0,
  pub readonly excerpt: Excerpt = Excerpt.new(),
  pub readonly turns: List<Turn> = [],
  pub readonly guest_words: Deque<Text> = Deque(),
  pub readonly waits: List<Wait> = [],
  risen: ProofOnly<List<Floater>> = proof_only([]),
  ticks: Int = 0,
  next_word: Text,
  diner_pen: Pen = Pen.for_diner(),
  guest_pen: Pen = Pen.for_guest(),
  idle_pen: Pen = Pen.for_guest(),
}
  // A word is only seen to be mended by a correction of that very word, which is on the record.
  claim every floater in @afloat {
    if floater.outcome is :corrected(correction) {
      correction.fix.written == floater.letters
        and correction.writer == floater.writer
        and @country.bowl.corrections.has(correction)
    }
  }
  // Nothing is on the record but the corrections of words that came up, once each.
  claim @country.bowl.corrections == @risen.flat_map(floater => corrections_of(floater))
  // The mends in the guest's letter are just the guest's corrections on the record, once each.
  claim @turns.filter_map(turn => turn.correction())
    == @country.bowl.corrections.filter(one => one.writer == :guest)
  // No word there has another's correction, and a turn that has been had is never changed.
  claim every turn in @turns {
    if turn.correction() is some(correction) { correction.fix.written == word_of(turn.text()) }
  }
  claim every method { (old @turns).is_prefix_of(@turns) }
  // A word of the guest's is only afloat if it has had its turn.
  claim every floater in @afloat {
    if floater.writer == :guest {
      any turn in @turns { turn is :floated(word) and identical(word, floater) }
    }
  }
  claim every method except [take_back] { @waits.size == old @waits.size }
  // The page may hold on to a place for as long as the meal lasts, and it will have words to list.
  claim every method {
    every place: Place {
      if (old @country.chronicle).accounts_for(place) { @country.chronicle.accounts_for(place) }
    }
  }
  // A place that has been on the map never changes its word, whatever anyone writes.
  claim every method {
    keeps_words(old @country.chronicle.landmarks, @country.chronicle.landmarks)
  }
  // The soup is served just once, and its record only grows.
  claim every method {
    @country.bowl.served == old @country.bowl.served
      and (old @country.bowl.corrections).is_prefix_of(@country.bowl.corrections)
  }

spec fn corrections_of(floater: Floater) -> [Correction] {
  if floater.outcome is :corrected(correction) { [correction] } else { [] }
}

// Each word of the guest's as it was typed, whether or not it has had its turn.
pub spec fn Meal.letter(self) -> [Text] { @words_with_turns() + @guest_words.stand_in() }

pub spec fn Meal.words_with_turns(self) -> [Text] { @turns.map(turn => turn.text()) }

pub fn Meal.new(seed: Int) -> Meal {
  claim result.letter() == [] and result.waits.is_empty()

  served = Country.new(random.stream(seed, 0))
  var seated = Diner.new(random.stream(seed, 1), served.bowl)
  next_word = seated.next_word()
  Meal { country: served, diner: seated, next_word }
}

pub fn Meal.take_dictation(edit self, text: Str) {
  // Every word joins the queue, whole and in order.
  claim @guest_words.stand_in()
    == old @guest_words.stand_in() + text.words().list().map(word => "{word}")
  claim identical(@turns, old @turns)

  for word in text.words().list() { @guest_words.push_back(word) }
}

// Drops the words that are waiting. `waits` is all that they and any earlier ones leave behind, so
// a new meal that's handed the same, and never the words, turns out just like this one.
pub fn Meal.take_back(edit self, waits: [Wait]) {
  claim @guest_words.is_empty() and identical(@waits, waits)
  claim identical(@turns, old @turns) and identical(@afloat, old @afloat)
  claim identical(@country, old @country)

  @guest_words.clear()
  (@guest_pen, @waits) = (@idle_pen, waits)
}

pub fn Meal.words_sent(self) -> Int { @turns.size + @guest_words.size }

pub fn Meal.advance(edit self, seconds: F64) { @advance_to(@seconds + seconds) }

// Things happen in ticks of a fixed length, so a seed gives the same country at any frame rate.
pub fn Meal.advance_to(edit self, seconds: F64) {
  // Taking their turns loses none of the guest's words, repeats none, and keeps their order.
  claim @letter() == old @letter()

  @seconds = seconds
  while F64(@ticks + 1) / ticks_a_second <= @seconds { @tick() }
}

fn Meal.tick_time(self) -> F64 { F64(@ticks) / ticks_a_second }

fn Meal.tick(edit self) {
  claim @letter() == old @letter()

  @ticks += 1
  now = @tick_time()
  @afloat.retain(floater => now - floater.risen_at < seconds_afloat)
  if now >= F64(@diner.lessons.size + 1) * seconds_a_lesson { @diner.learn(@country.bowl) }
  if @ticks % ticks_a_count == 0 { @diner.spare_the_last_es(@country.bowl) }

  @let_guest_write()

  // He's polite enough to wait while the guest has words in the bowl, or still to come.
  is_guests_turn = not @guest_words.is_empty()
    or @afloat.any(floater => floater.writer == :guest)
    or @waits.any(wait => wait.from < now <= wait.until)

  if not is_guests_turn { @let_diner_write() }
}

fn Meal.let_guest_write(edit self) {
  claim @letter() == old @letter()

  @guest_pen.wait(1 / ticks_a_second)
  @idle_pen.wait(1 / ticks_a_second)
  while @guest_words.first() is some(word) {
    invariant @letter() == old @letter()

    if word_of(word).is_empty() {
      // The pen rests, or the next word's remark would replace this one's before it was seen.
      if not @guest_pen.rest(seconds_without_pasta) { return }
      text = @guest_words.pop_front() else return
      @turns.push(:no_pasta(text, @tick_time().to_int_clamped()))
    } else {
      taken = @afloat.map(floater => floater.spot)
      spot = @guest_pen.find_room(word_of(word).size, @country, taken: taken) else return
      @float_up(@guest_words.pop_front() else return, spot, :guest)
    }

    @idle_pen = @guest_pen
  }
}

fn Meal.let_diner_write(edit self) {
  claim @letter() == old @letter()

  @diner_pen.wait(1 / ticks_a_second)
  while @diner_pen.find_room(word_of(@next_word).size, @country) is some(spot) {
    invariant @letter() == old @letter()

    following = @diner.next_word()
    @float_up(replace(edit @next_word, following), spot, :diner)
  }
}

fn Meal.float_up(edit self, take text: Text, spot: Spot, writer: Writer) {
  // The bowl changes only for the word that floats up, whose missing letter comes from the shore
  // that's nearest to where it floats.
  claim @afloat.last() is some(newest) and match newest.outcome {
    :corrected(correction) => @country.bowl.corrections
        == old @country.bowl.corrections + [correction]
      and shore.digs_nearest(correction, newest.spot.center, old @country.bowl)
    else => identical(@country.bowl, old @country.bowl)
  }

  now = @tick_time()
  outcome = match plain_word(text) {
    some(word) => @country.proofread(word, spot.center, writer, now.to_int_clamped())
    none => :unsure
  }

  floater = Floater { letters: word_of(text), text, spot, writer, outcome, risen_at: now }
  prove if floater.outcome is :corrected(correction) { correction.fix.written == floater.letters }

  match writer {
    :diner => @excerpt.overhear(floater)
    :guest => @turns.push(:floated(floater))
  }

  @risen = proof_only(@risen + [floater])
  @afloat.push(floater)
}
