// The diner, who writes his news a word at a time, and trades one bad habit for another.
import random { Rng }
import ../land/bowl { Bowl }
import ../land/grid
import ../land/shore
import ../spelling/alphabet { Letter, capitalized, plain_word, text_of, word_of }
import ./habit { Effect, Habit }
import ./news { News }

// He always has a habit for each of these, and replaces them in turn.
const weak_spots: List<Effect> = [:raises, :digs, :raises, :raises, :stirs, :digs, :raises]

const drafts_a_sentence = 10

// So that the letter can go on for ever, he only takes up a habit that the bowl can afford. It
// needs room for the letters that he'll add, and enough ashore of those that he'll leave out.
const most_raised = 16_000
const most_raised_of_one = 6000
const least_to_dig = 900

// He gets through Es faster than the land can supply them, so he leaves this many. That's enough
// for a guest, even after his later mistakes have buried some and cut others off from the shore.
const least_es_left = 500

pub data Lesson { learned: Habit, picked_up: Habit }

// `turn` is the place in `habits` of the next one to go. `unwritten` has the rest of the sentence
// that he's on, with its last word first.
pub type Diner {
  pub readonly habits: List<Habit> = [],
  pub readonly lessons: List<Lesson> = [],
  turn: Int = 0,
  news: News,
  unwritten: List<Text> = [],
  rng: Rng,
}

pub fn Diner.new(take rng: Rng, soup: Bowl) -> Diner {
  var diner = Diner { news: News.new(), rng }
  for effect in weak_spots.reversed() {
    picked = diner.new_habit(effect, soup)
    diner.habits.insert(0, picked)
  }

  diner.think_of(diner.news.opening(edit diner.rng))
  diner
}

// The next word as he spells it, with its capital and its punctuation.
pub fn Diner.next_word(edit self) -> Text {
  if @unwritten.is_empty() {
    sentence = @compose()
    @think_of(sentence)
  }

  @spell(@unwritten.pop() else panic("a sentence has words"))
}

// He has a fatal fondness for the words that he can't spell.
fn Diner.compose(edit self) -> Text {
  drafts = @news.drafts(drafts_a_sentence, edit @rng)
  drafts.max_by(draft => @difficulty(draft)) else panic("he always makes a draft")
}

// The share of a sentence's words that he'd get wrong. Those that raise land count double.
fn Diner.difficulty(self, sentence: Str) -> F64 {
  words = sentence.words().list().map(word => word_of(word))
  slips = words.map(word => @habits.filter(habit => habit.misspell(word) is not none))
  wrong = slips.count(habits => not habits.is_empty())
  raising = slips.count(habits => habits.any(habit => habit.effect() == :raises))
  F64(wrong + raising) / F64(words.size)
}

fn Diner.think_of(edit self, sentence: Str) {
  @unwritten = sentence.words().list().map(word => "{word}").reversed()
}

fn Diner.spell(edit self, meant: Str) -> Text {
  word = plain_word(meant) else return meant
  wrong = @rng.choice(@habits.filter_map(habit => habit.misspell(word))) else return meant
  written = text_of(wrong) + meant[word.size..]
  if meant == capitalized(meant) { capitalized(written) } else { written }
}

// He gives up the habit whose turn it is, and picks up another.
pub fn Diner.learn(edit self, soup: Bowl) {
  @trade_habit(@turn, soup)
  @turn = (@turn + 1) % weak_spots.size
}

// A habit that would use up the Es doesn't wait for its turn.
pub fn Diner.spare_the_last_es(edit self, soup: Bowl) {
  for at in 0..@habits.size {
    if takes_the_last_es(@habits[at], soup) { @trade_habit(at, soup) }
  }
}

fn Diner.trade_habit(edit self, at: Int, soup: Bowl) {
  lesson = Lesson { learned: @habits[at], picked_up: @new_habit(weak_spots[at], soup) }
  @habits[at] = lesson.picked_up
  @lessons.push(lesson)
}

fn Diner.new_habit(edit self, wanted: Effect, soup: Bowl) -> Habit {
  is_full = soup.piles.sum(pile => pile.size) - soup.served.sum(pile => pile.size) > most_raised
  effect = if is_full and wanted == :raises { Effect.digs } else { wanted }

  if effect == :digs and @is_overdue_to_drop_es() and not takes_the_last_es(:drops_e, soup) {
    return :drops_e
  }

  // The others keep a very small chance, in case no habit with that effect is left.
  weights = habit.odds.map(((candidate, odds)) => {
    if @habits.has(candidate) or takes_the_last_es(candidate, soup) { return 0.0 }
    if candidate.effect() == effect and can_afford(soup, candidate) {
      odds
    } else if candidate.effect() == :raises {
      0.0
    } else {
      1e-6
    }
  })

  habit.odds[@rng.weighted(weights) else panic("there are more habits than he can have")].0
}

// Every hour leaves a fjord, so he only gets through one round of lessons without leaving out Es.
fn Diner.is_overdue_to_drop_es(self) -> Bool {
  @lessons.size >= weak_spots.size
    and not @habits.has(:drops_e)
    and not @lessons.any(lesson => lesson.learned == :drops_e)
}

fn takes_the_last_es(candidate: Habit, soup: Bowl) -> Bool {
  candidate.missing() == 'e' and es_left(soup) < least_es_left
}

// Those on a shore, and those that still lie in their seam, since digging follows that to its end.
fn es_left(soup: Bowl) -> Int {
  var left = 0
  for plot in 0..grid.plot_count {
    if shore.is_shore(soup, plot) or (soup.is_dry(plot) and soup.rise(plot) == 0) {
      left += soup.piles[plot].count(letter => letter == 'e')
    }
  }

  left
}

fn can_afford(soup: Bowl, candidate: Habit) -> Bool {
  if candidate.missing() is some(letter) and within_reach(letter, soup) < least_to_dig {
    return false
  }

  letter = candidate.spare() else return true
  tally(letter, soup.piles) - tally(letter, soup.served) < most_raised_of_one
}

// The seabed can't be quarried, except along a shore.
fn within_reach(letter: Letter, soup: Bowl) -> Int {
  tally(letter, soup.piles.filter(pile => pile.size > bowl.sea_level))
}

fn tally(letter: Letter, piles: [bowl.Pile]) -> Int {
  piles.sum(pile => pile.count(other => other == letter))
}
