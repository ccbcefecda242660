// The diner, who writes his news a word at a time, and trades one bad habit for another.
import random { Rng }
import ../land/bowl { Bowl }
import ../spelling/alphabet { Letter, capitalized, plain_word, text_of, word_of }
import ./habit { Effect, Habit }
import ./news { News }

// He always has a habit for each of these, and replaces them in turn.
const weak_spots: List<Effect> = [:raises, :digs, :raises, :raises, :stirs, :digs, :raises]

const drafts_a_sentence = 10

// So that the letter can go on for ever, he only takes up a habit that the bowl can afford. It
// needs room for the letters that he'll add, and enough ashore of those that he'll leave out.
const most_raised = 16_000
const most_raised_of_one = 6000
const least_to_dig = 900

pub data Lesson { learned: Habit, picked_up: Habit }

// `unwritten` has the rest of the sentence that he's on, with its last word first.
pub type Diner {
  pub readonly habits: List<Habit> = [],
  pub readonly lessons: List<Lesson> = [],
  news: News,
  unwritten: List<Text> = [],
  rng: Rng,
}

pub fn Diner.new(take rng: Rng, soup: Bowl) -> Diner {
  var diner = Diner { news: News.new(), rng }
  for effect in weak_spots.reversed() {
    picked = diner.new_habit(effect, soup)
    diner.habits.insert(0, picked)
  }

  diner.think_of(diner.news.opening(edit diner.rng))
  diner
}

// The next word as he spells it, with its capital and its punctuation.
pub fn Diner.next_word(edit self) -> Text {
  if @unwritten.is_empty() {
    sentence = @compose()
    @think_of(sentence)
  }

  @spell(@unwritten.pop() else panic("a sentence has words"))
}

// He has a fatal fondness for the words that he can't spell.
fn Diner.compose(edit self) -> Text {
  drafts = @news.drafts(drafts_a_sentence, edit @rng)
  drafts.max_by(draft => @difficulty(draft)) else panic("he always makes a draft")
}

// The share of a sentence's words that he'd get wrong. Those that raise land count double.
fn Diner.difficulty(self, sentence: Str) -> F64 {
  words = sentence.words().list().map(word => word_of(word))
  slips = words.map(word => @habits.filter(habit => habit.misspell(word) is not none))
  wrong = slips.count(habits => not habits.is_empty())
  raising = slips.count(habits => habits.any(habit => habit.effect() == :raises))
  F64(wrong + raising) / F64(words.size)
}

fn Diner.think_of(edit self, sentence: Str) {
  @unwritten = sentence.words().list().map(word => "{word}").reversed()
}

fn Diner.spell(edit self, meant: Str) -> Text {
  word = plain_word(meant) else return meant
  wrong = @rng.choice(@habits.filter_map(habit => habit.misspell(word))) else return meant
  written = text_of(wrong) + meant[word.size..]
  if meant == capitalized(meant) { capitalized(written) } else { written }
}

// He gives up his oldest habit, and picks up another.
pub fn Diner.learn(edit self, soup: Bowl) {
  oldest = @lessons.size % weak_spots.size
  lesson = Lesson { learned: @habits[oldest], picked_up: @new_habit(weak_spots[oldest], soup) }
  @habits[oldest] = lesson.picked_up
  @lessons.push(lesson)
}

fn Diner.new_habit(edit self, wanted: Effect, soup: Bowl) -> Habit {
  is_full = soup.piles.sum(pile => pile.size) - soup.served.sum(pile => pile.size) > most_raised
  effect = if is_full and wanted == :raises { Effect.digs } else { wanted }

  // The others keep a very small chance, in case no habit with that effect is left.
  weights = habit.odds.map(((candidate, odds)) => {
    if @habits.has(candidate) { return 0.0 }
    if candidate.effect() == effect and can_afford(soup, candidate) {
      odds
    } else if candidate.effect() == :raises {
      0.0
    } else {
      1e-6
    }
  })

  habit.odds[@rng.weighted(weights) else panic("there are more habits than he can have")].0
}

fn can_afford(soup: Bowl, candidate: Habit) -> Bool {
  if candidate.missing() is some(letter) and within_reach(letter, soup) < least_to_dig {
    return false
  }

  letter = candidate.spare() else return true
  tally(letter, soup.piles) - tally(letter, soup.served) < most_raised_of_one
}

// The seabed can't be quarried, except along a shore.
fn within_reach(letter: Letter, soup: Bowl) -> Int {
  tally(letter, soup.piles.filter(pile => pile.size > bowl.sea_level))
}

fn tally(letter: Letter, piles: [bowl.Pile]) -> Int {
  piles.sum(pile => pile.count(other => other == letter))
}
