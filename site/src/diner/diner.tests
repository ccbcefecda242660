import ../land/serving { Layout }

fn seated(seed: Int) -> (Diner, Bowl) {
  var rng = random.new(seed)
  soup = Layout.new(edit rng).serve(edit rng)
  (Diner.new(rng, soup), soup)
}

test "the seed picks his weaknesses" {
  expect seated(1).0.habits == seated(1).0.habits
  expect Set.of(List.filled_by(8, seed => seated(seed).0.habits)).size >= 7
}

test "he keeps a word's capital and punctuation as he misspells it" {
  var diner = seated(1).0
  diner.habits = [:doubles('l')]
  diner.think_of("Until April, the colonel's well.")
  expect List.filled_by(5, _ => diner.next_word()).join(" ") == "Untill Aprill, the colonel's well."
}

test "each lesson trades one habit for one that he didn't have" {
  (first, soup) = seated(each(0..3))
  var diner = copy first
  for _ in 0..12 {
    before = copy diner.habits
    diner.learn(soup)
    lesson = diner.lessons.last() else panic("he has just had one")
    expect before.filter(one => not diner.habits.has(one)) == [lesson.learned]
    expect diner.habits.filter(one => not before.has(one)) == [lesson.picked_up]
  }

  expect diner.lessons[..7].map(lesson => lesson.learned) == first.habits
}

// A bowl whose only land is a bank along the top, with this many Es on its shore.
fn bank_with_es(count: Int) -> Bowl {
  piles = List.filled_by(grid.plot_count, plot => {
    es = (count - plot * 25).clamp(0, 25)
    word_of(if plot < grid.side { "e".repeat(es) + "o".repeat(25 - es) } else { "" })
  })

  Bowl.serve(piles) else panic("there are enough")
}

test "once fewer than 500 Es are left, he gives up each habit that digs them, out of turn" {
  var diner = seated(each(0..3)).0
  (diner.habits[1], diner.habits[4]) = (:drops_e, :mumbles('e', 'i'))
  diner.habits[5] = :drops_h
  first = diner.habits[0]
  diner.spare_the_last_es(bank_with_es(500))
  expect diner.lessons == []

  scant = bank_with_es(499)
  diner.spare_the_last_es(scant)
  expect diner.lessons.map(lesson => lesson.learned) == [:drops_e, :mumbles('e', 'i')]
  for _ in 0..30 { diner.learn(scant) }
  expect diner.lessons[2].learned == first
  expect diner.lessons.all(lesson => lesson.picked_up.missing() != 'e')
}

test "whatever his seed, he has taken to leaving out Es by his ninth lesson" (seed: Int) {
  set_time_limit(120s)
  (first, soup) = seated(seed)
  var diner = copy first
  diner.habits[1] = :halves('p')
  diner.habits[5] = :drops_h
  for _ in 0..9 { diner.learn(soup) }
  expect diner.lessons.any(lesson => lesson.picked_up == :drops_e)
}
