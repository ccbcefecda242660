import ../land/serving { Layout }

fn seated(seed: Int) -> (Diner, Bowl) {
  var rng = random.new(seed)
  soup = Layout.new(edit rng).serve(edit rng)
  (Diner.new(rng, soup), soup)
}

test "the seed picks his weaknesses" {
  expect seated(1).0.habits == seated(1).0.habits
  expect Set.of(List.filled_by(8, seed => seated(seed).0.habits)).size >= 7
}

test "he keeps a word's capital and punctuation as he misspells it" {
  var diner = seated(1).0
  diner.habits = [:doubles('l')]
  diner.think_of("Until April, the colonel's well.")
  expect List.filled_by(5, _ => diner.next_word()).join(" ") == "Untill Aprill, the colonel's well."
}

test "each lesson trades one habit for one that he didn't have" {
  (first, soup) = seated(each(0..3))
  var diner = copy first
  for _ in 0..12 {
    before = copy diner.habits
    diner.learn(soup)
    lesson = diner.lessons.last() else panic("he has just had one")
    expect before.filter(one => not diner.habits.has(one)) == [lesson.learned]
    expect diner.habits.filter(one => not before.has(one)) == [lesson.picked_up]
  }

  expect diner.lessons[..7].map(lesson => lesson.learned) == first.habits
}
