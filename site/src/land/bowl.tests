import ../spelling/alphabet { text_of, word_of }

fn bowl_with(pile: Str) -> Bowl? {
  Bowl.serve(List.filled_by(plot_count, plot => word_of(if plot == 7 { pile } else { "" })))
}

// SEPERATE has an E to spare, and needs an A.
fn separate(stranded_at: Plot, quarried_at: Plot) -> Correction {
  fix = Fix { written: word_of("seperate"), mend: :exchange(3, 'a') }
  Correction { fix, writer: :diner, second: 0, stranded_at, quarried_at }
}

test "a correction digs out the topmost copy of one letter, and strands the other" {
  var bowl = bowl_with("abac") else panic("there are enough")
  expect bowl.correct(separate(8, 7))
  expect (text_of(bowl.piles[7]), text_of(bowl.piles[8])) == ("abc", "e")
  expect (bowl.rise(7), bowl.rise(8)) == (-1, 1)
  expect (bowl.adrift[rank('a')], bowl.adrift[rank('e')]) == (19_999, 19_999)
}

test "a letter can't be dug from a pile that hasn't got it" {
  var bowl = bowl_with("bcd") else panic("there are enough")
  expect not bowl.correct(separate(8, 7))
}

test "a letter can't be stranded once they're all ashore" {
  var bowl = bowl_with("a" + "e".repeat(20_000)) else panic("there are just enough")
  expect not bowl.correct(separate(8, 7))
  expect bowl_with("e".repeat(20_001)) is none
}
