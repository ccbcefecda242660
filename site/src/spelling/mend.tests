import ./alphabet { text_of, word_of }

fn outcome(written: Str, mend: Mend) -> (Text, Letter?, Letter?) {
  fix = Fix { written: word_of(written), mend }
  (text_of(fix.mended()), fix.spare(), fix.missing())
}

test "each mend gives the new word, the spare letter and the missing one" {
  expect outcome("untill", :pluck(5)) == ("until", 'l', none)
  expect outcome("lovly", :insert(3, 'e')) == ("lovely", none, 'e')
  expect outcome("seperate", :exchange(3, 'a')) == ("separate", 'e', 'a')
  expect outcome("freind", :swap(2)) == ("friend", none, none)
}
