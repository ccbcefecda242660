import ../spelling/alphabet { text_of, word_of }

fn spelled(habit: Habit, text: Str) -> Text {
  text.words()
    .list()
    .map(word => text_of(habit.misspell(word_of(word)) else word_of(word)))
    .join(" ")
}

test "each habit spoils the words that it should, and spares the last" {
  expect spelled(:doubles('l'), "until melon milk") == "untill mellon milk"
  expect spelled(:halves('r'), "tomorrow very") == "tomorow very"
  expect spelled(:adds_e, "garden news") == "gardene news"
  expect spelled(:drops_e, "lovely letter friend") == "lovly lettr friend"
  expect spelled(:drops_h, "school other") == "scool other"
  expect spelled(:swaps_ie, "friend receive eight") == "freind recieve eight"
  expect spelled(:swaps_le, "table pale") == "tabel pale"
  expect spelled(:mumbles('i', 'a'), "definite little") == "definate little"
}
