// The copy is made `lag` seconds before the words are taken back, and more may be sent at once.
test "after words are taken back, a copy is behind its meal just when its words differ" {
  (lag, next_line) = (each(0.0, 1.0, 2.0, 5.0), each("", "5", "5 6", "5 6 7"))
  var dinner = Meal.new(143)
  dinner.take_dictation("1 2 3 4")
  dinner.advance(0.5)
  var letter = GuestLetter.of(dinner)
  dinner.advance(lag)

  letter.take_back(dinner.turns.size)
  dinner.take_back([])
  expect letter.turns.map(turn => turn.text()) + letter.waiting
    == dinner.turns.map(turn => turn.text())

  dinner.take_dictation(next_line)
  expect letter.is_behind(dinner) == (letter != GuestLetter.of(dinner))
}
