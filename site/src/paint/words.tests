import ./survey

fn after(text: Str, seconds: F64) -> Meal {
  var dinner = Meal.new(1)
  dinner.take_dictation(text)
  dinner.advance(seconds)
  dinner
}

// The letters that are drawn, from left to right.
fn reading(dinner: Meal) -> Text {
  all = cast(dinner)
  pieces = (all.pieces + all.travelers).sorted_by(piece => piece.at.x)
  alphabet.text_of(pieces.map(piece => alphabet.letter_at(piece.shape.to_int_clamped(0, 25))))
}

test "a word comes up as it was written, and sinks as it was meant" {
  (written, meant) =
    each(("untill", "until"), ("lovly", "lovely"), ("freind", "friend"), ("seperate", "separate"))
  expect reading(after(written, 1)) == written
  expect reading(after(written, 5)) == meant
}

test "letters travel from and to the plots on record, which are only seen to change then" {
  (early, leaving) = (after("seperate", 1), after("seperate", 1.8))
  (landing, late) = (after("seperate", 4.53), after("seperate", 5))
  [Correction { stranded_at: some(shoal), quarried_at: some(quarry), .. }] =
    late.country.bowl.corrections else panic("an E is stranded, and an A is quarried")
  expect (cast(leaving).travelers[1].at - grid.center(quarry)).length() < 0.2
  expect (cast(landing).travelers[0].at - grid.center(shoal)).length() < 0.2

  rises = [early, landing, late].map(dinner => {
    patches = survey.patches(dinner)
    (patches[shoal].rise, patches[quarry].rise)
  })

  expect rises == [(0, 0), (0, -1), (1, -1)]
}

test "whatever the guest types can be floated and drawn" {
  text = each(
    "",
    " \t ",
    "a",
    "İstanbul naïve 🍅 汤",
    "“UNTILL!”",
    "e-mail 3rd",
    "llllllll",
    "x".repeat(400),
  )
  expect cast(after(text, 3)).pieces.all(piece => piece.at.length() < grid.radius)
}
