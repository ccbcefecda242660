import ./survey

fn after(text: Str, seconds: F64) -> Meal {
  var dinner = Meal.new(1)
  dinner.take_dictation(text)
  dinner.advance(seconds)
  dinner
}

// The letters that are drawn, from left to right.
fn reading(dinner: Meal) -> Text {
  all = cast(dinner)
  pieces = (all.pieces + all.travelers).sorted_by(piece => piece.at.x)
  alphabet.text_of(pieces.map(piece => alphabet.letter_at(piece.shape.to_int_clamped(0, 25))))
}

test "a word comes up as it was written, and sinks as it was meant" {
  (written, meant) =
    each(("untill", "until"), ("lovly", "lovely"), ("freind", "friend"), ("seperate", "separate"))
  expect reading(after(written, 1)) == written
  expect reading(after(written, 5)) == meant
}

test "letters travel from and to the plots on record, which are only seen to change then" {
  (early, leaving) = (after("seperate", 1), after("seperate", 1.8))
  (landing, late) = (after("seperate", 4.53), after("seperate", 5))
  [Correction { stranded_at: some(shoal), quarried_at: some(quarry), .. }] =
    late.country.bowl.corrections else panic("an E is stranded, and an A is quarried")
  expect (cast(leaving).travelers[1].at - grid.center(quarry)).length() < 0.2
  expect (cast(landing).travelers[0].at - grid.center(shoal)).length() < 0.2

  rises = [early, landing, late].map(dinner => {
    patches = survey.patches(dinner)
    (patches[shoal].rise, patches[quarry].rise)
  })

  expect rises == [(0, 0), (0, -1), (1, -1)]
}

test "whatever the guest types can be floated and drawn" {
  text = each(
    "",
    " \t ",
    "a",
    "İstanbul naïve 🍅 汤",
    "“UNTILL!”",
    "e-mail 3rd",
    "llllllll",
    "x".repeat(1000),
  )
  expect cast(after(text, 3)).pieces.all(piece => piece.at.length() < grid.radius)
}

test "with many words afloat, each pile is drawn with just the letters that have been seen to move" {
  set_time_limit(120s)
  var dinner = after("seperate verry tomorow", 60)
  var most_afloat = 0
  for _ in 0..40 {
    dinner.advance(0.73)
    mending = dinner.afloat.filter(word => word.outcome is :corrected(_))
    most_afloat = max(most_afloat, mending.size)

    // This replays the record from the start, where the survey works back from the bowl.
    record = dinner.country.bowl.corrections
    sunk = record.size - mending.size
    var rises = List.filled(grid.plot_count, F32(0))
    for k, correction in record {
      age = F32(if k < sunk { seconds_afloat } else { dinner.seconds - mending[k - sunk].risen_at })
      if age >= arrives and correction.stranded_at is some(plot) { rises[plot] += 1 }
      if age >= sets_off and correction.quarried_at is some(plot) { rises[plot] -= 1 }
    }

    expect survey.patches(dinner).map(patch => patch.rise) == rises
  }

  expect most_afloat > 30
}

test "any text can be drawn, and a slip in it is mended only if it stands alone" (
  before: Text,
  behind: Text,
) {
  set_time_limit(120s)
  dinner = after("{before}verry{behind}", 3)
  expect cast(dinner).pieces.all(piece => piece.at.length() < grid.radius)
  for word in dinner.afloat {
    :corrected(correction) = word.outcome else continue
    (opening, some(closing)) = word.text.lower_ascii()
        .cut_text(alphabet.text_of(correction.fix.written))
      else panic("its letters were typed together")
    for mark in "{opening}{closing}".chars { expect `.,;:!?()"'“”‘’…`.contains("{mark}") }
  }
}
