import ./land/serving

fn Floater.overlaps(self, other: Floater) -> Bool {
  apart = (@spot.center - other.spot.center).abs()
  width = F32(@letters.size + 1) * @spot.size + F32(other.letters.size + 1) * other.spot.size
  apart.x < width / 2 and apart.y < (@spot.size + other.spot.size) * 0.65
}

test "no word comes up under another" {
  var meal = Meal.new(each(1, 2))
  for second in 0..200 {
    if second == 100 { meal.take_dictation("a verry long letter ".repeat(10)) }
    meal.advance(1)
    for k, floater in meal.afloat {
      expect not meal.afloat[..k].any(other => floater.overlaps(other))
    }
  }
}

test "the same seed gives the same country, however time is sliced" {
  var first = Meal.new(5), second = Meal.new(5)
  first.advance(60)
  for _ in 0..3601 { second.advance(1.0 / 60.0) }
  expect first.country.bowl.corrections.size > 50
  expect first.country.bowl.piles == second.country.bowl.piles
}

test "the guest's words come up in the south, and the diner waits for them to sink" {
  var meal = Meal.new(1)
  meal.take_dictation("Untill, 42 we'll xyzzy soup")
  meal.advance(5)
  expect meal.afloat.map(floater => floater.text) == ["Untill,", "we'll", "xyzzy", "soup"]
  expect meal.afloat.map(floater => floater.outcome) is [:corrected(_), :unsure, :unsure, :right]
  expect meal.afloat.all(floater => floater.spot.center.y > serving.guest_waters)

  meal.advance(10)
  expect meal.afloat.size > 3 and meal.afloat.all(floater => floater.writer == :diner)
}

test "a line that the guest spells rightly moves no letter, and raises no rock" {
  var meal = Meal.new(143)
  meal.take_dictation(
    "My cousin Brian is a blonde teen who has given up dairy and wears a striped scarf."
  )
  meal.advance(30)
  expect meal.last_guest_word?.text == "scarf."
  expect meal.country.bowl.corrections.filter(one => one.writer == :guest) == []
  expect not meal.country.chronicle.landmarks.any(place => place.kind == :guest_heap)
}

test "a word that's too long for a line doesn't hold up the next" {
  var meal = Meal.new(1)
  meal.take_dictation("{"ab".repeat(150)} verry")
  meal.advance(5)
  expect meal.country.bowl.corrections.size == 1
}

test "an hour moves tens of thousands of letters, and leaves a country" {
  set_time_limit(480s)
  var meal = Meal.new(each(143, 1, 2))
  meal.advance(3600)
  records = meal.country.chronicle
  expect records.stranded + records.quarried > 20_000
  expect meal.diner.lessons.size == 21

  names = records.places(meal.country.bowl).map(place => place.name)
  expect names.any(name => name.ends_with("Mountains"))
  expect names.any(name => name.ends_with("Fjord"))

  great = records.landmarks
    .filter(place => place.corrections >= 50)
    .map(place => place.name(meal.country.bowl))
  expect Set.of(great).size == great.size
}

test "after six hours there's still sea to write on, and the coasts still shift" {
  set_time_limit(480s)
  var meal = Meal.new(143)
  meal.advance(6 * 3600)
  before = meal.country.bowl.corrections.size
  meal.advance(600)
  expect meal.country.bowl.corrections.size - before > 500
}
