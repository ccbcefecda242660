import ./land/grid
import ./land/serving

fn Floater.overlaps(self, other: Floater) -> Bool {
  apart = (@spot.center - other.spot.center).abs()
  width = F32(@letters.size + 1) * @spot.size + F32(other.letters.size + 1) * other.spot.size
  apart.x < width / 2 and apart.y < (@spot.size + other.spot.size) * 0.65
}

test "no word comes up under another" {
  var meal = Meal.new(each(1, 2))
  for second in 0..200 {
    if second == 100 { meal.take_dictation("a verry long letter ".repeat(10)) }
    meal.advance(1)
    for k, floater in meal.afloat {
      expect not meal.afloat[..k].any(other => floater.overlaps(other))
    }
  }
}

test "the same seed gives the same country, however time is sliced" {
  var first = Meal.new(5), second = Meal.new(5)
  first.advance(60)
  for _ in 0..3601 { second.advance(1.0 / 60.0) }
  expect first.country.bowl.corrections.size > 50
  expect first.country.bowl.piles == second.country.bowl.piles
}

test "the guest's words come up in the south, and the diner waits for them to sink" {
  var meal = Meal.new(1)
  meal.take_dictation("Untill, 42 we'll xyzzy soup")
  meal.advance(5)
  expect meal.afloat.map(floater => floater.text) == ["Untill,", "we'll", "xyzzy", "soup"]
  expect meal.afloat.map(floater => floater.outcome) is [:corrected(_), :unsure, :unsure, :right]
  expect meal.afloat.all(floater => floater.spot.center.y > serving.guest_waters)

  meal.advance(10)
  expect meal.afloat.size > 3 and meal.afloat.all(floater => floater.writer == :diner)
}

test "a line that the guest spells rightly moves no letter, and raises no rock" {
  var meal = Meal.new(143)
  meal.take_dictation(
    "My cousin Brian is a blonde teen who has given up dairy and wears a striped scarf."
  )
  meal.advance(30)
  expect meal.turns.last() is some(:floated(word)) and word.text == "scarf."
  expect meal.country.bowl.corrections.filter(one => one.writer == :guest) == []
  expect not meal.country.chronicle.landmarks.any(place => place.kind == :guest_heap)
}

test "a word that's too long for a line doesn't hold up the next" {
  var meal = Meal.new(1)
  meal.take_dictation("{"ab".repeat(150)} verry")
  meal.advance(5)
  expect meal.country.bowl.corrections.size == 1
}

test "an hour moves tens of thousands of letters, and leaves a country" {
  set_time_limit(480s)
  var meal = Meal.new(each(143, 1, 2))
  meal.advance(3600)
  chronicle = meal.country.chronicle
  expect chronicle.stranded + chronicle.quarried > 20_000
  expect meal.diner.lessons.size == 21

  names = chronicle.places(meal.country.bowl).map(place => place.name)
  expect names.any(name => name.ends_with("Mountains"))
  expect names.any(name => name.ends_with("Fjord"))

  great = chronicle.landmarks
    .filter(place => place.corrections >= 50)
    .map(place => place.name(meal.country.bowl))
  expect Set.of(great).size == great.size
}

test "after six hours there's still sea to write on, and the coasts still shift" {
  set_time_limit(480s)
  var meal = Meal.new(143)
  meal.advance(6 * 3600)
  before = meal.country.bowl.corrections.size
  meal.advance(600)
  expect meal.country.bowl.corrections.size - before > 500
}

type Milliseconds = Int where 0 <= it <= 7500
type Frames = List<Milliseconds> where it.size <= 5

// Runs a meal in one leap, and again in these frames and then short ones.
fn compare_paces(seed: Int, frames: [Milliseconds], seconds: F64) {
  var steady = Meal.new(seed), jerky = Meal.new(seed)
  steady.advance(seconds)
  for frame in frames { jerky.advance(F64(frame) / 1000) }
  while jerky.seconds < seconds - 1 { jerky.advance(0.3) }
  jerky.advance(seconds - jerky.seconds)
  expect steady.diner.lessons == jerky.diner.lessons
  expect steady.country.bowl.corrections.size > 10
  expect steady.country.bowl.corrections == jerky.country.bowl.corrections
}

// The address can have any seed, and a frame on the boil can be 7.5 seconds long.
test "any seed gives the same record at any frames" (seed: Int, frames: Frames) {
  set_time_limit(240s)
  compare_paces(seed, frames, 40.01)
}

test "long frames don't shift his lessons" {
  set_time_limit(240s)
  compare_paces(each(143, -1, Int.max_value()), List.filled(48, 7500), 400.01)
}

type WordLength = Int where 1 <= it <= 1000
type Typing = word(WordLength) | pause(Milliseconds)

test "no word of the guest's comes up under another, or is lost, whatever its length" (
  typing: List<Typing>,
) {
  set_time_limit(240s)
  var meal = Meal.new(1), typed = List<Text>(), risen = List<Text>()
  for step in typing {
    match step {
      :word(length) => {
        typed.push("x".repeat(length))
        meal.take_dictation("x".repeat(length))
      }
      :pause(time) => for _ in 0..time * 16 / 1000 { watch_tick(edit meal, edit risen) }
    }
  }

  while not meal.guest_words.is_empty() { watch_tick(edit meal, edit risen) }
  expect risen == typed
}

test "a long word that starts the guest's lines afresh waits for the words that it would cover" {
  var meal = Meal.new(1), risen = List<Text>()
  meal.take_dictation("One truly unquestionable conclusion")
  for _ in 0..8 * 16 { watch_tick(edit meal, edit risen) }
  expect risen == ["One", "truly", "unquestionable", "conclusion"]
}

test "every word of a long paste comes up, in order, and only its one mistake is corrected" {
  set_time_limit(240s)
  paste = each("{"the ".repeat(98)}committee untill ", "{"the ".repeat(248)}untill. ")
  var meal = Meal.new(143), risen = List<Text>()
  meal.take_dictation(paste)
  while not meal.guest_words.is_empty() { watch_tick(edit meal, edit risen) }
  expect risen.join(" ") == paste.trim()
  expect meal.country.bowl.corrections.map(one => one.fix.written) == [word_of("untill")]
}

// Checks each word that comes up in the next tick, and adds the guest's to `risen`.
fn watch_tick(edit meal: Meal, edit risen: List<Text>) {
  meal.advance(1 / ticks_a_second)
  for k, floater in meal.afloat {
    if floater.risen_at != meal.tick_time() { continue }
    expect not meal.afloat[..k].any(other => floater.overlaps(other))
    if floater.writer == :guest { risen.push(floater.text) }
  }
}

test "spare letters land inside the bowl, the guest's in the south and the diner's elsewhere" {
  set_time_limit(480s)
  var meal = Meal.new(each(143, 1, 2))
  for _ in 0..6 {
    meal.take_dictation("verry untill seperate")
    meal.advance(600)
  }

  for correction in meal.country.bowl.corrections {
    plot = correction.stranded_at else continue
    expect grid.is_in_bowl(plot)
    expect (grid.center(plot).y > serving.guest_waters + 7.5) == (correction.writer == :guest)
  }

  expect not meal.country.bowl.is_dry(grid.plot_at(meal.country.whirlpool))
}

test "the guest's letter has each word in order, and its mends are the guest's on the record" {
  var meal = Meal.new(143)
  meal.advance(20)
  meal.take_dictation("Untill, 42 untill")
  meal.advance(20)
  meal.take_dictation("soup xyzzy seperate")
  expect meal.turns.map(turn => (turn.text(), turn.second()))
    == [("Untill,", 20), ("42", 21), ("untill", 22)]
  expect meal.guest_words.stand_in() == ["soup", "xyzzy", "seperate"]

  meal.advance(20)
  record = meal.country.bowl.corrections
  mends = meal.turns.filter_map(turn => turn.correction())
  expect meal.turns.size == 6 and mends.size == 3 and record.size > 20
  expect mends == record.filter(one => one.writer == :guest)
}

test "once the rest are taken back, the words that are afloat finish, and the diner carries on" {
  var meal = Meal.new(143)
  meal.take_dictation("Dear Mum, I recieved your lovly parcell.")
  meal.advance(3)
  meal.take_back([])
  meal.advance(3)
  expect meal.afloat.map(floater => floater.text) == ["Dear", "Mum,", "I", "recieved"]

  meal.advance(4)
  expect meal.afloat.size > 0 and meal.afloat.all(floater => floater.writer == :diner)
  expect meal.turns.size == 4
  expect meal.country.bowl.corrections.count(one => one.writer == :guest) == 1
}

test "a word comes up beside the last that stayed, even if one that was taken back didn't fit there" {
  var meal = Meal.new(143), plain = Meal.new(143)
  meal.take_dictation("Dear Mum, I incomprehensibilities")
  plain.take_dictation("Dear Mum, I")
  meal.advance(3)
  plain.advance(3)
  meal.take_back([])
  meal.take_dictation("hello")
  plain.take_dictation("hello")
  meal.advance(1)
  plain.advance(1)
  expect meal.afloat.size == 4 and meal.afloat == plain.afloat
}
