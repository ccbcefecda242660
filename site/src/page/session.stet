// Runs the meal, and draws it on each frame. The views ask for things here, and read the report.
import browser
import router
import storage
import ../diary { Diary }
import ../meal { Meal }
import ./guest_letter { GuestLetter }
import ./keeper { Kept }
import ./keeping
import ./pin
import ./report { Report }
import ./screen { Easel }

// This diner doubles his Ls, leaves out his Es, and muddles I and E.
pub const first_seed = 143

// The meal catches up with its diary this much at a time, which is more than any frame adds.
const seconds_a_slice = 8.0

pub table Pace | label: Str | speed: F64 {
  paused       | "Pause"    | 0
  simmering    | "Simmer"   | 1
  boiling      | "Boil"     | 30
}

pub live seed = router.query("seed")?.to_int() else first_seed
pub var pace = Pace.simmering
pub var news = Report {}
pub var letter = GuestLetter.new()
pub var percent_restored: Int? = none  // This is none once the meal is ready.

// This counts up whenever the guest comes to a table, or is given a fresh bowl.
pub var sitting = 0

var diary = Diary.new()

// `letter` may be a few frames behind the meal, but this count of its turns never is.
var turns_had: Size = 0
var is_report_due = false

// Every meal starts here, whether it's a new one or one that was kept.
fn start_meal(kept: Kept) {
  @diary = kept.diary
  (@news, @letter) = (Report { seconds: @diary.seconds.to_int_clamped() }, GuestLetter.new())
  pin.remove()
  screen.show_all()
  start_sitting(is_paused: kept.is_paused)
  play.restart()
}

// However the guest comes to a meal, its letter has no word chosen, and it's off the boil.
fn start_sitting(is_paused: Bool) {
  @sitting += 1
  pin.forget_word()
  set_pace(if is_paused { :paused } else { :simmering })
}

pub fn fresh_bowl() {
  keeping.forget_meal()
  start_meal(Kept.fresh())
}

pub fn next_diner() { router.push("?seed={Random.below(100_000)}") }

task follow_the_address {
  restart on @seed

  open_table()
}

fn open_table() {
  save()
  start_meal(keeping.change_table(@seed, left: @diary, turns_seen: @letter.turns.size))
}

// Back may bring the page out of the browser's cache just as it was, which is coming back too.
task welcome_back {
  window.on_pageshow(event => if event.persisted { come_back() })
  await until false
}

fn come_back() {
  start_sitting(is_paused: @pace == :paused)

  // That saved the meal, so this tab has heard of any other that has taken the table.
  if keeping.standing == :displaced {
    open_table()
  } else {
    // Another may have opened it meanwhile, and be waiting for room to say so.
    keeping.retake_table()
    save()
  }
}

pub fn set_pace(chosen: Pace) {
  @pace = chosen
  save()
}

pub fn has_written() -> Bool { not @diary.words.is_empty() }

// Typing sets the usual pace, so that the guest can watch what becomes of the words.
pub fn dictate(text: Str) {
  @diary.write(text)
  keeping.clear_notices()
  set_pace(:simmering)
}

// The words leave the letter and the storage now, and the meal before its next tick.
pub fn take_back() {
  @diary.take_back(@turns_had)
  @letter.take_back(@turns_had)
  @is_report_due = true
  save()
}

fn save() { keeping.save(@diary, is_paused: @pace == :paused) }

// A word or a change of pace is saved at once, so this is only for the clock.
task keep_the_clock {
  loop {
    await sleep(1s)
    save()
  }
}

// A save is also how a tab finds out that another has opened its table.
live other_tabs = storage.watch(keeper.marks, on.outside_change: save())

// Makes the meal from its diary, and then moves it on and draws it at each frame.
task play {
  run while screen.canvas is some(canvas)

  var dinner = await restore()
  report_on(dinner)
  var easel: Easel? = none
  var last_frame = await Window.next_frame(), reported_at = 0.0, ripple_time = 0.0
  loop {
    now = await Window.next_frame()

    // A hidden tab gets no frames, so the gap is limited.
    seconds = min((now - last_frame) / 1000, 0.25)
    last_frame = now
    move_on(edit dinner, seconds)
    ripple_time += seconds * min(@pace.speed, 3)
    if now - reported_at >= 200 or @is_report_due {
      report_on(dinner)
      reported_at = now
    }

    screen.measure(canvas)

    // On the boil, words would only flicker.
    screen.draw(edit easel, canvas, dinner, F32(ripple_time), shows_words: @pace != :boiling)
  }
}

// It rests between slices, so that the page can answer. The diary's clock stands still meanwhile.
fn restore() -> Meal {
  var dinner = Meal.new(@seed)
  while not catch_up(edit dinner) {
    @percent_restored = (100 * dinner.seconds / @diary.seconds).to_int_clamped()
    await sleep(4ms)
  }

  @percent_restored = none
  dinner
}

fn catch_up(edit dinner: Meal) -> Bool {
  is_caught_up = @diary.replay(edit dinner, seconds_a_slice)
  @turns_had = dinner.turns.size
  is_caught_up
}

fn report_on(dinner: Meal) {
  (@news, @is_report_due) = (Report.of(dinner), false)
  if @letter.is_behind(dinner) { @letter = GuestLetter.of(dinner) }
  pin.sound(dinner.country)
}

fn move_on(edit dinner: Meal, seconds: F64) {
  hour = (dinner.seconds / 3600).floor()
  @diary.pass(seconds * @pace.speed)
  _ = catch_up(edit dinner)

  // The soup comes off the boil on the hour, so that it doesn't race on with nobody watching.
  if (dinner.seconds / 3600).floor() > hour { @pace = :simmering }
}
