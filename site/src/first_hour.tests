// There are Es to be had all through a table's first hour. slow/tables.sh tries more tables.
import ./land/bowl { Bowl }
import ./land/grid { Plot }
import ./land/shore
import ./meal { Floater, Meal }
import ./spelling/dictionary { Dictionary }
import ./spelling/speller

const ticks_a_minute = 60 * 16

fn is_shore_with_e(soup: Bowl, plot: Plot) -> Bool {
  shore.is_shore(soup, plot) and soup.piles[plot].has('e')
}

fn shores_with_e(soup: Bowl) -> List<Plot> {
  List.filled_by(grid.plot_count, plot => Plot(plot)).filter(plot => is_shore_with_e(soup, plot))
}

fn lacked_an_e(word: Floater, english: Dictionary) -> Bool {
  word.outcome is :short
    and speller.judge(word.letters, english) is :wrong(fix)
    and fix.missing() == 'e'
}

// Runs the hour, and checks it after every tick. A guest asks for an E as each minute starts.
pub fn watch_first_hour(seed: Int, has_guest: Bool) {
  var dinner = Meal.new(seed), last_seen: Plot = 0
  english = Dictionary.english()
  for tick in 0..60 * ticks_a_minute {
    if has_guest and tick % ticks_a_minute == 0 { dinner.take_dictation("lovly") }
    dinner.advance(60 / F64(ticks_a_minute))
    expect not dinner.afloat.any(word => lacked_an_e(word, english))
    if not is_shore_with_e(dinner.country.bowl, last_seen) {
      shores = shores_with_e(dinner.country.bowl)
      expect shores.size > 0
      last_seen = shores[0]
    }
  }

  soup = dinner.country.bowl
  expect soup.corrections.count(one => one.writer == :guest) == if has_guest { 60 } else { 0 }
  places = dinner.country.chronicle.places(soup)
  expect places.any(place => place.kind == :pit('e') and place.name.ends_with("Fjord"))
  expect places.any(place => place.name.ends_with("Mountains"))
}

// The diner at table 83 is one of the few who are slow to take to leaving out Es.
test "if nobody types, a shore has an E all hour, which leaves a fjord of them and mountains" {
  set_time_limit(960s)
  watch_first_hour(each(143, 26, 77, 50007, 50009, 83), false)
}

test "a guest who asks for an E a minute gets all sixty, each from the nearest shore" {
  set_time_limit(480s)
  var dinner = Meal.new(each(143, 26))
  for minute in 0..60 {
    dinner.advance(F64(minute * 60) - dinner.seconds)
    dinner.take_dictation("lovly")
    var shores = List<Plot>()
    while not dinner.afloat.any(word => word.writer == :guest) {
      shores = shores_with_e(dinner.country.bowl)
      dinner.advance(60 / F64(ticks_a_minute))
    }

    [word] = dinner.afloat.filter(one => one.writer == :guest) else panic("one was typed")
    expect word.outcome is :corrected(correction)
      and correction.fix.mended() == "lovely".bytes
      and correction.quarried_at is some(quarry)
      and shores.has(quarry)
      and shores.all(plot => distance_to(word, quarry) <= distance_to(word, plot))
  }
}

fn distance_to(word: Floater, plot: Plot) -> Int {
  grid.distance_squared(grid.plot_at(word.spot.center), plot)
}
