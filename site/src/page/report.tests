import shading { Vec2 }
import ../helpers/meals { charted }
import ../land/bowl { Bowl, Correction }
import ../land/grid
import ../land/provenance { Provenance }
import ./labels
import ./viewport { Viewport }

// What the page shows when a place is chosen.
fn chosen(place: Place, dinner: Meal) -> Provenance {
  Provenance.of_place(place, dinner.country) else panic("it was on this meal's map")
}

test "at table 77 at the hour, each bay lists a word that lacked its letter" {
  set_time_limit(240s)
  var dinner = Meal.new(77)
  dinner.advance(3600)
  var bays = 0, strangers = List<Text>()
  for place in charted(dinner) {
    :pit(letter) = place.kind else continue
    bays += 1
    if not chosen(place, dinner).latest.any(one => one.fix.missing() == letter) {
      strangers.push(place.name)
    }
  }

  expect bays >= 3 and strangers == []
}

test "at table 143 at the hour, the Es that were dug from a heap of Es have left no fjord" {
  set_time_limit(240s)
  var dinner = Meal.new(143)
  dinner.advance(3600)
  names = charted(dinner).map(place => place.name)
  expect names.filter(name => name.ends_with("Fjord")) == ["Dearst Fjord", "Albrt Fjord"]
  expect dinner.country.chronicle.landmarks.any(
    known => known.word == "Wilfrd" and known.kind == :pit('e') and known.corrections > 1000
  )
}

// Whether a correction did what the gazetteer says of a place, at the spot that it leads to.
fn made(correction: Correction, place: Place) -> Bool {
  match place.kind {
    :pit(letter) => correction.fix.missing() == letter and correction.quarried_at == place.heart
    :heap(letter) => correction.fix.spare() == letter and correction.stranded_at == place.heart
    :guest_heap => correction.writer == :guest and correction.stranded_at == place.heart
    :whirlpool => correction.fix.mend is :swap(_)
  }
}

// The sea is drawn at its darkest where twenty letters have gone.
fn dark_plots_near(place: Vec2, soup: Bowl) -> Int {
  plots = List.filled_by(grid.plot_count, plot => plot)
  plots.count(plot => soup.rise(plot) <= -20 and (grid.center(plot) - place).length() < 5)
}

test "at any table and time, a place lists a word that made it, and a fjord's name is by a deep" {
  set_time_limit(960s)
  var dinner = Meal.new(each(143, 77, 1, 2, 3, 4))
  sight = Viewport { width: 1280, height: 680 }
  for minute in 1..=75 {
    if minute % 10 == 0 {
      dinner.take_dictation("verry untill seperate lovly tomorow freind")
    }

    dinner.advance(60)
    for place in charted(dinner) {
      expect chosen(place, dinner).latest.any(correction => made(correction, place))
      if not place.name.ends_with("Fjord") { continue }
      [label] = labels.arrange([place], sight) else panic("the whole bowl is in sight")

      // A name may lie on the line between two plots, so this looks a pixel below it.
      (soup, name_at) = (dinner.country.bowl, sight.place_at(label.x, label.y + 1))
      expect dark_plots_near(name_at, soup) >= 3
      expect soup.is_dry(grid.plot_at(name_at)) or soup.rise(grid.plot_at(name_at)) <= -12
    }
  }

  expect charted(dinner).any(place => place.name.ends_with("Fjord"))
  expect charted(dinner).any(place => place.name.ends_with("Mountains"))
}

test "a place that was chosen early on still lists only its own words at the hour" {
  set_time_limit(240s)
  var dinner = Meal.new(77)
  dinner.advance(300)
  early = charted(dinner)
  dinner.advance(3300)
  expect early.size > 7
  for place in early {
    (found, by_hand) = (chosen(place, dinner), Provenance.of(place.heart, dinner.country))
    expect found.latest.size > 0 and found.latest.all(correction => made(correction, place))
    expect found.latest.all(correction => dinner.country.bowl.corrections.has(correction))
    expect Provenance { ..found, latest: by_hand.latest, place_name: none } == by_hand
  }
}

test "a place from the last diner's map has nothing to list at the next table" {
  var dinner = Meal.new(77)
  dinner.take_dictation("verry")
  dinner.advance(1)
  [rock] = charted(dinner) else panic("the guest has raised one")
  var next = Meal.new(143)
  next.advance(each(0.0, 60.0))
  expect Provenance.of_place(rock, next.country) is none
}

test "the guest is told when no shore has the letter that a word needs" {
  var dinner = Meal.new(1)
  dinner.take_dictation("lovly")
  dinner.advance(1)
  some(:floated(word)) = dinner.turns.last() else panic("it has come up")
  expect remark_on(Floater { ..word, outcome: :short })
    == "The soup would mend “lovly”, but can’t find the letter for it."
}

test "the guest is told when the land has no room for a spare letter" {
  set_time_limit(240s)
  var dinner = Meal.new(1)
  adrift = dinner.country.bowl.adrift[alphabet.rank('r')]
  dinner.take_dictation("verry ".repeat(adrift + 1))
  while dinner.country.chronicle.stranded < adrift { dinner.advance(1) }
  dinner.advance(5)
  expect Report.of(dinner).remark
    == "The soup would mend “verry”, but the land can’t take another R."
}

test "at the first table at 16:00, the soup mends the “lovly” that the page suggests" {
  set_time_limit(240s)
  var dinner = Meal.new(143)
  dinner.advance(16 * 60)
  dinner.take_dictation("lovly")
  dinner.advance(1)
  expect Report.of(dinner).remark == "“lovely”, surely. Your E is dug from the nearest shore."
}

table Script | sample: Str {
  latin      | "x"
  digits     | "4"
  cyrillic   | "я"
  accented   | "é"
  emoji      | "🍅"
  dashes     | "—"
}

type Length = Int where 1 <= it <= 30
type Line = List<(Script, Length)> where it.size <= 6

// The page may read the report as seldom as four times a second.
test "the guest sees a remark on each word in turn, and only those with pasta float" (line: Line) {
  set_time_limit(240s)
  var dinner = Meal.new(1), words = List<Text>(), seen = List<Text>(), floated = List<Text>()
  for position, (script, length) in line { words.push("{script.sample.repeat(length)}{position}") }

  dinner.take_dictation(words.join(" "))
  for _ in 0..4 * 6 * line.size {
    dinner.advance(0.25)
    remark = Report.of(dinner).remark
    if remark != (seen.last() else Report {}.remark) { seen.push(remark) }
    for word in dinner.afloat {
      if word.writer == :guest and not floated.has(word.text) { floated.push(word.text) }
    }
  }

  expect floated == words.filter(word => word.has('x'))
  expect seen == words.map(word => if word.has('x') {
    "The soup isn’t sure about “{word}”, and lets it float by."
  } else {
    "The soup has no pasta for “{word}”."
  })
}
