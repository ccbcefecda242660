import ../land/provenance { Provenance }

// What the page shows when a place is chosen.
fn chosen(place: Place, dinner: Meal) -> Provenance { Provenance.of(place.heart, dinner.country) }

test "at table 77 at the hour, each bay lists a word that lacked its letter" {
  set_time_limit(240s)
  var dinner = Meal.new(77)
  dinner.advance(3600)
  var bays = 0, strangers = List<Text>()
  for place in charted(dinner) {
    :pit(letter) = place.landmark.kind else continue
    bays += 1
    if not chosen(place, dinner).latest.any(one => one.fix.missing() == letter) {
      strangers.push(place.landmark.name())
    }
  }

  expect bays >= 3 and strangers == []
}

test "at table 77 at the hour, the Es that were dug from a heap of Es have left no fjord" {
  set_time_limit(240s)
  var dinner = Meal.new(77)
  dinner.advance(3600)
  names = charted(dinner).map(place => place.landmark.name())
  expect names.filter(name => name.ends_with("Fjord")) == ["Mothr Fjord", "Confiscatd Fjord"]
}
