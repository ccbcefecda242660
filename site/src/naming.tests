// Which word a place gets, and that it keeps it for the whole meal.
import test_tabs { becomes_true, css, wait }
import ./helpers/meals { charted, kept_meal }
import ./helpers/steps { reload, send, sit_down }
import ./meal { Meal }

test "Otterr Mountains keep their name when the guest sends “otterr”" with test_tabs {
  set_time_limit(480s)
  tab = sit_down(kept: kept_meal(480, words: [(60, "untill")]))
  expect becomes_true(1m, () => tab.is_visible("Gazetteer"))
  expect tab.texts(css(".gazetteer button")).has("Otterr Mountains 692 Rs stranded")

  send(tab, "otterr")
  wait(30s)
  for is_reloaded in [false, true] {
    if is_reloaded { reload(tab) }
    expect tab.texts(css(".gazetteer button span")).has("Otterr Mountains")
    expect tab.texts(css(".gazetteer button"))[0] == "Your Rock 2 letters of yours"
  }
}

test "at table 143, Aparently Cove keeps its word, and the hour has the great places that it had" {
  set_time_limit(240s)
  var dinner = Meal.new(143)
  dinner.advance_to(31 * 60 + 30)
  cove =
    charted(dinner).first_where(place => place.name == "Aparently Cove") else panic("it's there")
  dinner.advance_to(32 * 60)
  expect dinner.country.chronicle.landmarks[cove.id].name(dinner.country.bowl) == "Aparently Cove"

  dinner.advance_to(3600)
  expect charted(dinner)[..7].map(place => place.name) == [
    "Dearst Fjord", "Dreis Maelstrom", "Statione Mountains", "Finnally Mountains",
    "Postponned Mountains", "Rehearsall Mountains", "Weatherr Mountains",
  ]
}

// Each minute, the guest sends the words of some of the places that are on the map.
test "no place changes its word in four hours with nobody typing, or in one with a guest" {
  set_time_limit(960s)
  (seed, hours, has_guest) = each((143, 4, false), (70048, 1, false), (143, 1, true), (2, 1, true))
  var dinner = Meal.new(seed), words = Map<Size, Text>()
  for step in 0..hours * 360 {
    dinner.advance(10)
    for place in charted(dinner) {
      (word, _) = place.name.cut(' ')
      expect words.get_or_insert(place.id, word) == word
      if has_guest and step % 6 == 0 and place.id % 7 == step / 6 % 7 {
        dinner.take_dictation(word)
      }
    }
  }

  expect words.size > 10
}

fn entries(dinner: Meal) -> List<Text> {
  charted(dinner).map(place => "{place.name}: {place.origin}")
}

test "the guest's island keeps its word from later places, though it never shows it" {
  set_time_limit(240s)
  (word, hills) = each(("verry", "Untill Hills"), ("untill", "Ceilling Hills"))
  var dinner = Meal.new(143)
  dinner.take_dictation(word)
  dinner.advance_to(5 * 60)
  expect entries(dinner).has("{hills}: 385 Ls stranded")
}

// An older hill is called Untill, so the island is still after a word at its thirteenth letter.
test "the word that the guest's island keeps isn't settled at its twelfth correction" {
  set_time_limit(240s)
  (word, knoll) = each(("verry", "Vicarr Knoll"), ("vicarr", "Burried Knoll"))
  var dinner = Meal.new(143)
  dinner.advance_to(60)
  dinner.take_dictation("untill ".repeat(12) + word)
  dinner.advance_to(20 * 60)
  expect entries(dinner).has("{knoll}: 152 Rs stranded")
}

test "at table 70048, two coves find no word of their own in time, and share one" {
  set_time_limit(240s)
  var dinner = Meal.new(70048)
  dinner.advance_to(3600)
  expect entries(dinner).filter(entry => entry.starts_with("Friters"))
    == ["Friters Cove: 30 Ts dug out", "Friters Cove: 26 Ts dug out"]
}
