import ../helpers/bank { bank_of_es, dig }

// A bay that has dug each of these depths, in turn, along the edge of the bank.
fn bay(depths: [Int]) -> Place? {
  var soup = bank_of_es(), pit = Landmark.new(:pit('e'), "Lovly", grid.center(600))
  for along, depth in depths {
    plot = 600 + along
    for _ in 0..depth { pit.add(dig(edit soup, plot), plot) }
  }

  pit.on_map(0, soup)
}

fn entry(place: Place?) -> Text? { place.map(found => "{found.name}: {found.origin}") }

test "a scraped coast has no name until some of it is twelve letters deep" {
  scraped = List.filled(50, 11)
  expect bay(scraped) is none
  expect entry(bay([12] + scraped)) == "Lovly Cove: 562 Es dug out"
  expect bay([12] + scraped)?.heart == 600
}

test "notches in a coast are enough for a name, if one of them is an inlet" {
  expect entry(bay([0, 0, 6, 0, 0, 6])) == "Lovly Cove: 12 Es dug out"
  expect bay([0, 0, 5, 0, 0, 5, 0, 0, 5]) is none
}

test "a bay keeps a title only while half of what that needs is missing from its deeps" {
  scraped = List.filled(50, 11)
  expect bay([25, 25, 24] + scraped)?.name == "Lovly Cove"
  expect bay([25, 25, 25] + scraped)?.name == "Lovly Bay"
  expect bay(List.filled(9, 25) + [24] + scraped)?.name == "Lovly Bay"
  expect bay(List.filled(9, 25) + [25] + scraped)?.name == "Lovly Fjord"
}

// Each of a kind's titles, with the count that earns it.
fn ladder(kind: Kind) -> Text {
  var rungs = "{title(kind, 0)}"
  for count in 1..5000 {
    if title(kind, count) != title(kind, count - 1) { rungs.add(", {count} {title(kind, count)}") }
  }

  rungs
}

test ladder {
  :heap('l')  => "Shoal, 50 Knoll, 250 Hills, 600 Mountains"
  :pit('e')   => "Cove, 150 Bay, 500 Fjord"
  :whirlpool  => "Eddy, 50 Whirlpool, 500 Maelstrom"
  :guest_heap => "Rock, 5 Skerries, 20 Island, 100 Kingdom"
}
