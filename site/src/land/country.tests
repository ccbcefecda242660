import shading { vec2 }
import ../spelling/alphabet { word_of }

fn write(edit country: Country, word: Str, writer: Writer = :diner) -> Outcome {
  country.proofread(word_of(word), vec2(30, 0), writer, 0)
}

fn changed_plots(country: Country) -> List<Plot> {
  var plots = List<Plot>()
  for plot in 0..grid.plot_count {
    if country.bowl.rise(plot) != 0 { plots.push(plot) }
  }

  plots
}

test "spare Ls raise a mountain out of the sea" {
  var country = Country.new(random.new(each(0..3)))
  for _ in 0..250 { expect write(edit country, "untill") is :corrected(_) }
  raised = changed_plots(country)
  expect raised.sum(plot => country.bowl.rise(plot)) == 250
  expect raised.all(plot => country.bowl.piles[plot].last() == 'l')
  expect raised.all(plot => grid.distance_squared(plot, raised[0]) < 16 * 16)
  expect raised.any(plot => country.bowl.height(plot) >= 6)
}

test "missing Es let the sea into the land" {
  var country = Country.new(random.new(each(0..3)))
  for _ in 0..450 { expect write(edit country, "lovly") is :corrected(_) }
  dug = changed_plots(country)
  expect dug.sum(plot => country.bowl.rise(plot)) == -450
  expect dug.count(
    plot => country.bowl.served[plot].size > bowl.sea_level and not country.bowl.is_dry(plot)
  ) > 10
}

test "a word floats by unmended once no shore has its letter" {
  var country = Country.new(random.new(1))
  while write(edit country, "lovly") is :corrected(_) {}
  expect write(edit country, "lovly") == :short
  expect country.bowl.corrections.size > 500
}

test "the guest's very first spare letter is dry land, on the guest's own shoal" {
  var country = Country.new(random.new(each(0..8)))
  expect write(edit country, "verry", :guest) is :corrected(_)
  [plot] = changed_plots(country) else panic("one letter moved")
  expect country.bowl.is_dry(plot)
  expect (grid.center(plot) - serving.guest_shoal).length() < 5
}

fn gazetteer(country: Country) -> List<Text> {
  charted = country.chronicle.places(country.bowl).sorted_by(place => place.id)
  charted.map(place => "{place.name}: {place.origin}")
}

test "a place is named for the first word that made it, once it's large enough" {
  var country = Country.new(random.new(1))
  for word in ["untill", "lovly", "freind"] { _ = write(edit country, word) }
  _ = write(edit country, "verry", :guest)
  expect gazetteer(country) == ["Your Rock: 1 letter of yours"]

  for _ in 0..59 {
    for word in ["dreadfull", "lettr", "recieve"] { _ = write(edit country, word) }
  }

  expect gazetteer(country)[..3] == [
    "Untill Knoll: 60 Ls stranded",
    "Lovly Cove: 60 Es dug out",
    "Freind Whirlpool: 60 pairs turned round",
  ]
}

test "parsley grows on raised land once it's old, and never on the flats or in the sea" {
  var country = Country.new(random.new(1))
  for _ in 0..250 {
    _ = country.proofread(word_of("untill"), vec2(30, 0), :diner, 1000)
  }

  (chronicle, soup) = (country.chronicle, country.bowl)
  for plot in 0..grid.plot_count {
    expect chronicle.parsley(plot, soup, 1090) == 0
    if soup.rise(plot) == 0 or not soup.is_dry(plot) {
      expect chronicle.parsley(plot, soup, 9000) == 0
    }
  }

  expect changed_plots(country).count(plot => chronicle.parsley(plot, soup, 1400) == 0.5) > 10
}

test "a missing letter comes from the waterline that's nearest to its word" {
  var country = Country.new(random.new(1))
  place = each(vec2(0, 44), vec2(-44, 10), vec2(44, 10))
  plots = List.filled_by(grid.plot_count, plot => plot)
  distances = plots
    .filter(plot => country.bowl.is_dry(plot))
    .map(plot => (grid.center(plot) - place).length())
  to_land = distances.min() else panic("there are three banks")

  _ = country.proofread(word_of("tomorow"), place, :diner, 0)
  [quarry] = changed_plots(country) else panic("one letter moved")
  expect (grid.center(quarry) - place).length().is_near(to_land, 1)
}

test "mountains come off the map once they've been quarried away" {
  var country = Country.new(random.new(1))
  for _ in 0..700 { _ = write(edit country, "gardene") }
  expect gazetteer(country).any(entry => entry.starts_with("Gardene"))
  while write(edit country, "lovly") is :corrected(_) {}
  expect not gazetteer(country).any(entry => entry.starts_with("Gardene"))
}

test "a slip that points to a lookalike, or to two words, moves no letter" {
  var country = Country.new(random.new(1))
  expect write(edit country, "dairy") == :right
  expect write(edit country, "dairry") == :unsure
  expect write(edit country, "quiete") == :unsure  // It could be "quiet" or "quite".
  expect country.bowl.corrections == []
}

test "a word floats by unmended once every copy of its spare letter is ashore" {
  var country = Country.new(random.new(1))
  for _ in 0..country.bowl.adrift[rank('r')] {
    expect write(edit country, "verry", :guest) is :corrected(_)
  }

  expect write(edit country, "verry", :guest) == :glutted('r')
  expect write(edit country, "tomorow") is :corrected(_)
  expect write(edit country, "verry", :guest) is :corrected(_)
}

test "every swap goes to the one whirlpool, which is named at the twelfth" {
  var country = Country.new(random.new(each(0..3)))
  for k in 0..11 {
    _ = country.proofread(word_of("freind"), vec2(F32(k) * 8 - 40, 0), :diner, 0)
  }

  expect gazetteer(country) == []
  _ = write(edit country, "teh", :guest)
  expect gazetteer(country) == ["Freind Eddy: 12 pairs turned round"]
  expect country.chronicle.places(country.bowl)[0].heart == grid.plot_at(country.whirlpool)
}

test "one letter that's dug from two far coasts makes two bays, each with its own count" {
  var country = Country.new(random.new(1))
  for _ in 0..3 {
    _ = country.proofread(word_of("tomorow"), vec2(-44, 0), :diner, 0)
  }

  for _ in 0..5 {
    _ = country.proofread(word_of("sory"), vec2(44, 0), :diner, 0)
  }

  _ = country.proofread(word_of("sory"), vec2(-44, 0), :guest, 0)
  expect country.chronicle.landmarks.map(known => "{known.word} {known.corrections}")
    == ["Tomorow 4", "Sory 5"]
}

test "parsley starts again wherever a letter is dug or stranded, and keeps off the summits" {
  var country = Country.new(random.new(1))
  for _ in 0..2000 { _ = write(edit country, "verry", :guest) }
  summits = changed_plots(country).filter(plot => country.bowl.height(plot) > 8)
  expect summits.size > 0
  expect summits.all(plot => country.chronicle.parsley(plot, country.bowl, 1000) == 0)

  word = word_of(each("tomorow", "verry"))
  var cleared = 0
  for _ in 0..200 {
    before = copy country.chronicle
    :corrected(correction) =
      country.proofread(word, serving.guest_shoal, :guest, 1000) else panic("there are Rs to spare")
    plot = (correction.quarried_at else correction.stranded_at) else panic("a letter moved")
    if before.parsley(plot, country.bowl, 1000) == 1 { cleared += 1 }
    expect country.chronicle.parsley(plot, country.bowl, 1000) == 0
  }

  expect cleared > 0
}
