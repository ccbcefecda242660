import shading { Vec2, direction, vec2 }
import test_tabs { css, role, wait }
import ./helpers/meals { kept_meal }
import ./helpers/picture {
  color_at, is_blue, is_china, is_deep, is_parsley, is_pasta, is_soup, shows_near, skip,
}
import ./helpers/reading { is_zoomed, kept_diary }
import ./helpers/steps { boil, field, plain_window, sit_down, wait_for_meal }
import ./land/grid { Plot }
import ./land/serving { guest_shoal }
import ./meal { Meal }
import ./page/session
import ./paint/glyphs { shape_of }
import ./paint/pasta { Piece }
import ./paint/words

with test_tabs

// The page's meal, run separately, which says where things ought to be drawn.
fn twin_at(seconds: F64) -> Meal {
  var twin = Meal.new(session.first_seed)
  twin.advance(seconds)
  twin
}

// About `count` places, spread evenly over the plots that pass the test.
fn places_where(count: Int, is_wanted: fn(Plot) -> Bool) -> List<Vec2> {
  var found = List<Vec2>()
  for plot in 0..grid.plot_count {
    if grid.center(plot).length() < 44 and is_wanted(plot) { found.push(grid.center(plot)) }
  }

  expect found.size >= count
  List.filled_by(count, k => found[k * found.size / count])
}

test "the first screen has land and sea where they were served, in a bowl on a blue cloth" {
  set_time_limit(1920s)
  tab = sit_down(window: plain_window, has_gpu: true)
  skip(tab, 500ms)
  served = Meal.new(session.first_seed).country.bowl
  inland = places_where(10, plot => grid.neighbors(plot).all(near => served.is_dry(near)))
  at_sea = places_where(10, plot => served.height(plot) == -3)
  expect inland.all(place => shows_near(tab, place, is_pasta))
  expect at_sea.all(place => is_soup(color_at(tab, place)))
  expect is_china(color_at(tab, vec2(0, -54.6)))
  expect is_blue(color_at(tab, vec2(-60, 30)))
  expect shows_near(tab, vec2(0, 53.6), is_blue)  // That's the N on the rim.
}

test "a word floats up in pasta, a letter crosses the sea, and the word sinks" {
  set_time_limit(1920s)
  tab = sit_down(window: plain_window, has_gpu: true)
  skip(tab, 6s)
  cast = words.cast(twin_at(6))
  stem = cast.pieces.first_where(piece => piece.shape == shape_of('i')) else panic("he wrote I")

  // This E is over open water and clear of every word, so nothing else could be taken for it.
  traveler =
    cast.travelers.last_where(piece => piece.shape == shape_of('e')) else panic("he left one out")
  expect twin_at(6).country.is_open_water(traveler.at)
  expect cast.pieces.all(piece => (piece.at - traveler.at).length() > 3)
  upright = traveler.at + vec2(-traveler.size / 3, 0).rotate(direction(traveler.angle))
  expect is_pasta(color_at(tab, stem.at))
  expect shows_near(tab, upright, is_pasta)

  skip(tab, 3s)
  expect is_soup(color_at(tab, stem.at))
}

// The middles of the Is and Ts that are plain to see, over open water and clear of the `others`.
fn lone_stems(pieces: [Piece], others: [Piece], twin: Meal) -> List<Vec2> {
  pieces
    .filter(piece => piece.shape == shape_of('i') or piece.shape == shape_of('t'))
    .filter(piece => piece.opacity == 1 and twin.country.is_open_water(piece.at))
    .map(piece => piece.at)
    .filter(place => others.all(other => (other.at - place).length() > 3))
}

test "on the boil, the picture has the letters that travel, and on Pause their words too" {
  set_time_limit(1920s)
  tab = sit_down(window: plain_window, kept: kept_meal(285), has_gpu: true)
  tab.set_gpu_drawing(false)
  wait_for_meal(tab)
  wait(500ms)
  tab.click("Boil")
  skip(tab, 500ms)

  twin = twin_at(300)
  cast = words.cast(twin)
  stems = lone_stems(cast.pieces, cast.travelers, twin)[..3]
  traveling = lone_stems(cast.travelers, cast.pieces, twin)[..1]
  expect traveling.all(place => is_pasta(color_at(tab, place)))
  expect stems.all(place => is_soup(color_at(tab, place)))

  tab.click("Pause")
  skip(tab, 250ms)
  expect kept_diary(tab).seconds == 300
  expect (stems + traveling).all(place => is_pasta(color_at(tab, place)))
}

test "some minutes on, there are hills, a fjord, a whirlpool and parsley" {
  set_time_limit(1920s)
  tab = sit_down(window: plain_window, has_gpu: true)
  skip(tab, 8m)
  twin = twin_at(480).country
  soup = twin.bowl
  hills = places_where(3, plot => soup.rise(plot) > 6 and soup.piles[plot].last() == 'l')
  fjord = places_where(3, plot => grid.neighbors(plot).all(near => soup.rise(near) < -20))
  forest = places_where(8, plot => twin.chronicle.parsley(plot, soup, 480) > 0.25)
  expect hills.all(place => shows_near(tab, place, is_pasta))
  expect fjord.all(place => shows_near(tab, place, is_deep))
  expect forest.any(place => shows_near(tab, place, is_parsley))
  expect shows_near(tab, twin.whirlpool, is_deep)
}

test "the guest's spare letters raise a blue island, which outlasts the loss of the GPU" {
  set_time_limit(1920s)
  tab = sit_down(window: plain_window, has_gpu: true)
  skip(tab, 500ms)
  expect not shows_near(tab, guest_shoal, is_blue)
  tab.type(field, "verry ".repeat(20))
  tab.lose_gpu()
  skip(tab, 30s)
  expect shows_near(tab, guest_shoal, is_blue)
}

test "the guest's island is in the picture again after a reload" {
  set_time_limit(1920s)
  tab = sit_down(window: plain_window, has_gpu: true)
  tab.set_gpu_drawing(false)
  tab.paste(field, "verry ".repeat(20))
  boil(tab, 30s)
  tab.reload()
  skip(tab, 1s)
  expect tab.is_visible(css("canvas")) and shows_near(tab, guest_shoal, is_blue)
}

test "README.md's example runs as shown" {
  set_time_limit(480s)
  tab = sit_down()
  wait(3s)
  tab.type(field, "untill ")
  wait(500ms)
  expect tab.texts(role(:status)) == ["“until”, surely. Your spare L goes to your shoal."]

  wait(5s)
  expect tab.texts(css(".gazetteer button"))[0] == "Your Rock 1 letter of yours"
  tab.click("Your Rock 1 letter of yours")
  wait(500ms)
  expect is_zoomed(tab) and tab.texts(css(".sounding li")) == ["0:03 you wrote untill for until"]

  for button in ["Close", "Show all", "Boil"] { tab.click(button) }
  wait(2m)
  expect tab.attribute("Simmer", "aria-pressed") == "true"
  expect tab.has_text(css(".gazetteer"), "Mountains")
}

test "without a GPU, the page says what it needs" {
  set_time_limit(240s)
  expect sit_down().is_visible("This page needs WebGPU.")
}

// Anything can be dragged behind the text, from the dark cloth to the white rim. A test can't read
// the colors of what lies over the canvas, so this goes by the classes that have a background.
test "the title and all other writing have a paper or a ribbon behind them" {
  set_time_limit(240s)
  tab = sit_down(window: (1280, 680))
  tab.type(field, "verry ")
  wait(2s)
  if each(false, true) { tab.click(css(".gazetteer button")) }
  wait(1s)
  writing = ":is(h1, h2, h3, p, li, label, small, span, a, button)"
  expect tab.texts(css("{writing}:not(:empty, .paper, .paper *, .place, .zoom *)")) == []
  expect tab.texts(css(".paper h1")) == ["Islands of Bad Spelling"]
}

test "at 900 by 600, the picture has only rim and cloth under the papers" {
  set_time_limit(1920s)
  tab = sit_down(window: (900, 600), has_gpu: true)
  skip(tab, 750ms)
  for paper in tab.bounding_boxes(css(".paper")) {
    x = F64(450).clamp(paper.x, paper.x + paper.width)
    y = F64(300).clamp(paper.y, paper.y + paper.height)
    expect not is_soup(tab.color_at(css("canvas"), x, y))
  }

  // The soup still takes up most of the room between them.
  expect [250.0, 650.0].all(x => is_soup(tab.color_at(css("canvas"), x, 300)))
}
