import shading { Vec2, vec2 }
import test_tabs { open_tab, wait }
import ./land/grid { Plot }
import ./looking { color_at, is_blue, is_china, is_pasta, is_soup, open_page, shows_near, skip }

with test_tabs

// About `count` places, spread evenly over the plots that pass the test.
fn places_where(count: Int, is_wanted: fn(Plot) -> Bool) -> List<Vec2> {
  var found = List<Vec2>()
  for plot in 0..grid.plot_count {
    if grid.center(plot).length() < 44 and is_wanted(plot) { found.push(grid.center(plot)) }
  }

  expect found.size >= count
  List.filled_by(count, k => found[k * found.size / count])
}

test "the first screen has land and sea where they were served, in a bowl on a blue cloth" {
  tab = open_page("/")
  skip(tab, 500ms)
  served = Meal.new(143).country.bowl
  inland = places_where(10, plot => grid.neighbors(plot).all(near => served.is_dry(near)))
  at_sea = places_where(10, plot => served.height(plot) == -3)
  expect inland.all(place => shows_near(tab, place, is_pasta))
  expect at_sea.all(place => is_soup(color_at(tab, place)))
  expect is_china(color_at(tab, vec2(0, -54.6)))
  expect is_blue(color_at(tab, vec2(-60, 30)))
  expect shows_near(tab, vec2(0, 53.6), is_blue)  // That's the N on the rim.
}

test "without a GPU, the page says what it needs" {
  expect open_tab("/").is_visible("This page needs WebGPU.")
}
