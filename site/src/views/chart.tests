import test_tabs { BoundingBox, BrowserTab, css, wait }
import ../helpers/steps { boil, field, plain_window, sit_down, touch }
import ../meal { Meal }

with test_tabs

fn middle_of(tab: BrowserTab, name: Str) -> (F64, F64) {
  box = tab.bounding_box(css(".place", showing: name))
  (box.x + box.width / 2, box.y + box.height / 2)
}

test "a name lies just below its place, clear of the others, and follows a zoom and a drag" {
  set_time_limit(480s)
  tab = sit_down(window: plain_window)
  boil(tab, 3m)
  boxes = tab.bounding_boxes(css(".place"))
  expect boxes.size >= 3
  for k, box in boxes { expect not boxes[..k].any(other => box.overlaps(other)) }

  // At twice the size, a plot is ten pixels wide.
  tab.click("Zoom in")
  whirlpool = Meal.new(session.first_seed).country.whirlpool.to_f64()
  (x, y) = middle_of(tab, "Dreis")
  expect x.is_near(550 + whirlpool.x * 10, 1) and y.is_near(290 + whirlpool.y * 10 + 35, 1)

  tab.point_at(css("canvas"), 550, 200)
  tab.pointer_down()
  tab.point_at(css("canvas"), 550, 300)
  tab.pointer_up()
  expect middle_of(tab, "Dreis").1.is_near(y + 100, 1)
}

test "the soup that shows below the gazetteer can be touched" {
  set_time_limit(240s)
  tab = sit_down(window: (1280, 680))
  wait(1s)
  for _ in 0..2 { tab.click("Zoom in") }
  touch(tab, 1100, 400)
  expect tab.count(css(".pin")) == 1
}

test "a pointer reaches the bowl wherever nothing is seen to cover it" {
  set_time_limit(480s)
  (width, height) = each((390, 700), (1280, 680), (1920, 1080))
  tab = sit_down(window: (width, height))
  wait(1s)
  (picture, covers) = (tab.bounding_box(css("canvas")), tab.bounding_boxes(css(".paper, .zoom *")))
  var tried = 0
  for k in 0..100 {
    x = picture.width * (F64(k % 10) + 0.5) / 10
    y = picture.height * (F64(k / 10) + 0.5) / 10
    around = BoundingBox { x: x - 2, y: y - 2, width: 4, height: 4 }
    if covers.any(cover => cover.overlaps(around)) { continue }
    tab.point_at(css("canvas"), x, y)  // This fails if it hits anything else.
    tried += 1
  }

  expect tried > 40
}

test "a spot can be sounded from the keyboard" {
  set_time_limit(240s)
  tab = sit_down()
  wait(1s)
  tab.press_in(css("canvas"), "enter")
  wait(1s)
  expect tab.count(css(".pin")) == 1 and tab.count(css(".sounding")) == 1
  expect tab.is_focused(css("canvas")) and tab.is_visible(css(".keys"))
}

// The first four are as far as the soup goes, and then come a knoll and a fjord.
test "the keys find out what a touch does, anywhere in the bowl, and keep the pin in sight" {
  set_time_limit(960s)
  (across, down) = each((48, 0), (-49, 0), (0, 48), (0, -49), (-7, 21), (7, -11))
  tab = sit_down(window: plain_window)
  boil(tab, 3m)
  touch(tab, 552 + F64(across) * 5, 292 + F64(down) * 5)
  wait(500ms)
  [touched] = tab.texts(css(".sounding")) else panic("that spot is in the bowl")
  tab.click("Close")

  for _ in 0..3 { tab.click("Zoom in") }
  tab.press_in(css("canvas"), "enter")
  for _ in 0..across.abs() {
    tab.press(if across > 0 { "shift+right" } else { "shift+left" })
  }

  for _ in 0..down.abs() {
    tab.press(if down > 0 { "shift+down" } else { "shift+up" })
  }

  wait(500ms)
  expect tab.texts(css(".sounding")) == [touched]
  (x, y) = middle_of_pin(tab)
  expect 280 < x < 820 and 0 < y < 580

  tab.click("Show all")
  (far_x, far_y) = middle_of_pin(tab)
  expect far_x.is_near(552.5 + F64(across) * 5, 1) and far_y.is_near(292.5 + F64(down) * 5, 1)
}

test "the keys can't take the pin out of the bowl, and a plain arrow moves only the map" {
  set_time_limit(240s)
  tab = sit_down(window: plain_window)
  wait(1s)
  tab.press_in(css("canvas"), "enter")
  for _ in 0..52 { tab.press("shift+down") }
  expect middle_of_pin(tab).1.is_near(292.5 + 48 * 5, 1)

  tab.click("Zoom in")
  tab.press_in(css("canvas"), "down")
  expect middle_of_pin(tab).1.is_near(295 + 48 * 10 - 58, 1)
}

fn middle_of_pin(tab: BrowserTab) -> (F64, F64) {
  box = tab.bounding_box(css(".pin"))
  (box.x + box.width / 2, box.y + box.height / 2)
}

// The soup's middle and radius in pixels, going by a pin that's at (40.5, 0.5).
fn soup_circle(tab: BrowserTab) -> (F64, F64, F64) {
  (picture, (pin_x, pin_y)) = (tab.bounding_box(css("canvas")), middle_of_pin(tab))
  (x, y) = (picture.x + picture.width / 2, picture.y + picture.height / 2)
  plot_width = (pin_x - x) / 40.5
  expect pin_y.is_near(y + plot_width / 2, 1)
  (x, y, plot_width * 50)
}

// The notice only shows while there's no soup to see.
fn papers_on(tab: BrowserTab, soup: (F64, F64, F64)) -> List<BoundingBox> {
  (x, y, radius) = soup
  tab.bounding_boxes(css(".paper:not(.notice), .zoom button")).filter(paper => {
    across = x.clamp(paper.x, paper.x + paper.width) - x
    down = y.clamp(paper.y, paper.y + paper.height) - y
    across * across + down * down < radius * radius
  })
}

// The sizes lie on both sides of each point where the style sheet changes its mind.
test "with no zoom, no paper covers any soup, in any window from 360 by 500 up" {
  set_time_limit(960s)
  var windows = List<(Int, Int)>()
  for width in [360, 600, 899, 900, 960, 1024, 1100, 1280, 1920, 3840] {
    for height in [500, 559, 560, 600, 601, 640, 682, 733, 853, 1280, 2160] {
      windows.push((width, height))
    }
  }

  tab = sit_down()
  if each(false, true) { tab.paste(field, "a verry long letter ".repeat(20)) }

  boil(tab, 3m)

  // First with a spot's words and the note on the keys, and then with a full gazetteer.
  tab.press_in(css("canvas"), "enter")
  for _ in 0..40 { tab.press("shift+right") }
  var circles = List<(F64, F64, F64)>()
  for (width, height) in windows {
    tab.resize(width, height)
    wait(250ms)
    soup = soup_circle(tab)
    expect tab.is_visible(css(".keys")) and soup.2 > F64(min(width, height)) * 0.3
    expect (width, height, papers_on(tab, soup)) == (width, height, [])
    circles.push(soup)
  }

  tab.click("Close")
  for k, (width, height) in windows {
    tab.resize(width, height)
    expect (width, height, papers_on(tab, circles[k])) == (width, height, [])
  }
}

test "after Show all, the soup is clear, and the field and the pace buttons can be reached" {
  set_time_limit(480s)
  (width, height) = each((900, 600), (960, 640), (1280, 540), (360, 500))
  tab = sit_down(window: (width, height))
  wait(1s)
  tab.press_in(css("canvas"), "enter")
  tab.click("Zoom in")
  tab.focus(css("canvas"))
  for _ in 0..40 { tab.press("shift+right") }
  tab.click("Show all")
  wait(500ms)
  expect papers_on(tab, soup_circle(tab)) == []

  for pace in ["Boil", "Simmer", "Pause"] {
    tab.click(pace)
    expect tab.attribute(pace, "aria-pressed") == "true"
  }

  tab.click(field)
  tab.type(field, "verry ")
  wait(2s)
  expect tab.has_text(css(".guest"), "“very”, surely.")
}
