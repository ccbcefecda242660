// Reads back what a tab shows, and what its browser keeps.
import json
import test_tabs { BrowserTab, TabStorageArea, css, role }
import ../diary { Diary }
import ../land/grid { Plot }
import ../page/keeper { Kept }

pub const too_long = "That’s too long. The soup takes up to 1,000 characters at a time."
pub const unreadable = "The kept meal couldn’t be read, so this one starts afresh."
pub const not_kept = "This meal isn’t being kept. The browser won’t store it."
pub const displaced = "This meal is no longer being kept. Its table was opened in another tab."

pub fn letter_in(tab: BrowserTab) -> Text { tab.texts(css(".words")).join("") }

pub fn tally_in(tab: BrowserTab) -> Text { tab.texts(css(".tally")).join("") }

pub fn seconds_in(tab: BrowserTab) -> Int {
  clock = tab.texts(role(:timer))[0]
  (minutes, some(seconds)) = clock.cut(':') else panic("that's the clock's form")
  (minutes.to_int() else panic("they're digits")) * 60
    + (seconds.to_int() else panic("so are these"))
}

pub fn is_zoomed(tab: BrowserTab) -> Bool { tab.is_enabled("Zoom out") }

pub fn shows(tab: BrowserTab, target: Str) -> Bool {
  (box, word) = (tab.bounding_box(css(".words")), tab.bounding_box(css(target)))
  box.y - 1 <= word.y and word.y + word.height <= box.y + box.height + 1
}

pub fn shows_latest(tab: BrowserTab) -> Bool { shows(tab, "#word-{tab.count(css(".word")) - 1}") }

// The map should have moved to the pin. With no zoom, a plot is five pixels wide.
pub fn expect_pin_at(tab: BrowserTab, plot: Plot?) {
  spot = grid.center(plot else panic("that mend has such a spot")).to_f64()
  near = tab.bounding_box(css(".pin"))
  expect (near.x + near.width / 2).is_near(550, 260)
    and (near.y + near.height / 2).is_near(290, 130)
  tab.click("Show all")
  far = tab.bounding_box(css(".pin"))
  expect (far.x + far.width / 2).is_near(550 + spot.x * 5, 1)
  expect (far.y + far.height / 2).is_near(290 + spot.y * 5, 1)
}

pub fn all_that_is_kept(tab: BrowserTab) -> Text {
  TabStorageArea.all
    .flat_map(area => tab.stored_keys(area).map(key => "{key} {tab.stored(area, key) else ""}"))
    .join("\n")
}

pub fn kept_diary(tab: BrowserTab) -> Diary {
  json.decode<Kept>(tab.stored(:local, "meal/143") else panic("it's being kept")).diary
}
