// What a guest does in a tab.
import test_tabs { BrowserTab, becomes_true, css, open_blank_tab, wait }

pub const field = "Add a line of your own"

pub fn sit_down() -> BrowserTab {
  tab = open_blank_tab()
  tab.set_frame_rate(4)
  tab.visit("/")
  tab
}

pub fn reload(tab: BrowserTab) {
  tab.reload()
  expect becomes_true(1m, () => not tab.is_visible(css(".restoring")))
  wait(500ms)
}

pub fn send(tab: BrowserTab, line: Str) {
  tab.paste(field, line)
  tab.press_in(field, "enter")
}

pub fn choose(tab: BrowserTab, position: Int) {
  tab.click(css("#word-{position}"))
  wait(500ms)
}
