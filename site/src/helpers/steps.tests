// What a guest does in a tab.
import test_tabs { BrowserTab, becomes_true, css, open_blank_tab, wait }

pub const field = "Add a line of your own"

// Each frame of a wait has to be run, so a tab gets few of them.
pub const frames_a_second = 4

// In this window, with no zoom, a plot is five pixels wide.
pub const plain_window = (1100, 580)

// Opens a tab. `kept` is what its browser has stored for table 143.
pub fn sit_down(
  address: Str = "/",
  window: (Int, Int) = (1280, 800),
  kept: Str? = none,
  is_storage_full: Bool = false,
  has_gpu: Bool = false,
) -> BrowserTab {
  tab = open_blank_tab()
  tab.resize(window.0, window.1)
  tab.set_frame_rate(frames_a_second)
  if kept is not none { tab.store(:local, "meal/143", kept) }
  if is_storage_full { tab.set_storage_full(true) }
  if has_gpu { tab.add_gpu() }
  tab.visit(address)
  tab
}

// A tab at table 143, in which this line was sent `time` ago.
pub fn after_sending(line: Str, time: Duration = 20s) -> BrowserTab {
  tab = sit_down(window: plain_window)
  send(tab, line)
  wait(time)
  tab
}

pub fn wait_for_meal(tab: BrowserTab) {
  expect becomes_true(1m, () => not tab.is_visible(css(".restoring")))
}

pub fn reload(tab: BrowserTab) {
  tab.reload()
  wait_for_meal(tab)
  wait(500ms)
}

pub fn send(tab: BrowserTab, line: Str) {
  tab.paste(field, line)
  tab.press_in(field, "enter")
}

pub fn choose(tab: BrowserTab, position: Int) {
  tab.click(css("#word-{position}"))
  wait(500ms)
}

// The point is in the canvas's pixels.
pub fn touch(tab: BrowserTab, x: F64, y: F64) {
  tab.point_at(css("canvas"), x, y)
  tab.pointer_down()
  tab.pointer_up()
}

// Moves the meal on by `time`, and leaves it paused.
pub fn boil(tab: BrowserTab, time: Duration) {
  tab.click("Boil")
  wait(time / 30)
  tab.click("Pause")
}

// Fresh bowl asks first, once the guest has written.
pub fn start_again(tab: BrowserTab) {
  for button in ["Fresh bowl", "Start again"] { tab.click(button) }
}
