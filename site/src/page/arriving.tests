// How the page is on coming to a table, and above all the guest's letter.
import test_tabs { BrowserTab, css, role, wait }
import ../helpers/meals { to_mum }
import ../helpers/reading { is_zoomed, letter_in, shows_latest }
import ../helpers/steps { after_sending, choose, field, reload, send, sit_down, start_again }

with test_tabs

// The table that's behind this one has a meal of a second, and a letter of one word.
fn at_second_table() -> BrowserTab {
  tab = sit_down(window: (900, 600))
  send(tab, "untill")
  wait(1s)
  tab.click("Next diner")
  send(tab, to_mum)
  wait(20s)
  tab
}

test "going Back from a scrolled letter to a young meal gives no error, then or at the next words" {
  set_time_limit(240s)
  tab = at_second_table()
  tab.back()
  wait(500ms)
  expect letter_in(tab) == "untill" and tab.count(role(:alert)) == 0
  send(tab, "lovly freind")
  wait(5s)
  expect letter_in(tab) == "untill lovely freind" and tab.count(role(:alert)) == 0
}

test "a word that was chosen before going Back isn't chosen afterward, and Tab reaches the letter" {
  set_time_limit(240s)
  tab = at_second_table()
  choose(tab, 1)
  expect tab.texts(css(".word[aria-current=true]")) == ["Mum,"]
  tab.back()
  wait(500ms)
  expect tab.count(css(".word[aria-current=true]")) == 0
  tab.press_in(field, "tab")
  expect tab.is_focused(css(".word", text: "untill"))
}

type Way = back | forward | next_diner | fresh_bowl | reload

// It's left scrolled away from its latest word, with another chosen and focused.
fn handle_a_long_letter(tab: BrowserTab) {
  send(tab, "untill ".repeat(40))
  wait(20s)
  choose(tab, 1)
  expect tab.count(css(".word[aria-current=true]")) == 1 and not shows_latest(tab)
}

// test/returning.py has the way that's left, which is from the browser's cache.
test "however a table is come to, its letter has no word chosen, one stop, and follows its words" {
  set_time_limit(960s)
  (way, own) = (each(Way.all), each("soup", "the ".repeat(30)))
  tab = sit_down(window: (900, 600))
  if way is :back | :forward {
    if way == :forward { tab.click("Next diner") }
    send(tab, own)
    wait(5s)
    if way == :forward { tab.back() } else { tab.click("Next diner") }
  }

  handle_a_long_letter(tab)
  match way {
    :back => tab.back()
    :forward => tab.forward()
    :next_diner => tab.click("Next diner")
    :fresh_bowl => start_again(tab)
    :reload => reload(tab)
  }

  if way is :next_diner | :fresh_bowl { send(tab, own) }
  for time in [500ms, 15s] {
    wait(time)
    latest = "word-{tab.count(css(".word")) - 1}"
    expect tab.count(css(".word[aria-current=true], .traced")) == 0
    expect tab.attribute(css(".word[tabindex='0']"), "id") == latest and shows_latest(tab)
    send(tab, "the ".repeat(30))
  }
}

test "a seed that can't be read is table 143, and a negative one is a table of its own" {
  set_time_limit(240s)
  tab = sit_down()
  send(tab, "untill")
  for seed in ["soup", "", "99999999999999999999", "0143"] {
    tab.visit("/?seed={seed}")
    wait(500ms)
    expect tab.texts(css(".stove p"))[0].ends_with(" at table 143")
    expect letter_in(tab) == "untill" and tab.count(role(:alert)) == 0
  }

  tab.visit("/?seed=-5")
  wait(500ms)
  expect tab.texts(css(".stove p")) == ["0:00 at table -5"] and not tab.is_visible("Your letter")
}

test "a new meal has no pin, zoom or letter, and is at Simmer, but the field keeps its text" {
  set_time_limit(240s)
  tab = after_sending("parcell", time: 1s)
  choose(tab, 0)
  tab.type(field, "frei")
  tab.click("Pause")
  expect tab.count(css(".pin")) == 1 and is_zoomed(tab)

  if each(false, true) { start_again(tab) } else { tab.click("Next diner") }
  wait(500ms)
  expect tab.count(css(".pin")) == 0 and not is_zoomed(tab) and not tab.is_visible("Your letter")
  expect tab.attribute("Simmer", "aria-pressed") == "true" and tab.value(field) == "frei"

  for key in ["n", "d", "space"] { tab.press_in(field, key) }
  wait(1s)
  expect letter_in(tab) == "freind"
}
