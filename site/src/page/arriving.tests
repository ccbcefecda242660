// The guest's letter, as it is on coming to a table.
import test_tabs { BrowserTab, css, role, wait }
import ./keeper { letter_in, sit_down }
import ./your_letter { choose, field, send, to_mum }

with test_tabs

// The table that's behind this one has a meal of a second, and a letter of one word.
fn at_second_table() -> BrowserTab {
  tab = sit_down()
  tab.resize(900, 600)
  send(tab, "untill")
  wait(1s)
  tab.click("Next diner")
  send(tab, to_mum)
  wait(20s)
  tab
}

test "going Back from a scrolled letter to a young meal gives no error, then or at the next words" {
  set_time_limit(240s)
  tab = at_second_table()
  tab.back()
  wait(500ms)
  expect letter_in(tab) == "untill" and tab.count(role(:alert)) == 0
  send(tab, "lovly freind")
  wait(5s)
  expect letter_in(tab) == "untill lovely freind" and tab.count(role(:alert)) == 0
}

test "a word that was chosen before going Back isn't chosen afterward, and Tab reaches the letter" {
  set_time_limit(240s)
  tab = at_second_table()
  choose(tab, 1)
  expect tab.texts(css(".word[aria-current=true]")) == ["Mum,"]
  tab.back()
  wait(500ms)
  expect tab.count(css(".word[aria-current=true]")) == 0
  tab.press_in(field, "tab")
  expect tab.is_focused(css(".word", text: "untill"))
}
