// What Undo and Redo may do in the guest's field.
import test_tabs { wait }
import ./keeper { letter_in, sit_down }
import ./session { all_that_is_kept, tally_in }
import ./your_letter { field }

with test_tabs

test "Undo and Redo don't bring back words that were taken back" {
  set_time_limit(240s)
  tab = sit_down()
  tab.paste(field, "my secret pin is 4921 and untill ")
  wait(250ms)
  tab.click("Take back 6 words")
  for key in ["ctrl+z", "ctrl+shift+z"] {
    for _ in 0..3 {
      tab.press(key)
      wait(500ms)
      expect letter_in(tab) == "my" and tab.value(field) == ""
      expect not all_that_is_kept(tab).contains("secret")
    }
  }

  wait(20s)
  expect tally_in(tab)
    == "1 word, none waiting, 0 mended. 0 letters stranded, 0 dug out and 0 pairs turned round."
}

test "a word that was typed key by key isn't sent again by Undo, Redo and Enter" {
  set_time_limit(240s)
  tab = sit_down()
  tab.type(field, "untill ")
  wait(500ms)
  for key in ["ctrl+z", "ctrl+shift+z", "enter"] { tab.press(key) }
  wait(5s)
  expect tally_in(tab)
    == "1 word, none waiting, 1 mended. 1 letter stranded, 0 dug out and 0 pairs turned round."
}

test "undoing a cut in a paste that was too long sends nothing" {
  set_time_limit(240s)
  tab = sit_down()
  tab.paste(field, "untill ".repeat(143))
  for key in ["backspace", "backspace", "backspace", "ctrl+z"] { tab.press(key) }
  wait(1s)
  expect not tab.is_visible("Your letter") and not all_that_is_kept(tab).contains("untill")
}
