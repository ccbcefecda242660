// What Undo and Redo may do in the guest's field.
import random
import test_tabs { css, wait }
import ../helpers/reading { all_that_is_kept, letter_in, tally_in }
import ../helpers/steps { field, sit_down }

with test_tabs

test "Undo and Redo don't bring back words that were taken back" {
  set_time_limit(240s)
  tab = sit_down()
  tab.paste(field, "my secret pin is 4921 and untill ")
  wait(250ms)
  tab.click("Take back 6 words")
  for key in ["ctrl+z", "ctrl+shift+z"] {
    for _ in 0..3 {
      tab.press(key)
      wait(500ms)
      expect letter_in(tab) == "my" and tab.value(field) == ""
      expect not all_that_is_kept(tab).contains("secret")
    }
  }

  wait(20s)
  expect tally_in(tab)
    == "1 word, none waiting, 0 mended. 0 letters stranded, 0 dug out and 0 pairs turned round."
}

test "a word that was typed key by key isn't sent again by Undo, Redo and Enter" {
  set_time_limit(240s)
  tab = sit_down()
  tab.type(field, "untill ")
  wait(500ms)
  for key in ["ctrl+z", "ctrl+shift+z", "enter"] { tab.press(key) }
  wait(5s)
  expect tally_in(tab)
    == "1 word, none waiting, 1 mended. 1 letter stranded, 0 dug out and 0 pairs turned round."
}

test "undoing a cut in a paste that was too long sends nothing" {
  set_time_limit(240s)
  tab = sit_down()
  tab.paste(field, "untill ".repeat(143))
  for key in ["backspace", "backspace", "backspace", "ctrl+z"] { tab.press(key) }
  wait(1s)
  expect not tab.is_visible("Your letter") and not all_that_is_kept(tab).contains("untill")
}

type Move = type_key | type_space | paste | backspace | enter | take_back | undo | redo | look_away

// The words are numbers, which the soup leaves as they are, and which wait a second each.
test "through any run of edits, the letter has just what was sent and not taken back" {
  set_time_limit(480s)
  var rng = random.new(each(1, 2, 3))
  var letter = List<Text>(), draft = ""
  tab = sit_down()
  for number in 0..80 {
    move = Move.all[rng.below(Move.all.size)]
    match move {
      :type_key => {
        tab.press_in(field, "{number % 10}")
        draft.add("{number % 10}")
      }
      :type_space => {
        tab.press_in(field, "space")
        letter.append(words_of(replace(edit draft, "")))
      }
      :paste => {
        tab.paste(field, "{number}1 {number}2 {number}3")
        letter.append(words_of("{draft}{number}1 {number}2"))
        draft = "{number}3"
      }
      :backspace => {
        tab.press_in(field, "backspace")
        draft.truncate(max(draft.size - 1, 0))
      }
      :enter => {
        tab.press_in(field, "enter")
        letter.append(words_of(replace(edit draft, "")))
      }
      :take_back => if tab.is_visible(css(".take-back")) {
        tab.click(css(".take-back"))
        wait(250ms)
        letter.truncate(tab.count(css(".word")))
      }
      :undo => tab.press("ctrl+z")
      :redo => tab.press("ctrl+shift+z")

      // A browser undoes a field's last edit even when the focus has left it.
      :look_away => tab.focus("Simmer")
    }

    wait(250ms)
    expect (move, letter_in(tab), tab.value(field)) == (move, letter.join(" "), draft)
  }
}

fn words_of(line: Str) -> List<Text> { line.words().list().map(word => "{word}") }
