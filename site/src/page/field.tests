// What the guest's field sends, and when. test/composing.py tries it with an input method.
import random
import test_tabs { becomes_true, css, role, wait }
import ../helpers/reading { all_that_is_kept, letter_in, tally_in, too_long }
import ../helpers/steps { field, sit_down }

with test_tabs

// What's sent and what's left, when a browser reports an edit that made "dear" into "dear mum so".
fn after_input(input_type: Str, text: Str, is_composing: Bool) -> (Text?, Text) {
  var draft = Draft { text: "dear" }
  change = Change.of_input(TextEvent { input_type, text, is_composing })
  sent = if change is some(known) { draft.change_to("dear mum so", known) } else { none }
  (sent, draft.text)
}

test after_input {
  "insertText", " ", false                  => ("dear mum", "so")
  "insertText", "o", false                  => (none, "dear mum so")
  "insertFromPaste", " mum so", false       => ("dear mum", "so")
  "insertFromPaste", "", false              => ("dear mum", "so")
  "deleteContentBackward", "", false        => (none, "dear mum so")
  "insertCompositionText", " mum so", true  => (none, "dear mum so")
  "insertCompositionText", " mum so", false => (none, "dear")
  "historyUndo", "", false                  => (none, "dear")
}

test "a paste of 409 characters goes in whole, and only its one mistake is corrected" {
  set_time_limit(480s)
  tab = sit_down()
  tab.paste(field, "{"the ".repeat(98)}committee untill ")
  tab.press_in(field, "enter")
  expect becomes_true(2m, () => tab.has_text(role(:status), "surely"))
  wait(2s)
  expect tab.texts(role(:status)) == ["“until”, surely. Your spare L goes to your shoal."]
  expect tab.texts(css(".totals")) == ["1 stranded and 0 dug out, in all."]
}

// The characters take one, two and four bytes, and the browser counts the last as two.
test "the field cuts nothing, and up to 1,000 characters go in whole, but of more none does" {
  set_time_limit(960s)
  (character, ending) = (each("x", "я", "🍅"), each("", " "))
  tab = sit_down()
  for length in [3, 400, 401, 1000, 1001, 5000] {
    word = "q" + character.repeat(length - 1 - ending.size)
    remark = tab.texts(role(:status))
    tab.type(field, "")
    tab.paste(field, word + ending)
    tab.press_in(field, "enter")
    wait(4s)
    if length <= 1000 {
      expect tab.has_text(role(:status), "“{word}”")
      expect tab.value(field) == "" and not tab.has_text(css(".guest"), "too long")
    } else {
      expect tab.value(field) == word + ending and tab.texts(role(:status)) == remark
      expect tab.has_text(css(".guest"), "too long") and tab.has_text(css(".guest"), "1,000")
    }
  }
}

test "a paste of 1,000 characters goes in, and so does one of 1,001 once it's been cut down" {
  set_time_limit(960s)
  tab = sit_down()
  if each(false, true) {
    tab.paste(field, "{"the ".repeat(248)}untill. ")
  } else {
    tab.paste(field, "{"the ".repeat(248)}untill.. ")
    tab.press_in(field, "enter")
    wait(3s)
    expect tab.value(field) == "{"the ".repeat(248)}untill.. "
    expect tab.texts(role(:alert)) == [too_long]
    expect tab.texts(role(:status)) == ["Try “untill”, “lovly” or “freind”."]
    for key in ["left", "backspace"] { tab.press(key) }
    expect tab.count(role(:alert)) == 0
    tab.press("enter")
  }

  expect tab.value(field) == ""
  tab.click("Boil")
  wait(8s)
  expect tab.texts(role(:status)) == ["“until”, surely. Your spare L goes to your shoal."]
  expect tab.texts(css(".gazetteer button"))[0] == "Your Rock 1 letter of yours"
}

test "a word that's half changed as a text is cut down doesn't go in until it's finished" {
  set_time_limit(240s)
  tab = sit_down()
  rest = " {"the ".repeat(247)}end"
  tab.paste(field, "committee{rest}")
  tab.press("home")
  for _ in 0..9 { tab.press("right") }
  tab.press("backspace")
  expect tab.value(field) == "committe{rest}" and tab.count(role(:alert)) == 0
  for key in ["backspace", "e"] { tab.press(key) }
  expect tab.value(field) == "committe{rest}"

  for key in ["backspace", "backspace", "space"] { tab.press(key) }
  expect tab.value(field) == "end"
}

test "Undo and Redo don't bring back words that were taken back" {
  set_time_limit(240s)
  tab = sit_down()
  tab.paste(field, "my secret pin is 4921 and untill ")
  wait(250ms)
  tab.click("Take back 6 words")
  for key in ["ctrl+z", "ctrl+shift+z"] {
    for _ in 0..3 {
      tab.press(key)
      wait(500ms)
      expect letter_in(tab) == "my" and tab.value(field) == ""
      expect not all_that_is_kept(tab).contains("secret")
    }
  }

  wait(20s)
  expect tally_in(tab)
    == "1 word, none waiting, 0 mended. 0 letters stranded, 0 dug out and 0 pairs turned round."
}

test "a word that was typed key by key isn't sent again by Undo, Redo and Enter" {
  set_time_limit(240s)
  tab = sit_down()
  tab.type(field, "untill ")
  wait(500ms)
  for key in ["ctrl+z", "ctrl+shift+z", "enter"] { tab.press(key) }
  wait(5s)
  expect tally_in(tab)
    == "1 word, none waiting, 1 mended. 1 letter stranded, 0 dug out and 0 pairs turned round."
}

test "undoing a cut in a paste that was too long sends nothing" {
  set_time_limit(240s)
  tab = sit_down()
  tab.paste(field, "untill ".repeat(143))
  for key in ["backspace", "backspace", "backspace", "ctrl+z"] { tab.press(key) }
  wait(1s)
  expect not tab.is_visible("Your letter") and not all_that_is_kept(tab).contains("untill")
}

type Move = type_key | type_space | paste | backspace | enter | take_back | undo | redo | look_away

// The words are numbers, which the soup leaves as they are, and which wait a second each.
test "through any run of edits, the letter has just what was sent and not taken back" {
  set_time_limit(480s)
  var rng = random.new(each(1, 2, 3))
  var letter = List<Text>(), draft = ""
  tab = sit_down()
  for number in 0..80 {
    move = Move.all[rng.below(Move.all.size)]
    match move {
      :type_key => {
        tab.press_in(field, "{number % 10}")
        draft.add("{number % 10}")
      }
      :type_space => {
        tab.press_in(field, "space")
        letter.append(words_of(replace(edit draft, "")))
      }
      :paste => {
        tab.paste(field, "{number}1 {number}2 {number}3")
        letter.append(words_of("{draft}{number}1 {number}2"))
        draft = "{number}3"
      }
      :backspace => {
        tab.press_in(field, "backspace")
        draft.truncate(max(draft.size - 1, 0))
      }
      :enter => {
        tab.press_in(field, "enter")
        letter.append(words_of(replace(edit draft, "")))
      }
      :take_back => if tab.is_visible(css(".take-back")) {
        tab.click(css(".take-back"))
        wait(250ms)
        letter.truncate(tab.count(css(".word")))
      }
      :undo => tab.press("ctrl+z")
      :redo => tab.press("ctrl+shift+z")

      // A browser undoes a field's last edit even when the focus has left it.
      :look_away => tab.focus("Simmer")
    }

    wait(250ms)
    expect (move, letter_in(tab), tab.value(field)) == (move, letter.join(" "), draft)
  }
}

fn words_of(line: Str) -> List<Text> { line.words().list().map(word => "{word}") }
