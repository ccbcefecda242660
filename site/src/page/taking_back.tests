// Taking back the words that are waiting, as the guest does it.
import test_tabs { becomes_true, css, role, wait }
import ../helpers/meals { kept_meal, to_mum }
import ../helpers/reading {
  all_that_is_kept, displaced, expect_pin_at, kept_diary, letter_in, not_kept, tally_in,
}
import ../helpers/steps { after_sending, choose, field, reload, send, sit_down, wait_for_meal }
import ../meal { Meal }

with test_tabs

const button = css(".take-back")
const what_stayed = "Dear Mum, I recieved"

const its_tally =
  "4 words, none waiting, 1 mended. 0 letters stranded, 0 dug out and 1 pair turned round."

test "eight words are taken back at once, and never come up" {
  set_time_limit(240s)
  tab = after_sending(to_mum, time: 3s)
  if each(false, true) { tab.tap("Take back 8 words") } else { tab.click("Take back 8 words") }
  for time in [0s, 20s] {
    wait(time)
    expect letter_in(tab) == what_stayed and tally_in(tab) == its_tally
    expect tab.count(button) == 0 and tab.count(role(:dialog)) == 0 and tab.is_focused(field)
    expect tab.texts(role(:status)) == ["“received”, surely. Two letters go round the whirlpool."]
  }

  expect tab.is_visible("Gazetteer") and not tab.has_text(css(".gazetteer"), "Your Rock")
}

test "a word that's sent afterward follows those that stayed, and leads to its own spot" {
  set_time_limit(240s)
  tab = after_sending(to_mum, time: 3s)
  tab.click("Take back 8 words")
  wait(20s)
  send(tab, "untill")
  wait(2s)
  expect letter_in(tab) == "{what_stayed} untill"
  expect tally_in(tab)
    == "5 words, none waiting, 2 mended. 1 letter stranded, 0 dug out and 1 pair turned round."
  expect tab.has_text(css(".gazetteer"), "Your Rock")

  kept = kept_diary(tab)
  var twin = Meal.new(143)
  while not kept.replay(edit twin, 8) {}
  twin.advance(2)
  choose(tab, 4)
  expect_pin_at(tab, twin.turns[4].correction()?.stranded_at)
  expect tab.texts(css(".sounding li")) == ["0:23 you wrote untill for until"]
}

test "words that were taken back aren't kept, and don't return after a reload or Back" {
  set_time_limit(240s)
  tab = after_sending(to_mum, time: 3s)
  private = ["your", "lovly", "parcell", "Definately", "home", "tommorow"]
  expect private.all(word => all_that_is_kept(tab).contains(word))
  tab.click("Take back 8 words")
  expect not private.any(word => all_that_is_kept(tab).contains(word))
  if each(false, true) {
    reload(tab)
  } else {
    tab.click("Next diner")
    tab.back()
  }

  wait(5s)
  expect letter_in(tab) == what_stayed and tally_in(tab) == its_tally and tab.count(button) == 0
  expect not private.any(word => all_that_is_kept(tab).contains(word))
}

test "a meal whose words were taken back comes back with all that it showed" {
  set_time_limit(240s)
  tab = after_sending("1 2 3 4 5 6 lovly", time: 3s)
  tab.click(button)
  wait(5s)
  send(tab, to_mum)
  wait(3s)
  tab.click(button)
  send(tab, "untill")
  wait(30s)
  tab.click("Pause")
  wait(500ms)
  before = tab.screen()
  reload(tab)
  expect tab.screen() == before and letter_in(tab).ends_with("untill")
}

test "a long paste is taken back while paused, and the diner carries on at Simmer" {
  set_time_limit(480s)
  tab = sit_down()
  tab.paste(field, "{"the ".repeat(248)}untill. ")
  wait(10s)
  tab.click("Pause")
  tab.click("Take back 234 words")
  wait(2s)
  expect tab.attribute("Pause", "aria-pressed") == "true" and tab.texts(role(:timer)) == ["0:10"]
  expect letter_in(tab) == "the ".repeat(15).trim() and tab.texts(css(".letter p")) == [""]

  tab.click("Simmer")
  expect becomes_true(10s, () => tab.has_text(css(".letter p"), "Dear"))
  tab.click("Boil")
  wait(8s)
  expect tally_in(tab)
    == "15 words, none waiting, 0 mended. 0 letters stranded, 0 dug out and 0 pairs turned round."
  expect not tab.has_text(css(".gazetteer"), "Your Rock")
}

test "the keys take back one word, and the field gets the focus with its text still in it" {
  set_time_limit(240s)
  tab = sit_down()
  send(tab, "untill lovly")
  wait(500ms)
  tab.click("Pause")
  tab.type(field, "frei")
  for _ in 0..2 { tab.press("tab") }
  expect tab.is_focused("Take back 1 word")
  tab.press(each("enter", "space"))
  wait(1s)
  expect letter_in(tab) == "untill" and tab.texts(css(".words del")) == ["l"]
  expect tab.is_focused(field) and tab.value(field) == "frei"
  expect tab.attribute("Pause", "aria-pressed") == "true"
}

// At these frames, the letter is brought up to date only at every fourth.
test "on the boil, a word that had its turn since the letter was last drawn isn't taken back" {
  set_time_limit(480s)
  tab = sit_down()
  tab.set_frame_rate(20)
  line = List.filled_by(99, number => "{number}").join(" ")
  send(tab, line)
  tab.click("Boil")
  wait(500ms + 50ms * each(0..4))
  tab.click(button)
  expect tab.attribute("Boil", "aria-pressed") == "true"

  // Each of these has a second to itself, from the first tick on.
  kept = kept_diary(tab)
  var twin = Meal.new(143)
  twin.take_dictation(line)
  twin.advance(kept.seconds)
  stayed = twin.turns.map(turn => turn.text())
  expect 10 < stayed.size < 30 and kept.words.map(word => word.text) == stayed
  wait(50ms)
  expect letter_in(tab) == stayed.join(" ") and tab.count(button) == 0
}

test "as many words as were taken back can be sent within the same frame" {
  set_time_limit(240s)
  tab = sit_down()
  send(tab, "1 2 3")
  wait(500ms)
  tab.click("Take back 2 words")
  send(tab, "4 5")
  wait(250ms)
  expect letter_in(tab) == "1 4 5" and tab.is_visible("Take back 2 words")
}

test "in a tab that's no longer being kept, words are taken back from that tab alone" {
  set_time_limit(240s)
  first = after_sending(to_mum, time: 3s)
  first.click("Pause")
  second = sit_down()
  wait(500ms)
  first.click("Take back 8 words")
  wait(2s)
  expect letter_in(first) == what_stayed and first.texts(role(:alert)) == [displaced]
  expect tally_in(second).starts_with("12 words, 8 waiting")
  reload(second)
  expect tally_in(second).starts_with("12 words, 8 waiting")

  // A meal that has been restored knows which of its words have had their turn.
  second.click("Take back 8 words")
  expect letter_in(second) == what_stayed
}

test "if the browser won't store it, words are still taken back, and erased once there's room" {
  set_time_limit(240s)
  tab = after_sending(to_mum, time: 3s)
  tab.set_storage_full(true)
  tab.click("Take back 8 words")
  expect letter_in(tab) == what_stayed and tab.texts(role(:alert)) == [not_kept]
  tab.set_storage_full(false)
  wait(2s)
  expect tab.count(role(:alert)) == 0 and not all_that_is_kept(tab).contains("parcell")
}

test "words that replace those taken back, and couldn't be kept, are said to be taken away" {
  set_time_limit(240s)
  tab = sit_down()
  send(tab, "1 2 3 4")
  wait(500ms)
  tab.set_storage_full(true)
  tab.click("Take back 3 words")
  send(tab, "5 6")
  tab.click("Next diner")
  wait(500ms)
  expect tab.texts(role(:alert))
    == ["The last bowl was taken away with 2 words of yours still to come.", not_kept]
}

test "there's no button until a meal is back, and a letter goes with the last of its words" {
  set_time_limit(240s)
  tab = sit_down(kept: kept_meal(900, words: [(900, "untill")]))
  expect tab.is_visible(css(".restoring")) and tab.count(button) == 0
  wait_for_meal(tab)
  tab.click("Take back 1 word")
  expect not tab.is_visible("Your letter") and tab.is_focused(field)

  send(tab, "lovly")
  wait(1s)
  expect letter_in(tab) == "lovely"
}

test "in any window, the button can be touched beside a chosen word, and leads to the field" {
  set_time_limit(960s)
  (width, height) = each((320, 568), (800, 360), (900, 560), (1280, 400))
  tab = after_sending(to_mum, time: 3s)
  tab.click("Pause")
  tab.resize(width, height)
  choose(tab, 0)
  tab.tap("Take back 8 words")
  expect letter_in(tab) == what_stayed and tab.is_focused(field)
  box = tab.bounding_box(field)
  expect 0 <= box.y <= F64(height) - box.height
}
