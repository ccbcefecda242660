import test_tabs { BrowserTab, css, wait }
import ../helpers/meals { to_mum }
import ../helpers/reading { expect_pin_at, is_zoomed, shows, shows_latest }
import ../helpers/steps { after_sending, boil, choose, field, send, sit_down }
import ../land/grid
import ../meal { Meal }

with test_tabs

test "there's no letter of yours until you've written" {
  set_time_limit(240s)
  tab = sit_down()
  send(tab, " ")
  wait(2s)
  expect not tab.is_visible("Your letter")
  send(tab, "soup")
  wait(500ms)
  expect tab.is_visible("Your letter")
}

test "a line to Mum is shown as it was typed, with its marks and its tally" {
  set_time_limit(240s)
  tab = after_sending(to_mum)
  expect tab.texts(css(".tally"))
    == ["12 words, none waiting, 4 mended. 2 letters stranded, 2 dug out and 1 pair turned round."]

  // What the soup put in is read along with what was typed.
  expect tab.texts(css(".words"))
    == ["Dear Mum, I recieved your lovely parcell. Definaitely home tommorow at 10"]
  expect tab.texts(css(".words mark")) == ["ie"]
  expect tab.texts(css(".words ins")) == ["e", "i"]
  expect tab.texts(css(".words del")) == ["l", "a"]
  expect tab.texts(css(".words .let-be")) == ["tommorow", "10"]
  expect tab.texts(css(".word:not(:has(del, ins, mark, .let-be))"))
    == ["Dear", "Mum,", "I", "your", "home", "at"]
}

test "brackets, quotes and capitals stay as they were typed, and the marks fall inside them" {
  set_time_limit(240s)
  tab = after_sending("(untill) “LOVLY!” untill")
  expect tab.texts(css(".words")) == ["(untill) “LOVELY!” untill"]
  expect tab.texts(css(".words del")) == ["l", "l"] and tab.texts(css(".words ins")) == ["E"]
  expect tab.texts(css(".tally"))
    == ["3 words, none waiting, 3 mended. 2 letters stranded, 1 dug out and 0 pairs turned round."]
}

test "a long paste is in the letter at once, and its words are gray until their turn" {
  set_time_limit(240s)
  tab = sit_down()
  paste = "{"the ".repeat(248)}untill. "
  tab.paste(field, paste)
  wait(500ms)
  expect tab.texts(css(".words")) == [paste.trim()]
  for time in [0s, 5s] {
    wait(time)
    waiting = tab.texts(css(".waiting"))[0].words().list().size
    expect waiting > 225 and tab.count(css(".word")) == 249 - waiting
    expect tab.texts(css(".tally"))[0].starts_with("249 words, {waiting} waiting, 0 mended.")
  }

  // The pen writes five of these to a line, and takes three and a half seconds over each line.
  expect tab.count(css(".word")) == 9
}

// The same meal, run separately, which says where the pin ought to go.
fn twin_after(line: Str) -> Meal {
  var twin = Meal.new(143)
  twin.take_dictation(line)
  twin.advance(20)
  twin
}

test "a mended word leads to its spot, and a trade to both of its own" {
  set_time_limit(240s)
  tab = after_sending(to_mum)
  [_, lovly, parcell, definately, ..] =
    twin_after(to_mum).country.bowl.corrections else panic("it has four mends")
  choose(tab, 5)
  expect_pin_at(tab, lovly.quarried_at)
  choose(tab, 6)
  expect_pin_at(tab, parcell.stranded_at)
  expect tab.texts(css(".traced q")) == ["parcell."]
  expect tab.texts(css(".traced .note"))
    == ["0:05 “parcel”, surely. Your spare L goes to your shoal."]
  expect tab.texts(css(".sounding li")).has("0:05 you wrote parcell for parcel")

  choose(tab, 7)
  expect tab.texts(css(".traced button")) == ["Where its A landed", "Where its I was dug"]
  expect_pin_at(tab, definately.stranded_at)
  tab.click("Where its I was dug")
  expect_pin_at(tab, definately.quarried_at)
  tab.click("Where its A landed")
  expect_pin_at(tab, definately.stranded_at)

  // A touch elsewhere is no longer about that word.
  tab.press_in(css("canvas"), "enter")
  expect tab.count(css(".traced")) == 0
}

test "Close takes the pin but not the zoom, and the chosen word's note moves to the letter" {
  set_time_limit(240s)
  tab = after_sending("parcell", time: 1s)
  choose(tab, 0)
  note = css(".yours .note:not(.sr-only)")
  expect tab.count(css(".pin")) == 1 and not tab.is_visible("Gazetteer") and tab.count(note) == 0

  tab.click("Close")
  wait(500ms)
  expect tab.count(css(".pin")) == 0 and tab.is_visible("Gazetteer") and is_zoomed(tab)
  expect tab.texts(css(".word[aria-current=true]")) == ["parcell"]
  expect tab.texts(note) == ["0:00 “parcel”, surely. Your spare L goes to your shoal."]
}

test "a word that wasn't mended gives its time and its remark, and moves neither map nor pin" {
  set_time_limit(240s)
  tab = after_sending(to_mum)
  choose(tab, 7)
  before = tab.bounding_boxes(css(".pin, .place"))
  notes = [
    (9, "0:11 The soup isn’t sure about “tommorow”, and lets it float by."),
    (11, "0:13 The soup has no pasta for “10”."),
    (0, "0:00 “Dear” is quite right. The soup is a little disappointed."),
  ]

  for (position, note) in notes {
    choose(tab, position)
    expect tab.texts(css(".yours .note:not(.sr-only)")) == [note]
    expect tab.bounding_boxes(css(".pin, .place")) == before
  }
}

test "a word is still shown at the whirlpool when the last six there are all his" {
  set_time_limit(480s)
  tab = after_sending(to_mum)
  boil(tab, 10m)
  choose(tab, 3)
  expect_pin_at(tab, grid.plot_at(Meal.new(143).country.whirlpool))
  history = tab.texts(css(".sounding li"))
  expect history.size == 6 and history.all(line => line.contains("he wrote"))
  expect tab.texts(css(".traced q")) == ["recieved"]
  expect tab.texts(css(".traced .note"))
    == ["0:01 “received”, surely. Two letters go round the whirlpool."]
}

test "each of two like words leads to the spot of its own letter" {
  set_time_limit(240s)
  line = "(untill) “LOVLY!” untill"
  tab = after_sending(line)
  [first, _, second, ..] =
    twin_after(line).country.bowl.corrections else panic("it has three mends")
  expect first.stranded_at != second.stranded_at
  choose(tab, 0)
  expect_pin_at(tab, first.stranded_at)
  choose(tab, 2)
  expect_pin_at(tab, second.stranded_at)
}

test "the keys reach every word and both spots of a trade, and Tab stops just once in the letter" {
  set_time_limit(240s)
  tab = after_sending(to_mum)
  tab.press_in(field, "tab")
  expect tab.is_focused(css("#word-11"))
  tab.press("home")
  for position in 0..12 {
    expect tab.is_focused(css("#word-{position}"))
    tab.press("right")
  }

  for _ in 0..4 { tab.press("left") }
  tab.press("enter")
  wait(500ms)
  expect tab.is_focused(css("#word-7")) and tab.count(css(".pin")) == 1
  for label in ["Where its A landed", "Where its I was dug"] {
    tab.press("tab")
    expect tab.is_focused(label)
  }

  tab.press("enter")
  expect tab.attribute("Where its I was dug", "aria-pressed") == "true"
  for _ in 0..2 { tab.press("shift+tab") }
  expect tab.is_focused(css("#word-7"))
  tab.press("shift+tab")
  expect tab.is_focused(field)
}

test "in any window, a mended word that's chosen shows its pin and its note" {
  set_time_limit(960s)
  (width, height) = each((320, 568), (390, 700), (800, 360), (820, 1100), (900, 560), (1280, 400))
  tab = after_sending(to_mum)
  tab.resize(width, height)
  for position in [6, 6, 7] {
    tab.tap(css("#word-{position}"))
    wait(500ms)
    for part in [".pin", ".traced .note"] {
      box = tab.bounding_box(css(part))
      expect 0 <= box.x <= F64(width) - box.width and 0 <= box.y <= F64(height) - box.height
    }

    expect not tab.bounding_box(css(".traced .note")).overlaps(tab.bounding_box(css(".stove")))
  }
}

test "a long letter follows the word whose turn it is, except while it's scrolled away" {
  set_time_limit(480s)
  tab = after_sending("{"the ".repeat(248)}untill. ")
  for pace in ["Simmer", "Boil", "Simmer"] {
    tab.click(pace)
    for _ in 0..5 {
      wait(250ms)
      expect shows_latest(tab) and not shows(tab, "#word-0")
    }
  }

  tab.scroll_by(css(".words"), 0, -5000)
  wait(10s)
  send(tab, "soup")
  wait(1s)
  expect shows(tab, "#word-0") and not shows_latest(tab)

  tab.press_in(css("#word-0"), "end")
  wait(20s)
  expect shows_latest(tab)
}

test "the words that are waiting can be read to their end, and stay while others have their turn" {
  set_time_limit(240s)
  tab = after_sending("{"the ".repeat(248)}untill. ")
  tab.scroll_by(css(".words"), 0, 5000)
  wait(10s)
  (box, rest) = (tab.bounding_box(css(".words")), tab.bounding_box(css(".waiting")))
  expect box.y < rest.y + rest.height <= box.y + box.height and not shows_latest(tab)
}

test "a word of 1,000 letters spills nowhere, and leaves the pace buttons in the window" {
  set_time_limit(240s)
  (width, height) = each((900, 560), (360, 500))
  tab = after_sending("w".repeat(1000))
  tab.resize(width, height)
  choose(tab, 0)
  expect not tab.overflows_horizontally(css("html, .yours, .words, .note"))
  expect tab.bounding_box(css(".yours")).height < 300
  tab.click("Pause")
}

test "beside a letter and a notice, the other papers can be scrolled to their ends" {
  set_time_limit(480s)
  (width, height) = each((900, 560), (900, 500), (1280, 680))
  tab = after_sending(to_mum.repeat(3))
  tab.resize(width, height)
  tab.set_storage_full(true)
  boil(tab, 3m)
  choose(tab, 0)
  ends = [
    (".letter", ".faults", ".faults li:last-child", ".guest"),
    (".tally", ".gazetteer", ".hint", ".stove"),
  ]

  for (column, paper, end, below) in ends {
    for target in [column, paper] { tab.scroll_by(css(target), 0, 2000) }
    line = tab.bounding_box(css(end))
    expect 0 <= line.y and line.y + line.height <= tab.bounding_box(css(below)).y
  }
}

// Whether there's a sign above the letter, and whether there's one below.
fn signs(tab: BrowserTab) -> (Bool, Bool) {
  wait(500ms)
  if not tab.is_visible(css(".more")) { return (false, false) }
  box = tab.bounding_box(css(".words"))
  found = tab.bounding_boxes(css(".more"))
  expect not found.any(sign => sign.overlaps(box))
  (found.any(sign => sign.y < box.y), found.any(sign => sign.y > box.y))
}

test "at 900 by 600, a sign shows on each side that has more of the letter" {
  set_time_limit(240s)
  tab = sit_down(window: (900, 600))
  send(tab, to_mum)
  wait(20s)
  for (distance, expected) in [(-500, (false, true)), (14, (true, true)), (500, (true, false))] {
    tab.scroll_by(css(".words"), 0, F64(distance))
    expect signs(tab) == expected
  }

  // It all fits in a larger window.
  tab.resize(1600, 1000)
  expect signs(tab) == (false, false)
  tab.resize(900, 600)
  expect signs(tab) == (false, true)
}

test "one word has no sign, and they come and go as the letter grows, follows and is taken back" {
  set_time_limit(240s)
  tab = after_sending(each("soup", "Definately"))
  tab.resize(900, 600)
  expect signs(tab) == (false, false)
  send(tab, "the ".repeat(200))
  expect signs(tab) == (false, true)
  tab.click(css(".take-back"))
  expect signs(tab) == (false, false)

  // The box is full by the second of these, so the third changes only what's in it.
  for _ in 0..2 {
    send(tab, "incomprehensibility")
    expect signs(tab) == (false, false)
  }

  send(tab, "the ".repeat(200))
  expect signs(tab) == (false, true)
  wait(20s)
  expect signs(tab) == (true, true)
}
