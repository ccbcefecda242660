import test_tabs { BrowserTab, css, open_tab, wait }

with test_tabs

const field = "Add a line of your own"
const to_mum = "Dear Mum, I recieved your lovly parcell. Definately home tommorow at 10"

fn send(tab: BrowserTab, line: Str) {
  tab.paste(field, line)
  tab.press_in(field, "enter")
}

// A tab at the first table, in which this line was sent 20 seconds ago.
fn after_sending(line: Str) -> BrowserTab {
  tab = open_tab("/")
  tab.set_frame_rate(4)
  send(tab, line)
  wait(20s)
  tab
}

test "there's no letter of yours until you've written" {
  set_time_limit(240s)
  tab = open_tab("/")
  tab.set_frame_rate(4)
  send(tab, " ")
  wait(2s)
  expect not tab.is_visible("Your letter")
  send(tab, "soup")
  wait(500ms)
  expect tab.is_visible("Your letter")
}

test "a line to Mum is shown as it was typed, with its marks and its tally" {
  set_time_limit(240s)
  tab = after_sending(to_mum)
  expect tab.texts(css(".tally"))
    == ["12 words, none waiting, 4 mended. 2 letters stranded, 2 dug out and 1 pair turned round."]

  // What the soup put in is read along with what was typed.
  expect tab.texts(css(".words"))
    == ["Dear Mum, I recieved your lovely parcell. Definaitely home tommorow at 10"]
  expect tab.texts(css(".words mark")) == ["ie"]
  expect tab.texts(css(".words ins")) == ["e", "i"]
  expect tab.texts(css(".words del")) == ["l", "a"]
  expect tab.texts(css(".words .let-be")) == ["tommorow", "10"]
  expect tab.texts(css(".word:not(:has(del, ins, mark, .let-be))"))
    == ["Dear", "Mum,", "I", "your", "home", "at"]
}

test "brackets, quotes and capitals stay as they were typed, and the marks fall inside them" {
  set_time_limit(240s)
  tab = after_sending("(untill) “LOVLY!” untill")
  expect tab.texts(css(".words")) == ["(untill) “LOVELY!” untill"]
  expect tab.texts(css(".words del")) == ["l", "l"] and tab.texts(css(".words ins")) == ["E"]
  expect tab.texts(css(".tally"))
    == ["3 words, none waiting, 3 mended. 2 letters stranded, 1 dug out and 0 pairs turned round."]
}

test "a long paste is in the letter at once, and its words are gray until their turn" {
  set_time_limit(240s)
  tab = open_tab("/")
  tab.set_frame_rate(4)
  paste = "{"the ".repeat(248)}untill. "
  tab.paste(field, paste)
  wait(500ms)
  expect tab.texts(css(".words")) == [paste.trim()]
  for time in [0s, 5s] {
    wait(time)
    waiting = tab.texts(css(".waiting"))[0].words().list().size
    expect waiting > 225 and tab.count(css(".word")) == 249 - waiting
    expect tab.texts(css(".tally"))[0].starts_with("249 words, {waiting} waiting, 0 mended.")
  }

  // The pen writes five of these to a line, and takes three and a half seconds over each line.
  expect tab.count(css(".word")) == 9
}
