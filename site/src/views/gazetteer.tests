import test_tabs { css, wait }
import ../helpers/steps { boil, field, plain_window, sit_down, touch }

with test_tabs

test "the guest's rock is listed, and traces back to the word that raised it" {
  set_time_limit(240s)
  tab = sit_down()
  tab.type(field, "verry ")
  wait(2s)
  expect tab.texts(css(".gazetteer button")) == ["Your Rock 1 letter of yours"]
  expect tab.texts(css(".totals")) == ["1 stranded and 0 dug out, in all."]

  tab.click(css(".gazetteer button"))
  wait(1s)
  expect tab.texts(css(".sounding p")) == ["Served with 24, then 1 stranded and 0 dug out."]
  expect tab.texts(css(".sounding li")) == ["0:00 you wrote verry for very"]
  tab.click("Close")
  expect tab.count(css(".sounding")) == 0
}

test "a touch on the sea pins that plot and sounds it, and one on the cloth takes the pin away" {
  set_time_limit(240s)
  tab = sit_down(window: plain_window)
  wait(1s)
  touch(tab, 652, 462)
  wait(1s)
  expect tab.texts(css(".sounding h2")).map(text => text.lower_ascii())
    == ["3 letters below soup level"]
  expect tab.texts(css(".sounding p")) == ["Just as it was served. No mistake has touched it."]
  pin = tab.bounding_box(css(".pin"))
  expect (pin.x + pin.width / 2).is_near(652.5, 1) and (pin.y + pin.height / 2).is_near(462.5, 1)

  touch(tab, 300, 30)
  expect tab.count(css(".pin")) == 0
}

// Whether a line such as "3:37 he wrote lovly for lovely" bears out one such as "60 Es dug out".
fn bears_out(line: Str, origin: Str) -> Bool {
  [_, _, "wrote", written, "for", meant] = line.words().list() else panic("that's an entry's form")
  lowered = origin.lower_ascii()
  match lowered.words().list() {
    [_, letters, "dug", "out"] => copies(letters[0], written) == copies(letters[0], meant) - 1
    [_, letters, "stranded"] => copies(letters[0], written) == copies(letters[0], meant) + 1
    else => written != meant and written.bytes.sorted() == meant.bytes.sorted()
  }
}

fn copies(letter: u8, word: Str) -> Int { word.bytes.count(other => other == letter) }

test "each place in the gazetteer, when it's chosen, lists a word that made it" {
  set_time_limit(960s)
  (seed, great_fjord) = each((143, "Dearst Fjord"), (77, "Mothr Fjord"))
  tab = sit_down(address: "/?seed={seed}")
  for time in [10m, 50m] {
    boil(tab, time)
    wait(500ms)
    origins = tab.texts(css(".gazetteer button small"))
    expect origins.size == 7
    for k, name in tab.texts(css(".gazetteer button span")) {
      tab.click("{name} {origins[k]}")
      wait(500ms)
      expect tab.texts(css(".sounding li")).any(line => bears_out(line, origins[k]))
      expect tab.texts(css(".sounding h3")) == ["Words that made {name}"]
      tab.click("Close")
    }
  }

  tab.click("Show all")
  expect tab.texts(css(".place")).has(great_fjord)
  expect tab.texts(css(".gazetteer button span")).has(great_fjord)
}

test "a chosen place is forgotten on a touch elsewhere, or when the next diner comes" {
  set_time_limit(240s)
  tab = sit_down(window: plain_window)
  tab.type(field, "verry ")
  wait(2s)
  tab.click(css(".gazetteer button"))
  wait(1s)
  expect tab.is_visible("Words that made Your Rock")
  if each(true, false) { tab.click("Next diner") } else { touch(tab, 550, 100) }

  wait(1s)
  expect not tab.is_visible("Words that made Your Rock")

  // The soup is still running.
  tab.type(field, "untill ")
  wait(2s)
  expect tab.has_text(css(".guest"), "“until”, surely.")
}

test "the totals, a bay and the whirlpool show the counts of what was typed" {
  set_time_limit(240s)
  tab = sit_down()
  tab.type(field, "verry verry {"lovly ".repeat(60)}{"teh ".repeat(13)}")
  wait(66s)
  tab.click("Pause")
  expect tab.texts(css(".totals")) == ["2 stranded and 60 dug out, in all."]
  expect tab.texts(css(".gazetteer button")) == [
    "Your Rock 2 letters of yours",
    "Lovly Cove 60 Es dug out",
    "Teh Eddy 13 pairs turned round",
  ]

  tab.click("Lovly Cove 60 Es dug out")
  wait(1s)
  expect tab.texts(css(".sounding p")) == ["Served with 27, then 0 stranded and 27 dug out."]
  expect tab.texts(css(".sounding h2")).map(text => text.lower_ascii())
    == ["24 letters below soup level"]
  expect tab.count(css(".sounding li")) == 6

  tab.click("Close")
  tab.click("Teh Eddy 13 pairs turned round")
  wait(1s)
  expect tab.texts(css(".sounding p"))
    == ["Served with 21, then 0 stranded and 0 dug out. The whirlpool has turned 13 pairs round."]
}

test "on a phone, a chosen place's words come into view" {
  set_time_limit(240s)
  tab = sit_down(window: (390, 700))
  tab.type(field, "verry ")
  wait(2s)
  tab.click("Your Rock 1 letter of yours")
  wait(1s)
  expect 0 <= tab.bounding_box(css(".sounding li")).y < 700
}

test "in any window, choosing any place shows its pin and its heading, and keeps the focus" {
  set_time_limit(960s)
  (width, height) = each((320, 568), (390, 700), (800, 360), (820, 1100), (900, 600), (1280, 400))
  tab = sit_down(window: (width, height))
  boil(tab, 2m)
  wait(500ms)
  entries = tab.texts(css(".gazetteer button"))
  expect entries.size == 6
  for entry in entries {
    tab.click(entry)
    wait(500ms)
    for part in [".pin", ".sounding h3"] {
      box = tab.bounding_box(css(part))
      expect 0 <= box.x <= F64(width) - box.width and 0 <= box.y <= F64(height) - box.height
    }

    expect tab.is_focused(css(".sounding"))
    tab.click("Close")
  }
}

test "the heading over a chosen place's words follows its title" {
  set_time_limit(240s)
  tab = sit_down()
  tab.type(field, "verry ")
  wait(2s)
  tab.click("Your Rock 1 letter of yours")
  wait(1s)
  tab.type(field, "verry ".repeat(4))
  wait(6s)
  expect tab.texts(css(".place")) == ["Your Skerries"]
  expect tab.texts(css(".sounding h3")) == ["Words that made Your Skerries"]
}
