import test_tabs { becomes_true, css, role, wait }
import ../helpers/reading { not_kept, too_long, unreadable }
import ../helpers/steps { field, sit_down }

with test_tabs

test "the soup answers each word as it's finished" {
  set_time_limit(240s)
  tab = sit_down()
  answers = [
    ("untill", "“until”, surely. Your spare L goes to your shoal."),
    ("lovly", "“lovely”, surely. Your E is dug from the nearest shore."),
    ("seperate", "“separate”, surely. Your E is traded for the nearest A."),
    ("freind", "“friend”, surely. Two letters go round the whirlpool."),
    ("soup", "“soup” is quite right. The soup is a little disappointed."),
    ("xyzzy", "The soup isn’t sure about “xyzzy”, and lets it float by."),
  ]

  for (word, answer) in answers {
    tab.type(field, "{word} verry")
    wait(3s)
    expect tab.texts(role(:status)) == [answer]
    expect tab.value(field) == "verry"
  }

  tab.press_in(field, "enter")
  wait(3s)
  expect tab.has_text(role(:status), "“very”") and tab.value(field) == ""
}

test "on a phone, the field lies just below the bowl, and nothing spills sideways" {
  set_time_limit(240s)
  tab = sit_down(window: (390, 800))
  expect 390 < tab.bounding_box(field).y < 500
  expect not tab.overflows_horizontally(css("html"))
}

test "a remark on a word of 1,000 letters leaves the field in the window" {
  set_time_limit(240s)
  tab = sit_down(window: (900, 500))
  tab.paste(field, "w".repeat(1000))
  tab.press("enter")
  wait(2s)
  expect tab.has_text(role(:status), "lets it float by")
  card = tab.bounding_box(css(".guest"))
  expect 0 <= card.y <= 500 - card.height
}

test "a word with no letter from A to Z gets a remark in its turn" {
  set_time_limit(240s)
  on_until = "“until”, surely. Your spare L goes to your shoal."
  (line, remarks) = each(
    ("untill привет ", [on_until, "The soup has no pasta for “привет”."]),
    ("42 untill ", ["The soup has no pasta for “42”.", on_until]),
  )
  tab = sit_down()
  tab.type(field, line)
  for remark in remarks {
    expect becomes_true(2s, () => tab.texts(role(:status)) == [remark])
  }

  wait(3s)
  expect tab.texts(role(:status)) == [remarks[1]]
  expect tab.texts(css(".gazetteer button")) == ["Your Rock 1 letter of yours"]
  expect tab.texts(css(".totals")) == ["1 stranded and 0 dug out, in all."]
}

test "the guest is told of waiting words that couldn't be kept when the diner changed" {
  set_time_limit(480s)
  tab = sit_down()
  tab.click("Next diner")
  wait(1s)
  expect tab.count(role(:alert)) == 0

  // The first of these has its turn at once, and the next a second later.
  tab.set_storage_full(true)
  tab.paste(field, "1 2 3 4 ")
  wait(500ms)
  if each(true, false) { tab.click("Next diner") } else { tab.back() }
  tab.set_storage_full(false)
  wait(2s)
  expect tab.texts(role(:alert))
    == ["The last bowl was taken away with 3 words of yours still to come."]

  tab.type(field, "soup ")
  expect tab.count(role(:alert)) == 0
}

test "three notices keep their order, and one on a text that's too long stands in for the first" {
  set_time_limit(240s)
  tab = sit_down()
  tab.click("Next diner")
  tab.store(:local, "meal/143", "rubbish")
  tab.set_storage_full(true)
  tab.paste(field, "1 2 3 4 ")
  wait(500ms)
  tab.back()
  cut_short = "The last bowl was taken away with 3 words of yours still to come."
  expect tab.texts(role(:alert)) == [cut_short, unreadable, not_kept]

  tab.paste(field, "X".repeat(1001))
  expect tab.texts(role(:alert)) == [too_long, unreadable, not_kept]
  tab.press_in(field, "backspace")
  expect tab.texts(role(:alert)) == [cut_short, unreadable, not_kept]
  tab.click("Fresh bowl")
  expect tab.texts(role(:alert)) == [not_kept]
}
