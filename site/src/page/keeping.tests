// Coming back to a meal, and what the guest is told when it can't be kept.
import test_tabs { becomes_true, css, role, wait }
import ../helpers/meals { kept_meal, to_mum }
import ../helpers/reading { displaced, letter_in, not_kept, seconds_in, unreadable }
import ../helpers/steps { boil, field, reload, send, sit_down, start_again, wait_for_meal }

with test_tabs

// diary.tests compares the piles, and the record ten minutes on.
test "a meal that's paused at the hour comes back paused, with all that it showed" {
  set_time_limit(960s)
  tab = sit_down()
  send(tab, to_mum)
  boil(tab, 1h + 30s)
  wait(500ms)
  before = tab.screen()
  expect seconds_in(tab) >= 3600 and tab.has_text(css(".tally"), "4 mended")

  reload(tab)
  wait(3s)
  expect tab.screen() == before and tab.attribute("Pause", "aria-pressed") == "true"
}

test "a meal comes back at Simmer, and no time has passed while the tab was closed" {
  set_time_limit(240s)
  tab = sit_down()
  tab.click(each("Simmer", "Boil"))
  wait(10s)
  tab.click("Simmer")
  wait(8s)
  left_at = seconds_in(tab)
  tab.close()
  wait(24h)

  next = sit_down()
  wait(1s)
  expect left_at > 15 and left_at - 1 <= seconds_in(next) <= left_at + 1
  expect next.attribute("Simmer", "aria-pressed") == "true"
}

test "a reload on the boil loses no more than a second of watching, and takes it off the boil" {
  set_time_limit(240s)
  tab = sit_down()
  tab.click("Boil")
  wait(5900ms)
  left_at = seconds_in(tab)
  reload(tab)
  expect left_at > 150 and left_at - 30 <= seconds_in(tab) <= left_at + 1
  expect tab.attribute("Simmer", "aria-pressed") == "true"
}

test "through two reloads, each of 250 words has one turn" {
  set_time_limit(480s)
  tab = sit_down()
  tab.paste(field, "{"the ".repeat(248)}untill. ")
  wait(30s)
  reload(tab)
  send(tab, "lovly")
  reload(tab)
  expect 40 < tab.count(css(".word")) < 50

  tab.click("Boil")
  expect becomes_true(10s, () => tab.has_text(css(".tally"), "none waiting"))
  expect letter_in(tab) == "{"the ".repeat(248)}untill. lovely" and tab.count(css(".word")) == 250
  expect tab.texts(css(".tally"))
    == ["250 words, none waiting, 2 mended. 1 letter stranded, 1 dug out and 0 pairs turned round."]
  expect tab.texts(css(".gazetteer button"))[0] == "Your Rock 1 letter of yours"
}

test "while a long meal is restored the page says so, and holds what's typed, even over a reload" {
  set_time_limit(480s)
  tab = sit_down(kept: kept_meal(900))
  expect tab.has_text(css(".restoring"), "Bringing your meal back")
  expect tab.texts(role(:status)) == ["What you write will wait until your meal is back."]
  send(tab, "untill")
  expect tab.is_visible(css(".restoring")) and tab.value(field) == ""
  if each(false, true) { tab.reload() }

  wait_for_meal(tab)
  wait(1s)
  tab.click(css("#word-0"))
  wait(500ms)
  expect letter_in(tab) == "untill" and tab.texts(css(".traced small")) == ["15:00"]
}

test "Next diner keeps the table that's left, even a word that was sent just before" {
  set_time_limit(240s)
  tab = sit_down()
  send(tab, "untill")
  tab.click("Next diner")
  wait(1s)
  expect not tab.is_visible("Your letter") and tab.count(role(:alert)) == 0

  send(tab, "lovly")
  tab.back()
  wait(1s)
  expect letter_in(tab) == "untill" and tab.count(role(:alert)) == 0
  expect tab.texts(css(".gazetteer button")) == ["Your Rock 1 letter of yours"]

  tab.forward()
  wait(1s)
  expect letter_in(tab) == "lovely"
}

test "with the storage full, a word is mended as usual, and the card says that it isn't kept" {
  set_time_limit(240s)
  tab = sit_down(is_storage_full: true)
  send(tab, "untill")
  wait(2s)
  expect tab.texts(css(".words del")) == ["l"] and tab.has_text(role(:status), "“until”, surely.")
  expect tab.texts(role(:alert)) == [not_kept]

  // The whole meal is kept as soon as there's room.
  tab.set_storage_full(false)
  wait(2s)
  expect tab.count(role(:alert)) == 0
  reload(tab)
  expect letter_in(tab) == "untill"
}

test "only the waiting words that couldn't be kept are said to have been taken away" {
  set_time_limit(240s)
  tab = sit_down()
  tab.paste(field, "1 2 3 4 ")
  tab.set_storage_full(true)
  tab.paste(field, "5 6 ")
  wait(500ms)
  tab.click("Next diner")
  wait(500ms)
  expect tab.texts(role(:alert))
    == ["The last bowl was taken away with 2 words of yours still to come.", not_kept]
  tab.back()
  wait(500ms)
  expect letter_in(tab) == "1 2 3 4"
}

test "with rubbish in place of the meal, the page starts from 0:00, says so, and works as usual" {
  set_time_limit(240s)
  tab = sit_down(kept: each("rubbish", "", "\{}", `{"diary":{"words":[],"seconds":9`))
  wait(750ms)
  expect seconds_in(tab) == 0
  expect tab.texts(role(:alert)) == [unreadable]

  send(tab, "untill")
  wait(1s)
  expect tab.has_text(role(:status), "“until”, surely.")
  reload(tab)
  expect letter_in(tab) == "untill" and tab.count(role(:alert)) == 0
}

test "of two tabs at one table, only the one that was opened or reloaded last is kept" {
  set_time_limit(480s)
  first = sit_down()
  send(first, "untill")
  second = sit_down()
  wait(500ms)
  expect letter_in(second) == "untill" and second.count(role(:alert)) == 0
  expect first.texts(role(:alert)) == [displaced]

  send(second, "freind")
  send(first, "lovly")
  first.click("Boil")
  wait(2s)
  expect letter_in(first) == "untill lovely" and seconds_in(first) >= 55

  reload(first)
  expect letter_in(first) == "untill freind" and first.count(role(:alert)) == 0
  expect (seconds_in(first) - seconds_in(second)).abs() <= 1
  expect second.texts(role(:alert)) == [displaced]
}

test "nothing that's done in the older tab changes what's kept, even once the newer has gone" {
  set_time_limit(240s)
  first = sit_down()
  send(first, "untill")
  second = sit_down()
  second.click("Pause")
  second.close()
  kept = first.stored(:local, "meal/143")
  expect kept?.contains("untill") == true

  first.paste(field, "1 2 3 4 ")
  first.click("Pause")
  wait(2s)
  if each(false, true) {
    start_again(first)
    wait(500ms)
    expect letter_in(first) == "" and first.texts(role(:alert)) == [displaced]
    first.paste(field, "1 2 3 4 ")
  }

  first.click("Next diner")
  wait(2s)
  expect first.stored(:local, "meal/143") == kept
  expect first.texts(role(:alert))
    == ["The last bowl was taken away with 4 words of yours still to come."]
}

test "a tab that hasn't heard of a newer one still saves nothing over it" {
  set_time_limit(240s)
  tab = sit_down()
  kept = tab.stored(:local, "meal/143")
  tab.store(:local, "keeper/143", "another tab's mark", is_heard: false)
  send(tab, "untill")
  expect tab.stored(:local, "meal/143") == kept and tab.texts(role(:alert)) == [displaced]
}

test "after a full storage, the tab that was opened last is kept, whichever finds room first" {
  set_time_limit(480s)
  first = sit_down(is_storage_full: true)
  send(first, "older")
  wait(250ms)
  second = sit_down(is_storage_full: true)
  send(second, "newer")
  wait(250ms)
  expect first.texts(role(:alert)) == [not_kept] and second.texts(role(:alert)) == [not_kept]
  for tab in [first, second] { tab.set_storage_full(false) }

  // A change of pace is saved at once.
  each(first, second).click("Pause")
  wait(3s)
  expect first.texts(role(:alert)) == [displaced] and second.count(role(:alert)) == 0
  reload(second)
  expect letter_in(second) == "newer"
}

test "two tabs at different tables are both kept" {
  set_time_limit(240s)
  (first, second) = (sit_down(), sit_down())
  second.click("Next diner")
  reload(first)
  for _ in 0..2 {
    send(first, "soup")
    send(second, "bowl")
  }

  expect first.count(role(:alert)) == 0 and second.count(role(:alert)) == 0
  for tab in [first, second] { reload(tab) }
  expect letter_in(first) == "soup soup" and letter_in(second) == "bowl bowl"
}

test "Fresh bowl asks first, and then forgets this table's meal and no other" {
  set_time_limit(240s)
  tab = sit_down()
  send(tab, "untill")
  tab.click("Next diner")
  send(tab, "lovly")
  elsewhere = tab.address()
  tab.back()
  wait(3s)
  tab.click("Pause")
  wait(500ms)
  (before, kept) = (tab.screen(), tab.stored(:local, "meal/143"))
  for button in ["Fresh bowl", "Keep my letter"] { tab.click(button) }
  wait(2s)
  expect tab.screen() == before and tab.stored(:local, "meal/143") == kept
  expect letter_in(tab) == "untill" and tab.count(css(".gazetteer button")) == 1

  tab.set_storage_full(each(false, true))
  start_again(tab)
  wait(750ms)
  expect seconds_in(tab) == 0 and tab.attribute("Simmer", "aria-pressed") == "true"
  expect not tab.is_visible("Your letter") and tab.count(css(".gazetteer button")) == 0
  reload(tab)
  expect not tab.is_visible("Your letter") and tab.count(css(".gazetteer button")) == 0

  tab.visit(elsewhere)
  wait(1s)
  expect letter_in(tab) == "lovely"
}

test "Fresh bowl doesn't ask if you haven't written, and works on a meal that would never be back" {
  set_time_limit(240s)
  tab = sit_down(kept: `{"diary":{"words":[],"seconds":1e300},"is_paused":false}`)
  expect tab.is_visible(css(".restoring"))
  tab.click("Fresh bowl")
  wait(750ms)
  expect tab.count(role(:dialog)) == 0 and not tab.is_visible(css(".restoring"))
  expect seconds_in(tab) == 0 and tab.is_visible("Gazetteer")
}
