import test_tabs { role, wait }
import ../helpers/steps { field, sit_down }

with test_tabs

test "the clock stops for Pause, races for Boil, and goes back to normal for a typed word" {
  set_time_limit(240s)
  tab = sit_down()
  wait(3500ms)
  tab.click("Pause")
  wait(5s)
  expect tab.texts(role(:timer)) == ["0:03"]
  tab.click("Boil")
  wait(2s)
  expect tab.texts(role(:timer)) == ["1:03"]
  tab.type(field, "soup ")
  wait(2s)
  expect tab.texts(role(:timer)) == ["1:05"]
}

test "a frame moves the clock by no more than a quarter of a second" {
  set_time_limit(240s)
  tab = sit_down(address: "/?seed=7")
  tab.set_frame_rate(1)
  wait(21s)
  expect tab.texts(role(:timer)) == ["0:05"]
}

test "the soup comes off the boil on the hour" {
  set_time_limit(480s)
  tab = sit_down()
  tab.click("Boil")
  wait(118s)
  expect tab.attribute("Boil", "aria-pressed") == "true"
  wait(4s)
  expect tab.attribute("Simmer", "aria-pressed") == "true"
}

test "the next diner starts afresh, at an address of his own" {
  set_time_limit(240s)
  tab = sit_down(address: "/?seed=7")
  wait(5s)
  expect tab.screen().contains("at table 7")
  tab.click("Next diner")
  wait(750ms)
  expect tab.texts(role(:timer)) == ["0:00"]
  expect tab.address().starts_with("/?seed=") and tab.address() != "/?seed=7"
}
