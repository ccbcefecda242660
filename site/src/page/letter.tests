import test_tabs { css, wait }
import ../helpers/steps { sit_down }

with test_tabs

test "his letter shows what the soup took out, put in and turned round" {
  set_time_limit(240s)
  tab = sit_down()
  wait(4s)
  expect tab.has_text(
    css(".letter"),
    "Dearest Mother, I cannot come home untill the ceilling dreis.",
  )
  expect tab.texts(css(".letter ins")) == ["e", "e"]
  expect tab.texts(css(".letter del")) == ["l", "l"]
  expect tab.texts(css(".letter mark")) == ["ei"]
  wait(30s)
  expect not tab.has_text(css(".letter"), "Dearest")
}

test "a lesson crosses out one fault and adds another" {
  set_time_limit(480s)
  tab = sit_down()
  wait(169s)
  expect tab.texts(css(".faults li"))[4..]
    == ["Muddling I and E", "Leaving out Es", "Doubling his Ls"]
  wait(2s)
  expect tab.texts(css(".faults .cured")) == ["Doubling his Ds (cured)"]
  expect tab.count(css(".faults .new")) == 1
}
