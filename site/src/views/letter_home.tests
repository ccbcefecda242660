import test_tabs { css, wait }
import ../helpers/steps { sit_down }

with test_tabs

test "his letter shows what the soup took out, put in and turned round" {
  set_time_limit(240s)
  tab = sit_down()
  wait(4s)
  expect tab.has_text(
    css(".letter"),
    "Dearest Mother, I cannot come home untill the ceilling dreis.",
  )
  expect tab.texts(css(".letter ins")) == ["e", "e"]
  expect tab.texts(css(".letter del")) == ["l", "l"]
  expect tab.texts(css(".letter mark")) == ["ei"]
  wait(30s)
  expect not tab.has_text(css(".letter"), "Dearest")
}
