import test_tabs { css, wait }
import ../helpers/steps { sit_down }

with test_tabs

test "a lesson crosses out one fault and adds another" {
  set_time_limit(480s)
  tab = sit_down()
  wait(169s)
  expect tab.texts(css(".faults li"))[4..]
    == ["Muddling I and E", "Leaving out Es", "Doubling his Ls"]
  wait(2s)
  expect tab.texts(css(".faults .cured")) == ["Doubling his Ds (cured)"]
  expect tab.count(css(".faults .new")) == 1
}
