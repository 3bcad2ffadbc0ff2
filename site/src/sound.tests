import test_tabs { css }

import ./playing { develop, first_strip_waiting }

test "a strip can be developed with the sound on, and that choice is remembered" with test_tabs {
  set_time_limit(120s)
  tab = first_strip_waiting()
  expect tab.attribute("Mute", "aria-pressed") == "true"
  tab.click("Mute")
  develop(tab, soaks: [1s, 1s, 1s, 1s])
  expect tab.texts(css(".count")) == ["0 waiting", "1 done"]
  tab.reload()
  tab.click("Start Quiet Tuesday")
  expect tab.attribute("Mute", "aria-pressed") == "false"
}
