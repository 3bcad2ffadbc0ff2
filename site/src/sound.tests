import test_tabs { css }

import ./playing { develop, first_strip_waiting, send }

test "a strip can be developed with the sound on, and that choice is remembered" with test_tabs {
  set_time_limit(120s)
  tab = first_strip_waiting()
  expect tab.attribute("Mute", "aria-pressed") == "true"
  tab.click("Mute")
  develop(tab, soaks: [1s, 1s, 1s, 1s])
  expect tab.texts(css(".count")) == ["0 waiting", "1 done"]
  tab.reload()
  tab.click("Start Quiet Tuesday")
  expect tab.attribute("Mute", "aria-pressed") == "false"
}

// A test can't hear, so this relies on the tested claim of `play`.
test "the booth is heard once another tab has turned the sound on" with test_tabs {
  tab = first_strip_waiting()
  tab.store(:local, "is_muted", "false")
  send(tab, "Camera", 1s)
  expect tab.attribute("Mute", "aria-pressed") == "false"
  expect tab.count(css(".clip [data-strip]")) == 1
}
