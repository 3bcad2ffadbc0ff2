import test_tabs

import ./playing { first_strip_waiting }

test "muting is remembered" with test_tabs {
  tab = first_strip_waiting()
  expect tab.attribute("Mute", "aria-pressed") == "false"
  tab.click("Mute")
  tab.reload()
  tab.click("Start Quiet Tuesday")
  expect tab.attribute("Mute", "aria-pressed") == "true"
}
