import test_tabs { css, wait }

import /site/src/playing { dip_in_developer, end_shift, first_strip_waiting, send }
import /site/src/reading { timer }

with test_tabs

test "nothing soaks during a pause, which also begins when the tab is hidden" {
  tab = first_strip_waiting()
  dip_in_developer(tab)
  wait(2s)
  if each(true, false) {
    tab.click("Pause")
  } else {
    tab.hide()
    tab.show()
  }

  wait(1m)
  tab.click("Carry on")
  expect timer(tab, "Developer") == "2.0 s Not yet"

  wait(1s)
  expect timer(tab, "Developer") == "3.0 s Not yet"
}

test "a shift can be ended with the arm in motion, and the next one isn't paused" {
  tab = first_strip_waiting()
  send(tab, "Camera", 500ms)
  end_shift(tab)
  expect tab.texts(css(".tally")) == ["0 perfect · 0 passable · 0 spoiled"]
  for button in ["Choose a shift", "Start Saturday Fair"] { tab.click(button) }
  wait(6s)
  expect tab.texts(css(".possible")) == ["Lift Pearl"]
}
