import test_tabs { css, wait }

import ./playing { first_strip_waiting }

with test_tabs

test "the digits send the arm, and X stops it" {
  tab = first_strip_waiting()
  for key in ["1", "2"] { tab.press(key) }
  expect tab.texts(css(".order")) == ["1", "2"]
  tab.press("x")
  expect tab.count(css(".order")) == 0
}

test "a key that's held down gives one order" {
  tab = first_strip_waiting()
  tab.key_down("1")
  wait(1s)
  tab.key_repeat("1")
  wait(1s)
  expect tab.count(css(".clip [data-strip]")) == 1
}

test "P pauses and carries on, and no order is taken in between" {
  tab = first_strip_waiting()
  tab.press("p")
  expect tab.is_visible("Carry on")
  for key in ["1", "p"] { tab.press(key) }
  expect not tab.is_visible("Carry on") and tab.count(css(".order")) == 0
}

test "X doesn't stop the arm during a pause" {
  tab = first_strip_waiting()
  for key in ["1", "2", "p", "x", "p"] { tab.press(key) }
  expect tab.texts(css(".order")) == ["1", "2"]
}
