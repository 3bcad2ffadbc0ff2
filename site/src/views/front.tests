import test_tabs { css, wait }

import /site/src/playing { first_strip_waiting }

with test_tabs

test "the next customer's faces appear flash by flash, as the countdown runs" {
  tab = first_strip_waiting()
  expect tab.texts(css(".countdown")) == ["Nell's strip drops in 30 s"]
  expect tab.texts(css(".length")) == ["2 in line"] and tab.count(css(".queue .head")) == 2
  expect tab.count(css(".taken li > svg")) == 0
  wait(13s)
  expect tab.texts(css(".countdown")) == ["Nell's strip drops in 17 s"]
  expect tab.count(css(".taken li > svg")) == 2
  expect tab.name_of(css(".taken li:nth-child(1) > svg")) == "Nell with a kiss"
  expect tab.name_of(css(".taken li:nth-child(2) > svg")) == "Nell with a scowl"
  expect tab.name_of(css(".sitter > svg")) == "Nell with a wink"
}

test "the curtain closes after the last customer, and their strips are all waiting" {
  tab = first_strip_waiting()
  wait(90s)
  expect tab.is_visible("That was the last customer.") and tab.count(css(".closed")) == 1
  expect tab.texts(css(".count")) == ["4 waiting", "0 done"]
}
