import test_tabs { css, wait }

import /site/src/playing { first_strip_waiting, start_shift }

with test_tabs

test "the next customer's faces appear flash by flash, as the countdown runs" {
  tab = first_strip_waiting()
  expect tab.texts(css(".countdown")) == ["Nell's Glossy strip drops in 30 s"]
  expect tab.texts(css(".length")) == ["2 in line"] and tab.count(css(".queue .head")) == 2
  expect tab.count(css(".taken li > svg")) == 0
  wait(13s)
  expect tab.texts(css(".countdown")) == ["Nell's Glossy strip drops in 17 s"]
  expect tab.count(css(".taken li > svg")) == 2
  expect tab.name_of(css(".taken li:nth-child(1) > svg")) == "Nell with a kiss"
  expect tab.name_of(css(".taken li:nth-child(2) > svg")) == "Nell with a scowl"
  expect tab.name_of(css(".sitter > svg")) == "Nell with a wink"
}

test "the curtain closes after the last customer, and their strips are all waiting" {
  set_time_limit(120s)
  tab = first_strip_waiting()
  wait(90s)
  expect tab.is_visible("That was the last customer.") and tab.count(css(".closed")) == 1
  expect tab.texts(css(".count")) == ["4 waiting", "0 done"]
}

test "the countdown and the line give each customer's paper, in the same order after a reload" {
  tab = start_shift(:fair, 6)
  for _ in 0..2 {
    expect tab.texts(css(".countdown")) == ["Imelda's Sepia strip drops in 5 s"]
    expect tab.texts(css(".queue .paper-mark text")) == ["E", "G", "G", "S", "G", "E"]
    expect tab.name_of(css(".place:first-child .paper-mark")) == "Express"
    wait(6s)
    expect tab.has_text(css(".countdown"), "'s Express strip drops in")
    expect tab.texts(css(".queue .paper-mark text")) == ["G", "G", "S", "G", "E"]
    tab.reload()
    tab.click("Start Saturday Fair")
  }
}
