import random
import test_tabs { css, wait }

import /site/src/playing { first_strip_waiting, send }

with test_tabs

test "each station says what a click on it would do" {
  tab = first_strip_waiting()
  expect tab.texts(css(".possible")) == ["Lift Pearl"]
  expect tab.texts(css(".count")) == ["1 waiting", "0 done"]
  send(tab, "Camera", 1s)
  expect tab.texts(css(".possible")) == ["Put back", "Dip Pearl"]
  expect tab.texts(css(".count")) == ["0 waiting", "0 done"]
}

test "a bath's timer and needle follow its strip through the safe span" {
  tab = first_strip_waiting()
  expect tab.texts(css(".time")) == ["6.0–10.0 s", "4.0–8.0 s", "8.0–15.0 s", "7.0–14.0 s"]
  send(tab, "Camera", 1s)
  send(tab, "Developer", 800ms)
  for (time, reading, needle) in [
    (5900ms, "5.9 s Not yet", 47),
    (100ms, "6.0 s Ready", 48),
    (4s, "10.0 s Hurry!", 80),
    (100ms, "10.1 s Too long!", 80),
    (9s, "19.1 s Too long!", 100),
  ] {
    wait(time)
    expect tab.texts(css("#station-developer .time")) == [reading]
    expect tab.attribute(css(".needle"), "style") == "left: {needle}%;"
  }
}

test "a wet dip costs what its button says and narrows the safe span, until a refill" {
  tab = first_strip_waiting()
  send(tab, "Camera", 1s)
  send(tab, "Developer", 2s)
  send(tab, "Developer", 1100ms)
  expect tab.texts(css("#station-rinse .job")) == ["Dip wet, −12%"]
  send(tab, "Rinse", 2s)
  expect tab.texts(css(".strength")) == ["98%", "88%", "100% strength", "100% heat"]
  expect tab.is_disabled("Refill the rinse")
  send(tab, "Rinse", 3s)
  send(tab, "Fixer", 2s)
  expect tab.texts(css("#station-rinse .time")) == ["4.6–8.0 s"]
  expect tab.attribute(css("#station-rinse .safe"), "style") == "left: 46%; width: 34%;"
  tab.click("Refill the rinse")
  expect tab.texts(css("#station-rinse .time")) == ["4.0–8.0 s"]
  expect tab.texts(css(".refills")) == ["1 refill left"]
}

test "orders are numbered as they're given, and a double click is one order" {
  tab = first_strip_waiting()
  tab.double_click("Camera")
  tab.double_click("Developer")
  expect tab.texts(css("#station-camera .order")) == ["1"]
  expect tab.texts(css("#station-developer .order")) == ["2"]
  wait(1s)
  expect tab.texts(css(".order")) == ["1"]
}

test "the buttons look past the orders that the arm has yet to carry out" {
  tab = first_strip_waiting()
  tab.click("Camera")
  expect tab.texts(css(".possible")) == ["Dip Pearl"]
}

test "however busy the arm is, a station is lit exactly when it would take an order" {
  set_time_limit(120s)
  tab = first_strip_waiting()
  wait(90s)
  var rng = random.new(each(1..=3))
  for _ in 0..300 {
    number = rng.below(Station.all.size)
    lit = tab.count(css("#station-{Station.all[number].name} :is(.possible, .advised)"))
    orders = tab.count(css(".order"))
    tab.press("{number + 1}")
    expect tab.count(css(".order")) == orders + lit
    if rng.chance(0.1) { wait(500ms) }
  }
}
