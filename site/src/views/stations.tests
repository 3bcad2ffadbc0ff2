import random
import test_tabs { css, wait }

import /site/src/playing {
  deliver, develop, dip, dip_in_developer, drain, fetch, first_strip_waiting, lift, lift_after,
  rush, send, soak, start_shift,
}
import /site/src/reading { readout, timer }

with test_tabs

test "each station says what a click on it would do" {
  tab = first_strip_waiting()
  expect tab.texts(css(".possible")) == ["Lift Pearl"]
  expect tab.texts(css(".count")) == ["1 waiting", "0 done"]
  send(tab, "Camera", 1s)
  expect tab.texts(css(".possible")) == ["Put back", "Dip Pearl"]
  expect tab.texts(css(".count")) == ["0 waiting", "0 done"]
}

test "a strip is hung in the dryer, leaves it with no drops, and is delivered to a happy customer" {
  set_time_limit(120s)
  tab = first_strip_waiting()
  fetch(tab)
  soak(tab, "Developer", 7s)
  soak(tab, "Rinse", 5s)
  dip(tab, "Fixer")
  lift_after(tab, "Fixer", 9s)
  expect tab.texts(css("#station-dryer .job")) == ["Hang wet, −15%"]
  wait(1500ms)
  expect tab.texts(css("#station-dryer .job")) == ["Hang Pearl"]
  dip(tab, "Dryer")
  lift_after(tab, "Dryer", 8s)
  expect tab.count(css(".drop")) == 0 and tab.texts(css("#station-slot .job")) == ["Deliver Pearl"]
  deliver(tab)
  expect tab.texts(css(".reaction q")) == ["That's going in my wallet!"]
  develop(tab)
  expect tab.texts(css(".reaction q")) == ["Oh, I'm gorgeous."]
}

test "a bath's timer and needle follow its strip through the safe span" {
  tab = first_strip_waiting()
  expect tab.texts(css(".time")) == ["6.0–10.0 s", "4.0–8.0 s", "8.0–15.0 s", "7.0–14.0 s"]
  dip_in_developer(tab)
  expect tab.attribute(css("#station-developer .gauge"), "style") == "--red-width: 20%;"
  for (time, reading, needle) in [
    (5900ms, "5.9 s Not yet", 47),
    (100ms, "6.0 s Ready", 48),
    (4s, "10.0 s Hurry!", 80),
    (100ms, "10.1 s Too long!", 80),
    (9s, "19.1 s Too long!", 100),
  ] {
    wait(time)
    expect timer(tab, "Developer") == reading
    expect tab.attribute(css(".needle"), "style") == "left: {needle}%;"
  }
}

test "a wet dip costs what its button says and narrows the safe span, until a refill" {
  tab = first_strip_waiting()
  send(tab, "Camera", 1s)
  send(tab, "Developer", 2s)
  lift(tab, "Developer")
  wait(300ms)
  expect tab.texts(css("#station-rinse .job")) == ["Dip wet, −12%"]
  send(tab, "Rinse", 2s)
  expect tab.texts(css(".strength")) == ["98%", "88%", "100% strength", "100% heat"]
  expect not tab.is_disabled("Refill the rinse")
  send(tab, "Rinse", 3s)
  send(tab, "Fixer", 2s)
  expect timer(tab, "Rinse") == "4.6–8.0 s"
  expect tab.attribute(css("#station-rinse .safe"), "style") == "width: 34%;"
  tab.click("Refill the rinse")
  expect timer(tab, "Rinse") == "4.0–8.0 s"
  expect tab.texts(css(".refills")) == ["1 refill left"]
}

test "orders are numbered as they're given, and a double click is one order" {
  tab = first_strip_waiting()
  tab.double_click("Camera")
  tab.double_click("Developer")
  expect tab.texts(css("#station-camera .order")) == ["1"]
  expect tab.texts(css("#station-developer .order")) == ["2"]
  wait(1s)
  expect tab.texts(css(".order")) == ["1"]
}

test "the buttons look past the orders that the arm has yet to carry out" {
  tab = first_strip_waiting()
  tab.click("Camera")
  expect tab.texts(css(".possible")) == ["Dip Pearl"]
}

test "no order is offered while the arm has all that it can remember" {
  tab = first_strip_waiting()
  wait(30s)
  send(tab, "Camera", 1s)
  send(tab, "Developer", 8s)
  send(tab, "Developer", 3s)
  for station in ["Rinse", "Camera", "Developer", "Rinse"] { tab.click(station) }
  expect tab.count(css(".order")) == 4
  expect tab.texts(css(".possible")) == []
  wait(1s)
  expect tab.texts(css(".possible")) == ["Dip wet, −15%"]
}

test "however busy the arm is, a station is lit exactly when it would take an order" {
  set_time_limit(5m)
  tab = first_strip_waiting()
  wait(90s)
  var rng = random.new(each(1..=3))
  for _ in 0..300 {
    number = rng.below(Station.all.size)
    lit = tab.count(css("#station-{Station.all[number].name} :is(.possible, .advised)"))
    orders = tab.count(css(".order"))
    tab.press("{number + 1}")
    expect tab.count(css(".order")) == orders + lit
    if rng.chance(0.1) { wait(500ms) }
  }
}

// Crowd 6's Fair begins Sepia, Express, Glossy.
test "an unused bath shows the next paper's span, and a lifted strip's timer stands still" {
  set_time_limit(120s)
  tab = start_shift(:fair, 6)
  expect tab.texts(css(".next b")) == ["Sepia", "Sepia", "Sepia", "Sepia", "Sepia"]
  expect tab.texts(css(".time")) == ["8.0–14.0 s", "6.0–12.0 s", "10.0–19.0 s", "9.0–18.0 s"]
  wait(5150ms)
  dip_in_developer(tab)
  lift_after(tab, "Developer", 5s)
  wait(2600ms)
  expect tab.count(css(".clip [data-strip]")) == 1
  expect readout(tab, "Developer") == "100% strength, 5.0 s Not yet"
  expect tab.attribute(css(".needle"), "style") == "left: 28%;"

  send(tab, "Developer", 4s)
  lift(tab, "Developer")
  drain()
  expect readout(tab, "Developer") == "100% strength, 9.0 s Ready"
  send(tab, "Rinse", 1s)
  expect tab.texts(css(".strength"))[..2] == ["96%", "100% strength"]
  expect readout(tab, "Developer") == "96%, Next Express, 4.2–8.0 s"
  expect tab.count(css("#station-developer .needle")) == 0
  expect readout(tab, "Fixer") == "100% strength, Next Sepia, 10.0–19.0 s"
}

test "a wet Sepia narrows its own span in the rinse, and then that of the Express behind it" {
  set_time_limit(120s)
  tab = first_strip_waiting(crowd: 6, rota: :fair)
  dip_in_developer(tab)
  lift_after(tab, "Developer", 8600ms)
  dip(tab, "Rinse")
  wait(7300ms)
  expect tab.texts(css(".strength"))[..2] == ["96%", "82%"]
  expect tab.attribute(css("#station-rinse .safe"), "style") == "width: 31%;"
  for (time, reading) in [
    (0s, "7.3 s Not yet"),
    (100ms, "7.4 s Ready"),
    (4600ms, "12.0 s Hurry!"),
    (100ms, "12.1 s Too long!"),
  ] {
    wait(time)
    expect readout(tab, "Rinse") == "82%, {reading}"
  }

  for station in ["Rinse", "Fixer"] { send(tab, station, 2s) }
  expect readout(tab, "Rinse") == "82%, Next Express, 3.7–7.0 s"
}

test "the camera names the oldest strip that it has, or else the sitter's" {
  set_time_limit(120s)
  tab = first_strip_waiting(crowd: 6, rota: :fair)
  expect readout(tab, "Camera") == "Next Sepia"
  send(tab, "Camera", 1s)
  expect readout(tab, "Camera") == "Next Express"
  expect readout(tab, "Developer") == "100% strength, Next Sepia, 8.0–14.0 s"
  wait(22s)
  expect readout(tab, "Camera") == "Next Express"
  send(tab, "Camera", 1s)
  expect readout(tab, "Camera") == "Next Sepia"
}

test "a rinse at 46% has a span for Express, and is too weak for the others" {
  set_time_limit(5m)

  // The first four strips of each of these crowds have 18 drops between them.
  (crowd, shown) = each(
    (82, "Next Express, 6.6–7.0 s"),
    (24, "Next Glossy, Too weak"),
    (9, "Next Sepia, Too weak"),
  )
  tab = start_shift(:new_year, crowd)
  tab.set_frame_rate(4)
  wait(10s)
  for _ in 0..4 { rush(tab) }
  expect readout(tab, "Rinse") == "46%, {shown}"
}

test "a station that the last strip has left shows no paper and no span" {
  set_time_limit(5m)
  tab = start_shift(:new_year, 1)
  tab.set_frame_rate(4)
  wait(20s)
  for _ in 0..9 { rush(tab) }
  for station in ["Camera", "Developer", "Developer", "Rinse", "Rinse", "Fixer"] {
    send(tab, station, 3s)
  }

  expect Station.all.map(station => readout(tab, station.title))
    == ["", "77%", "40%", "40%, 2.2 s Not yet", "40%, Next Glossy, Too weak", ""]
  expect tab.count(css(".gauge:not(.blank)")) == 2 and tab.count(css(".needle")) == 1

  // The last two baths are too weak to have any green.
  expect tab.count(css(".safe")) == 0
}
