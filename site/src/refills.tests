// Refilling a bath that a strip is using.
import test_tabs { BrowserTab, css, wait }

import ./playing {
  deliver, dip, dip_in_developer, dip_wet_in_rinse, drain, fetch, first_strip_waiting, lift_after,
  send, soak,
}
import ./reading { advice, close_up, readout }

with test_tabs

// The first strip of Quiet Tuesday went wet into the rinse, and has had `time` there.
fn strip_in_weak_rinse(time: Duration) -> BrowserTab {
  tab = first_strip_waiting()
  dip_wet_in_rinse(tab)
  wait(time)
  tab
}

// Lifts the strip from the rinse once it has had `time` more, and takes it on with care.
fn finish_after(tab: BrowserTab, time: Duration) {
  lift_after(tab, "Rinse", time)
  drain()
  soak(tab, "Fixer", 9s)
  soak(tab, "Dryer", 8s)
  deliver(tab)
}

test "a rinse is refilled under its strip, whose timer carries on, and the album keeps that" {
  set_time_limit(5m)
  tab = strip_in_weak_rinse(5s)
  expect readout(tab, "Rinse") == "85%, 5.0 s Ready"
  tab.click("Refill the rinse")
  expect readout(tab, "Rinse") == "100% strength, 5.0 s Ready"
  expect tab.texts(css(".refills")) == ["1 refill left"] and tab.count("Refill the rinse") == 0
  finish_after(tab, 1s)
  expect tab.texts(css(".caption")) == ["Perfect $1.00"]
  in_play = close_up(tab, "Pearl")
  tab.click("Look at Pearl's strip")
  expect tab.texts(css(".figures")) == [
    "Developer 7.0 s at 100% Safe 6.0–10.0 s",
    "Rinse 6.0 s: 5.0 s at 85%, then 1.0 s at 100% Safe 4.8–8.0 s",
    "Fixer 9.0 s at 100% Safe 8.0–15.0 s",
    "Dryer 8.0 s at 100% Safe 7.0–14.0 s",
  ]

  tab.reload()
  tab.click("See the album")
  expect tab.texts(css(".caption")) == ["Perfect $1.00"] and close_up(tab, "Pearl") == in_play
}

test "a refill doesn't undo a stay that's too long" {
  set_time_limit(120s)
  tab = strip_in_weak_rinse(8500ms)
  expect readout(tab, "Rinse") == "85%, 8.5 s Too long!"
  tab.click("Refill the rinse")
  expect readout(tab, "Rinse") == "100% strength, 8.5 s Too long!"
  finish_after(tab, 500ms)
  expect tab.texts(css(".caption")) == ["Warped $0.50"]
  tab.click("Look at Pearl's strip")
  expect tab.texts(css(".figures"))[1]
    == "Rinse 9.0 s: 8.5 s at 85%, then 0.5 s at 100% Safe 4.8–8.0 s"

  // This is the swell that's drawn for 10 points.
  expect tab.attribute(css("#loupe [xChannelSelector]"), "scale") == "9.75"
}

test "a refill brings the green forward at once, though the weak seconds still count as weak" {
  set_time_limit(120s)
  tab = strip_in_weak_rinse(2s)
  expect tab.attribute(css("#station-rinse .safe"), "style") == "width: 32%;"
  tab.click("Refill the rinse")

  // Two seconds at 85% do the work of 1.7, which leaves 2.3 to go.
  expect tab.attribute(css("#station-rinse .safe"), "style") == "width: 37%;"
  wait(2200ms)
  expect readout(tab, "Rinse") == "100% strength, 4.2 s Not yet" and tab.count(css(".advised")) == 0
  wait(100ms)
  expect readout(tab, "Rinse") == "100% strength, 4.3 s Ready"
  expect advice(tab) == "The strip in the rinse is done. Lift it out."
}

test "a developer that's refilled under a lifted strip leaves its drops, and still loses its wear" {
  set_time_limit(120s)
  tab = strip_in_weak_rinse(5s)
  finish_after(tab, 400ms)
  dip_in_developer(tab)
  lift_after(tab, "Developer", 7s)
  wait(300ms)
  expect readout(tab, "Developer") == "98%, 7.0 s Ready" and tab.count(css(".drop")) == 4
  tab.click("Refill the developer")
  expect readout(tab, "Developer") == "100% strength, 7.0 s Ready" and tab.count(css(".drop")) == 4
  wait(2s)
  send(tab, "Rinse", 1s)
  expect readout(tab, "Developer") == "98%, Next Glossy, 6.2–10.0 s"
}

test "a refill leaves the arm's orders to be carried out" {
  set_time_limit(120s)
  tab = strip_in_weak_rinse(5s)
  for button in ["Rinse", "Fixer", "Refill the rinse"] { tab.click(button) }
  expect tab.texts(css(".order")) == ["1", "2"]
  wait(2600ms)
  expect readout(tab, "Rinse") == "100% strength, Next Glossy, 4.0–8.0 s"
  expect readout(tab, "Fixer") == "85%, 1.0 s Not yet"
}

test "a dryer that's refueled under its strip stays hot for the next" {
  set_time_limit(120s)
  tab = first_strip_waiting()
  fetch(tab)
  soak(tab, "Developer", 7s)
  soak(tab, "Rinse", 5s)
  dip(tab, "Fixer")
  lift_after(tab, "Fixer", 9s)
  dip(tab, "Dryer")
  wait(9s)
  expect readout(tab, "Dryer") == "85%, 9.0 s Ready"
  tab.click("Refuel the dryer")
  lift_after(tab, "Dryer", 1s)
  deliver(tab)
  expect tab.texts(css(".caption b")) == ["Perfect"]
  expect readout(tab, "Dryer") == "100% heat, Next Glossy, 7.0–14.0 s"
}

// Crowd 6's Fair begins Sepia, Express.
test "a rinse that's refilled under a Sepia is fresh for the Express behind it" {
  set_time_limit(120s)
  tab = first_strip_waiting(crowd: 6, rota: :fair)
  dip_in_developer(tab)
  lift_after(tab, "Developer", 9s)
  dip(tab, "Rinse")
  wait(8s)
  expect readout(tab, "Rinse") == "82%, 8.0 s Ready"
  tab.click("Refill the rinse")
  lift_after(tab, "Rinse", 1s)
  drain()
  dip(tab, "Fixer")
  expect readout(tab, "Rinse") == "100% strength, Next Express, 3.0–7.0 s"
  expect readout(tab, "Developer") == "96%, Next Express, 4.2–8.0 s"
}

test "a fresh bath offers no refill, and once both are spent, no weak one can have any" {
  set_time_limit(120s)
  tab = first_strip_waiting()
  dip_in_developer(tab)
  expect tab.count(css(".foot button")) == 0
  for (bath, next) in [("Developer", "Rinse"), ("Rinse", "Fixer"), ("Fixer", "Dryer")] {
    lift_after(tab, bath, 1400ms)
    dip(tab, next)
  }

  for button in ["Refill the developer", "Refill the rinse"] { tab.click(button) }
  expect tab.texts(css(".refills")) == ["0 refills left"]
  expect tab.is_disabled("Refill the fixer") and tab.is_disabled("Refuel the dryer")
}
