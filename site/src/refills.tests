// Refilling a bath that a strip is using.
import test_tabs { BrowserTab, css, wait }

import ./playing { first_strip_waiting, send }
import ./rules/strip { Station }

with test_tabs

// A bath's strength, the paper that it says is next, and its span or its timer.
fn readout(tab: BrowserTab, station: Station) -> Text {
  parts = [".strength", ".next", ".time"]
  parts.flat_map(part => tab.texts(css("#station-{station.name} {part}"))).join(", ")
}

// Each of these three steps ends as the strip has had `time` in a bath.
fn begin(tab: BrowserTab, time: Duration) {
  send(tab, "Camera", 3s)
  send(tab, "Developer", 800ms + time)
}

// The lift comes 0.4 seconds into this step and the next.
fn move_wet(tab: BrowserTab, from: Str, to: Str, time: Duration) {
  tab.click(from)
  send(tab, to, 1600ms + time)
}

fn move_drained(tab: BrowserTab, from: Str, to: Str, time: Duration) {
  send(tab, from, 2600ms)
  send(tab, to, 800ms + time)
}

// Takes a strip on from the rinse, with 9 seconds in the fixer and 8 in the dryer.
fn finish_from_rinse(tab: BrowserTab) {
  move_drained(tab, "Rinse", "Fixer", 8600ms)
  move_drained(tab, "Fixer", "Dryer", 7600ms)
  move_drained(tab, "Dryer", "Slot", 1s)
}

// The first strip of Quiet Tuesday has had 7 seconds in the developer, and went on with no rest.
fn strip_in_weak_rinse(time: Duration) -> BrowserTab {
  tab = first_strip_waiting()
  begin(tab, 6600ms)
  move_wet(tab, "Developer", "Rinse", time)
  tab
}

// Opens the first strip's close-up, and returns all that it says and the file that it saves.
fn close_up(tab: BrowserTab) -> (List<Text>, Text?) {
  for button in ["Look at Pearl's strip", "Save"] { tab.click(button) }
  (tab.texts(css("dialog")), tab.downloads().last()?.text())
}

test "a rinse is refilled under its strip, whose timer carries on, and the album keeps that" {
  set_time_limit(5m)
  tab = strip_in_weak_rinse(5s)
  expect readout(tab, :rinse) == "85%, 5.0 s Ready"
  tab.click("Refill the rinse")
  expect readout(tab, :rinse) == "100% strength, 5.0 s Ready"
  expect tab.texts(css(".refills")) == ["1 refill left"] and tab.count("Refill the rinse") == 0
  wait(600ms)
  finish_from_rinse(tab)
  expect tab.texts(css(".caption")) == ["Perfect $1.00"]
  in_play = close_up(tab)
  expect tab.texts(css(".figures")) == [
    "Developer 7.0 s at 100% Safe 6.0–10.0 s",
    "Rinse 6.0 s: 5.0 s at 85%, then 1.0 s at 100% Safe 4.8–8.0 s",
    "Fixer 9.0 s at 100% Safe 8.0–15.0 s",
    "Dryer 8.0 s at 100% Safe 7.0–14.0 s",
  ]

  tab.reload()
  tab.click("See the album")
  expect tab.texts(css(".caption")) == ["Perfect $1.00"] and close_up(tab) == in_play
}

test "a refill doesn't undo a stay that's too long" {
  set_time_limit(120s)
  tab = strip_in_weak_rinse(8500ms)
  expect readout(tab, :rinse) == "85%, 8.5 s Too long!"
  tab.click("Refill the rinse")
  expect readout(tab, :rinse) == "100% strength, 8.5 s Too long!"
  wait(100ms)
  finish_from_rinse(tab)
  expect tab.texts(css(".caption")) == ["Warped $0.50"]
  tab.click("Look at Pearl's strip")
  expect tab.texts(css(".figures"))[1]
    == "Rinse 9.0 s: 8.5 s at 85%, then 0.5 s at 100% Safe 4.8–8.0 s"

  // This is the swell that's drawn for 10 points.
  expect tab.attribute(css("#loupe [xChannelSelector]"), "scale") == "9.75"
}

test "a refill brings the green forward at once, though the weak seconds still count as weak" {
  set_time_limit(120s)
  tab = strip_in_weak_rinse(2s)
  expect tab.attribute(css("#station-rinse .safe"), "style") == "width: 32%;"
  tab.click("Refill the rinse")

  // Two seconds at 85% do the work of 1.7, which leaves 2.3 to go.
  expect tab.attribute(css("#station-rinse .safe"), "style") == "width: 37%;"
  wait(2200ms)
  expect readout(tab, :rinse) == "100% strength, 4.2 s Not yet" and tab.count(css(".advised")) == 0
  wait(100ms)
  expect readout(tab, :rinse) == "100% strength, 4.3 s Ready"
  expect tab.texts(css(".coach p")) == ["The strip in the rinse is done. Lift it out."]
}

test "a developer that's refilled under a lifted strip leaves its drops, and still loses its wear" {
  set_time_limit(120s)
  tab = strip_in_weak_rinse(5s)
  finish_from_rinse(tab)
  begin(tab, 6600ms)
  send(tab, "Developer", 1100ms)
  expect readout(tab, :developer) == "98%, 7.0 s Ready" and tab.count(css(".drop")) == 4
  tab.click("Refill the developer")
  expect readout(tab, :developer) == "100% strength, 7.0 s Ready" and tab.count(css(".drop")) == 4
  wait(2s)
  send(tab, "Rinse", 1s)
  expect readout(tab, :developer) == "98%, Next Glossy, 6.2–10.0 s"
}

test "a refill leaves the arm's orders to be carried out" {
  set_time_limit(120s)
  tab = strip_in_weak_rinse(5s)
  for button in ["Rinse", "Fixer", "Refill the rinse"] { tab.click(button) }
  expect tab.texts(css(".order")) == ["1", "2"]
  wait(2600ms)
  expect readout(tab, :rinse) == "100% strength, Next Glossy, 4.0–8.0 s"
  expect readout(tab, :fixer) == "85%, 1.0 s Not yet"
}

test "a dryer that's refueled under its strip stays hot for the next" {
  set_time_limit(120s)
  tab = first_strip_waiting()
  begin(tab, 6600ms)
  move_drained(tab, "Developer", "Rinse", 4600ms)
  move_drained(tab, "Rinse", "Fixer", 8600ms)
  move_wet(tab, "Fixer", "Dryer", 9s)
  expect readout(tab, :dryer) == "85%, 9.0 s Ready"
  tab.click("Refuel the dryer")
  wait(600ms)
  move_drained(tab, "Dryer", "Slot", 1s)
  expect tab.texts(css(".caption b")) == ["Perfect"]
  expect readout(tab, :dryer) == "100% heat, Next Glossy, 7.0–14.0 s"
}

// Crowd 6's Fair begins Sepia, Express.
test "a rinse that's refilled under a Sepia is fresh for the Express behind it" {
  set_time_limit(120s)
  tab = first_strip_waiting(crowd: 6, rota: :fair)
  begin(tab, 8600ms)
  move_wet(tab, "Developer", "Rinse", 8s)
  expect readout(tab, :rinse) == "82%, 8.0 s Ready"
  tab.click("Refill the rinse")
  wait(600ms)
  move_drained(tab, "Rinse", "Fixer", 1s)
  expect readout(tab, :rinse) == "100% strength, Next Express, 3.0–7.0 s"
  expect readout(tab, :developer) == "96%, Next Express, 4.2–8.0 s"
}

test "a fresh bath offers no refill, and once both are spent, no weak one can have any" {
  set_time_limit(120s)
  tab = first_strip_waiting()
  begin(tab, 1s)
  expect tab.count(css(".foot button")) == 0
  move_wet(tab, "Developer", "Rinse", 1s)
  move_wet(tab, "Rinse", "Fixer", 1s)
  move_wet(tab, "Fixer", "Dryer", 1s)
  for button in ["Refill the developer", "Refill the rinse"] { tab.click(button) }
  expect tab.texts(css(".refills")) == ["0 refills left"]
  expect tab.is_disabled("Refill the fixer") and tab.is_disabled("Refuel the dryer")
}
