// What the page says about a strip whose bath has little green, or none.
import test_tabs { BrowserTab, css, wait }

import ./playing { dip, dip_wet_in_rinse, first_strip_waiting, lift_after, rush, send, start_shift }
import ./reading { advice, readout, timer }

with test_tabs

const too_weak = "The rinse is too weak for a perfect strip. Lift it as its needle nears the red."
const too_late = "It's too late for a perfect strip. Lift it as the rinse's needle nears the red."
const let_it_soak = "Let it soak. Lift a strip when its needle is in the green."
const catch_up = "Let the arm catch up."
const needs_longer = "That strip needs longer in the rinse. You can put it back."
const hold_still = "Hold still while it drips, or the drops will weaken the fixer."

// Ziggy's Glossy, the last of Quiet Tuesday, has just gone into a rinse at 40%, which has no green.
fn glossy_in_spent_rinse() -> BrowserTab {
  tab = first_strip_waiting()
  wait(50s)
  for _ in 0..3 { rush(tab) }
  dip_wet_in_rinse(tab)
  tab
}

// Kofi's Express has just gone into a rinse at 43%, in which it's safe only at 7.0 seconds.
fn express_in_weak_rinse() -> BrowserTab {
  tab = first_strip_waiting(crowd: 16, rota: :new_year)
  for _ in 0..3 {
    rush(tab)
    wait(1s)
  }

  dip_wet_in_rinse(tab)
  tab
}

// This is in pixels, and is 0 if the rinse's gauge has no green.
fn green_width(tab: BrowserTab) -> F64 {
  green = css("#station-rinse .safe")
  if tab.is_visible(green) { tab.bounding_box(green).width } else { 0.0 }
}

test "a strip in a spent bath is promised no green, and is done a second before the red" {
  set_time_limit(5m)
  tab = glossy_in_spent_rinse()
  wait(1400ms)
  expect readout(tab, "Rinse") == "40%, 1.4 s Not yet" and advice(tab) == too_weak
  wait(5500ms)
  expect readout(tab, "Rinse") == "40%, 6.9 s Not yet"
  expect advice(tab) == too_weak and tab.count(css(".advised")) == 0
  wait(100ms)
  expect advice(tab) == "The strip in the rinse is done. Lift it out."
  expect tab.texts(css("#station-rinse .advised")) == ["Lift Ziggy"]
  for (time, reading) in [
    (0s, "7.0 s Lift now"),
    (1s, "8.0 s Lift now"),
    (100ms, "8.1 s Too long!"),
  ] {
    wait(time)
    expect timer(tab, "Rinse") == reading and green_width(tab) == 0.0
  }
}

test "a strip with no green needs longer only if it was lifted over a second before the red" {
  set_time_limit(5m)
  (time, at_first, drained) =
    each((6900ms, needs_longer, needs_longer), (7s, hold_still, "Now take it to the fixer."))
  tab = glossy_in_spent_rinse()
  lift_after(tab, "Rinse", time)
  expect advice(tab) == at_first
  wait(2s)
  expect advice(tab) == drained
}

test "a strip that's lifted just before the red in two spent baths goes on, and is passable" {
  set_time_limit(5m)
  tab = glossy_in_spent_rinse()
  lift_after(tab, "Rinse", 8s)
  expect advice(tab) == hold_still
  dip(tab, "Fixer")
  lift_after(tab, "Fixer", 15s)
  expect advice(tab) == "Hold still while it drips, or the drops will weaken the dryer."
  wait(2s)
  expect advice(tab) == "Now take it to the dryer."
  dip(tab, "Dryer")
  lift_after(tab, "Dryer", 13400ms)
  send(tab, "Slot", 1s)
  tab.click("Look at Ziggy's strip")
  expect tab.texts(css(".figures"))[1..] == [
    "Rinse 8.0 s at 40% Too weak",
    "Fixer 15.0 s at 40% Too weak",
    "Dryer 13.4 s at 55% Safe 12.8–14.0 s",
  ]
  expect tab.texts(css("dialog h2")) == ["Ziggy: Fogged"]
  expect tab.has_text(css(".receipt"), "for a passable strip")
}

test "a strip whose refill came too late is done a second before the red, and goes on" {
  set_time_limit(5m)
  tab = glossy_in_spent_rinse()
  wait(6700ms)
  tab.click("Refill the rinse")
  expect advice(tab) == too_late
  wait(300ms)
  expect timer(tab, "Rinse") == "7.0 s Lift now"
  expect advice(tab) == "The strip in the rinse is done. Lift it out."
  send(tab, "Rinse", 3s)
  expect advice(tab) == "Now take it to the fixer."
}

test "a strip that's short of its green isn't to be put back if that would take it into the red" {
  set_time_limit(5m)
  (time, at_first, drained) =
    each((6200ms, needs_longer, needs_longer), (6300ms, hold_still, "Now take it to the fixer."))
  tab = express_in_weak_rinse()
  expect tab.texts(css("#station-rinse :is(.job, .strength)")) == ["Working…", "43%"]
  lift_after(tab, "Rinse", time)
  expect advice(tab) == at_first
  wait(2s)
  expect advice(tab) == drained
}

test "the advice and the gauge say at once whether a refill has come in time" {
  set_time_limit(5m)
  (time, reading, green, line) = each<(Duration, Text, Text?, Text)>(
    (1400ms, "1.4 s Not yet", "width: 31%;", let_it_soak),
    (6600ms, "6.6 s Not yet", "width: 0%;", let_it_soak),
    (6700ms, "6.7 s Not yet", none, too_late),
  )
  tab = glossy_in_spent_rinse()
  wait(time)
  tab.click("Refill the rinse")
  expect timer(tab, "Rinse") == reading and advice(tab) == line
  safe = css("#station-rinse .safe")
  expect (if tab.count(safe) > 0 { tab.attribute(safe, "style") } else { none }) == green
}

test "a refill that's just in time leaves a green to wait for, so its timer doesn't say to lift" {
  set_time_limit(5m)
  tab = glossy_in_spent_rinse()
  wait(6600ms)
  tab.click("Refill the rinse")
  expect green_width(tab) >= 3.0
  wait(1300ms)
  expect timer(tab, "Rinse") == "7.9 s Not yet"
  expect advice(tab) == let_it_soak
  wait(100ms)
  expect timer(tab, "Rinse") == "8.0 s Hurry!"
}

test "a strip with no green is warned of while another is soaking" {
  set_time_limit(5m)
  tab = start_shift(:new_year, 2)
  wait(70s)
  for _ in 0..3 { rush(tab) }
  dip_wet_in_rinse(tab)
  tab.click("Camera")
  send(tab, "Developer", 3s)
  expect tab.texts(css("#station-rinse .strength")) == ["49%"]
  expect tab.texts(css(".time"))[..2] == ["0.2 s Not yet", "3.0 s Not yet"]
  expect advice(tab) == too_weak
  wait(4s)
  expect tab.texts(css(".time"))[..2] == ["4.2 s Not yet", "7.0 s Lift now"]
  expect advice(tab) == "The strip in the rinse is done. Lift it out."
}

test "the advice is to let the arm catch up until it has lifted a strip with no green" {
  set_time_limit(5m)
  tab = glossy_in_spent_rinse()
  wait(3s)
  expect readout(tab, "Rinse") == "40%, 3.0 s Not yet"
  tab.click("Refill the fixer")
  for key in ["3", "4"] { tab.press(key) }
  for (time, line) in [(0s, catch_up), (300ms, catch_up), (100ms, let_it_soak)] {
    wait(time)
    expect advice(tab) == line
  }
}

test "a safe span of a single tick has a green that can be seen" {
  set_time_limit(5m)
  tab = express_in_weak_rinse()
  for (width, height) in [(1280, 720), (360, 585)] {
    tab.resize(width, height)
    expect green_width(tab) >= 3.0
  }
}
