import random
import test_tabs { BrowserTab, css, wait }

import ./playing { develop, dip_in_developer, first_strip_waiting, rush, send }
import ./reading { timer }

with test_tabs

// Pearl's strip is in the album, and Nell's has had 2 seconds in the developer.
fn second_strip_soaking() -> BrowserTab {
  tab = first_strip_waiting()
  tab.resize(1280, 720)
  develop(tab)
  dip_in_developer(tab)
  wait(2s)
  tab
}

fn wheel(tab: BrowserTab, pixels: F64) { tab.scroll_by(css("main"), 0.0, pixels) }

test "a strip doesn't soak on after a close-up that leaves the page on the album" {
  set_time_limit(120s)
  tab = second_strip_soaking()
  wheel(tab, 2000.0)
  for button in ["Look at Pearl's strip", "Close"] { tab.click(button) }
  tab.press("2")
  wait(20s)
  expect timer(tab, "Developer") == "2.0 s Not yet" and tab.is_visible("The booth is on hold.")

  tab.click("Back to the baths")
  wait(1s)
  expect not tab.is_visible("The booth is on hold.")
  expect tab.attribute(css("[data-station=developer] [data-strip]"), "data-strip") == "2"
  expect timer(tab, "Developer") == "3.0 s Not yet"
}

test "a timer stands still while the wheel has it out of sight, and goes on once it's back" {
  set_time_limit(120s)
  tab = second_strip_soaking()
  wheel(tab, 2000.0)
  wait(20s)
  expect timer(tab, "Developer") == "2.0 s Not yet"
  wheel(tab, -2000.0)
  wait(1s)
  expect timer(tab, "Developer") == "3.0 s Not yet"
}

test "a pause that begins on hold, by P or by leaving the tab, outlasts scrolling back" {
  set_time_limit(120s)
  tab = second_strip_soaking()
  wheel(tab, 2000.0)
  if each(true, false) {
    tab.press("p")
  } else {
    tab.hide()
    tab.show()
  }

  tab.scroll_by(css("dialog"), 0.0, -2000.0)
  wait(20s)
  expect shows_a_timer(tab, 720) and timer(tab, "Developer") == "2.0 s Not yet"
  tab.click("Carry on")
  wait(1s)
  expect timer(tab, "Developer") == "3.0 s Not yet"
}

test "carrying on with the timers out of sight leaves the booth on hold" {
  tab = first_strip_waiting()
  wheel(tab, 2000.0)
  tab.press("p")
  tab.click("Carry on")
  wait(5s)
  expect tab.texts(css(".countdown")) == ["Nell's Glossy strip drops in 30 s"]
  expect tab.is_visible("The booth is on hold.")
}

test "no key works the arm on hold, even by a station that has the focus" {
  (key, orders_after) = each(("2", 2), ("enter", 2), ("space", 2), ("x", 0))
  tab = first_strip_waiting()
  tab.press("1")
  tab.focus("Developer")
  wheel(tab, 2000.0)
  tab.press(key)
  expect tab.count(css(".order")) == 1
  wheel(tab, -2000.0)
  tab.press(key)
  expect tab.count(css(".order")) == orders_after
}

test "the summary follows the last strip though the page is on the album, and the hold ends" {
  set_time_limit(120s)
  tab = first_strip_waiting()
  wait(30s)
  for _ in 0..4 { develop(tab, soaks: [1s, 1s, 1s, 1s]) }
  wheel(tab, 2000.0)
  expect not shows_a_timer(tab, 800)
  wait(1s)
  expect tab.is_visible("Work it again") and not tab.is_visible("The booth is on hold.")

  tab.click("Work it again")
  wait(6s)
  expect tab.texts(css(".count")) == ["1 waiting", "0 done"]
}

test "the notice of a hold is small and in view, and its button brings back the booth and the keys" {
  (width, height) = each((360, 585), (667, 340), (1280, 720), (500, 130))
  tab = first_strip_waiting()
  tab.resize(width, height)
  wheel(tab, 2000.0)
  box = tab.bounding_box(css(".hold"))
  expect 0.0 <= box.x <= F64(width) - box.width and 0.0 <= box.y <= 60.0 - box.height
  tab.click("Back to the baths")
  tab.press("1")
  wait(1s)
  expect shows_a_timer(tab, height) and tab.count(css(".clip [data-strip]")) == 1
}

test "the clock runs while only the rinse's time is in sight, and the developer has none to show" {
  set_time_limit(120s)
  tab = first_strip_waiting()
  tab.resize(1280, 620)
  wait(45s)
  for _ in 0..3 { rush(tab) }
  for station in ["Camera", "Developer", "Developer", "Rinse"] { send(tab, station, 3s) }
  expect tab.count(css("#station-developer .time")) == 0

  // This leaves the gauges just above the window.
  wheel(tab, tab.bounding_box(css("#station-rinse .time")).y)
  wait(1s)
  expect timer(tab, "Rinse") == "3.2 s Not yet"
  expect tab.bounding_box(css("#station-rinse .gauge")).y < -10.0
}

fn shows_a_timer(tab: BrowserTab, height: Int) -> Bool {
  boxes = tab.bounding_boxes(css(".station :is(.gauge, .time)"))
  boxes.any(box => -box.height < box.y < F64(height))
}

test "however the page is scrolled or resized, time passes exactly while a timer shows" {
  set_time_limit(120s)
  tab = first_strip_waiting()
  var rng = random.new(each(1..=3)), height = 800, answers = Set<Bool>()
  for _ in 0..60 {
    match rng.below(4) {
      0 => {
        height = 200 + rng.below(700)
        tab.resize(320 + rng.below(1200), height)
      }
      1 => wheel(tab, F64(rng.below(2000) - 1000))
      else => {
        // This leaves the timers at about the window's top or bottom edge.
        edge = rng.below(2) * height + rng.below(60) - 45
        wheel(tab, tab.bounding_box(css("#station-rinse .gauge")).y - F64(edge))
      }
    }

    is_in_sight = shows_a_timer(tab, height)
    before = tab.texts(css(".countdown"))
    wait(1s)
    expect (tab.texts(css(".countdown")) != before) == is_in_sight
    expect tab.is_visible("The booth is on hold.") != is_in_sight
    _ = answers.add(is_in_sight)
  }

  expect answers.size == 2
}
