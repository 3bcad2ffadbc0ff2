// What a shift looks like in windows of different shapes.
import random
import test_tabs { BrowserTab, css, open_tab, wait }

import ./measuring { expect_marks_on_strips, expect_tidy, parts_out_of_view, vital_parts }
import ./playing { fetch, first_strip_waiting, rush, send }
import ./reading { advice, tells_of_failed_save }

with test_tabs

test "the first screen and the busiest shift fit the window" {
  tab = open_tab("/")
  tab.resize(each(360, 970), 800)
  expect not tab.overflows_horizontally(css("html"))
  tab.click("Start New Year's Eve")
  for part in ["html", ".booth", ".queue"] { expect not tab.overflows_horizontally(css(part)) }
}

test "the timers can be seen when a shift starts in half of a laptop's screen" {
  tab = open_tab("/")
  tab.resize(940, 700)
  tab.click("Start Quiet Tuesday")
  expect tab.bounding_box(css("#station-developer .time")).y < 680.0
}

test "in a window of any shape, each shift starts with its timers and advice in view" {
  set_time_limit(5m)
  tab = open_tab("/")
  width = each(360, 667, 844, 950, 1280)
  for height in [340, 585, 700, 940] {
    tab.resize(width, height)
    for start in ["Start New Year's Eve", "Work it again"] {
      tab.click(start)
      for part in ["#readout-developer", ".coach p"] {
        box = tab.bounding_box(css(part))
        expect 0.0 <= box.y <= F64(height) - box.height
      }

      // The smallest of these windows has Pause out of view.
      tab.press("p")
      tab.click("End the shift now")
    }

    tab.click("Choose a shift")
  }
}

test "a small window shows the whole game, while one strip drips and another waits" {
  set_time_limit(120s)
  (width, height) = each((360, 585), (667, 340), (844, 390), (940, 700))
  tab = open_tab("/?crowd=1")
  tab.set_frame_rate(10)
  tab.resize(width, height)
  tab.click("Start New Year's Eve")
  wait(14s)
  for (key, time) in [("1", 1s), ("2", 8s), ("2", 900ms)] {
    tab.press(key)
    wait(time)
  }

  expect tab.texts(css(".count")) == ["1 waiting", "0 done"]
  parts = vital_parts + [".arm", ".clip [data-strip]", ".drop", ".tag", ".next"]
  expect parts_out_of_view(tab, parts, width, height) == []
  expect_marks_on_strips(tab)
}

// These are the least sizes, and both sides of each one at which site/layouts.css changes the
// layout.
const widths = [360, 639, 640, 667, 959, 960, 1024, 1056, 2000]
const heights = [340, 527, 528, 585, 619, 620, 640, 799, 800, 911, 912]

fn expect_tidy_in_any_window(tab: BrowserTab) {
  var rng = random.new(1)
  sizes = widths.flat_map(width => heights.map(height => (width, height)))
    + List.filled_by(40, _ => (360 + rng.below(1100), 340 + rng.below(700)))
  for (width, height) in sizes {
    if width < 667 and height < 585 { continue }
    tab.resize(width, height)
    expect_tidy(tab, width, height)
  }
}

test "in any window that's big enough, a shift starts with all its parts in view and apart" {
  set_time_limit(15m)
  tab = open_tab("/?crowd=1")
  tab.click("Start New Year's Eve")
  expect_tidy_in_any_window(tab)
}

test "the longest countdown leaves a shift's parts in view and apart, and doesn't move the timers" {
  set_time_limit(15m)
  tab = first_strip_waiting(crowd: 21, rota: :new_year)
  expect tab.texts(css(".countdown")) == ["Lorenzo's Express strip drops in 16 s"]
  expect_tidy_in_any_window(tab)

  shorter = first_strip_waiting()
  for (width, height) in [(320, 585), (360, 585), (320, 800), (360, 800), (390, 844)] {
    for either in [tab, shorter] { either.resize(width, height) }
    expect tab.bounding_boxes(css(".gauge")) == shorter.bounding_boxes(css(".gauge"))
  }
}

test "a remark, four refills, a timer and the longest advice leave a shift's parts in view and apart" {
  set_time_limit(60m)
  expect_tidy_when_crowded(is_storage_full: false)
}

test "a failed save leaves even the most crowded shift's parts in view and apart" {
  set_time_limit(60m)
  expect_tidy_when_crowded(is_storage_full: true)
}

fn expect_tidy_when_crowded(is_storage_full: Bool) {
  // This crowd's first four strips leave the rinse too weak for the fourth.
  tab = open_tab("/?crowd=4")
  tab.set_frame_rate(4)
  tab.set_storage_full(is_storage_full)
  tab.click("Start New Year's Eve")
  wait(9s)
  for _ in 0..3 { rush(tab) }
  fetch(tab)
  send(tab, "Developer", 2s)
  for key in ["2", "3"] { tab.press(key) }
  wait(5s)
  expect tab.count(css(".foot button")) == 4 and tells_of_failed_save(tab) == is_storage_full
  expect advice(tab).contains("too weak") and tab.count(css(".reaction")) == 1
  expect_tidy_in_any_window(tab)

  // The advice after a late refill is as long. It comes just before the strip counts as done.
  wait(3500ms)
  tab.click("Refill the rinse")
  expect advice(tab).contains("too late")
  expect_tidy_in_any_window(tab)
}
