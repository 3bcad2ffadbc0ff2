// What a shift looks like in windows of different shapes.
import random
import test_tabs { BoundingBox, BrowserTab, css, open_tab, role, wait }

import ./playing { develop, dip_in_developer, end_shift, fetch, first_strip_waiting, rush, send }
import ./reading { advice, timer }

with test_tabs

// The parts of a shift that have to be seen together.
const vital_parts: List<Text> = [
  ".cubicle",
  ".countdown",
  ".scene",
  ".name",
  ".station .gauge",
  ".time",
  ".count",
  ".job",
  ".strength, .foot button",
  ".refills",
  ".coach p",
  ".coach button, [role=alert]",
  ".takings",
  "header button",
  "#paper-camera .next",
]

fn is_inside(box: BoundingBox, frame: BoundingBox) -> Bool {
  // Layout rounds to a fraction of a pixel.
  slack = 0.5
  frame.x - slack <= box.x <= frame.x + frame.width - box.width + slack
    and frame.y - slack <= box.y <= frame.y + frame.height - box.height + slack
}

fn parts_out_of_view(tab: BrowserTab, parts: [Text], width: Int, height: Int) -> List<Text> {
  frame = BoundingBox { x: 0.0, y: 0.0, width: F64(width), height: F64(height) }
  parts.filter(part => tab.bounding_boxes(css(part)).any(box => not is_inside(box, frame)))
}

test "a small window shows the whole game, while one strip drips and another waits" {
  set_time_limit(120s)
  (width, height) = each((360, 585), (667, 340), (844, 390), (940, 700))
  tab = open_tab("/?crowd=1")
  tab.set_frame_rate(10)
  tab.resize(width, height)
  tab.click("Start New Year's Eve")
  wait(14s)
  for (key, time) in [("1", 1s), ("2", 8s), ("2", 900ms)] {
    tab.press(key)
    wait(time)
  }

  expect tab.texts(css(".count")) == ["1 waiting", "0 done"]
  parts = vital_parts + [".arm", ".clip [data-strip]", ".drop", ".tag", ".next"]
  expect parts_out_of_view(tab, parts, width, height) == []
  expect_marks_on_strips(tab)
}

// A mark touches its strip, hides little of it, and isn't cut off by the edge of the picture.
fn expect_marks_on_strips(tab: BrowserTab) {
  for mark in tab.bounding_boxes(css(".tag")) {
    strips = tab.bounding_boxes(css("[data-strip]"))
    expect strips.any(strip => strip.overlaps(mark) and mark.height < strip.height / 3.0)
    expect is_inside(mark, tab.bounding_box(css(".scene")))
  }
}

fn expect_tidy(tab: BrowserTab, width: Int, height: Int) {
  expect parts_out_of_view(tab, [vital_parts.join(", ")], width, height) == []

  // The booth hides whatever spills out of it.
  booth = tab.bounding_box(css(".booth"))
  parts = (vital_parts + [".taken", ".queue", ".latest p"]).join(", ")
  expect tab.bounding_boxes(css(".booth :is({parts})")).all(box => is_inside(box, booth))
  expect is_inside(tab.bounding_box(css(".latest p")), tab.bounding_box(css(".latest")))
  expect not tab.overflows_horizontally(css("html, .booth, :is({parts}):not(.gauge, .cubicle)"))

  boxes = tab.bounding_boxes(css(parts)).map(without_edges)
  for i, box in boxes {
    expect boxes[..i].first_where(other => other.overlaps(box)) is none
  }

  // The baths' papers are named over the picture, and the marks in the line are apart too.
  labels = tab.bounding_boxes(css(".next, .name, .queue .paper-mark")).map(without_edges)
  for i, box in labels {
    expect is_inside(box, booth) and not labels[..i].any(other => other.overlaps(box))
  }

  if tab.count(css(".tag")) > 0 { expect_marks_on_strips(tab) }

  // A line of 12-pixel text is at least 13 high. Wide windows have always had some that's smaller.
  if width < 960 or height < 620 {
    expect tab.bounding_boxes(css(".countdown b, .time span, .next b, .tag text"))
      .all(box => box.height >= 13.0)
  }

  expect tab.bounding_box(css(".cubicle")).height >= 64.0
  expect tab.bounding_box(css(".scene")).width >= 330.0
}

fn without_edges(box: BoundingBox) -> BoundingBox {
  BoundingBox { x: box.x + 0.5, y: box.y + 0.5, width: box.width - 1.0, height: box.height - 1.0 }
}

// These are the least sizes, and both sides of each one at which the layout changes.
const widths = [360, 639, 640, 667, 959, 960, 1024, 1056, 2000]
const heights = [340, 527, 528, 585, 619, 620, 640, 799, 800, 911, 912]

fn expect_tidy_in_any_window(tab: BrowserTab) {
  var rng = random.new(1)
  sizes = widths.flat_map(width => heights.map(height => (width, height)))
    + List.filled_by(40, _ => (360 + rng.below(1100), 340 + rng.below(700)))
  for (width, height) in sizes {
    if width < 667 and height < 585 { continue }
    tab.resize(width, height)
    expect_tidy(tab, width, height)
  }
}

test "in any window that's big enough, a shift starts with all its parts in view and apart" {
  set_time_limit(15m)
  tab = open_tab("/?crowd=1")
  tab.click("Start New Year's Eve")
  expect_tidy_in_any_window(tab)
}

test "they stay so with the longest countdown, which doesn't move the timers" {
  set_time_limit(15m)
  tab = first_strip_waiting(crowd: 21, rota: :new_year)
  expect tab.texts(css(".countdown")) == ["Lorenzo's Express strip drops in 16 s"]
  expect_tidy_in_any_window(tab)

  shorter = first_strip_waiting()
  for (width, height) in [(320, 585), (360, 585), (320, 800), (360, 800), (390, 844)] {
    for either in [tab, shorter] { either.resize(width, height) }
    expect tab.bounding_boxes(css(".gauge")) == shorter.bounding_boxes(css(".gauge"))
  }
}

test "they stay so with a remark, four refills, a timer and the longest advice" {
  set_time_limit(60m)
  expect_tidy_when_crowded(is_storage_full: false)
}

test "they stay so with all that and a failed save" {
  set_time_limit(60m)
  expect_tidy_when_crowded(is_storage_full: true)
}

fn expect_tidy_when_crowded(is_storage_full: Bool) {
  // This crowd's first four strips leave the rinse too weak for the fourth.
  tab = open_tab("/?crowd=4")
  tab.set_frame_rate(4)
  tab.set_storage_full(is_storage_full)
  tab.click("Start New Year's Eve")
  wait(9s)
  for _ in 0..3 { rush(tab) }
  fetch(tab)
  send(tab, "Developer", 2s)
  for key in ["2", "3"] { tab.press(key) }
  wait(5s)
  expect tab.count(css(".foot button")) == 4 and tells_of_failed_save(tab) == is_storage_full
  expect advice(tab).contains("too weak") and tab.count(css(".reaction")) == 1
  expect_tidy_in_any_window(tab)

  // The advice after a late refill is as long. It comes just before the strip counts as done.
  wait(3500ms)
  tab.click("Refill the rinse")
  expect advice(tab).contains("too late")
  expect_tidy_in_any_window(tab)
}

fn tells_of_failed_save(tab: BrowserTab) -> Bool {
  ["Couldn't save", "couldn't be saved"].any(words => tab.count(role(:alert), showing: words) == 1)
}

test "a failed save hides nothing in a small window, and the clock runs on" {
  set_time_limit(5m)
  tab = first_strip_waiting()
  tab.set_storage_full(true)
  rush(tab)
  wait(15s)
  dip_in_developer(tab)
  wait(1s)
  expect tab.count(css(".foot button")) == 4
  for (width, height, reading) in [(360, 585, "2.0 s Not yet"), (667, 340, "3.0 s Not yet")] {
    tab.resize(width, height)
    expect tells_of_failed_save(tab)
    expect_tidy(tab, width, height)
    wait(1s)
    expect timer(tab, "Developer") == reading
  }
}

type Saved = album | takings | sound

test "whatever fails to save, the shift and its summary say so, and nothing is hidden" {
  set_time_limit(5m)
  tab = first_strip_waiting()
  tab.set_storage_full(true)
  expect not tells_of_failed_save(tab)
  match each(Saved.all) {
    // A rushed strip earns nothing, so only its album is saved.
    :album => rush(tab)
    :takings => {
      develop(tab)
      tab.set_storage_full(false)
      rush(tab)
    }
    :sound => tab.click("Mute")
  }

  for (width, height) in [(1280, 720), (667, 340), (360, 585)] {
    tab.resize(width, height)
    expect tells_of_failed_save(tab)
    expect_tidy(tab, width, height)
  }

  end_shift(tab)
  expect tells_of_failed_save(tab) and parts_out_of_view(tab, ["[role=alert]"], 360, 585) == []
}

test "a window that's too small for the whole booth still shows that a save failed" {
  (width, height) = each((320, 480), (568, 260))
  tab = open_tab("/")
  tab.set_storage_full(true)
  for button in ["Start Quiet Tuesday", "Mute"] { tab.click(button) }
  end_shift(tab)
  tab.resize(width, height)
  tab.click("Work it again")
  expect tells_of_failed_save(tab)
  expect parts_out_of_view(tab, ["[role=alert], .time, .coach p"], width, height) == []
}
