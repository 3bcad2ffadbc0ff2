// The steps by which the page tests check where things are in the window.
import test_tabs { BoundingBox, BrowserTab, css }

// The parts of a shift that have to be seen together.
pub const vital_parts: List<Text> = [
  ".cubicle",
  ".countdown",
  ".scene",
  ".name",
  ".station .gauge",
  ".time",
  ".count",
  ".job",
  ".strength, .foot button",
  ".refills",
  ".coach p",
  ".coach button, [role=alert]",
  ".takings",
  "header button",
  "#paper-camera .next",
]

// All the parts of a shift are in view, apart, and large enough to read.
pub fn expect_tidy(tab: BrowserTab, width: Int, height: Int) {
  expect parts_out_of_view(tab, [vital_parts.join(", ")], width, height) == []

  // The booth hides whatever spills out of it.
  booth = tab.bounding_box(css(".booth"))
  parts = (vital_parts + [".taken", ".queue", ".latest p"]).join(", ")
  expect tab.bounding_boxes(css(".booth :is({parts})")).all(box => is_inside(box, booth))
  expect is_inside(tab.bounding_box(css(".latest p")), tab.bounding_box(css(".latest")))
  expect not tab.overflows_horizontally(css("html, .booth, :is({parts}):not(.gauge, .cubicle)"))

  boxes = tab.bounding_boxes(css(parts)).map(without_edges)
  for i, box in boxes {
    expect boxes[..i].first_where(other => other.overlaps(box)) is none
  }

  // The baths' papers are named over the picture, and the marks in the line are apart too.
  labels = tab.bounding_boxes(css(".next, .name, .queue .paper-mark")).map(without_edges)
  for i, box in labels {
    expect is_inside(box, booth) and not labels[..i].any(other => other.overlaps(box))
  }

  if tab.count(css(".tag")) > 0 { expect_marks_on_strips(tab) }

  // A line of 12-pixel text is at least 13 high. A large window may have some that's smaller.
  if width < 960 or height < 620 {
    expect tab.bounding_boxes(css(".countdown b, .time span, .next b, .tag text"))
      .all(box => box.height >= 13.0)
  }

  expect tab.bounding_box(css(".cubicle")).height >= 64.0
  expect tab.bounding_box(css(".scene")).width >= 330.0
}

pub fn parts_out_of_view(tab: BrowserTab, parts: [Text], width: Int, height: Int) -> List<Text> {
  frame = BoundingBox { x: 0.0, y: 0.0, width: F64(width), height: F64(height) }
  parts.filter(part => tab.bounding_boxes(css(part)).any(box => not is_inside(box, frame)))
}

// A mark touches its strip, hides little of it, and isn't cut off by the edge of the picture.
pub fn expect_marks_on_strips(tab: BrowserTab) {
  for mark in tab.bounding_boxes(css(".tag")) {
    strips = tab.bounding_boxes(css("[data-strip]"))
    expect strips.any(strip => strip.overlaps(mark) and mark.height < strip.height / 3.0)
    expect is_inside(mark, tab.bounding_box(css(".scene")))
  }
}

fn is_inside(box: BoundingBox, frame: BoundingBox) -> Bool {
  // Layout rounds to a fraction of a pixel.
  slack = 0.5
  frame.x - slack <= box.x <= frame.x + frame.width - box.width + slack
    and frame.y - slack <= box.y <= frame.y + frame.height - box.height + slack
}

fn without_edges(box: BoundingBox) -> BoundingBox {
  BoundingBox { x: box.x + 0.5, y: box.y + 0.5, width: box.width - 1.0, height: box.height - 1.0 }
}
