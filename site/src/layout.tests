// What a shift looks like in windows of different shapes.
import test_tabs { BoundingBox, BrowserTab, css, open_tab, wait }

with test_tabs

// The parts of a shift that have to be seen together.
const vital_parts: List<Text> = [
  ".cubicle", ".countdown", ".scene", ".name", ".station .gauge", ".time", ".count", ".job",
  ".strength, .foot button", ".refills", ".coach p", ".coach button", ".takings", "header button",
]

fn is_inside(box: BoundingBox, frame: BoundingBox) -> Bool {
  // Layout rounds to a fraction of a pixel.
  slack = 0.5
  frame.x - slack <= box.x <= frame.x + frame.width - box.width + slack
    and frame.y - slack <= box.y <= frame.y + frame.height - box.height + slack
}

fn parts_out_of_view(tab: BrowserTab, parts: [Text], width: Int, height: Int) -> List<Text> {
  frame = BoundingBox { x: 0.0, y: 0.0, width: F64(width), height: F64(height) }
  parts.filter(part => tab.bounding_boxes(css(part)).any(box => not is_inside(box, frame)))
}

test "a small window shows the whole game, while one strip drips and another waits" {
  set_time_limit(120s)
  (width, height) = each((360, 585), (667, 340), (844, 390), (940, 700))
  tab = open_tab("/?crowd=1")
  tab.set_frame_rate(10)
  tab.resize(width, height)
  tab.click("Start New Year's Eve")
  wait(14s)
  for (key, time) in [("1", 1s), ("2", 8s), ("2", 900ms)] {
    tab.press(key)
    wait(time)
  }

  expect tab.texts(css(".count")) == ["1 waiting", "0 done"]
  parts = vital_parts + [".arm", ".clip [data-strip]", ".drop"]
  expect parts_out_of_view(tab, parts, width, height) == []
}
