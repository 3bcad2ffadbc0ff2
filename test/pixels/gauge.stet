// Finds the parts of a gauge in a picture of the screen.
import ./pixel { Pixel }
import ./screen { Area, Picture, Screen }
import /site/src/views/gauge as drawn

// Two colors have to be this far apart to be told at a glance.
pub const distinct = 48

// These are in pixels. The needle and its dark edge reach 4 from its middle, and 1 is for rounding.
pub const least_green_width = 3
pub const needle_reach = 5
const rounded_end_width = 3

// These are heights above the gauge's top edge.
pub const height_of_page_sample = 3
const height_of_needle_tip = 2

// A pixel of each part. `greens` has all the green ones, from left to right, and `red` is the first
// red one. `page` is what's behind the gauge.
pub data SeenGauge { page: Pixel, bar: Pixel, greens: List<Pixel>, red: Pixel?, needle: Pixel? }

// `place` is a selector for what the gauge is in.
pub fn find_gauge(screen: Screen, picture: Picture, place: Str) -> SeenGauge {
  box = screen.areas("{place} .gauge")[0]
  needle_x = screen.areas("{place} .needle").first().map(area => (area.left + area.right) / 2)
  row = List.filled_by(box.right - box.left, i => picture.at(box.left + i, middle_y(box)))
  SeenGauge {
    page: picture.at(bar_x(box, needle_x), box.top - height_of_page_sample),
    bar: picture.at(bar_x(box, needle_x), middle_y(box)),
    greens: row.filter(is_green),
    red: row.first_where(is_red),
    needle: needle_x.map(x => picture.at(x, needle_y(box, x))),
  }
}

fn middle_y(box: Area) -> Int { (box.top + box.bottom) / 2 }

// The bar is looked at near its left end, which is short of any green, or just past a needle there.
fn bar_x(box: Area, needle_x: Int?) -> Int {
  x = box.left + rounded_end_width
  if needle_x is some(at) and at < x + needle_reach { x + 2 * needle_reach } else { x }
}

// Only the needle's tips show where it passes under the end of the green.
fn needle_y(box: Area, x: Int) -> Int {
  red_x = box.left + (box.right - box.left) * drawn.span_end / 100
  is_under_green = red_x - least_green_width - 1 <= x <= red_x
  if is_under_green { box.top - height_of_needle_tip } else { middle_y(box) }
}

fn is_green(pixel: Pixel) -> Bool { pixel.green - max(pixel.red, pixel.blue) >= distinct }

fn is_red(pixel: Pixel) -> Bool { pixel.red - max(pixel.green, pixel.blue) >= distinct }
