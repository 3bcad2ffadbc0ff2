// Has Chromium draw prints, and reads back their pixels, which a page test can't do for SVG.
import codec
import exec
import io
import system

import ./chromium { chromium_words }
import ./pixel { Pixel, gap, pixels_script }
import /site/src/art/print { print_height, print_width }

const pixel_reader: Str = embed "read_pixels.html"

pub type Bitmap = List<Pixel>

// A color has to change by this much to be noticed.
pub const noticeable = 16

// The percentage of places at which the pixels of two bitmaps meet a condition.
pub fn percent_where(a: [Pixel], b: [Pixel], condition: fn(Pixel, Pixel) -> Bool) -> F64 {
  count = a.count(pixel => condition(pixel, b[pixel.y * print_width + pixel.x]))
  100.0 * F64(count) / F64(a.size)
}

pub fn percent_changed(a: [Pixel], b: [Pixel]) -> F64 {
  percent_where(a, b, (p, q) => gap(p, q) >= noticeable)
}

pub fn distance(a: [Pixel], b: [Pixel]) -> Int {
  a.sum(pixel => gap(pixel, b[pixel.y * print_width + pixel.x]))
}

pub fn draw_all(svgs: [Text]) -> List<Bitmap> {
  var page = "<script>{pixels_script}</script>{pixel_reader}"
  for svg in svgs {
    file = "<svg xmlns='http://www.w3.org/2000/svg'>{svg}</svg>"
    source = "data:image/svg+xml;base64,{codec.base64(file)}"
    page.add("<img width='{print_width}' height='{print_height}' src='{source}'>")
  }

  answer = open_in_chromium(page)
  bitmaps = answer.lines().filter_map(line => line.strip_prefix("pixels ")).map(decode)
  if bitmaps.size != svgs.size { panic("Chromium couldn't draw one of the prints") }
  bitmaps
}

// Returns the page's HTML as it is once the page has loaded.
fn open_in_chromium(page: Str) -> Text {
  io.with_temp_folder(folder => {
    file: Path = "{folder}/prints.html"
    io.save(file, page, durable: false)
    words = chromium_words(folder) + ["--dump-dom", "{file}"]
    exec.output(exec.any_command(words), timeout: 2m)
  })
}

fn decode(line: Str) -> Bitmap {
  bytes = codec.from_base64(line) else panic("the page writes base64")
  List.filled_by(
    print_width * print_height,
    i => Pixel.from_bytes(bytes, i, i % print_width, i / print_width),
  )
}
