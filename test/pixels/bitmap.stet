// Has Chromium draw prints, and reads back their pixels, which a page test can't do for SVG.
import codec
import exec
import io
import system

import /site/src/art/print { print_height, print_width }

const pixel_reader: Str = embed "read_pixels.html"

// Each color goes from 0 to 255.
pub data Pixel { x: Int, y: Int, red: Int, green: Int, blue: Int, is_solid: Bool }

pub fn Pixel.lightness(self) -> Int { (@red + @green + @blue) / 3 }

pub type Bitmap = List<Pixel>

// A color has to change by this much to be noticed.
pub const noticeable = 16

// The percentage of places at which the pixels of two bitmaps meet a condition.
pub fn percent_where(a: [Pixel], b: [Pixel], condition: fn(Pixel, Pixel) -> Bool) -> F64 {
  count = a.count(pixel => condition(pixel, b[pixel.y * print_width + pixel.x]))
  100.0 * F64(count) / F64(a.size)
}

pub fn percent_changed(a: [Pixel], b: [Pixel]) -> F64 {
  percent_where(a, b, (p, q) => gap(p, q) >= noticeable)
}

pub fn distance(a: [Pixel], b: [Pixel]) -> Int {
  a.sum(pixel => gap(pixel, b[pixel.y * print_width + pixel.x]))
}

pub fn gap(a: Pixel, b: Pixel) -> Int {
  max((a.red - b.red).abs(), max((a.green - b.green).abs(), (a.blue - b.blue).abs()))
}

pub fn draw_all(svgs: [Text]) -> List<Bitmap> {
  var page: Text = pixel_reader
  for svg in svgs {
    file = "<svg xmlns='http://www.w3.org/2000/svg'>{svg}</svg>"
    source = "data:image/svg+xml;base64,{codec.base64(file)}"
    page.add("<img width='{print_width}' height='{print_height}' src='{source}'>")
  }

  answer = open_in_chromium(page)
  bitmaps = answer.lines().filter_map(line => line.strip_prefix("pixels ")).map(decode)
  if bitmaps.size != svgs.size { panic("Chromium couldn't draw one of the prints") }
  bitmaps
}

pub fn chromium_words() -> List<Text> {
  var words: List<Text> = ["chromium", "--headless", "--disable-background-networking"]

  // Chromium keeps its sandbox, unless whoever runs the tests has turned that off for stet too.
  if Env.get("STET_NO_BROWSER_SANDBOX") == "1" { words.push("--no-sandbox") }
  words
}

// Returns the page's HTML as it is once the page has loaded.
fn open_in_chromium(page: Str) -> Text {
  io.with_temp_folder(folder => {
    file: Path = "{folder}/prints.html"
    io.save(file, page, durable: false)
    words = chromium_words() + ["--user-data-dir={folder}", "--dump-dom", "{file}"]
    exec.output(exec.any_command(words), timeout: 2m)
  })
}

fn decode(line: Str) -> Bitmap {
  bytes = codec.from_base64(line) else panic("the page writes base64")
  List.filled_by(print_width * print_height, i => Pixel {
    x: i % print_width,
    y: i / print_width,
    red: bytes[4 * i],
    green: bytes[4 * i + 1],
    blue: bytes[4 * i + 2],
    is_solid: bytes[4 * i + 3] == 255,
  })
}
