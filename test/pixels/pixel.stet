// One pixel, of a print or of the screen.

// The script that reads a picture's pixels in the browser, four bytes to each.
pub const pixels_script: Str = embed "pixels_of.js"

// Each color goes from 0 to 255.
pub data Pixel { x: Int, y: Int, red: Int, green: Int, blue: Int, is_solid: Bool }

// The pixel that's at `index` in what that script returned.
pub fn Pixel.from_bytes(bytes: [u8], index: Int, x: Int, y: Int) -> Pixel {
  i = 4 * index
  Pixel {
    x,
    y,
    red: bytes[i],
    green: bytes[i + 1],
    blue: bytes[i + 2],
    is_solid: bytes[i + 3] == 255,
  }
}

pub fn Pixel.lightness(self) -> Int { (@red + @green + @blue) / 3 }

pub fn gap(a: Pixel, b: Pixel) -> Int {
  max((a.red - b.red).abs(), max((a.green - b.green).abs(), (a.blue - b.blue).abs()))
}
