// Names a print's flaw from its pixels alone, as someone would who had a perfect one beside it.
import ./bitmap { noticeable, percent_changed, percent_where }
import ./pixel { Pixel }
import /site/src/rules/look { Fault }

pub fn diagnose(print: [Pixel], perfect: [Pixel]) -> Fault? {
  if percent_changed(print, perfect) < 2.0 { return none }

  // Three flaws tint the bare paper, which is looked at as near to its left edge as it's solid.
  edge = perfect.filter(p => p.is_solid).map(p => p.x).min() else panic("a print isn't blank")
  if rise(print, perfect, p => is_on_edge(p, edge), p => p.red - p.green) > 8.0
      and rise(print, perfect, p => is_on_edge(p, edge), p => p.blue - p.green) > 16.0 {
    return :fogged
  }

  if rise(print, perfect, p => is_on_edge(p, edge), Pixel.lightness) < -25.0 {
    is_even = rise(print, perfect, is_between_middle_frames, Pixel.lightness)
      < 0.7 * rise(print, perfect, p => is_on_edge(p, edge), Pixel.lightness)
    return if is_even { :muddy } else { :scorched }
  }

  // Streaks run from above to below the first frame.
  if [3, 109].all(y => percent_changed(print.filter(p => p.y == y), perfect) > 5.0)
      and rise(print, perfect, p => is_on_edge(p, edge), Pixel.lightness) == 0.0 {
    return :streaked
  }

  // A thumbprint darkens just one frame.
  darkened =
    [0, 1, 2, 3].count(i => rise(print, perfect, p => p.y / 106 == i, Pixel.lightness) < -2.0)
  if darkened == 1 { return :smudged }

  // If the picture has slid, some of it is lighter and some darker.
  darker =
    percent_where(print, perfect, (p, was) => p.lightness() <= was.lightness() - 2 * noticeable)
  if darker > 1.0 { return :warped }

  // The last two both lighten the picture, but only bleach takes more color than contrast.
  if rise(print, perfect, _ => true, Pixel.lightness) < 3.0 { return none }
  if perfect.all(p => p.red == p.green) {
    // Black and white has no color to lose, so there it's the yellowed paper that tells.
    is_yellowed = rise(print, perfect, p => is_on_edge(p, edge), p => p.green - p.blue) > 8.0
    return if is_yellowed { :bleached } else { :pale }
  }

  color_left = spread(print, p => p.red - p.green) / spread(perfect, p => p.red - p.green)
  contrast_left = spread(print, Pixel.lightness) / spread(perfect, Pixel.lightness)
  if color_left < contrast_left - 0.08 { :bleached } else { :pale }
}

fn is_on_edge(pixel: Pixel, edge: Int) -> Bool { pixel.x == edge and 10 < pixel.y < 440 }

fn is_between_middle_frames(pixel: Pixel) -> Bool { 40 < pixel.x < 70 and pixel.y == 215 }

// How much higher a measure is than on the perfect print, on average over an area.
fn rise(
  print: [Pixel],
  perfect: [Pixel],
  area: fn(Pixel) -> Bool,
  measure: fn(Pixel) -> Int,
) -> F64 {
  mean(print.filter(area), measure) - mean(perfect.filter(area), measure)
}

// This leaves out the gaps between scallops.
pub fn mean(pixels: [Pixel], measure: fn(Pixel) -> Int) -> F64 {
  solid = pixels.filter(pixel => pixel.is_solid)
  F64(solid.sum(measure)) / F64(solid.size)
}

// The standard deviation.
pub fn spread(pixels: [Pixel], measure: fn(Pixel) -> Int) -> F64 {
  average = mean(pixels, measure)
  (mean(pixels, pixel => measure(pixel).pow(2)) - average * average).sqrt()
}
