// Names a print's flaw from its pixels alone, as someone would who had a perfect one beside it.
import ./bitmap { Pixel, noticeable, percent_changed, percent_where }
import /site/src/rules/look { Fault }

pub fn diagnose(print: [Pixel], perfect: [Pixel]) -> Fault? {
  if percent_changed(print, perfect) < 2.0 { return none }

  // Three flaws tint the bare paper.
  if rise(print, perfect, is_left_margin, p => min(p.red, p.blue) - p.green) > 8.0 {
    return :fogged
  }

  if rise(print, perfect, is_left_margin, Pixel.lightness) < -25.0 {
    is_even = rise(print, perfect, is_between_middle_frames, Pixel.lightness)
      < 0.7 * rise(print, perfect, is_left_margin, Pixel.lightness)
    return if is_even { :muddy } else { :scorched }
  }

  // Streaks run from the top edge to below the first frame.
  if [0, 109].all(y => percent_changed(print.filter(p => p.y == y), perfect) > 5.0)
      and rise(print, perfect, is_left_margin, Pixel.lightness) == 0.0 {
    return :streaked
  }

  // A thumbprint darkens just one frame.
  darkened =
    [0, 1, 2, 3].count(i => rise(print, perfect, p => p.y / 106 == i, Pixel.lightness) < -2.0)
  if darkened == 1 { return :smudged }

  // If the picture has slid, some of it is lighter and some darker.
  darker =
    percent_where(print, perfect, (p, was) => p.lightness() <= was.lightness() - 2 * noticeable)
  if darker > 1.0 { return :warped }

  // The last two both lighten the picture, but only bleach takes more color than contrast.
  if rise(print, perfect, _ => true, Pixel.lightness) < 3.0 { return none }
  color_left = spread(print, p => p.red - p.green) / spread(perfect, p => p.red - p.green)
  contrast_left = spread(print, Pixel.lightness) / spread(perfect, Pixel.lightness)
  if color_left < contrast_left - 0.08 { :bleached } else { :pale }
}

fn is_left_margin(pixel: Pixel) -> Bool { pixel.x == 0 and 10 < pixel.y < 440 }

fn is_between_middle_frames(pixel: Pixel) -> Bool { 40 < pixel.x < 70 and pixel.y == 215 }

// How much higher a measure is than on the perfect print, on average over an area.
fn rise(
  print: [Pixel],
  perfect: [Pixel],
  area: fn(Pixel) -> Bool,
  measure: fn(Pixel) -> Int,
) -> F64 {
  mean(print.filter(area), measure) - mean(perfect.filter(area), measure)
}

fn mean(pixels: [Pixel], measure: fn(Pixel) -> Int) -> F64 {
  F64(pixels.sum(measure)) / F64(pixels.size)
}

// The standard deviation.
fn spread(pixels: [Pixel], measure: fn(Pixel) -> Int) -> F64 {
  average = mean(pixels, measure)
  (mean(pixels, pixel => measure(pixel).pow(2)) - average * average).sqrt()
}
