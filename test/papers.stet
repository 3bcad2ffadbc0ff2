// Checks the pixels of each paper, so that its own look can't be taken for a flaw.
import ./pixels/bitmap { Bitmap, draw_all, noticeable }
import ./pixels/diagnosis { mean, spread }
import ./pixels/pixel { Pixel }
import ./pixels/prints { frame_of, on_each_paper, svg_of }
import /site/src/rules/look { Fault, Flaw }
import /site/src/rules/people { Sitting, crowd }

fn main() -> u8 {
  sittings = crowd(1, 4)
  problems = sittings.flat_map(check_express)
    + sittings.flat_map(check_sepia)
    + on_each_paper(sittings[0]).flat_map(check_edge)
  for problem in problems { Console.print(problem) }
  if problems.is_empty() { 0 } else { 1 }
}

// Draws a perfect strip, and on every paper, strips with the faults that it might be taken for.
fn draw_with_lookalikes(sitting: Sitting, faults: [Fault]) -> (Bitmap, List<Bitmap>) {
  flaws = faults.flat_map(fault => [1, 49].map(severity => Flaw { fault, severity }))
  flawed = on_each_paper(sitting).flat_map(other => flaws.map(flaw => svg_of(other, [flaw])))
  bitmaps = draw_all(flawed + [svg_of(sitting, [])])
  (bitmaps[flawed.size], bitmaps[..flawed.size])
}

// Express is gray, with more contrast and deeper blacks than any strip that's pale or bleached.
fn check_express(sitting: Sitting) -> List<Text> {
  (perfect, faded) =
    draw_with_lookalikes(Sitting { ..sitting, paper: :express }, [:pale, :bleached])
  picture = frame_of(perfect, 6)
  strip = "{sitting.person.name}'s perfect Express"

  var problems = List<Text>()
  if perfect.any(p => p.red != p.green or p.green != p.blue) { problems.push("{strip} has color.") }
  for other in faded.map(bitmap => frame_of(bitmap, 6)) {
    if darkest(picture) > darkest(other) - noticeable
        or spread(picture, Pixel.lightness) <= spread(other, Pixel.lightness) {
      problems.push("{strip} could pass for pale or bleached.")
    }
  }

  problems
}

// Sepia is brown on cream, with a cleaner margin than any strip that's muddy or scorched.
fn check_sepia(sitting: Sitting) -> List<Text> {
  (perfect, darkened) =
    draw_with_lookalikes(Sitting { ..sitting, paper: :sepia }, [:muddy, :scorched])
  strip = "{sitting.person.name}'s perfect Sepia"

  var problems = List<Text>()
  if perfect.any(
    p => p.is_solid and not (p.red > p.green > p.blue and p.red >= p.blue + noticeable)
  ) {
    problems.push("{strip} isn't all brown and cream.")
  }

  for other in darkened {
    if margin_lightness(perfect) < margin_lightness(other) + F64(noticeable)
        or spread(frame_of(perfect, 6), Pixel.lightness)
          <= spread(frame_of(other, 6), Pixel.lightness) {
      problems.push("{strip} could pass for muddy or scorched.")
    }
  }

  problems
}

fn darkest(pixels: [Pixel]) -> Int {
  pixels.map(Pixel.lightness).min() else panic("a frame has pixels")
}

fn margin_lightness(bitmap: [Pixel]) -> F64 {
  mean(bitmap.filter(pixel => pixel.x == 3), Pixel.lightness)
}

// Only Sepia has scallops, and no flaw fills them in.
fn check_edge(sitting: Sitting) -> List<Text> {
  flawed = Fault.all.map(fault => svg_of(sitting, [Flaw { fault, severity: 100 }]))

  var problems = List<Text>()
  for i, bitmap in draw_all(flawed + [svg_of(sitting, [])]) {
    side = bitmap.filter(pixel => pixel.x == 1)
    bumps = side[1..].count(pixel => pixel.is_solid and not side[pixel.y - 1].is_solid)
    if (bumps >= 20) != (sitting.paper == :sepia) {
      look = Fault.all.get(i)?.name else "perfect"
      problems.push("A {look} {sitting.paper.title} has {bumps} scallops down its side.")
    }
  }

  problems
}
