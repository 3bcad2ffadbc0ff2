// Checks the pixels of prints, so that a flaw can't be named and yet not show.
import ./pixels/bitmap { distance, draw_all }
import ./pixels/diagnosis { diagnose }
import /site/src/art/print { PrintPicture }
import /site/src/rules/look { Fault, Flaw, Look }
import /site/src/rules/people { Sitting, crowd }

fn main() -> u8 {
  problems = crowd(1, 4).flat_map(check_each_flaw)
  for problem in problems { Console.print(problem) }
  if problems.is_empty() { 0 } else { 1 }
}

fn svg_of(sitting: Sitting, flaws: List<Flaw>) -> Text {
  PrintPicture.html(sitting, Look { flaws }, 1).xml()
}

// Even the slightest flaw can be told from the other seven, and a worse one shows more.
fn check_each_flaw(sitting: Sitting) -> List<Text> {
  flaws = Fault.all.flat_map(fault => [1, 49, 100].map(severity => Flaw { fault, severity }))
  bitmaps = draw_all(flaws.map(flaw => svg_of(sitting, [flaw])) + [svg_of(sitting, [])])
  perfect = bitmaps[flaws.size]

  var problems = List<Text>()
  for i, flaw in flaws {
    strip = "{sitting.person.name}'s strip, {flaw.fault.name} by {flaw.severity},"
    seen = diagnose(bitmaps[i], perfect)
    if seen != flaw.fault { problems.push("{strip} looks {seen?.name else "unharmed"}.") }
    if flaw.severity > 1 and distance(bitmaps[i], perfect) <= distance(bitmaps[i - 1], perfect) {
      problems.push("{strip} looks no worse than a milder one.")
    }
  }

  problems
}
