// Checks the pixels of prints, so that a flaw can't be named and yet not show.
import tasks

import ./pixels/bitmap { distance, draw_all, percent_changed }
import ./pixels/diagnosis { diagnose }
import ./pixels/prints { frame_of, on_each_paper, svg_of }
import /site/src/art/portrait { Portrait }
import /site/src/rules/look { Fault, Flaw }
import /site/src/rules/people { Expression, Face, Person, Sitting, crowd }

fn main() -> u8 {
  sittings = crowd(1, 4)

  // Most of the time goes on waiting for Chromium, so a few draw at once.
  found = tasks.map(sittings.flat_map(on_each_paper), max_tasks: 3, check_each_flaw)
  problems = found.flat_map(some_problems => some_problems)
    + on_each_paper(sittings[0]).flat_map(check_pairs_of_flaws)
    + check_frames(sittings[0])
    + check_expressions(sittings[0].person)
  for problem in problems { Console.print(problem) }
  if problems.is_empty() { 0 } else { 1 }
}

// Even the slightest flaw can be told from the other seven, and a worse one shows more.
fn check_each_flaw(sitting: Sitting) -> List<Text> {
  flaws = Fault.all.flat_map(fault => [1, 49, 100].map(severity => Flaw { fault, severity }))
  bitmaps = draw_all(flaws.map(flaw => svg_of(sitting, [flaw])) + [svg_of(sitting, [])])
  perfect = bitmaps[flaws.size]

  var problems = List<Text>()
  for i, flaw in flaws {
    strip = "{sitting.person.name}'s {sitting.paper.title}, {flaw.fault.name} by {flaw.severity},"
    seen = diagnose(bitmaps[i], perfect)
    if seen != flaw.fault { problems.push("{strip} looks {seen?.name else "unharmed"}.") }
    if flaw.severity > 1 and distance(bitmaps[i], perfect) <= distance(bitmaps[i - 1], perfect) {
      problems.push("{strip} looks no worse than a milder one.")
    }
  }

  problems
}

// On a passable strip, one flaw never hides another.
fn check_pairs_of_flaws(sitting: Sitting) -> List<Text> {
  flaws = Fault.all.map(fault => Flaw { fault, severity: 24 })
  var pairs = List<(Int, Int)>()
  for second in 0..flaws.size {
    for first in 0..second { pairs.push((first, second)) }
  }

  alone = draw_all(flaws.map(flaw => svg_of(sitting, [flaw])))
  together = draw_all(pairs.map(((a, b)) => svg_of(sitting, [flaws[a], flaws[b]])))

  var problems = List<Text>()
  for i, (a, b) in pairs {
    for (one, other) in [(a, b), (b, a)] {
      if percent_changed(together[i], alone[one]) < 2.0 {
        problems.push(
          "A {flaws[one].fault.name} {sitting.paper.title} doesn't show that it's {flaws[other].fault.name} too."
        )
      }
    }
  }

  problems
}

// What the camera saw, drawn where a strip has the frame whose top is at `top`.
fn exposure(person: Person, face: Face, top: Int) -> Text {
  "<g transform='translate(6 {top})'>{Portrait.html(person, face).xml()}</g>"
}

// A perfect Glossy shows just what the camera saw, from the top down.
fn check_frames(sitting: Sitting) -> List<Text> {
  tops = [6, 112, 218, 324]
  exposures = List.filled_by(tops.size, i => exposure(sitting.person, sitting.faces[i], tops[i]))
  bitmaps = draw_all(exposures + [svg_of(sitting, [])])

  var problems = List<Text>()
  for i, top in tops {
    if percent_changed(frame_of(bitmaps[i], top), bitmaps[tops.size]) > 0.0 {
      problems.push("Frame {i + 1} isn't what its flash caught.")
    }
  }

  problems
}

// No two expressions look alike, or the order of the faces couldn't be seen.
fn check_expressions(person: Person) -> List<Text> {
  bitmaps = draw_all(Expression.all.map(expression => exposure(person, Face { expression }, 0)))

  var problems = List<Text>()
  for i, expression in Expression.all {
    for j, other in Expression.all[..i] {
      if percent_changed(frame_of(bitmaps[i], 0), bitmaps[j]) < 1.0 {
        problems.push("There's no telling {expression.title} from {other.title}.")
      }
    }
  }

  problems
}
