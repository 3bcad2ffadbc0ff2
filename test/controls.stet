// Checks the pixels of the gauges and the lit stations, which the advice tells the player to watch.
import ./pixels/pixel { Pixel, gap }
import ./pixels/player { expect_timer, first_strip_waiting, press, send }
import ./pixels/screen { Area, Colors, Picture, Screen, with_screen }
import /site/src/rules/baths { Bath }
import /site/src/rules/strip { Station, following }

// Two colors have to be this far apart to be told at a glance.
const distinct = 48

fn main() -> u8 {
  problems = with_screen(
    screen => check_first_soak(screen) + check_whole_strip(screen) + check_weak_rinse(screen)
  )
  for problem in Set.of(problems) { Console.print(problem) }
  if problems.is_empty() { 0 } else { 1 }
}

// Runs a check in each kind of colors, in a large window and a small one.
fn on_each_device<E>(screen: Screen, check: fn() -> List<Text> fails E) -> List<Text> {
  var problems = List<Text>()
  for colors in Colors.all {
    for (width, height) in [(1280, 720), (360, 585)] {
      screen.set_device(colors, width, height)
      problems += check().map(problem => "In {colors.name} colors, {width} wide: {problem}")
    }
  }

  problems
}

// Pearl's strip can be lifted at 5.0 seconds, and at 6.7 that's advised.
fn check_first_soak(screen: Screen) -> List<Text> {
  on_each_device(screen, () => {
    first_strip_waiting(screen, "Quiet Tuesday", 1)
    send(screen, [:camera, :developer], 66)
    expect_timer(screen, :developer, "5.0 s Not yet")
    job = screen.areas("#station-developer .job")[0]
    possible = job_color(screen.picture(job), job)
    screen.pass(17)
    expect_timer(screen, :developer, "6.7 s Ready")
    if gap(possible, job_color(screen.picture(job), job)) < distinct {
      return ["\"Lift Pearl\" looks the same once it's advised."]
    }

    check_stations(screen)
  })
}

// Follows the advice from the camera to the close-up, and looks at every step that it lights.
fn check_whole_strip(screen: Screen) -> List<Text> {
  first_strip_waiting(screen, "Quiet Tuesday", 1)
  var problems = List<Text>()
  while screen.areas(".album button").is_empty() {
    if not screen.areas(".advised").is_empty() {
      problems += on_each_device(screen, () => check_stations(screen))
      screen.click(".advised")
    }

    screen.pass(10)
  }

  press(screen, "Look at Pearl's strip")
  problems + on_each_device(screen, () => check_close_up(screen))
}

// Kofi's Express is safe for one tick in a rinse at 43%, and the strips behind it not at all.
fn check_weak_rinse(screen: Screen) -> List<Text> {
  first_strip_waiting(screen, "New Year's Eve", 16)
  for strip in 1..=4 {
    send(screen, [:camera, :developer], 50)
    if strip == 4 { break }
    for from in Station.all[1..5] { send(screen, [from, following(from)], 28) }
  }

  send(screen, [:developer, :rinse], 16)

  // The green has to show in a window of any width, and however near the needle comes.
  var problems = List<Text>()
  for width in 360..1400 by 37 {
    screen.set_device(:usual, width, 800)
    problems += check_stations(screen).map(problem => "At {width} wide: {problem}")
  }

  for time in [60, 5, 5] {
    screen.pass(time)
    problems += on_each_device(screen, () => check_stations(screen))
  }

  expect_timer(screen, :rinse, "7.0 s Hurry!")
  send(screen, [:rinse, :fixer], 16)
  expect_timer(screen, :rinse, "Too weak")
  problems + on_each_device(screen, () => check_stations(screen))
}

fn check_close_up(screen: Screen) -> List<Text> {
  screen.scroll_to("dialog ol")
  picture = screen.picture(screen.areas("dialog ol")[0])
  Bath.all.flat_map(bath => check_gauge(screen, picture, "dialog li:nth-child({Int(bath) + 1})"))
}

fn check_stations(screen: Screen) -> List<Text> {
  readouts = screen.areas(".readout")
  picture =
    screen.picture(Area { ..readouts[0], top: readouts[0].top - 3, right: readouts[5].right })
  var problems = Bath.all.flat_map(bath => check_gauge(screen, picture, "#station-{bath.name}"))
  for advised in screen.areas(".advised") {
    others = screen.areas(".job:not(.advised)")
    if others.any(job => gap(job_color(picture, job), job_color(picture, advised)) < distinct) {
      problems.push("The advised station looks like another.")
    }
  }

  problems
}

// This is above the label's words.
fn job_color(picture: Picture, job: Area) -> Pixel { picture.at(job.left + 6, job.top + 2) }

fn is_green(pixel: Pixel) -> Bool { pixel.green - max(pixel.red, pixel.blue) >= distinct }

fn is_red(pixel: Pixel) -> Bool { pixel.red - max(pixel.green, pixel.blue) >= distinct }

// The gauge in `place` has a bar, a red and any needle. Unless it's too weak, it has a green of 3
// pixels or more, which ends where the red begins. No two of those look alike.
fn check_gauge(screen: Screen, picture: Picture, place: Str) -> List<Text> {
  box = screen.areas("{place} .gauge")[0]
  needle = screen.areas("{place} .needle").first().map(area => (area.left + area.right) / 2)
  row = List.filled_by(box.right - box.left, i => picture.at(box.left + i, box.top + 5))
  red = row.first_where(is_red) else return ["{place} has no red."]

  // This is short of any green, and clear of the needle.
  bar = if needle is some(at) and at < box.left + 8 { row[13] } else { row[3] }
  var parts: List<(Str, Pixel)> = [("bar", bar), ("red", red)]
  var problems = List<Text>()
  greens = row.filter(is_green)
  if screen.texts(place)[0].contains("Too weak") {
    if not greens.is_empty() { problems.push("{place} is too weak, and has a green.") }
  } else {
    [.., _, _, green] = greens else return ["{place} has less than 3 pixels of green."]
    parts.push(("green", green))

    // The needle and its edge are 8 pixels wide.
    is_under_needle = needle is some(at) and at - 5 <= green.x and red.x <= at + 5
    if green.x + 1 != red.x and not is_under_needle {
      problems.push("{place}'s green doesn't end at its red.")
    }
  }

  for (part, color) in parts {
    if gap(color, picture.at(bar.x, box.top - 3)) < distinct {
      problems.push("{place}'s {part} looks like the page.")
    }
  }

  if needle is some(at) {
    // Only its tips show where it passes under the end of the green.
    y = if -4 <= at - row[row.size * 4 / 5].x <= 0 { box.top - 2 } else { box.top + 5 }
    parts.push(("needle", picture.at(at, y)))
  }

  for i, (part, color) in parts {
    for (other, other_color) in parts[..i] {
      if gap(color, other_color) < distinct {
        problems.push("{place}'s {part} looks like its {other}.")
      }
    }
  }

  problems
}
