// Checks the pixels of the gauges and the lit stations, which the advice tells the player to watch.
import ./pixels/gauge {
  SeenGauge, distinct, find_gauge, height_of_page_sample, least_green_width, needle_reach,
}
import ./pixels/pixel { Pixel, gap }
import ./pixels/player { expect_timer, first_strip_waiting, press, send }
import ./pixels/screen { Area, Colors, Picture, Screen, with_screen }
import /site/src/rules/baths { Bath }
import /site/src/rules/strip { Station, following }

fn main() -> u8 {
  problems = with_screen(
    screen => check_first_soak(screen) + check_whole_strip(screen) + check_weak_rinse(screen)
  )
  for problem in Set.of(problems) { Console.print(problem) }
  if problems.is_empty() { 0 } else { 1 }
}

// Runs a check in each kind of colors, in a large window and a small one.
fn on_each_device<E>(screen: Screen, check: fn() -> List<Text> fails E) -> List<Text> {
  var problems = List<Text>()
  for colors in Colors.all {
    for (width, height) in [(1280, 720), (360, 585)] {
      screen.set_device(colors, width, height)
      problems += check().map(problem => "In {colors.name} colors, {width} wide: {problem}")
    }
  }

  problems
}

// Pearl's strip can be lifted at 5.0 seconds, and at 6.7 that's advised.
fn check_first_soak(screen: Screen) -> List<Text> {
  on_each_device(screen, () => {
    first_strip_waiting(screen, "Quiet Tuesday", 1)
    send(screen, [:camera, :developer], 66)
    expect_timer(screen, :developer, "5.0 s Not yet")
    job = screen.areas("#station-developer .job")[0]
    possible = job_color(screen.picture(job), job)
    screen.pass(17)
    expect_timer(screen, :developer, "6.7 s Ready")
    if gap(possible, job_color(screen.picture(job), job)) < distinct {
      return ["\"Lift Pearl\" looks the same once it's advised."]
    }

    check_stations(screen)
  })
}

// Follows the advice from the camera to the close-up, and looks at every step that it lights.
fn check_whole_strip(screen: Screen) -> List<Text> {
  first_strip_waiting(screen, "Quiet Tuesday", 1)
  var problems = List<Text>()
  while screen.areas(".album button").is_empty() {
    if not screen.areas(".advised").is_empty() {
      problems += on_each_device(screen, () => check_stations(screen))
      screen.click(".advised")
    }

    screen.pass(10)
  }

  press(screen, "Look at Pearl's strip")
  problems + on_each_device(screen, () => check_close_up(screen))
}

// Kofi's Express is safe for one tick in a rinse at 43%, and the strips behind it not at all.
fn check_weak_rinse(screen: Screen) -> List<Text> {
  first_strip_waiting(screen, "New Year's Eve", 16)
  for strip in 1..=4 {
    send(screen, [:camera, :developer], 50)
    if strip == 4 { break }
    for from in Station.all[1..5] { send(screen, [from, following(from)], 28) }
  }

  send(screen, [:developer, :rinse], 16)

  // The green has to show in a window of any width, and however near the needle comes.
  var problems = List<Text>()
  for width in 360..1400 by 37 {
    screen.set_device(:usual, width, 800)
    problems += check_stations(screen).map(problem => "At {width} wide: {problem}")
  }

  for time in [60, 5, 5] {
    screen.pass(time)
    problems += on_each_device(screen, () => check_stations(screen))
  }

  expect_timer(screen, :rinse, "7.0 s Hurry!")
  send(screen, [:rinse, :fixer], 16)
  expect_timer(screen, :rinse, "Too weak")
  problems + on_each_device(screen, () => check_stations(screen))
}

fn check_close_up(screen: Screen) -> List<Text> {
  screen.scroll_to("dialog ol")
  picture = screen.picture(screen.areas("dialog ol")[0])
  Bath.all.flat_map(bath => check_gauge(screen, picture, "dialog li:nth-child({Int(bath) + 1})"))
}

fn check_stations(screen: Screen) -> List<Text> {
  readouts = screen.areas(".readout")
  (first, last) = (readouts[Int(Station.camera)], readouts[Int(Station.slot)])
  picture =
    screen.picture(Area { ..first, top: first.top - height_of_page_sample, right: last.right })
  var problems = Bath.all.flat_map(bath => check_gauge(screen, picture, "#station-{bath.name}"))
  for advised in screen.areas(".advised") {
    others = screen.areas(".job:not(.advised)")
    if others.any(job => gap(job_color(picture, job), job_color(picture, advised)) < distinct) {
      problems.push("The advised station looks like another.")
    }
  }

  problems
}

// This is inside the label's rounded corner, and above its words.
fn job_color(picture: Picture, job: Area) -> Pixel { picture.at(job.left + 6, job.top + 2) }

// `place` is a selector for what the gauge is in.
fn check_gauge(screen: Screen, picture: Picture, place: Str) -> List<Text> {
  gauge = find_gauge(screen, picture, place)
  is_too_weak = screen.texts(place)[0].contains("Too weak")
  problems = check_span(gauge, is_too_weak) + check_contrast(gauge)
  problems.map(problem => "{place}: {problem}")
}

// A gauge has a red. Unless it's too weak, it has a green that can be seen, which ends at the red.
fn check_span(gauge: SeenGauge, is_too_weak: Bool) -> List<Text> {
  red = gauge.red else return ["It has no red."]
  if is_too_weak {
    return if gauge.greens.is_empty() { [] } else { ["It's too weak, and has a green."] }
  }

  if gauge.greens.size < least_green_width {
    return ["It has less than {least_green_width} pixels of green."]
  }

  green_end = gauge.greens[gauge.greens.size - 1].x
  is_under_needle = gauge.needle is some(needle)
    and needle.x - needle_reach <= green_end
    and red.x <= needle.x + needle_reach
  if green_end + 1 == red.x or is_under_needle { [] } else { ["Its green doesn't end at its red."] }
}

// No two parts look alike, and none but the needle, which has a dark edge, looks like the page.
fn check_contrast(gauge: SeenGauge) -> List<Text> {
  var bands: List<(Str, Pixel)> = [("bar", gauge.bar)]
  if gauge.greens.last() is some(green) { bands.push(("green", green)) }
  if gauge.red is some(red) { bands.push(("red", red)) }

  var problems = lookalikes("page", gauge.page, bands)
  if gauge.needle is some(needle) { problems += lookalikes("needle", needle, bands) }
  for i, (name, color) in bands { problems += lookalikes(name, color, bands[..i]) }
  problems
}

fn lookalikes(name: Str, color: Pixel, others: [(Str, Pixel)]) -> List<Text> {
  others
    .filter(((_, other_color)) => gap(color, other_color) < distinct)
    .map(((other, _)) => "The {other} looks like the {name}.")
}
