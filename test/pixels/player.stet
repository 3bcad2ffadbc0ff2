// Plays the game on a screen.
import ./screen { Screen }
import /site/src/rules/baths { Bath }
import /site/src/rules/strip { Station }

// Starts a shift, and waits until its first strip has just dropped.
pub fn first_strip_waiting(screen: Screen, title: Str, crowd: Int) {
  screen.visit("/?crowd={crowd}")
  press(screen, "Start {title}")

  // The first frame only starts the clock.
  screen.pass(1)
  screen.pass(50)
}

pub fn press(screen: Screen, label: Str) { screen.click("[aria-label=\"{label}\"]") }

// Clicks some stations, and lets time pass from the clicks.
pub fn send(screen: Screen, stations: [Station], ticks: Int) {
  for station in stations { press(screen, station.title) }
  screen.pass(ticks)
}

// Makes sure that the game has come to the moment that a check is about.
pub fn expect_timer(screen: Screen, bath: Bath, reading: Str) {
  shown = screen.texts("#station-{bath.name} .time")[0]
  if shown != reading { panic("the {bath.name} says {shown}, and not {reading}") }
}
