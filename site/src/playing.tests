// The steps by which the page tests play. They call a station by its label, such as "Rinse".
import test_tabs { BrowserTab, open_blank_tab, wait }

import ./rules/shift { Rota }

pub fn start_shift(rota: Rota, crowd: Int) -> BrowserTab {
  tab = open_blank_tab()

  // Sound would move the test to a real browser, which is slower.
  tab.store(:local, "is_muted", "true")
  tab.visit("/?crowd={crowd}")
  tab.set_frame_rate(10)
  tab.click("Start {rota.title}")
  tab
}

// Starts a shift, and waits until the first strip has just left the camera.
pub fn first_strip_waiting(crowd: Int = 1, rota: Rota = :tuesday) -> BrowserTab {
  tab = start_shift(rota, crowd)
  wait(5150ms)
  tab
}

// Goes from the booth to the summary.
pub fn end_shift(tab: BrowserTab) {
  for button in ["Pause", "End the shift now"] { tab.click(button) }
}

// Goes from the booth to the first screen.
pub fn leave_shift(tab: BrowserTab) {
  end_shift(tab)
  tab.click("Choose a shift")
}

// Clicks a station, and lets time pass from the click.
pub fn send(tab: BrowserTab, station: Str, time: Duration) {
  tab.click(station)
  wait(time)
}

// Only `dip`, `lift` and `lift_after` allow for the arm's delay, and every exact soak is made of
// them. So a soak's time in a test is the one that the bath's timer shows.
const lowering_time = 400ms
const raising_time = 400ms
const time_to_next_station = 400ms

// Takes the strip on the arm to its next station, and ends just as the clip lets go.
pub fn dip(tab: BrowserTab, station: Str) {
  send(tab, station, time_to_next_station + lowering_time)
}

// Lifts the strip that's under the arm, and ends just as the clip is up, before any drop has
// fallen.
pub fn lift(tab: BrowserTab, bath: Str) { send(tab, bath, lowering_time + raising_time) }

// The same, once the strip has soaked for `time` more.
pub fn lift_after(tab: BrowserTab, bath: Str, time: Duration) {
  wait(time - lowering_time)
  lift(tab, bath)
}

// This is long enough for the six drops of a Sepia, which has the most.
pub fn drain() { wait(1800ms) }

// Gives the strip on the arm exactly `time` in its next bath, and then drains it.
pub fn soak(tab: BrowserTab, bath: Str, time: Duration) {
  dip(tab, bath)
  lift_after(tab, bath, time)
  drain()
}

// Lifts the oldest strip from the camera. This is long enough for the arm to come from the slot.
pub fn fetch(tab: BrowserTab) { send(tab, "Camera", 3s) }

pub fn deliver(tab: BrowserTab) { send(tab, "Slot", 2s) }

// Fetches a strip, and ends just as it's dipped in the developer.
pub fn dip_in_developer(tab: BrowserTab) {
  fetch(tab)
  dip(tab, "Developer")
}

// Fetches a strip, gives it 7 seconds in the developer, and ends just as it's dipped wet in the
// rinse.
pub fn dip_wet_in_rinse(tab: BrowserTab) {
  dip_in_developer(tab)
  lift_after(tab, "Developer", 7s)
  dip(tab, "Rinse")
}

// Takes the oldest strip from the camera to the slot, with these soaks and a drain after each. That
// takes 17 seconds more than they add up to.
pub fn develop(tab: BrowserTab, soaks: [Duration] = [7s, 5s, 9s, 8s]) {
  fetch(tab)
  for i, bath in ["Developer", "Rinse", "Fixer", "Dryer"] { soak(tab, bath, soaks[i]) }
  deliver(tab)
}

// Takes the oldest strip from the camera to the slot with no draining, in 15 seconds.
pub fn rush(tab: BrowserTab) {
  fetch(tab)
  send(tab, "Developer", 2s)
  for from in 2..=5 {
    for key in [from, from + 1] { tab.press("{key}") }
    wait(2500ms)
  }
}
