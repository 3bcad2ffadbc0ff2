// Steps that the page tests share.
import test_tabs { BrowserTab, open_blank_tab, wait }

import ./rules/shift { Rota }

pub fn start_shift(rota: Rota, crowd: Int) -> BrowserTab {
  tab = open_blank_tab()

  // Sound would move the test to a real browser, which is slower.
  tab.store(:local, "is_muted", "true")
  tab.visit("/?crowd={crowd}")
  tab.set_frame_rate(10)
  tab.click("Start {rota.title}")
  tab
}

// Starts a shift, and waits until the first strip has just left the camera.
pub fn first_strip_waiting(crowd: Int = 1, rota: Rota = :tuesday) -> BrowserTab {
  tab = start_shift(rota, crowd)
  wait(5150ms)
  tab
}

// Clicks a station, and lets time pass.
pub fn send(tab: BrowserTab, station: Str, time: Duration) {
  tab.click(station)
  wait(time)
}

// Takes the oldest strip from the camera to the slot, draining it fully after each bath, so that
// it soaks for exactly these times. That takes 17 seconds more than they add up to.
pub fn develop(tab: BrowserTab, soaks: [Duration] = [7s, 5s, 9s, 8s]) {
  send(tab, "Camera", 3s)
  for i, bath in ["Developer", "Rinse", "Fixer", "Dryer"] {
    // The dip comes 0.8 seconds after its click, and the lift 0.4 seconds after its own.
    send(tab, bath, soaks[i] + 400ms)
    send(tab, bath, 2600ms)
  }

  send(tab, "Slot", 2s)
}

// Takes the oldest strip from the camera to the slot with no rest, in 15 seconds.
pub fn rush(tab: BrowserTab) {
  send(tab, "Camera", 3s)
  send(tab, "Developer", 2s)
  for from in 2..=5 {
    for key in [from, from + 1] { tab.press("{key}") }
    wait(2500ms)
  }
}

// Takes the oldest strip from the camera, gives it 7 seconds in the developer, and ends just as
// it's dipped wet in the rinse.
pub fn dip_wet_in_rinse(tab: BrowserTab) {
  send(tab, "Camera", 3s)
  send(tab, "Developer", 7400ms)
  tab.click("Developer")
  send(tab, "Rinse", 1600ms)
}

// Ziggy's Glossy, the last of Quiet Tuesday, has just gone into a rinse at 40%, which has no green.
pub fn glossy_in_spent_rinse() -> BrowserTab {
  tab = first_strip_waiting()
  wait(50s)
  for _ in 0..3 { rush(tab) }
  dip_wet_in_rinse(tab)
  tab
}

// Kofi's Express has just gone into a rinse at 43%, in which it's safe only at 7.0 seconds.
pub fn express_in_weak_rinse() -> BrowserTab {
  tab = first_strip_waiting(crowd: 16, rota: :new_year)
  for _ in 0..3 {
    rush(tab)
    wait(1s)
  }

  dip_wet_in_rinse(tab)
  tab
}
