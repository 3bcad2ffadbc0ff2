// Steps that the page tests share.
import test_tabs { BrowserTab, open_blank_tab, wait }

import ./rules/shift { Rota }

pub fn start_shift(rota: Rota, crowd: Int) -> BrowserTab {
  tab = open_blank_tab()

  // Sound would move the test to a real browser, which is slower.
  tab.store(:local, "is_muted", "true")
  tab.visit("/?crowd={crowd}")
  tab.set_frame_rate(10)
  tab.click("Start {rota.title}")
  tab
}

// Starts a shift, and waits until the first strip has just left the camera.
pub fn first_strip_waiting(crowd: Int = 1, rota: Rota = :tuesday) -> BrowserTab {
  tab = start_shift(rota, crowd)
  wait(5150ms)
  tab
}

// Clicks a station, and lets time pass.
pub fn send(tab: BrowserTab, station: Str, time: Duration) {
  tab.click(station)
  wait(time)
}

// Takes the oldest strip from the camera to the slot, draining it fully after each bath, so that
// it soaks for exactly these times. That takes 17 seconds more than they add up to.
pub fn develop(tab: BrowserTab, soaks: [Duration] = [7s, 5s, 9s, 8s]) {
  send(tab, "Camera", 3s)
  for i, bath in ["Developer", "Rinse", "Fixer", "Dryer"] {
    // The dip comes 0.8 seconds after its click, and the lift 0.4 seconds after its own.
    send(tab, bath, soaks[i] + 400ms)
    send(tab, bath, 2600ms)
  }

  send(tab, "Slot", 2s)
}

// Takes the oldest strip from the camera to the slot with no rest, in 15 seconds.
pub fn rush(tab: BrowserTab) {
  send(tab, "Camera", 3s)
  send(tab, "Developer", 2s)
  for from in 2..=5 {
    for key in [from, from + 1] { tab.press("{key}") }
    wait(2500ms)
  }
}
