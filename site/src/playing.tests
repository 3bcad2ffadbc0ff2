// Steps that the page tests share.
import test_tabs { BrowserTab, open_tab, wait }

// Opens the page, and waits until the first strip has just left the camera.
pub fn first_strip_waiting() -> BrowserTab {
  tab = open_tab("/")
  tab.set_frame_rate(10)
  wait(5150ms)
  tab
}

// Clicks a station, and lets time pass.
pub fn send(tab: BrowserTab, station: Str, time: Duration) {
  tab.click(station)
  wait(time)
}
