import test_tabs { BrowserTab, css, wait }

import ./playing { develop, first_strip_waiting, send }

with test_tabs

// Pearl's strip is in the album, and Nell's has had 2 seconds in the developer.
fn second_strip_soaking() -> BrowserTab {
  tab = first_strip_waiting()
  tab.resize(1280, 720)
  develop(tab)
  send(tab, "Camera", 3s)
  send(tab, "Developer", 2800ms)
  tab
}

fn developer_timer(tab: BrowserTab) -> Text { tab.texts(css("#station-developer .time"))[0] }

fn wheel(tab: BrowserTab, pixels: F64) { tab.scroll_by(css("main"), 0.0, pixels) }

test "a strip doesn't soak on after a close-up that leaves the page on the album" {
  set_time_limit(120s)
  tab = second_strip_soaking()
  wheel(tab, 2000.0)
  for button in ["Look at Pearl's strip", "Close"] { tab.click(button) }
  tab.press("2")
  wait(20s)
  expect developer_timer(tab) == "2.0 s Not yet" and tab.is_visible("The booth is on hold.")

  tab.click("Back to the baths")
  wait(1s)
  expect not tab.is_visible("The booth is on hold.")
  expect tab.attribute(css("[data-station=developer] [data-strip]"), "data-strip") == "2"
  expect developer_timer(tab) == "3.0 s Not yet"
}
