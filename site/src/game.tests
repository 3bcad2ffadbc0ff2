import test_tabs { BrowserTab, css, open_blank_tab, wait }

import ./playing { end_shift, first_strip_waiting, leave_shift, send }
import ./reading { timer }

with test_tabs

// What the developer's timer shows, in tenths of a second.
fn tenths_developed(tab: BrowserTab) -> Int {
  (time, _) = timer(tab, "Developer").cut(' ')
  time.replace(".", "").to_int() else panic("the developer is empty")
}

test "the clock keeps time on any screen, but a stalled frame counts for a quarter of a second" {
  (frames_a_second, tenths) = each((1, 10), (2, 20), (4, 40), (60, 40), (144, 40))
  tab = first_strip_waiting()
  send(tab, "Camera", 1s)
  send(tab, "Developer", 1s)
  tab.set_frame_rate(frames_a_second)

  // A wait ends with an extra frame unless one is due, so measure between whole seconds.
  wait(850ms)
  before = tenths_developed(tab)
  wait(4s)
  expect tenths_developed(tab) - before == tenths
}

// Starts a shift, and returns the names of its first two customers.
fn first_customers(tab: BrowserTab, address: Str) -> List<Text> {
  tab.visit(address)
  tab.set_frame_rate(4)
  tab.click("Start Quiet Tuesday")
  first = tab.texts(css(".countdown b"))
  wait(6s)
  first + tab.texts(css(".countdown b"))
}

test "the same crowd comes again only if the address has its number" {
  (address, is_same) = each(("/?crowd=7", true), ("/?crowd=-7", true), ("/", false))
  tab = open_blank_tab()
  tab.store(:local, "is_muted", "true")
  customers = first_customers(tab, address)
  expect (first_customers(tab, address) == customers) == is_same
  expect first_customers(tab, "/?crowd=8") != customers
}

test "working a shift again brings the same shift" {
  tab = first_strip_waiting()
  leave_shift(tab)
  tab.click("Start Saturday Fair")
  end_shift(tab)
  tab.click("Work it again")
  expect tab.is_visible("Album of Saturday Fair") and tab.count(css(".mount")) == 7
}
