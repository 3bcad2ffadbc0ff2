import test_tabs { BrowserTab, becomes_true, css, wait }

import /site/src/playing { develop, first_strip_waiting, send }

with test_tabs

test "the advice is in words, and its station is lit" {
  tab = first_strip_waiting()
  expect tab.texts(css(".coach p")) == ["A strip is waiting. Lift it from the camera."]
  expect tab.texts(css(".advised")) == ["Lift Pearl"]
  send(tab, "Camera", 1s)
  expect tab.texts(css(".coach p")) == ["Now take it to the developer."]
  expect tab.texts(css(".advised")) == ["Dip Pearl"]
}

test "a refusal is explained until it fades or a good order is given" {
  tab = first_strip_waiting()
  tab.click("Fixer")
  expect tab.texts(css(".coach p")) == ["There's nothing to lift from the fixer."]
  tab.click("Camera")
  expect tab.count(css(".refused")) == 0
  tab.click("Rinse")
  expect tab.texts(css(".refused p")) == ["That strip has to go to the developer next."]
  wait(3s)
  expect tab.count(css(".refused")) == 0
}

test "stopping the arm forgets its orders, and it keeps hold of its strip" {
  tab = first_strip_waiting()
  tab.click("Camera")
  send(tab, "Developer", 1s)
  send(tab, "Stop arm", 2s)
  expect tab.count(css(".clip [data-strip]")) == 1 and tab.is_disabled("Stop arm")
}

test "no order is offered while the arm has all that it can remember" {
  tab = first_strip_waiting()
  wait(30s)
  send(tab, "Camera", 1s)
  send(tab, "Developer", 8s)
  send(tab, "Developer", 3s)
  for station in ["Rinse", "Camera", "Developer", "Rinse"] { tab.click(station) }
  expect tab.count(css(".order")) == 4
  expect tab.texts(css(".possible")) == []
  wait(1s)
  expect tab.texts(css(".possible")) == ["Dip wet, −15%"]
}

test "putting a strip back is advised only once a click would do it" {
  tab = first_strip_waiting()
  send(tab, "Camera", 1s)
  send(tab, "Developer", 2s)
  tab.click("Developer")
  expect becomes_true(2s, () => tab.has_text(css(".coach p"), "You can put it back."))
  send(tab, "Developer", 2s)
  expect tab.count(css("[data-station=developer] [data-strip]")) == 1
}

test "no strip is promised after the last one" {
  set_time_limit(120s)
  tab = first_strip_waiting()
  wait(30s)
  for _ in 0..4 { develop(tab, soaks: [1s, 1s, 1s, 1s]) }
  expect tab.texts(css(".coach p")) == ["That's the last strip of the shift."]
}

// The last strip of the shift has had 1.4 seconds in a rinse at 40%.
fn strip_in_spent_rinse() -> BrowserTab {
  tab = first_strip_waiting()
  wait(90s)

  // Each strip goes into the rinse dripping wet, and the fourth is left there.
  for number in 1..=4 {
    send(tab, "Camera", 3s)
    send(tab, "Developer", 2s)
    tab.click("Developer")
    send(tab, "Rinse", 3s)
    if number == 4 { break }
    for station in ["Rinse", "Fixer", "Fixer", "Dryer", "Dryer", "Slot"] { send(tab, station, 2s) }
  }

  tab
}

test "no green is promised in a bath that's too weak to have any" {
  set_time_limit(120s)
  tab = strip_in_spent_rinse()
  expect tab.texts(css("#station-rinse .strength")) == ["40%"]
  expect tab.texts(css(".coach p"))
    == ["The rinse is too weak for a perfect strip. Lift it as its needle nears the red."]
}

test "the advice and the gauge say at once whether a refill has come in time" {
  set_time_limit(5m)
  (delay, timer, green, advice) = each<(Duration, Text, Text?, Text)>(
    (
      5200ms,
      "6.6 s Not yet",
      "width: 0%;",
      "Let it soak. Lift a strip when its needle is in the green.",
    ),
    (
      5300ms,
      "6.7 s Not yet",
      none,
      "It's too late for a perfect strip. Lift it as the rinse's needle nears the red.",
    ),
    (
      0s,
      "1.4 s Not yet",
      "width: 31%;",
      "Let it soak. Lift a strip when its needle is in the green.",
    ),
  )
  tab = strip_in_spent_rinse()
  wait(delay)
  tab.click("Refill the rinse")
  expect tab.texts(css("#station-rinse .time, .coach p")) == [timer, advice]
  safe = css("#station-rinse .safe")
  expect (if tab.count(safe) > 0 { tab.attribute(safe, "style") } else { none }) == green
}
