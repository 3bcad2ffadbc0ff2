import test_tabs { becomes_true, css, wait }

import /site/src/playing { develop, first_strip_waiting, glossy_in_spent_rinse, send }
import /site/src/reading { advice, timer }

with test_tabs

test "the advice is in words, and its station is lit" {
  tab = first_strip_waiting()
  expect advice(tab) == "A strip is waiting. Lift it from the camera."
  expect tab.texts(css(".advised")) == ["Lift Pearl"]
  send(tab, "Camera", 1s)
  expect advice(tab) == "Now take it to the developer."
  expect tab.texts(css(".advised")) == ["Dip Pearl"]
}

test "a refusal is explained until it fades or a good order is given" {
  tab = first_strip_waiting()
  tab.click("Fixer")
  expect advice(tab) == "There's nothing to lift from the fixer."
  tab.click("Camera")
  expect tab.count(css(".refused")) == 0
  tab.click("Rinse")
  expect tab.texts(css(".refused p")) == ["That strip has to go to the developer next."]
  wait(3s)
  expect tab.count(css(".refused")) == 0
}

test "stopping the arm forgets its orders, and it keeps hold of its strip" {
  tab = first_strip_waiting()
  tab.click("Camera")
  send(tab, "Developer", 1s)
  send(tab, "Stop arm", 2s)
  expect tab.count(css(".clip [data-strip]")) == 1 and tab.is_disabled("Stop arm")
}

test "no order is offered while the arm has all that it can remember" {
  tab = first_strip_waiting()
  wait(30s)
  send(tab, "Camera", 1s)
  send(tab, "Developer", 8s)
  send(tab, "Developer", 3s)
  for station in ["Rinse", "Camera", "Developer", "Rinse"] { tab.click(station) }
  expect tab.count(css(".order")) == 4
  expect tab.texts(css(".possible")) == []
  wait(1s)
  expect tab.texts(css(".possible")) == ["Dip wet, −15%"]
}

test "putting a strip back is advised only once a click would do it" {
  tab = first_strip_waiting()
  send(tab, "Camera", 1s)
  send(tab, "Developer", 2s)
  tab.click("Developer")
  expect becomes_true(2s, () => advice(tab).contains("You can put it back."))
  send(tab, "Developer", 2s)
  expect tab.count(css("[data-station=developer] [data-strip]")) == 1
}

test "no strip is promised after the last one" {
  set_time_limit(120s)
  tab = first_strip_waiting()
  wait(30s)
  for _ in 0..4 { develop(tab, soaks: [1s, 1s, 1s, 1s]) }
  expect advice(tab) == "That's the last strip of the shift."
}

test "no green is promised in a bath that's too weak to have any" {
  set_time_limit(120s)
  tab = glossy_in_spent_rinse()
  wait(1400ms)
  expect tab.texts(css("#station-rinse .strength")) == ["40%"]
  expect advice(tab)
    == "The rinse is too weak for a perfect strip. Lift it as its needle nears the red."
}

test "the advice and the gauge say at once whether a refill has come in time" {
  set_time_limit(5m)
  (time, reading, green, line) = each<(Duration, Text, Text?, Text)>(
    (
      6600ms,
      "6.6 s Not yet",
      "width: 0%;",
      "Let it soak. Lift a strip when its needle is in the green.",
    ),
    (
      6700ms,
      "6.7 s Not yet",
      none,
      "It's too late for a perfect strip. Lift it as the rinse's needle nears the red.",
    ),
    (
      1400ms,
      "1.4 s Not yet",
      "width: 31%;",
      "Let it soak. Lift a strip when its needle is in the green.",
    ),
  )
  tab = glossy_in_spent_rinse()
  wait(time)
  tab.click("Refill the rinse")
  expect timer(tab, "Rinse") == reading and advice(tab) == line
  safe = css("#station-rinse .safe")
  expect (if tab.count(safe) > 0 { tab.attribute(safe, "style") } else { none }) == green
}
