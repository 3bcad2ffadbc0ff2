import test_tabs { becomes_true, css, wait }

import /site/src/playing { develop, first_strip_waiting, send }
import /site/src/reading { advice }

with test_tabs

test "the advice is in words, and its station is lit" {
  tab = first_strip_waiting()
  expect advice(tab) == "A strip is waiting. Lift it from the camera."
  expect tab.texts(css(".advised")) == ["Lift Pearl"]
  send(tab, "Camera", 1s)
  expect advice(tab) == "Now take it to the developer."
  expect tab.texts(css(".advised")) == ["Dip Pearl"]
}

test "a refusal is explained until it fades or a good order is given" {
  tab = first_strip_waiting()
  tab.click("Fixer")
  expect advice(tab) == "There's nothing to lift from the fixer."
  tab.click("Camera")
  expect tab.count(css(".refused")) == 0
  tab.click("Rinse")
  expect tab.texts(css(".refused p")) == ["That strip has to go to the developer next."]
  wait(3s)
  expect tab.count(css(".refused")) == 0
}

test "stopping the arm forgets its orders, and it keeps hold of its strip" {
  tab = first_strip_waiting()
  tab.click("Camera")
  send(tab, "Developer", 1s)
  send(tab, "Stop arm", 2s)
  expect tab.count(css(".clip [data-strip]")) == 1 and tab.is_disabled("Stop arm")
}

test "putting a strip back is advised only once a click would do it" {
  tab = first_strip_waiting()
  send(tab, "Camera", 1s)
  send(tab, "Developer", 2s)
  tab.click("Developer")
  expect becomes_true(2s, () => advice(tab).contains("You can put it back."))
  send(tab, "Developer", 2s)
  expect tab.count(css("[data-station=developer] [data-strip]")) == 1
}

test "no strip is promised after the last one" {
  set_time_limit(120s)
  tab = first_strip_waiting()
  wait(30s)
  for _ in 0..4 { develop(tab, soaks: [1s, 1s, 1s, 1s]) }
  expect advice(tab) == "That's the last strip of the shift."
}
