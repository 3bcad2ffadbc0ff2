import test_tabs { css, wait }

import /site/src/playing { dip_in_developer, first_strip_waiting, lift, send }

with test_tabs

test "the arm is drawn taking a strip from the camera to the developer" {
  tab = first_strip_waiting()
  expect tab.count(css("[data-station=camera] [data-strip]")) == 1
  send(tab, "Camera", 1s)
  expect tab.count(css(".clip [data-strip]")) == 1 and tab.count(css("[data-strip]")) == 1
  expect tab.attribute(css(".arm"), "transform") == "translate(75 0)"
  send(tab, "Developer", 2s)
  expect tab.count(css("[data-station=developer] [data-strip]")) == 1
  expect tab.count(css("[data-strip]")) == 1
  expect tab.attribute(css(".arm"), "transform") == "translate(225 0)"
}

test "a picture comes up in the developer, and then turns muddy" {
  tab = first_strip_waiting()
  dip_in_developer(tab)
  wait(3s)
  expect tab.attribute(css("[data-strip] [data-fault=pale]"), "opacity") == "0.625"
  wait(3s)
  expect tab.count(css("[data-strip] [data-fault]")) == 0
  wait(9s)
  expect tab.attribute(css("[data-strip] [data-fault=muddy]"), "opacity") == "0.625"
}

test "five drops hang from a lifted strip, and fall one by one" {
  tab = first_strip_waiting()
  send(tab, "Camera", 1s)
  send(tab, "Developer", 2s)
  lift(tab, "Developer")
  for drops in reverse 0..=5 {
    expect tab.count(css(".drop")) == drops
    wait(300ms)
  }
}

test "each liquid is as murky as its own bath is weak" {
  tab = first_strip_waiting()
  for station in ["Camera", "Developer"] { send(tab, station, 2s) }
  tab.click("Developer")
  send(tab, "Rinse", 2s)

  // The rinse has lost 15 of the 60 points that it can lose.
  expect tab.attribute(css(".liquid-rinse ~ .murk"), "opacity") == "0.25"
  expect tab.attribute(css(".liquid-fixer ~ .murk"), "opacity") == "0"
}

test "each strip has its own paper's mark and drops, whatever else is in the booth" {
  set_time_limit(120s)

  // This Fair begins Sepia, Express.
  tab = first_strip_waiting(crowd: 6, rota: :fair)
  wait(22s)
  for station in ["Camera", "Developer"] { send(tab, station, 2s) }
  lift(tab, "Developer")
  expect tab.texts(css(".clip .tag text")) == ["S"] and tab.count(css(".drop")) == 6
  for station in ["Rinse", "Camera", "Developer"] { send(tab, station, 2s) }
  expect tab.texts(css("[data-bath=developer] text")) == ["E"]
  lift(tab, "Developer")
  expect tab.texts(css(".clip .tag text")) == ["E"] and tab.count(css(".drop")) == 3
  expect tab.texts(css("[data-bath=rinse] text")) == ["S"]
}
