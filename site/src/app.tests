import test_tabs { becomes_true, css, open_tab, wait }

import ./playing { develop, first_strip_waiting, send }
import ./reading { advice, timer }

with test_tabs

test "the first screen shows four outcomes and three shifts, and the clock waits for a start" {
  tab = open_tab("/")
  expect tab.texts(css("figcaption")) == ["Pale", "Muddy", "Streaked", "Perfect"]
  expect tab.texts(css(".ticket b + small")) == [
    "4 customers, one every 30 seconds",
    "7 customers, one every 22 seconds",
    "10 customers, one every 16 seconds",
  ]
  wait(1m)
  tab.click("Start New Year's Eve")
  expect tab.texts(css(".count")) == ["0 waiting", "0 done"] and tab.count(css(".mount")) == 10
}

test "README.md's first strip comes out perfect, for a player who takes a second over each key" {
  set_time_limit(120s)
  tab = first_strip_waiting()
  wait(1s)
  for key in ["1", "2"] { tab.press(key) }
  wait(1600ms)
  for (bath, seconds, lift_key, label, next_key) in [
    ("Developer", 6, "2", "Dip Pearl", "3"),
    ("Rinse", 4, "3", "Dip Pearl", "4"),
    ("Fixer", 8, "4", "Hang Pearl", "5"),
    ("Dryer", 7, "5", "Deliver Pearl", "6"),
  ] {
    wait(1s * seconds)
    expect timer(tab, bath) == "{seconds}.0 s Ready"
    wait(1s)
    tab.press(lift_key)
    expect becomes_true(3s, () => tab.texts(css(".advised")) == [label])
    wait(1s)
    tab.press(next_key)
    wait(800ms)
  }

  expect tab.texts(css(".reaction q, .caption")) == ["That's going in my wallet!", "Perfect $1.00"]
}

test "a whole shift ends in a summary, and the next one starts afresh" {
  set_time_limit(5m)
  tab = first_strip_waiting()
  for rinse in [4s, 3s, 4s, 1s] { develop(tab, soaks: [7s, rinse, 8s, 7s]) }
  wait(2s)

  // The first three waited 41.9, 53.9 and 66.9 seconds, so they paid 100, 97 / 2 and 84 cents.
  expect tab.texts(css(".caption"))
    == ["Perfect $1.00", "Streaked $0.48", "Perfect $0.84", "Streaked $0.00"]
  expect tab.texts(css(".summary h2")) == ["You took $2.32 of a possible $4.00"]
  expect tab.texts(css(".takings b")) == ["$2.32"]
  expect tab.texts(css(".tally")) == ["2 perfect · 1 passable · 1 spoiled"]
  expect tab.texts(css(".rating")) == ["★☆☆"]

  tab.click("Work it again")
  expect tab.texts(css(".takings b")) == ["$0.00"] and tab.count(css(".mount")) == 4
  expect tab.texts(css("#station-developer .strength")) == ["100% strength"]
}

test "two strips soak side by side, and the second can't join the first" {
  set_time_limit(120s)
  tab = first_strip_waiting()
  wait(30s)
  for station in ["Camera", "Developer", "Developer", "Rinse", "Camera", "Developer"] {
    send(tab, station, 3s)
  }

  expect tab.texts(css(".time"))[..2] == ["2.2 s Not yet", "8.2 s Too long!"]
  expect tab.attribute(css("[data-station=developer] [data-strip]"), "data-strip") == "2"
  expect tab.attribute(css("[data-station=rinse] [data-strip]"), "data-strip") == "1"
  for station in ["Developer", "Rinse"] { send(tab, station, 2s) }
  expect advice(tab) == "The rinse holds one strip, and it's taken."
  expect tab.attribute(css(".clip [data-strip]"), "data-strip") == "2"
}

test "random clicks don't break the page" {
  set_time_limit(5m)
  first_strip_waiting().run_random_steps(60)
}
