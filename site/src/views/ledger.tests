import test_tabs { BrowserTab, css }

import /site/src/playing { develop, first_strip_waiting, send }

with test_tabs

fn rows(tab: BrowserTab) -> List<Text> {
  tab.texts(css(".ledger :is(th, td)")).chunks(5).map(cells => cells.join(" | "))
}

// All that each strip's close-up says, and the file that it saves.
fn close_ups(tab: BrowserTab) -> List<Text> {
  var found = List<Text>()
  for number in 1..=tab.count(css(".album button")) {
    tab.click(css(".album li:nth-child({number}) button"))
    tab.click("Save")
    found += tab.texts(css("dialog")) + [tab.downloads().last()?.text() else panic("it was saved")]
    tab.click("Close")
  }

  found
}

test "the summary says where each paper's money went, and the album keeps the papers" {
  set_time_limit(5m)

  // This Fair begins Express, Sepia, Glossy, and they drop 22 seconds apart.
  tab = first_strip_waiting(crowd: 23, rota: :fair)
  develop(tab, soaks: [11s, 6s, 10s, 9s])

  send(tab, "Camera", 3s)
  for (bath, time) in [("Developer", 8500ms), ("Rinse", 6s), ("Fixer", 10s)] {
    send(tab, bath, time + 400ms)
    send(tab, bath, 2600ms)
  }

  for (station, time) in [("Dryer", 10800ms), ("Dryer", 800ms), ("Slot", 800ms)] {
    send(tab, station, time)
  }

  send(tab, "Camera", 2800ms)
  for bath in ["Developer", "Rinse", "Fixer", "Dryer"] {
    send(tab, bath, 1600ms)
    send(tab, bath, 400ms)
  }

  send(tab, "Slot", 2s)
  for button in ["Pause", "End the shift now"] { tab.click(button) }

  in_play = close_ups(tab)
  for i, waited in ["51.9", "80.0", "70.0"] { expect in_play[2 * i].contains("Waited {waited} s") }
  expect tab.texts(css(".summary h2")) == ["You took $1.52 of a possible $7.00"]
  expect rows(tab) == [
    "Paper | Taken | Lost to waiting | Lost to flaws | Not delivered",
    "Glossy | $0.00 | $0.20 | $0.80 | $2.00",
    "Express | $0.37 | $0.06 | $0.37 | $0.80",
    "Sepia | $1.15 | $0.05 | $0.00 | $1.20",
    "Total | $1.52 | $0.31 | $1.17 | $4.00",
  ]

  tab.reload()
  tab.click("See the album")
  expect tab.texts(css(".paper, .caption"))
    == ["Express", "Muddy $0.37", "Sepia", "Perfect $1.15", "Glossy", "Fogged $0.00"]
  expect close_ups(tab) == in_play
}

test "the summary lists only the papers of its shift, and fits a phone" {
  tab = first_strip_waiting()
  tab.resize(360, 585)
  for button in ["Pause", "End the shift now"] { tab.click(button) }
  expect rows(tab)[1..]
    == ["Glossy | $0.00 | $0.00 | $0.00 | $4.00", "Total | $0.00 | $0.00 | $0.00 | $4.00"]
  expect not tab.overflows_horizontally(css("html, .ledger, .ledger > *"))
}
