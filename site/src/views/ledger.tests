import test_tabs { BrowserTab, css }

import /site/src/playing {
  deliver, develop, dip, end_shift, fetch, first_strip_waiting, lift_after, send, soak,
}
import /site/src/reading { close_up }

with test_tabs

fn rows(tab: BrowserTab) -> List<Text> {
  tab.texts(css(".ledger :is(th, td)")).chunks(5).map(cells => cells.join(" | "))
}

test "the summary says where each paper's money went, and the album keeps the papers" {
  set_time_limit(5m)

  // This Fair begins Express, Sepia, Glossy, and they drop 22 seconds apart.
  tab = first_strip_waiting(crowd: 23, rota: :fair)
  develop(tab, soaks: [11s, 6s, 10s, 9s])

  fetch(tab)
  for (bath, time) in [("Developer", 8500ms), ("Rinse", 6s), ("Fixer", 10s)] {
    soak(tab, bath, time)
  }

  dip(tab, "Dryer")
  lift_after(tab, "Dryer", 10400ms)
  dip(tab, "Slot")

  // The third has the shortest soak that there can be in each bath, and no draining.
  send(tab, "Camera", 3200ms)
  for bath in ["Developer", "Rinse", "Fixer", "Dryer"] {
    dip(tab, bath)
    lift_after(tab, bath, 800ms)
  }

  deliver(tab)
  end_shift(tab)

  names = ["Rufus", "Imelda", "Kofi"]
  in_play = names.map(name => close_up(tab, name))
  for i, waited in ["51.9", "80.0", "70.0"] {
    expect in_play[i].words.contains("Waited {waited} s")
  }

  expect tab.texts(css(".summary h2")) == ["You took $1.52 of a possible $7.00"]
  expect rows(tab) == [
    "Paper | Taken | Lost to waiting | Lost to flaws | Not delivered",
    "Glossy | $0.00 | $0.20 | $0.80 | $2.00",
    "Express | $0.37 | $0.06 | $0.37 | $0.80",
    "Sepia | $1.15 | $0.05 | $0.00 | $1.20",
    "Total | $1.52 | $0.31 | $1.17 | $4.00",
  ]

  tab.reload()
  tab.click("See the album")
  expect tab.texts(css(".paper, .caption"))
    == ["Express", "Muddy $0.37", "Sepia", "Perfect $1.15", "Glossy", "Fogged $0.00"]
  expect names.map(name => close_up(tab, name)) == in_play
}

test "the summary lists only the papers of its shift, and fits a phone" {
  tab = first_strip_waiting()
  tab.resize(360, 585)
  end_shift(tab)
  expect rows(tab)[1..]
    == ["Glossy | $0.00 | $0.00 | $0.00 | $4.00", "Total | $0.00 | $0.00 | $0.00 | $4.00"]
  expect not tab.overflows_horizontally(css("html, .ledger, .ledger > *"))
}
