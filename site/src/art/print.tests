import test_tabs { BrowserTab, css, wait }

import /site/src/playing { develop, dip, fetch, first_strip_waiting, send, soak }

test "each print on the page is drawn with its own flaws, filter and gradients" with test_tabs {
  set_time_limit(120s)
  tab = first_strip_waiting()

  // Both strips are warped, fogged and scorched, but not equally. The second stays in the dryer.
  develop(tab, soaks: [1s, 9s, 1s, 15s])
  fetch(tab)
  for (bath, time) in [("Developer", 1s), ("Rinse", 10s), ("Fixer", 2s)] { soak(tab, bath, time) }
  dip(tab, "Dryer")
  wait(15200ms)
  expect_own_look(tab, "[data-strip='1']", swell: "9.75", fog: "0.91")
  expect_own_look(tab, "[data-strip='2']", swell: "12", fog: "0.8125")

  for station in ["Dryer", "Slot"] { send(tab, station, 2s) }
  expect_own_look(tab, ".album li:nth-child(1)", swell: "9.75", fog: "0.91")
  expect_own_look(tab, ".album li:nth-child(2)", swell: "12", fog: "0.8125")
}

fn expect_own_look(tab: BrowserTab, print: Str, swell: Str, fog: Str) {
  expect tab.attribute(css("{print} [xChannelSelector]"), "scale") == swell
  expect tab.attribute(css("{print} [data-fault=fogged]"), "opacity") == fog
  for (part, name) in [
    ("[filter]", "filter"),
    ("[data-fault=fogged] rect", "fill"),
    ("[data-fault=scorched] rect", "fill"),
  ] {
    link = tab.attribute(css("{print} {part}"), name) else ""
    id = link.strip_prefix("url(")?.strip_suffix(")") else panic("{part} links to nothing")
    expect tab.count(css("[{name}='{link}']")) == 1
    expect tab.count(css("{print}:has({id})")) == 1 and tab.count(css(":has(> {id})")) == 1
  }
}
