import test_tabs { BrowserTab, css, wait }

import /site/src/playing { develop, first_strip_waiting }

with test_tabs

test "strips come out as they were soaked, and their customers say so" {
  set_time_limit(120s)
  tab = first_strip_waiting()
  expect tab.count(css(".mount")) == 4
  develop(tab)
  expect tab.texts(css(".reaction small")) == ["Perfect. Pearl paid $1.00."]
  develop(tab, soaks: [3s, 5s, 9s, 8s])
  expect tab.texts(css(".reaction q")) == ["Am I a ghost?"]
  develop(tab, soaks: [12s, 5s, 9s, 8s])

  // The third customer waited 77.9 seconds, which leaves a tip of 23 cents, and pays half.
  expect tab.texts(css(".caption")) == ["Perfect $1.00", "Pale $0.00", "Muddy $0.36"]
  expect tab.count(css(".mount")) == 1 and tab.count(css(".album [data-fault]")) == 2

  // By the second strip the developer was at 98%, so 3 seconds left 51% of its work undone.
  expect tab.attribute(css(".album li:nth-child(2) [data-fault=pale]"), "opacity") == "0.6325"
  expect tab.attribute(css(".album li:nth-child(3) [data-fault=muddy]"), "opacity") == "0.4"
}

test "wherever a strip is drawn, it has the faces that were seen out front, from the top down" {
  set_time_limit(120s)
  tab = first_strip_waiting()
  wait(25s)
  seen = [1, 2, 3, 4].map(n => expression_in(tab, ".taken li:nth-child({n})"))
  expect Set.of(seen).size == 4
  develop(tab)
  develop(tab)
  expect faces_in(tab, ".album li:nth-child(1)") != seen
  expect faces_in(tab, ".album li:nth-child(2)") == seen
  expect faces_in(tab, "[data-strip='2']") == seen
  tab.click("Look at Nell's strip")
  expect faces_in(tab, "#loupe") == seen
}

fn faces_in(tab: BrowserTab, print: Str) -> List<Text?> {
  [6, 112, 218, 324].map(y => expression_in(tab, "{print} [transform='translate(6 {y})']"))
}

fn expression_in(tab: BrowserTab, selector: Str) -> Text? {
  tab.attribute(css("{selector} [data-expression]"), "data-expression")
}
