import test_tabs { css, wait }

import /site/src/playing { develop, first_strip_waiting }

with test_tabs

test "a close-up accounts for each bath, turns to the next strip and saves that one" {
  set_time_limit(120s)
  tab = first_strip_waiting()
  develop(tab, soaks: [6s, 4s, 8s, 7s])
  develop(tab, soaks: [6s, 9s, 8s, 7s])
  tab.click("Look at Pearl's strip")
  expect tab.texts(css("dialog h2")) == ["Pearl: Perfect"] and tab.is_disabled("Previous strip")
  tab.click("Next strip")
  expect tab.texts(css("dialog h2")) == ["Nell: Warped"] and tab.is_disabled("Next strip")
  expect tab.texts(css(".receipt")) == ["Waited 57.9 s, and paid $0.46 for a passable strip."]
  expect tab.texts(css(".figures")) == [
    "Developer 6.0 s at 98% Safe 6.2–10.0 s",
    "Rinse 9.0 s at 100% Safe 4.0–8.0 s",
    "Fixer 8.0 s at 100% Safe 8.0–15.0 s",
    "Dryer 7.0 s at 100% Safe 7.0–14.0 s",
  ]
  expect tab.texts(css(".cause")) == [
    "Too little developer, so the picture barely came up.",
    "Too long in the rinse, so the picture swelled and slid.",
  ]

  // A second too long in the rinse is drawn at 32.5% of the full swell of 30.
  expect tab.attribute(css("#loupe [xChannelSelector]"), "scale") == "9.75"
  expect tab.attribute(css("#loupe [filter]"), "filter") == "url(#emulsion-11)"
  expect tab.count(css("#loupe .print:has(#emulsion-11)")) == 1

  tab.click("Save")
  expect tab.downloads().map(file => file.name) == ["Nell.svg"]
  svg = tab.downloads()[0].text()
  expect svg.contains(`xmlns="http://www.w3.org/2000/svg"`) and svg.contains(`data-fault="warped"`)
}

test "the shift waits while a strip is being looked at" {
  set_time_limit(120s)
  tab = first_strip_waiting()

  // The timers stay in sight in a window this tall, so only the close-up can stop the clock.
  tab.resize(1280, 1600)
  develop(tab, soaks: [1s, 1s, 1s, 1s])
  tab.click("Look at Pearl's strip")
  wait(1m)
  tab.press("escape")
  expect tab.texts(css(".countdown")) == ["Nell's Glossy strip drops in 9 s"]
  wait(2s)
  expect tab.texts(css(".countdown")) == ["Nell's Glossy strip drops in 7 s"]
}

test "the same soaks are judged and paid by each strip's own paper, which is named" {
  set_time_limit(120s)

  // The Fairs of crowds 1, 2 and 4 begin with Express, Glossy and Sepia.
  (short, long) = ([5s, 5s, 9s, 8s], [11s, 6s, 10s, 9s])
  (crowd, soaks, paper, verdict, receipt) = each(
    (1, short, "Express", "Perfect", "42.9 s, and paid $0.80 for a perfect"),
    (2, short, "Glossy", "Pale", "42.9 s, and paid $0.50 for a passable"),
    (4, short, "Sepia", "Pale", "42.9 s, and paid $0.00 for a spoiled"),
    (4, long, "Sepia", "Perfect", "51.9 s, and paid $1.20 for a perfect"),
    (2, long, "Glossy", "Muddy", "51.9 s, and paid $0.49 for a passable"),
    (1, long, "Express", "Muddy", "51.9 s, and paid $0.37 for a passable"),
  )
  tab = first_strip_waiting(crowd: crowd, rota: :fair)
  develop(tab, soaks: soaks)
  expect tab.texts(css(".album .paper, .caption b")) == [paper, verdict]
  tab.click(css(".album button"))
  expect tab.texts(css(".receipt, dialog h3")) == ["Waited {receipt} strip.", "{paper} paper"]
}

test "a Sepia's close-up has its own safe spans, and its file has its own tones and edge" {
  set_time_limit(120s)
  tab = first_strip_waiting(crowd: 4, rota: :fair)
  develop(tab, soaks: [7s, 6s, 10s, 9s])
  for button in ["Look at Tariq's strip", "Save"] { tab.click(button) }
  expect tab.texts(css(".figures small"))
    == ["Safe 8.0–14.0 s", "Safe 6.0–12.0 s", "Safe 10.0–19.0 s", "Safe 9.0–18.0 s"]
  expect tab.attribute(css("dialog li:first-child .safe"), "style") == "width: 35%;"
  expect tab.texts(css(".cause")) == ["Too little developer, so the picture barely came up."]

  svg = tab.downloads()[0].text()
  for id in ["tones-7", "edge-7"] {
    expect svg.contains("url(#{id})") and svg.contains("id=\"{id}\"")
    expect tab.count(css(":has(> #{id})")) == 1
  }
}
