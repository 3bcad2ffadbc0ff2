import test_tabs { BrowserTab, css }

import ./playing { develop, first_strip_waiting }

with test_tabs

// Opens a strip's close-up, and returns all that it says and the file that it saves.
fn close_up(tab: BrowserTab, name: Str) -> (List<Text>, Text?) {
  for button in ["Look at {name}'s strip", "Save"] { tab.click(button) }
  found = (tab.texts(css("dialog")), tab.downloads().last()?.text())
  tab.click("Close")
  found
}

test "an album outlasts a reload, with its verdicts, pay, close-ups and files" {
  set_time_limit(120s)
  tab = first_strip_waiting()
  develop(tab, soaks: [7s, 5s, 9s, 8s])
  develop(tab, soaks: [12s, 5s, 9s, 8s])

  // Nell waited 66.9 seconds, which leaves a tip of 34 cents, and pays half.
  captions: List<Text> = ["Perfect $1.00", "Muddy $0.42"]
  expect tab.texts(css(".caption")) == captions
  in_play = close_up(tab, "Nell")

  tab.reload()
  expect tab.count("See the album") == 1
  tab.click("See the album")
  expect tab.is_visible("Album of Quiet Tuesday") and tab.texts(css(".caption")) == captions
  expect close_up(tab, "Nell") == in_play
  expect tab.downloads().map(file => file.name) == ["Nell.svg", "Nell.svg"]
  for button in ["Look at Pearl's strip", "Next strip"] { tab.click(button) }
  expect tab.texts(css(".figures"))[0] == "Developer 12.0 s at 98% 6.2–10.0 s"
}
