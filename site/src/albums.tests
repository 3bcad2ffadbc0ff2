import random
import test_tabs { BrowserTab, css, in_row, wait }

import ./playing { develop, first_strip_waiting }
import ./rules/shift { Rota }

with test_tabs

// Opens a strip's close-up, and returns all that it says and the file that it saves.
fn close_up(tab: BrowserTab, name: Str) -> (List<Text>, Text?) {
  for button in ["Look at {name}'s strip", "Save"] { tab.click(button) }
  found = (tab.texts(css("dialog")), tab.downloads().last()?.text())
  tab.click("Close")
  found
}

test "an album outlasts a reload, with its verdicts, pay, close-ups and files" {
  set_time_limit(120s)
  tab = first_strip_waiting()
  develop(tab, soaks: [7s, 5s, 9s, 8s])
  develop(tab, soaks: [12s, 5s, 9s, 8s])

  // Nell waited 66.9 seconds, which leaves a tip of 34 cents, and pays half.
  captions: List<Text> = ["Perfect $1.00", "Muddy $0.42"]
  expect tab.texts(css(".caption")) == captions
  in_play = close_up(tab, "Nell")

  tab.reload()
  expect tab.count("See the album") == 1
  tab.click("See the album")
  expect tab.is_visible("Album of Quiet Tuesday") and tab.texts(css(".caption")) == captions
  expect close_up(tab, "Nell") == in_play
  expect tab.downloads().map(file => file.name) == ["Nell.svg", "Nell.svg"]
  for button in ["Look at Pearl's strip", "Next strip"] { tab.click(button) }
  expect tab.texts(css(".figures"))[0] == "Developer 12.0 s at 98% 6.2–10.0 s"
}

// Each strip's customer, faces in their order, verdict and pay.
fn album_on_show(tab: BrowserTab) -> List<Text> {
  captions = tab.texts(css(".caption"))
  List.filled_by(
    captions.size,
    i => tab.name_of(css(".album li:nth-child({i + 1}) .print")) + ", " + captions[i],
  )
}

// Opens a shift's album from the first screen and comes back, or returns none if it offers none.
fn kept_album(tab: BrowserTab, rota: Rota) -> List<Text>? {
  offer = in_row(rota.title, "See the album")
  if tab.count(offer) == 0 { return none }
  tab.click(offer)
  strips = album_on_show(tab)
  tab.click("Back to the shifts")
  strips
}

test "however shifts are left, each kind keeps the last album that had a strip in it" {
  set_time_limit(5m)
  tab = first_strip_waiting()
  tab.visit("/")
  tab.set_frame_rate(4)
  var rng = random.new(each(1, 2)), latest = Map<Rota, List<Text>>()
  for _ in 0..8 {
    rota = Rota.all[rng.below(Rota.all.size)]
    tab.click("Start {rota.title}")
    for _ in 0..rng.below(3) {
      wait(10s)
      develop(tab, soaks: List.filled_by(4, _ => 3s + 1s * rng.below(8)))
      latest[rota] = album_on_show(tab)
    }

    match rng.below(3) {
      0 => tab.reload()
      1 => for button in ["Pause", "End the shift now", "Choose a shift"] { tab.click(button) }
      else => {
        for button in ["Pause", "End the shift now", "Work it again"] { tab.click(button) }
        tab.reload()
      }
    }

    for kind in Rota.all { expect kept_album(tab, kind) == latest.get(kind) }
  }
}
