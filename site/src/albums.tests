import random
import test_tabs { BrowserTab, css, open_blank_tab, open_tab, wait }

import ./playing { develop, end_shift, first_strip_waiting, leave_shift }
import ./reading { close_up }
import ./rules/shift { Rota }

with test_tabs

test "an album outlasts a reload, with its verdicts, pay, close-ups and files" {
  set_time_limit(8m)
  tab = first_strip_waiting()
  develop(tab, soaks: [7s, 5s, 9s, 8s])
  develop(tab, soaks: [12s, 5s, 9s, 8s])

  // Nell waited 66.9 seconds, which leaves a tip of 34 cents, and pays half.
  captions: List<Text> = ["Perfect $1.00", "Muddy $0.42"]
  expect tab.texts(css(".caption")) == captions
  in_play = close_up(tab, "Nell")

  tab.reload()
  expect tab.count("See the album") == 1
  tab.click("See the album")
  expect tab.is_visible("Album of Quiet Tuesday") and tab.texts(css(".caption")) == captions
  expect close_up(tab, "Nell") == in_play
  expect tab.downloads().map(file => file.name) == ["Nell.svg", "Nell.svg"]
  for button in ["Look at Pearl's strip", "Next strip"] { tab.click(button) }
  expect tab.texts(css(".figures"))[0] == "Developer 12.0 s at 98% Safe 6.2–10.0 s"
}

// Each strip's customer, faces in their order, paper, verdict and pay.
fn album_on_show(tab: BrowserTab) -> List<Text> {
  papers = tab.texts(css(".album .paper"))
  captions = tab.texts(css(".caption"))
  List.filled_by(
    captions.size,
    i => tab.name_of(css(".album li:nth-child({i + 1}) .print")) + ", {papers[i]}, {captions[i]}",
  )
}

fn offer(rota: Rota) -> Text {
  css("[aria-label=\"{rota.title}\"] button", text: "See the album")
}

// Opens a shift's album from the first screen and comes back, or returns none if it offers none.
fn kept_album(tab: BrowserTab, rota: Rota) -> List<Text>? {
  if tab.count(offer(rota)) == 0 { return none }
  tab.click(offer(rota))
  expect tab.is_visible("Album of {rota.title}")
  strips = album_on_show(tab)
  tab.click("Back to the shifts")
  strips
}

test "however shifts are left, each kind keeps the last album that had a strip in it" {
  set_time_limit(10m)
  tab = first_strip_waiting()
  tab.visit("/")
  tab.set_frame_rate(4)
  var rng = random.new(each(1, 2)), latest = Map<Rota, List<Text>>()
  for _ in 0..8 {
    rota = Rota.all[rng.below(Rota.all.size)]
    tab.click("Start {rota.title}")
    for _ in 0..rng.below(3) {
      wait(10s)
      develop(tab, soaks: List.filled_by(4, _ => 3s + 1s * rng.below(8)))
      latest[rota] = album_on_show(tab)
    }

    match rng.below(3) {
      0 => tab.reload()
      1 => leave_shift(tab)
      else => {
        end_shift(tab)
        tab.click("Work it again")
        tab.reload()
      }
    }

    for kind in Rota.all { expect kept_album(tab, kind) == latest.get(kind) }
  }
}

// Starts a shift from the first screen, delivers one strip and comes back.
fn deliver_one(tab: BrowserTab, rota: Rota, soaks: [Duration]) {
  tab.click("Start {rota.title}")
  wait(5150ms)
  develop(tab, soaks: soaks)
  leave_shift(tab)
}

test "only a delivery in the same kind of shift replaces an album, even if it's spoiled" {
  set_time_limit(8m)
  tab = first_strip_waiting()
  develop(tab)
  develop(tab, soaks: [12s, 5s, 9s, 8s])
  both = album_on_show(tab)
  tab.reload()
  tab.click("Start Quiet Tuesday")
  leave_shift(tab)
  expect both.size == 2 and kept_album(tab, :tuesday) == both

  // This Fair begins with Express.
  deliver_one(tab, :fair, [7s, 5s, 9s, 8s])
  expect kept_album(tab, :tuesday) == both and kept_album(tab, :fair)?.size == 1

  deliver_one(tab, :tuesday, [1s, 1s, 1s, 1s])
  expect tab.texts(css(".best")) == ["Best $1.42 ☆☆☆", "Best $0.80 ☆☆☆", "No takings yet"]
  tab.click(offer(:tuesday))
  expect tab.texts(css(".caption")) == ["Fogged $0.00"] and tab.count(css(".album li")) == 1
}

test "of two tabs on the same kind of shift, the last to deliver has its whole album kept" {
  set_time_limit(8m)
  first = first_strip_waiting(crowd: 1)
  second = first_strip_waiting(crowd: 2)
  onlooker = open_tab("/")
  for tab in [first, second, first] {
    develop(tab, soaks: [1s, 1s, 1s, 1s])
    expect kept_album(onlooker, :tuesday) == album_on_show(tab)
  }

  leave_shift(second)
  second.reload()
  expect album_on_show(first).size == 2 and kept_album(second, :tuesday) == album_on_show(first)
}

// One perfect strip, written out so that albums that people have kept go on being read.
fn saved_album(rota: Rota) -> Text {
  `{"rota":"`
    + rota.name
    + `","strips":[{"number":1,"station":"slot","age":600,`
    + `"sitting":{"person":{"name":"Otis"},"faces":[{"expression":"wink"},{"expression":"gasp"},`
    + `{"expression":"kiss"},{"expression":"grin"}]},"soaks":[{"bath":"developer","ticks":70},`
    + `{"bath":"rinse","ticks":50},{"bath":"fixer","ticks":90},{"bath":"dryer","ticks":80}]}]}`
}

test "an album from before there were papers opens as Glossy, whatever its customer asks for now" {
  // This is in the form that the page wrote then. Pearl now asks for Express at crowd 1's Fair.
  album = `{"rota":"fair","strips":[{"number":1,"sitting":{"person":{"name":"Pearl","hair":"curls",`
    + `"extra":"cat_eyes","hat":"bare","outfit":"stripes","skin":2,"hair_color":5,"cloth":4,`
    + `"jaw":5},"faces":[{"expression":"grin","tilt":4},{"expression":"puffed","tilt":-7},`
    + `{"expression":"cross_eyed","tilt":-6},{"expression":"scowl","tilt":8}]},"station":"slot",`
    + `"soaks":[{"bath":"developer","ticks":120,"strength":100},`
    + `{"bath":"rinse","ticks":50,"strength":100},{"bath":"fixer","ticks":90,"strength":100},`
    + `{"bath":"dryer","ticks":80,"strength":100}],"age":669}]}`
  tab = open_blank_tab()
  tab.store(:local, "album/fair", album)
  tab.visit("/?crowd=1")
  tab.click(offer(:fair))
  expect tab.texts(css(".paper, .caption")) == ["Glossy", "Muddy $0.42"]
  svg = close_up(tab, "Pearl").file
  expect svg.contains(`data-fault="muddy"`) and not svg.contains("tones-")
}

test "a bleached strip that was kept earlier has lost some of its picture, on any paper" {
  // This is in the form that the page wrote when only an unused bath could be refilled.
  album = `{"rota":"fair","strips":[{"number":1,"sitting":{"person":{"name":"Pearl","hair":"curls",`
    + `"extra":"cat_eyes","hat":"bare","outfit":"stripes","skin":2,"hair_color":5,"cloth":4,`
    + `"jaw":5},"faces":[{"expression":"grin","tilt":4},{"expression":"puffed","tilt":-7},`
    + `{"expression":"cross_eyed","tilt":-6},{"expression":"scowl","tilt":8}],"paper":"express"},`
    + `"station":"slot","soaks":[{"bath":"developer","ticks":50,"strength":100},`
    + `{"bath":"rinse","ticks":50,"strength":100},{"bath":"fixer","ticks":150,"strength":100},`
    + `{"bath":"dryer","ticks":80,"strength":100}],"age":400}]}`
  (text, paper, caption) = each(
    (album, "Express", "Bleached $0.40"),
    (album.replace("express", "glossy").replace(":150", ":180"), "Glossy", "Bleached $0.50"),
    (album.replace("express", "sepia").replace(":150", ":230"), "Sepia", "Bleached $0.00"),
  )
  tab = open_blank_tab()
  tab.store(:local, "album/fair", text)
  tab.visit("/")
  tab.click(offer(:fair))
  expect tab.texts(css(".paper, .caption")) == [paper, caption]
  tab.click("Look at Pearl's strip")
  expect tab.texts(css("dialog li:nth-child(3) .cause"))
    == ["Too long in the fixer, which ate into the picture."]
  expect tab.count(css("#loupe [data-fault=bleached]")) == 1
}

fn tab_with_albums() -> BrowserTab {
  tab = open_blank_tab()
  tab.store(:local, "is_muted", "true")
  tab.store(:local, "records", `{"best_cents":{"tuesday":30,"fair":420}}`)
  for rota in [Rota.tuesday, :fair] { tab.store(:local, "album/{rota.name}", saved_album(rota)) }
  tab.visit("/?crowd=1")
  tab
}

test "an album that can't be read counts as none, and takes nothing else with it" {
  tab = tab_with_albums()
  good = saved_album(:tuesday)
  nonsense: List<Text> = ["?", "", "null", `{}`, "[1]", good[..100], saved_album(:fair)]
  tab.store(:local, "album/tuesday", each(nonsense))
  tab.reload()
  expect kept_album(tab, :tuesday) is none and kept_album(tab, :fair)?.size == 1
  expect tab.texts(css(".best")) == ["Best $0.30 ☆☆☆", "Best $4.20 ★★☆", "No takings yet"]
}

test "looking at an album starts no shift and changes no record, though it paid more" {
  tab = tab_with_albums()
  before = tab.stored_keys(:local).map(key => tab.stored(:local, key))
  tab.click(offer(:tuesday))
  wait(1m)
  expect album_on_show(tab)
    == ["Perfect strip of Otis: a wink, a gasp, a kiss, a grin, Glossy, Perfect $0.90"]
  expect tab.count(css(".booth")) == 0
  tab.click("Back to the shifts")
  expect tab.stored_keys(:local).map(key => tab.stored(:local, key)) == before
}

test "an album stays on show, with its close-up, if another tab takes it away" {
  tab = tab_with_albums()
  tab.click(offer(:tuesday))
  tab.click("Look at Otis's strip")
  tab.store(:local, "album/tuesday", none)
  expect tab.texts(css("dialog h2")) == ["Otis: Perfect"]
  for button in ["Close", "Back to the shifts"] { tab.click(button) }
  expect kept_album(tab, :tuesday) is none
}

test "the game plays if the browser won't store its album, and the old one is still there" {
  set_time_limit(8m)
  tab = tab_with_albums()
  tab.set_frame_rate(10)
  tab.set_storage_full(true)
  before = kept_album(tab, :tuesday)
  tab.click("Start Quiet Tuesday")
  wait(5150ms)
  for _ in 0..2 { develop(tab) }
  expect tab.texts(css(".caption")) == ["Perfect $1.00", "Perfect $0.90"]
  tab.reload()
  expect before is not none and kept_album(tab, :tuesday) == before
}
