import test_tabs { becomes_true, css, wait }

import /site/src/playing {
  develop, dip, dip_in_developer, fetch, first_strip_waiting, lift_after, send, soak, start_shift,
}
import /site/src/reading { advice, timer }
import /site/src/rules/advice as coaching
import /site/src/rules/shift { Shift }
import /site/src/rules/strip { Station }

with test_tabs

test "until the first strip drops, the advice is to wait for it, and the slot says what it's for" {
  tab = start_shift(:tuesday, 1)
  expect advice(tab) == "Four flashes, and then a strip drops from the camera."
  tab.click("Slot")
  expect advice(tab) == "The slot is for finished strips. Bring one from the dryer."
}

test "the advice is in words, and its station is lit" {
  tab = first_strip_waiting()
  expect advice(tab) == "A strip is waiting. Lift it from the camera."
  expect tab.texts(css(".advised")) == ["Lift Pearl"]
  send(tab, "Camera", 1s)
  expect advice(tab) == "Now take it to the developer."
  expect tab.texts(css(".advised")) == ["Dip Pearl"]
}

test "a refusal is explained until it fades or a good order is given" {
  tab = first_strip_waiting()
  tab.click("Fixer")
  expect advice(tab) == "There's nothing to lift from the fixer."
  tab.click("Camera")
  expect tab.count(css(".refused")) == 0
  tab.click("Rinse")
  expect tab.texts(css(".refused p")) == ["That strip has to go to the developer next."]
  wait(3s)
  expect tab.count(css(".refused")) == 0
}

test "stopping the arm forgets its orders, and it keeps hold of its strip" {
  tab = first_strip_waiting()
  tab.click("Camera")
  send(tab, "Developer", 1s)
  send(tab, "Stop arm", 2s)
  expect tab.count(css(".clip [data-strip]")) == 1 and tab.is_disabled("Stop arm")
}

test "with four orders waiting, the advice is to let the arm catch up, and a fifth is refused" {
  set_time_limit(120s)
  tab = first_strip_waiting()
  wait(30s)
  fetch(tab)
  soak(tab, "Developer", 7s)
  for key in ["3", "1", "2", "3"] { tab.press(key) }
  expect advice(tab) == "Let the arm catch up." and tab.count(css(".advised")) == 0
  tab.press("4")
  expect advice(tab) == "The arm can only remember 4 orders." and tab.count(css(".order")) == 4
}

test "a strip whose next bath is taken is to be put back, and then the one ahead is to be lifted" {
  set_time_limit(120s)
  tab = first_strip_waiting()
  wait(30s)
  fetch(tab)
  soak(tab, "Developer", 7s)
  dip(tab, "Rinse")
  dip_in_developer(tab)
  lift_after(tab, "Developer", 7s)
  expect timer(tab, "Developer") == "7.0 s Ready"
  expect advice(tab) == "The next bath is taken. Put this strip back, and move the one ahead."
  expect tab.texts(css("#station-developer .advised")) == ["Put back"]
  send(tab, "Developer", 1s)
  expect advice(tab) == "The strip in the rinse is done. Lift it out."
  expect tab.texts(css("#station-rinse .advised")) == ["Lift Pearl"]
}

test "putting a strip back is advised only once a click would do it" {
  tab = first_strip_waiting()
  send(tab, "Camera", 1s)
  send(tab, "Developer", 2s)
  tab.click("Developer")
  expect becomes_true(2s, () => advice(tab).contains("You can put it back."))
  send(tab, "Developer", 2s)
  expect tab.count(css("[data-station=developer] [data-strip]")) == 1
}

test "no strip is promised after the last one" {
  set_time_limit(120s)
  tab = first_strip_waiting()
  wait(30s)
  for _ in 0..4 { develop(tab, soaks: [1s, 1s, 1s, 1s]) }
  expect advice(tab) == "That's the last strip of the shift."
}

test "obeying the advice makes a quiet shift perfect if each click takes 0.6 s, but not if it takes 0.7" {
  set_time_limit(10m)
  (delay, verdicts, takings) = each<(Int, List<Text>, Text)>(
    (6, ["Perfect", "Perfect", "Perfect", "Perfect"], "$4.00"),
    (7, ["Perfect", "Perfect", "Muddy", "Perfect"], "$3.48"),
    (8, ["Perfect", "Perfect", "Muddy", "Muddy"], "$2.96"),
  )
  tab = start_shift(:tuesday, 1)
  wait(150ms)
  for (ticks, station) in advised_stations(delay) {
    wait(100ms * ticks)
    expect tab.attribute(css("button:has(.advised)"), "aria-label") == station.title
    wait(100ms * delay)
    tab.click(station.title)
  }

  wait(2s)
  expect tab.texts(css(".caption b")) == verdicts and tab.texts(css(".takings b")) == [takings]
}

// Each station that's advised to a player who takes `delay` ticks to click it, after the ticks for
// which none was. This asks the rules, since asking the page at every tick takes minutes.
fn advised_stations(delay: Int) -> List<(Int, Station)> {
  var shift = Shift(:tuesday, 1), found = List<(Int, Station)>(), idle_ticks = 0
  while not shift.is_over() {
    if coaching.advise(shift).station() is some(station) {
      found.push((idle_ticks, station))
      idle_ticks = 0
      for _ in 0..delay { shift.tick() }
      shift.order(station)
    } else {
      idle_ticks += 1
      shift.tick()
    }
  }

  found
}
