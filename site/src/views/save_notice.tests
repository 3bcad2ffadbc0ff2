import test_tabs { css, open_tab, wait }

import /site/src/measuring { expect_tidy, parts_out_of_view }
import /site/src/playing { develop, dip_in_developer, end_shift, first_strip_waiting, rush }
import /site/src/reading { tells_of_failed_save, timer }

with test_tabs

test "a failed save hides nothing in a small window, and the clock runs on" {
  set_time_limit(5m)
  tab = first_strip_waiting()
  tab.set_storage_full(true)
  rush(tab)
  wait(15s)
  dip_in_developer(tab)
  wait(1s)
  expect tab.count(css(".foot button")) == 4
  for (width, height, reading) in [(360, 585, "2.0 s Not yet"), (667, 340, "3.0 s Not yet")] {
    tab.resize(width, height)
    expect tells_of_failed_save(tab)
    expect_tidy(tab, width, height)
    wait(1s)
    expect timer(tab, "Developer") == reading
  }
}

type Saved = album | takings | sound

test "whatever fails to save, the shift and its summary say so, and nothing is hidden" {
  set_time_limit(5m)
  tab = first_strip_waiting()
  tab.set_storage_full(true)
  expect not tells_of_failed_save(tab)
  match each(Saved.all) {
    // A rushed strip earns nothing, so only its album is saved.
    :album => rush(tab)
    :takings => {
      develop(tab)
      tab.set_storage_full(false)
      rush(tab)
    }
    :sound => tab.click("Mute")
  }

  for (width, height) in [(1280, 720), (667, 340), (360, 585)] {
    tab.resize(width, height)
    expect tells_of_failed_save(tab)
    expect_tidy(tab, width, height)
  }

  end_shift(tab)
  expect tells_of_failed_save(tab) and parts_out_of_view(tab, ["[role=alert]"], 360, 585) == []
}

test "a window that's too small for the whole booth still shows that a save failed" {
  (width, height) = each((320, 480), (568, 260))
  tab = open_tab("/")
  tab.set_storage_full(true)
  for button in ["Start Quiet Tuesday", "Mute"] { tab.click(button) }
  end_shift(tab)
  tab.resize(width, height)
  tab.click("Work it again")
  expect tells_of_failed_save(tab)
  expect parts_out_of_view(tab, ["[role=alert], .time, .coach p"], width, height) == []
}

test "the notice of a failed save stays until the next delivery, which saves both strips" {
  set_time_limit(5m)
  tab = first_strip_waiting()
  tab.set_storage_full(true)
  develop(tab)
  expect tells_of_failed_save(tab)
  tab.set_storage_full(false)
  wait(1s)
  expect tells_of_failed_save(tab)
  develop(tab)
  expect not tells_of_failed_save(tab)

  tab.reload()
  expect tab.texts(css(".best"))[0] == "Best $1.89 ★☆☆"
  tab.click("See the album")
  expect tab.texts(css(".caption")) == ["Perfect $1.00", "Perfect $0.89"]
}
