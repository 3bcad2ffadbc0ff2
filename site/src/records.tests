import test_tabs { css, open_blank_tab, wait }

import ./playing { develop, end_shift, first_strip_waiting }

with test_tabs

test "a shift's best takings outlast a reload, and a worse shift in another tab" {
  set_time_limit(120s)
  worse = first_strip_waiting()
  develop(worse, soaks: [5s, 4s, 8s, 7s])
  worse.click("Pause")
  better = first_strip_waiting()
  develop(better)
  better.click("Pause")
  for tab in [better, worse] { tab.click("End the shift now") }
  expect worse.texts(css(".summary h2")) == ["You took $0.50 of a possible $4.00"]
  expect worse.texts(css(".best")) == ["Your best on this shift is $1.00."]
  worse.reload()
  expect worse.texts(css(".best")) == ["Best $1.00 ☆☆☆", "No takings yet", "No takings yet"]
}

test "saved takings earn their stars, and ones that can't be read are ignored" {
  (saved, best) = each(
    (`{"fair":420}`, "Best $4.20 ★★☆"),
    (`{"fair":-1}`, "No takings yet"),
    ("?", "No takings yet"),
  )
  tab = open_blank_tab()
  tab.store(:local, "records", `{"best_cents":` + saved + "}")
  tab.visit("/")
  expect tab.texts(css(".best")) == ["No takings yet", best, "No takings yet"]
}

test "better takings replace that shift's best, and no other's" {
  set_time_limit(120s)
  tab = first_strip_waiting()
  tab.store(:local, "records", `{"best_cents":{"tuesday":99,"fair":20}}`)
  develop(tab)
  end_shift(tab)
  tab.reload()
  expect tab.texts(css(".best")) == ["Best $1.00 ☆☆☆", "Best $0.20 ☆☆☆", "No takings yet"]
}

test "a finished shift counts, though its player leaves from a close-up before the summary" {
  set_time_limit(120s)
  tab = first_strip_waiting()
  develop(tab)
  for _ in 0..3 { develop(tab, soaks: [1s, 1s, 1s, 7s]) }
  expect tab.texts(css(".count")) == ["0 waiting", "4 done"]
  tab.click("Look at Pearl's strip")
  wait(1m)
  tab.reload()
  expect tab.texts(css(".best")) == ["Best $1.00 ☆☆☆", "No takings yet", "No takings yet"]
}

test "the shift goes on if its takings can't be saved" {
  set_time_limit(120s)
  tab = first_strip_waiting()
  tab.set_storage_full(true)
  for _ in 0..2 { develop(tab) }
  expect tab.texts(css(".takings b")) == ["$1.90"]
  expect tab.has_text(css("body"), "couldn't be saved")
}
