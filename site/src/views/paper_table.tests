import test_tabs { css, open_tab }

with test_tabs

test "the first screen and the pause give the table of papers" {
  tab = open_tab("/")
  if each(false, true) {
    for button in ["Start Quiet Tuesday", "Pause"] { tab.click(button) }
  }

  cells = tab.texts(css(".papers :is(td b, td + td)"))
  expect cells.chunks(9).map(row => row.join(" | ")) == [
    "Glossy | 6–10 s | 4–8 s | 8–15 s | 7–14 s | 5 in 1.5 s | 2% | 50¢ | 50 s",
    "Express | 4–8 s | 3–7 s | 5–12 s | 4–12 s | 3 in 0.9 s | 1% | 30¢ | 45 s",
    "Sepia | 8–14 s | 6–12 s | 10–19 s | 9–18 s | 6 in 1.8 s | 4% | 70¢ | 75 s",
  ]
  expect tab.texts(css(".papers th")).join(", ")
    == "Paper, Developer, Rinse, Fixer, Dryer, Drops to drain, Developer used up, Price, Full tip until"
  expect tab.has_text(
    css(".papers > p"),
    "too long. A perfect Express's tip stops shrinking at 10¢.",
  )
}

test "in a small window, a pause opens with every paper and its buttons in view" {
  (width, height) = each((360, 585), (667, 340))
  tab = open_tab("/")
  tab.resize(width, height)
  for button in ["Start Saturday Fair", "Pause"] { tab.click(button) }
  expect not tab.overflows_horizontally(css("html, dialog"))
  footer = tab.bounding_box(css("dialog footer"))
  expect tab.bounding_boxes(css(".papers b")).all(box => 0.0 <= box.y <= footer.y - box.height)
  expect footer.y + footer.height <= F64(height)
}
