expect safe_span(Soak { bath: :rinse, strength: 50 }, :glossy) == "8.0–8.0 s"
expect safe_span(Soak { bath: :rinse, strength: 49 }, :glossy) == "Too weak"

test "a rinse at 46% is too weak for any paper but Express" {
  expect Paper.all.map(paper => safe_span(Soak { bath: :rinse, strength: 46 }, paper))
    == ["Too weak", "6.6–7.0 s", "Too weak"]
}

test "a soak's figures give the time that it had at each strength" {
  soak = Soak { bath: :rinse, ticks: 60, strength: 85 }
  expect soak_figures(soak) == "6.0 s at 85%"
  expect soak_figures(Soak { ..soak, refilled_at: 0 }) == "6.0 s at 100%"
  expect soak_figures(Soak { ..soak, refilled_at: 45 }) == "6.0 s: 4.5 s at 85%, then 1.5 s at 100%"
  expect soak_figures(Soak { ..soak, refilled_at: 60 }) == "6.0 s at 85%, all before the refill"
}
