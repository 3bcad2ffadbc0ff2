expect safe_span(Soak { bath: :rinse, strength: 50 }, :glossy) == "8.0–8.0 s"
expect safe_span(Soak { bath: :rinse, strength: 49 }, :glossy) == "Too weak"

test "a rinse at 46% is too weak for any paper but Express" {
  expect Paper.all.map(paper => safe_span(Soak { bath: :rinse, strength: 46 }, paper))
    == ["Too weak", "6.6–7.0 s", "Too weak"]
}
