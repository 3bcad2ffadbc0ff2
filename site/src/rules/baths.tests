test "a weak bath needs longer, rounded up to a whole tick" {
  expect Soak { bath: :fixer }.needed(:glossy) == 80
  expect Soak { bath: :fixer, strength: 85 }.needed(:glossy) == 95
  expect Soak { bath: :fixer, strength: 50 }.needed(:glossy) == 160
}

test "a refill brings the safe span forward by as much as is left to do" {
  // At 50%, the fixer needs 160 ticks.
  (ticks, needed) = each((0, 80), (1, 81), (2, 81), (100, 130), (158, 159), (160, 160), (200, 160))
  expect Soak { bath: :fixer, ticks, strength: 50, refilled_at: ticks }.needed(:glossy) == needed
}

test "a refill can come just in time for a spent bath, or just too late" {
  (ticks, has_span) = each((66, true), (67, false))
  soak = Soak { bath: :rinse, ticks, strength: 40, refilled_at: ticks }
  expect soak.has_safe_span(:glossy) == has_span
}

test "a soak is early, ready, urgent and then overdue" {
  (ticks, progress) = each(
    (59, Progress.early),
    (60, Progress.ready),
    (80, Progress.ready),
    (81, Progress.urgent),
    (100, Progress.urgent),
    (101, Progress.overdue),
  )
  expect Soak { bath: :developer, ticks }.progress(:glossy) == progress
}

test "a spent bath is never ready, except that the dryer still dries Express" {
  soak = Soak { bath: each(Bath.all), ticks: each(0..200), strength: least_strength }
  for paper in Paper.all {
    expect (soak.progress(paper) is :ready | :urgent)
      == (paper == :express and soak.bath == :dryer and 100 <= soak.ticks <= 120)
  }
}

expect weakened(100, 15) == 85
expect weakened(45, 15) == 40
expect seconds(75) == "7.5"
