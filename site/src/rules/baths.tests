test "a weak bath needs longer, rounded up to a whole tick" {
  expect Soak { bath: :fixer }.needed() == 80
  expect Soak { bath: :fixer, strength: 85 }.needed() == 95
  expect Soak { bath: :fixer, strength: 50 }.needed() == 160
}

test "a soak is early, ready, urgent and then overdue" {
  (ticks, progress) = each(
    (59, Progress.early),
    (60, Progress.ready),
    (80, Progress.ready),
    (81, Progress.urgent),
    (100, Progress.urgent),
    (101, Progress.overdue),
  )
  expect Soak { bath: :developer, ticks }.progress() == progress
}

test "a spent bath is never ready" {
  soak = Soak { bath: each(Bath.all), ticks: each(0..200), strength: least_strength }
  expect soak.progress() is :early | :overdue
}

expect weakened(100, 15) == 85
expect weakened(45, 15) == 40
expect seconds(75) == "7.5"
