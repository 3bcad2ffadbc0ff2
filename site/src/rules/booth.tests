import ./people { crowd }

// A booth with three strips at the camera, after the clip has worked at each of these stations.
fn booth_after(stations: [Station]) -> Booth {
  var booth = Booth()
  for sitting in crowd(1, 3) { booth.expose(sitting) }
  for station in stations { booth.work(station) }
  booth
}

test "the oldest strip is lifted from the camera first, even after it's put back" {
  booth = booth_after([:camera, :camera, :camera])
  expect booth.carried()?.number == 1
  expect booth.resting_at(:camera).map(strip => strip.number) == [2, 3]
}

test "a strip can't skip a bath, go back to one or share one" {
  expect booth_after([:camera, :rinse]) fails Refusal.out_of_order(:developer)
  expect booth_after([:camera, :developer, :developer, :camera]) fails Refusal.out_of_order(:rinse)
  expect booth_after([:camera, :developer, :camera, :developer]) fails Refusal.occupied(:developer)
}

test "nothing can be lifted from an empty bath, or back out of the slot" {
  expect booth_after([:fixer]) fails Refusal.empty(:fixer)
  booth = booth_after([
    :camera, :developer, :developer, :rinse, :rinse, :fixer, :fixer, :dryer, :dryer, :slot,
  ])
  expect booth.resting_at(:slot).size == 1
  expect booth.move_at(:slot) fails Refusal.empty(:slot)
  expect booth.strengths == [98, 85, 85, 85]
}

test "each drop that's left takes 3% from the next bath" {
  (pause, strength) = each((0, 85), (2, 85), (3, 88), (14, 97), (15, 100), (40, 100))
  var booth = booth_after([:camera, :developer, :developer])
  for _ in 0..pause { booth.drain() }
  booth.work(:rinse)
  expect booth.strength(:rinse) == strength
  expect booth.strips[0].current_soak()?.strength == strength
}

test "a strip doesn't soak on the arm, and carries on when it's put back, at no cost to the bath" {
  var booth = booth_after([:camera, :developer])
  for ticks in [7, 20, 4] {
    for _ in 0..ticks { booth.tick() }
    booth.work(:developer)
  }

  expect booth.strips[0].soaks == [Soak { bath: :developer, ticks: 11, strength: 100 }]
  expect booth.strips.map(strip => strip.age) == [31, 31, 31]
}

test "only a weakened bath can be refilled, whether or not a strip is using it" {
  var booth = booth_after([:camera, :developer, :developer, :rinse, :rinse])
  expect Bath.all.filter(bath => booth.can_refill(bath)) == [:developer, :rinse]
  booth.refill(:developer)
  expect booth.strengths == [100, 85, 100, 100]
}

test "a strip that's on the arm at a refill has the good of it only once it's put back" {
  var booth = booth_after([:camera, :developer, :developer, :rinse])
  for _ in 0..20 { booth.tick() }
  booth.work(:rinse)
  booth.refill(:rinse)
  for _ in 0..10 { booth.tick() }

  // 20 ticks at 85% do the work of 17, out of the 40 that Glossy needs.
  expect booth.strips[0].look().severity(:streaked) == 58
  booth.work(:rinse)
  for _ in 0..22 { booth.tick() }
  expect booth.strips[0].progress() == :early
  booth.tick()
  expect booth.strips[0].progress() == :ready and booth.strips[0].look().severity(:streaked) == 0
}
