import ./strip { Station }

fn listen(edit shift: Shift, orders: [Station], ticks: Int) -> List<Cue> {
  for station in orders { shift.order(station) }
  var heard = List<Cue>()
  for _ in 0..ticks {
    before = shift
    shift.tick()
    heard.extend(cues(before, shift))
  }

  heard
}

test "each thing that happens to a strip is heard once" {
  var shift = Shift(:tuesday, 1)
  expect listen(edit shift, [], 50) == [:flash, :flash, :flash, :flash, :new_strip]
  expect listen(edit shift, [:camera, :developer], 120)
    == [:clip, :clip, :flash, :timer(:ready), :timer(:urgent), :timer(:overdue), :flash]
  expect listen(edit shift, [:developer], 30) == [:clip, :drip, :drip, :drip, :drip, :drip]
  for station in [Station.rinse, :rinse, :fixer, :fixer, :dryer, :dryer] {
    _ = listen(edit shift, [station], 12)
  }

  expect listen(edit shift, [:slot], 12) == [:clip, :delivered(:spoiled)]
}

test "a timer is heard at its own paper's times" {
  // Crowd 1's Fair begins with Express, and crowd 4's with Sepia.
  (crowd, times) = each((1, [40, 61, 81]), (4, [80, 121, 141]))
  var shift = Shift(:fair, crowd), heard_at = List<Int>()
  _ = listen(edit shift, [], 50)
  _ = listen(edit shift, [:camera, :developer], 16)
  for ticks in 1..=200 {
    if listen(edit shift, [], 1).any(cue => cue is :timer(_)) { heard_at.push(ticks) }
  }

  expect heard_at == times
}
