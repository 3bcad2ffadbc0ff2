// The look of a strip that spent these ticks in four baths at full strength.
fn look_after(ticks: [Int], paper: Paper = :glossy) -> Look {
  Look.of(Bath.all.map(bath => Soak { bath, ticks: ticks[Int(bath)] }), paper)
}

test "both ends of every safe span are perfect" {
  look = look_after(each([60, 40, 80, 70], [100, 80, 150, 140]))
  expect look.verdict() == "Perfect" and look.grade() == :perfect
}

test "one tick outside a span gives that bath's fault" {
  expect look_after([59, 40, 80, 70]).verdict() == "Pale"
  expect look_after([101, 40, 80, 70]).verdict() == "Muddy"
  expect look_after([60, 39, 80, 70]).verdict() == "Streaked"
  expect look_after([60, 81, 80, 70]).verdict() == "Warped"
  expect look_after([60, 40, 79, 70]).verdict() == "Fogged"
  expect look_after([60, 40, 151, 70]).verdict() == "Bleached"
  expect look_after([60, 40, 80, 69]).verdict() == "Smudged"
  expect look_after([60, 40, 80, 141]).verdict() == "Scorched"
}

test "a time that's perfect in a fresh bath falls short in a weak one" {
  expect flaws_of(Soak { bath: :rinse, ticks: 40 }, :glossy) == []
  expect flaws_of(Soak { bath: :rinse, ticks: 40, strength: 70 }, :glossy)
    == [Flaw { fault: :streaked, severity: 30 }]
}

test "a flaw counts each percent of work undone, or each tick too long" {
  bath = each(Bath.all)
  (paper, spans) = each(
    (Paper.glossy, [(60, 100), (40, 80), (80, 150), (70, 140)]),
    (Paper.express, [(40, 80), (30, 70), (50, 120), (40, 120)]),
    (Paper.sepia, [(80, 140), (60, 120), (100, 190), (90, 180)]),
  )
  (shortest, longest) = spans[Int(bath)]
  for strength in 40..=100 {
    for ticks in 0..=260 {
      percents_undone = List.filled_by(100, i => i + 1).count(n => ticks * strength < n * shortest)
      expected = [percents_undone, min(ticks - longest, 100)].filter(points => points > 0)
      expect flaws_of(Soak { bath, ticks, strength }, paper).map(flaw => flaw.severity) == expected
    }
  }
}

test "only the time after a refill counts at full strength" {
  (ticks, points) = each((20, 75), (30, 50), (49, 3), (50, 0))
  soak = Soak { bath: :rinse, ticks, strength: 50, refilled_at: 20 }
  expect Look.of([soak], :glossy).severity(:streaked) == points
}

test "a refilled soak has the flaws that its ticks add up to, one by one" {
  (paper, bath, strength) = (each(Paper.all), each(Bath.all), each(40, 55, 85, 99))
  for refilled_at in 0..=200 by 7 {
    var work = refilled_at * strength
    for ticks in refilled_at..=260 {
      soak = Soak { bath, ticks, strength, refilled_at }
      undone = List.filled_by(100, i => i + 1).count(n => work < n * soak.shortest(paper))
      expected = [undone, min(ticks - soak.longest(paper), 100)].filter(points => points > 0)
      expect flaws_of(soak, paper).map(flaw => flaw.severity) == expected
      expect (soak.progress(paper) is :ready | :urgent) == expected.is_empty()
      work += 100
    }
  }
}

test "a spent bath can leave both of its faults" {
  expect flaws_of(Soak { bath: :rinse, ticks: 85, strength: 40 }, :glossy)
    == [Flaw { fault: :streaked, severity: 15 }, Flaw { fault: :warped, severity: 5 }]
}

test "the worst flaw names the picture, and the earlier bath wins a tie" {
  expect look_after([110, 20, 80, 70]).verdict() == "Streaked"
  expect look_after([110, 90, 80, 70]).verdict() == "Muddy"
}

test "small flaws add up to a spoiled strip" {
  expect look_after([125, 104, 80, 70]).grade() == :passable
  expect look_after([125, 105, 80, 70]).grade() == :spoiled
}

test "a strip that's forgotten for a day is no worse than ruined" {
  expect look_after([864_000, 40, 80, 70]).severity(:muddy) == 100
}

test "times that suit Express are too short for the other papers" {
  ticks = [50, 50, 90, 80]
  expect look_after(ticks, paper: :express).flaws == []
  expect look_after(ticks, paper: :glossy).flaws == [Flaw { fault: :pale, severity: 17 }]
  expect look_after(ticks, paper: :sepia).flaws.map(flaw => (flaw.fault, flaw.severity))
    == [(:pale, 38), (:streaked, 17), (:fogged, 10), (:smudged, 12)]
}

test "times that suit Sepia are too long for the other papers" {
  ticks = [110, 60, 100, 90]
  expect look_after(ticks, paper: :sepia).flaws == []
  expect look_after(ticks, paper: :glossy).flaws == [Flaw { fault: :muddy, severity: 10 }]
  expect look_after(ticks, paper: :express).flaws == [Flaw { fault: :muddy, severity: 30 }]
}
