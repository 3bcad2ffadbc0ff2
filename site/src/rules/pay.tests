import ./people { Sitting, crowd }

test "the tip shrinks by a cent a second after 50 seconds, and the price doesn't" {
  expect [0, 509, 510, 800, 1000, 9000].map(waited => pay(:glossy, :perfect, waited))
    == [100, 100, 99, 70, 50, 50]
}

test "a passable strip earns half, and a spoiled one nothing" {
  expect [pay(:glossy, :passable, 0), pay(:glossy, :passable, 800), pay(:glossy, :spoiled, 0)]
    == [50, 35, 0]
}

test "stars come at 40%, 60% and 80% of the best takings" {
  expect [0, 159, 160, 239, 240, 319, 320].map(cents => stars(cents, 4)) == [0, 0, 1, 1, 2, 2, 3]
}

expect [0, 105, 1000].map(dollars) == ["$0.00", "$1.05", "$10.00"]

test "each paper has its own price, and its own wait before the tip shrinks" {
  expect [0, 459, 460, 519].map(waited => pay(:express, :perfect, waited)) == [80, 80, 79, 74]
  expect [0, 759, 760, 800, 1250, 9000].map(waited => pay(:sepia, :perfect, waited))
    == [120, 120, 119, 115, 70, 70]
}

test "however late it is, a perfect Express pays as much as a prompt one that's flawed" {
  expect [849, 850, 860, 9000].map(waited => pay(:express, :perfect, waited)) == [41, 40, 40, 40]
  expect [0, 850, 950, 9000].map(waited => pay(:express, :passable, waited)) == [40, 20, 15, 15]
}

// A strip that had these ticks in four fresh baths, and was delivered after this wait.
fn delivered(paper: Paper, ticks: [Int], waited: Int) -> Strip {
  var strip = Strip(1, Sitting { ..crowd(1, 1)[0], paper })
  for time in ticks {
    strip.move_on([100; 4])
    for _ in 0..time { strip.tick(is_on_arm: false) }
  }

  while strip.age < waited { strip.tick(is_on_arm: true) }
  strip.move_on([100; 4])
  strip
}

test "the same soaks and wait pay differently on Glossy, Express and Sepia" {
  expect Paper.all.map(paper => pay_for(delivered(paper, [50, 50, 90, 80], 429))) == [50, 80, 0]
  expect Paper.all.map(paper => pay_for(delivered(paper, [110, 60, 100, 90], 519))) == [49, 37, 120]
}
