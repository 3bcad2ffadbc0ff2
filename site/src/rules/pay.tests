test "the tip shrinks by a cent a second after 50 seconds, and the price doesn't" {
  expect [0, 509, 510, 800, 1000, 9000].map(waited => pay(:perfect, waited))
    == [100, 100, 99, 70, 50, 50]
}

test "a passable strip earns half, and a spoiled one nothing" {
  expect [pay(:passable, 0), pay(:passable, 800), pay(:spoiled, 0)] == [50, 35, 0]
}

test "stars come at 40%, 60% and 80% of the best takings" {
  expect [0, 159, 160, 239, 240, 319, 320].map(cents => stars(cents, 4)) == [0, 0, 1, 1, 2, 2, 3]
}

expect [0, 105, 1000].map(dollars) == ["$0.00", "$1.05", "$10.00"]
