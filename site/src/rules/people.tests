test "a crowd has different names, and each of them pulls four different faces" (seed: Int) {
  sittings = crowd(seed, 12)
  expect Set.of(sittings.map(sitting => sitting.person.name)).size == 12
  for sitting in sittings {
    expect Set.of(sitting.faces.map(face => face.expression)).size == 4
  }
}

test "the seed decides the crowd" {
  expect crowd(1, 5) == crowd(1, 5)
  expect crowd(1, 5) != crowd(2, 5)
}

expect crowd(1, 30).size == 30
