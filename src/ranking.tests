fn places(field: [Clocking]) -> List<Int> { field.map(bird => bird.place_in(field)) }

test "a bird that clocks later wins if it flew faster" {
  near = Clocking { meters: 80_000, ms: 4_000_000 }
  far = Clocking { meters: 100_000, ms: 4_900_000 }
  expect places([near, far]) == [2, 1]
  expect "{near.speed()} {far.speed()}" == "1200.000 1224.489"
}

test "equal speeds share a place, and the next is skipped" {
  field = [
    Clocking { meters: 90_000, ms: 4_500_001 },
    Clocking { meters: 80_000, ms: 4_000_000 },
    Clocking { meters: 100_000, ms: 5_000_000 },
  ]

  expect places(field) == [3, 1, 1]
}

test "speeds that show the same are still told apart" {
  a = Clocking { meters: 300_000, ms: 14_999_999 }
  b = Clocking { meters: 300_001, ms: 15_000_049 }
  expect a.speed() == b.speed()
  expect places([b, a]) == [2, 1]
}
