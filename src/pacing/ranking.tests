test "a rank is rounded up, and is exact for the most arrivals that a curve can have" {
  expect rank_of(50, 4) == 2 and rank_of(50.0001, 4) == 3
  expect rank_of(0.0001, 1) == 1 and rank_of(100, 7) == 7
  expect rank_of(99.9999, 3_153_600_000_000_000_000) == 3_153_596_846_400_000_000
  expect rank_of(0.0001, 3_153_599_999_999_000_001) == 3_153_600_000_000
}

test "a wait is rounded up to three significant digits" {
  for wait in [0us, 1us, 999us, 1ms, 1.01ms, 200ms, 2.75s] { expect round_up(wait) == wait }
  expect round_up(1001us) == 1.01ms and round_up(123_401us) == 124ms
  expect round_up(999_001us) == 1s and round_up(1_000_001us) == 1.01s
  expect round_up(1h + 1us) == 3610s
}

test "the longest waits are rounded no further than the largest Duration" {
  largest = Int.max_value() * 1us
  expect round_up(1_149_000_000_000_000_001 * 1us) == 1_150_000_000_000_000_000 * 1us
  expect round_up(each(largest - 1us, largest)) == largest
}
