fn requests(count: Int) -> i128 { i128(count) * area_per_request }

test "a steady stretch's area is a rectangle" {
  expect steady(100, 10s).area_until(2_500_000) == requests(250)
  expect steady(0.000001, 1_000_000s).area_until(1_000_000_000_000) == requests(1)
}

test "a ramp's area is a trapezoid" {
  expect ramp(0, 100, 10s).area_until(5_000_000) == requests(125)
  expect ramp(100, 0, 10s).area_until(5_000_000) == requests(375)
  expect ramp(20, 40, 10s).area_until(10_000_000) == requests(300)
}

test "an area goes by the stretch's unit" {
  expect steady(90, 10m, :minute).area_until(120_000_000) == requests(180)
  expect ramp(600, 1200, 30m, :hour).area_until(1_800_000_000) == requests(450)
}

test "a rate is per second unless a unit is given" {
  expect Stretch { first: 1, last: 2, length: 1s } == ramp(1, 2, 1s, :second)
  expect ramp(1, 2, 1s) == ramp(1, 2, 1s, :second) and steady(1, 1s) == steady(1, 1s, :second)
}

test "a rate of 0 is a pause in any unit" { expect steady(0, 1s, each(Unit.all)) == pause(1s) }

test "a pause has no area" { expect pause(1m).area_until(60_000_000) == 0 }

test "a ramp's area is rounded down, whether or not its product fits in an i128" {
  expect ramp(0, 0.000001, 7us, :hour).area_until(4) == 16 / 7

  // A microsecond before the end of the longest fall, all that's left is a sliver of 1141.55….
  fall = ramp(3_600_000_000_000, 0, max_length, :hour)
  expect fall.area_until(max_length.micros() - 1) == fall.area_until(max_length.micros()) - 1142
}

test "the longest ramp to the highest rate doesn't overflow" {
  unit = each(Unit.all)
  expect ramp(0, UnitRate(max_rate * unit.seconds), max_length, unit)
      .area_until(max_length.micros())
    == requests(max_length.seconds() * max_rate / 2)
}

test "each type of rate ends at a billion a second" {
  expect Rate.of(1_000_000_000) is not none and Rate.of(1_000_000_000.000001) is none
  expect UnitRate.of(3_600_000_000_000) is not none
  expect UnitRate.of(3_600_000_000_000.000001) is none
}
