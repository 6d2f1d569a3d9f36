fn requests(count: Int) -> i128 { i128(count) * area_per_request }

test "a steady stretch's area is a rectangle" {
  expect steady(100, 10s).area_until(2_500_000) == requests(250)
  expect steady(0.000001, 1_000_000s).area_until(1_000_000_000_000) == requests(1)
}

test "a ramp's area is a trapezoid" {
  expect ramp(0, 100, 10s).area_until(5_000_000) == requests(125)
  expect ramp(100, 0, 10s).area_until(5_000_000) == requests(375)
  expect ramp(20, 40, 10s).area_until(10_000_000) == requests(300)
}

test "a pause has no area" { expect pause(1m).area_until(60_000_000) == 0 }

test "the longest ramp to the highest rate doesn't overflow" {
  expect ramp(0, 1_000_000_000, max_length).area_until(max_length.micros())
    == requests(max_length.seconds() * max_rate / 2)
}
