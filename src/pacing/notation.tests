import ./stretch { pause, ramp, steady }

test "each kind of stretch is read" {
  expect parse("ramp 0 to 100 for 10s, steady 0.25 for 1m30s, pause for 500ms").stretches
    == [ramp(0, 100, 10s), steady(0.25, 90s), pause(500ms)]
}

test "a curve may be laid out in lines" {
  expect parse("\n  steady  5 for 1s,\r\n\n\tpause for 2s\r\n").stretches
    == [steady(5, 1s), pause(2s)]
}

test "a mistake says which stretch it's in" {
  expect parse("pause for 1s,\n steady 5") fails Problem.bad_stretch(2, :unknown_form)
  expect parse("steady 1,000 for 1s") fails Problem.bad_stretch(1, :unknown_form)
  expect parse("pause for 1s pause for 1s") fails Problem.bad_stretch(1, :unknown_form)
}

test "a rate that's out of range is refused, and never rounded" {
  rate = each("-1", "fast", "NaN", "0.0000001", "1000000000.000001", "1e30")
  expect parse("steady {rate} for 1s") fails Problem.bad_stretch(1, :bad_rate)
  expect parse("ramp 1 to {rate} for 1s") fails Problem.bad_stretch(1, :bad_rate)
}

test "a length that's out of range is refused" {
  length = each("10", "0s", "-1s", "500ns", "101y", "99999999999999999999h")
  expect parse("pause for {length}") fails Problem.bad_stretch(1, :bad_length)
}

test "a time is rounded down to the microsecond, and a year is 365 days" {
  expect parse("pause for 1999ns, pause for 1y").stretches == [pause(1us), pause(365 * 24h)]
}

test "a curve can't be empty or too long" {
  expect parse(each("", " ,\n")) fails Problem.empty
  expect parse("pause for 100y, pause for 1us") fails Problem.too_long
}

test "a stretch reads back as it was written" (piece: Stretch) {
  expect parse(format(piece)).stretches == [piece]
}

test "any text is read or refused" (text: Text) {
  _ = parse(text) catch _ { return }
}
