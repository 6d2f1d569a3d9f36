import ./stretch { pause, ramp, steady }

test "each kind of stretch is read" {
  expect parse("ramp 0 to 100 for 10s, steady 0.25 for 1m30s, pause for 500ms").stretches
    == [ramp(0, 100, 10s), steady(0.25, 90s), pause(500ms)]
}

test "a curve may be laid out in lines" {
  expect parse("\n  steady  5 for 1s,\r\n\n\tpause for 2s\r\n").stretches
    == [steady(5, 1s), pause(2s)]
}

test "a mistake says which stretch it's in" {
  expect parse("pause for 1s,\n steady 5") fails Problem.bad_stretch(2, :unknown_form)
  expect parse("steady 1,000 for 1s") fails Problem.bad_stretch(1, :unknown_form)
  expect parse("pause for 1s pause for 1s") fails Problem.bad_stretch(1, :unknown_form)
}

test "a rate that's out of range is refused, and never rounded" {
  rate = each("-1", "fast", "NaN", "0.0000001", "1000000000.000001", "1e30")
  expect parse("steady {rate} for 1s") fails Problem.bad_stretch(1, :bad_rate)
  expect parse("ramp 1 to {rate} for 1s") fails Problem.bad_stretch(1, :bad_rate)
}

test "a length that's out of range is refused" {
  length = each("10", "0s", "-1s", "500ns", "101y", "99999999999999999999h")
  expect parse("pause for {length}") fails Problem.bad_stretch(1, :bad_length)
}

test "a time is rounded down to the microsecond, and a year is 365 days" {
  expect parse("pause for 1999ns, pause for 1y").stretches == [pause(1us), pause(365 * 24h)]
}

test "a curve can't be empty or too long" {
  expect parse(each("", " ,\n")) fails Problem.empty
  expect parse("pause for 100y, pause for 1us") fails Problem.too_long
}

test "a stretch reads back as it was written" (piece: Stretch) {
  expect parse(format(piece)).stretches == [piece]
}

test "any text is read or refused" (text: Text) {
  _ = parse(text) catch _ { return }
}

test "a goal is read exactly, and its time may be zero" {
  expect parse_goal("99.9% within 500ms") == Goal { share: 99.9, time: 500ms }
  expect parse_goal(" 0.0001%  within 0s\n") == Goal { share: 0.0001, time: 0s }
  expect parse_goal("100% within 123.401ms") == Goal { share: 100, time: 123_401us }
}

test "a share that's out of range is refused, and never rounded" {
  share = each("0%", "-1%", "100.0001%", "99.99999%", "0.00001%", "99", "%", "99%%", "1e30%")
  expect parse_goal("{share} within 1s") fails :bad_share
}

test "a goal needs a time that has a unit and isn't negative" {
  expect parse_goal("99% within {each("5", "-1s", "-1ns", "soon")}") fails :bad_time
  text = each("", "99%", "99% within", "99% in 1s", "99% within 1s, 50% within 1ms")
  expect parse_goal(text) fails :unknown_form
}

test "a goal is written in a standard form" {
  expect format_goal(parse_goal("99.90% within 90s")) == "99.9% within 1m30s"
  expect format_goal(parse_goal("100% within 0")) == "100% within 0s"
}

test "a goal reads back as it was written" (wanted: Goal) {
  expect parse_goal(format_goal(wanted)) == wanted
}
