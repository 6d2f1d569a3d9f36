import ./stretch { pause, ramp, steady }

test "each kind of stretch is read" {
  expect parse("ramp 0 to 100 for 10s, steady 0.25 for 1m30s, pause for 500ms").stretches
    == [ramp(0, 100, 10s), steady(0.25, 90s), pause(500ms)]
}

test "a curve may be laid out in lines" {
  expect parse("\n  steady  5 for 1s,\r\n\n\tpause for 2s\r\n").stretches
    == [steady(5, 1s), pause(2s)]
}

test "a mistake says which stretch it's in" {
  expect parse("pause for 1s,\n steady 5") fails Problem.bad_stretch(2, :unknown_form)
  expect parse("steady 1,000 for 1s") fails Problem.bad_stretch(1, :unknown_form)
  expect parse("pause for 1s pause for 1s") fails Problem.bad_stretch(1, :unknown_form)
}

test "a rate that's out of range is refused, and never rounded" {
  rate = each("-1", "fast", "NaN", "0.0000001", "1000000000.000001", "1e30")
  expect parse("steady {rate} for 1s") fails Problem.bad_stretch(1, :bad_rate)
  expect parse("ramp 1 to {rate} for 1s") fails Problem.bad_stretch(1, :bad_rate)
}

test "a rate may be per second, minute or hour, stretch by stretch" {
  expect parse("steady 90/m for 10m, ramp 600/h to 1200/h for 30m, steady 2.5/s for 1s").stretches
    == [steady(90, 10m, :minute), ramp(600, 1200, 30m, :hour), steady(2.5, 1s)]
}

test "any other ending is refused" {
  ending = each("/d", "/min", "/M", "/2m", "/m/m", " /m", "/ m", "/", "//m", "/ms")
  rate = "{each("5", "0")}{ending}"
  expect parse("steady {rate} for 1m") fails Problem.bad_stretch(1, :bad_unit)
  expect parse("ramp {rate} to 0 for 1m") fails Problem.bad_stretch(1, :bad_unit)
  expect parse("ramp 0 to {rate} for 1m") fails Problem.bad_stretch(1, :bad_unit)
}

test "the highest rate is a billion a second in every unit" {
  rate = each("1000000000/s", "60000000000/m", "3600000000000/h")
  expect parse("steady {rate} for 1us").arrivals() == 1000
}

test "a rate that's out of range in its unit is refused, and never rounded" {
  rate = each(
    "60000000001/m",
    "3600000000001/h",
    "0.0000001/m",
    "-1/h",
    "/m",
    "1000000000.000001/s",
    "60000000000.000001/m",
    "3600000000000.000001/h",
    "1e30/h",
  )

  expect parse("steady {rate} for 1s") fails Problem.bad_stretch(1, :bad_rate)
  expect parse("ramp {rate} to 0 for 1s") fails Problem.bad_stretch(1, :bad_rate)
  expect parse("ramp 0/h to {rate} for 1s") fails Problem.bad_stretch(1, :bad_rate)
}

test "a ramp's ends need the same unit, even if they're the same rate" {
  ends = each("100 to 600/m", "600/m to 100", "60/h to 1/m", "1/s to 3600/h", "0.000001 to 1/h")
  expect parse("pause for 1s, ramp {ends} for 1m") fails Problem.bad_stretch(2, :mixed_units)
}

test "a rate with no ending goes with /s" {
  expect parse("ramp {each("1", "1/s")} to {each("2", "2/s")} for 2s").stretches == [ramp(1, 2, 2s)]
}

test "a rate of 0 goes with any unit" {
  zero = each("0", "0/s", "0.0/m", "0/h")
  (ending, unit) =
    each(("", Unit.second), ("/s", Unit.second), ("/m", Unit.minute), ("/h", Unit.hour))
  expect parse("ramp {zero} to 7{ending} for 1s").stretches == [ramp(0, 7, 1s, unit)]
  expect parse("ramp 7{ending} to {zero} for 1s").stretches == [ramp(7, 0, 1s, unit)]
  expect parse("ramp {zero} to 0{ending} for 1s").stretches == [pause(1s)]
}

test "a length that's out of range is refused" {
  length = each("10", "0s", "-1s", "500ns", "101y", "99999999999999999999h")
  expect parse("pause for {length}") fails Problem.bad_stretch(1, :bad_length)
}

test "a time is rounded down to the microsecond, and a year is 365 days" {
  expect parse("pause for 1999ns, pause for 1y").stretches == [pause(1us), pause(365 * 24h)]
}

test "a curve can't be empty or too long" {
  expect parse(each("", " ,\n")) fails Problem.empty
  expect parse("pause for 100y, pause for 1us") fails Problem.too_long
}

test "a rate is written in its own unit, apart from /s and 0" {
  (text, written) = each(
    ("steady 60.50/m for 1s", "steady 60.5/m for 1s"),
    ("steady 3600/h for 1s", "steady 3600/h for 1s"),
    ("ramp 1/s to 2/s for 1s", "ramp 1 to 2 for 1s"),
    ("ramp 0/h to 120/m for 1s", "ramp 0 to 120/m for 1s"),
    ("ramp 0/m to 0/h for 1s", "pause for 1s"),
  )

  expect format(parse(text).stretches[0]) == written
}

test "a stretch reads back as it was written" (piece: Stretch) {
  // A pause is written with no unit.
  is_pause = piece.first == 0 and piece.last == 0
  expect parse(format(piece)).stretches == [if is_pause { pause(piece.length) } else { piece }]
}

test "the lowest and highest rates of each unit read back" {
  unit = each(Unit.all)
  highest = UnitRate(stretch.max_rate * unit.seconds)
  rates: List<UnitRate> = [0, 0.000001, highest - 0.000001, highest]
  piece = ramp(each(rates), each(rates), each(1us, stretch.max_length), unit)
  expect parse(format(piece)).stretches == [piece]
}

test "any text is read or refused" (text: Text) {
  _ = parse(text) catch _ { return }
}

test "a goal is read exactly, and its time may be zero" {
  expect parse_goal("99.9% within 500ms") == Goal { share: 99.9, time: 500ms }
  expect parse_goal(" 0.0001%  within 0s\n") == Goal { share: 0.0001, time: 0s }
  expect parse_goal("100% within 123.401ms") == Goal { share: 100, time: 123_401us }
}

test "a share that's out of range is refused, and never rounded" {
  share = each("0%", "-1%", "100.0001%", "99.99999%", "0.00001%", "99", "%", "99%%", "1e30%")
  expect parse_goal("{share} within 1s") fails :bad_share
}

test "a goal needs a time that has a unit and isn't negative" {
  expect parse_goal("99% within {each("5", "-1s", "-1ns", "soon")}") fails :bad_time
  text = each("", "99%", "99% within", "99% in 1s", "99% within 1s, 50% within 1ms")
  expect parse_goal(text) fails :unknown_form
}

test "a goal is written in a standard form" {
  expect format_goal(parse_goal("99.90% within 90s")) == "99.9% within 1m30s"
  expect format_goal(parse_goal("100% within 0")) == "100% within 0s"
}

test "a goal reads back as it was written" (wanted: Goal) {
  expect parse_goal(format_goal(wanted)) == wanted
}
