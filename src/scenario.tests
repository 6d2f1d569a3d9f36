test "a span is one time or a range" {
  expect Span.read("20ms..1.5s") == Span { low: 20ms, high: 1.5s }
  expect Span.read("0s") == Span { low: 0s, high: 0s }
  expect Span.read(each("", "5", "1s..", "..1s", "2s..1s", "-1s", "1s..101y", "1s..2s..3s")) is none
}

test "a span reads back as it was written" (span: Span) { expect Span.read(span.text()) == span }

test "extra dots between two times never give another range" (low: u8, high: u8) {
  dots = each(2..6)
  (low_name, low_unit) = each(("us", 1us), ("ms", 1ms), ("s", 1s), ("m", 1m))
  (high_name, high_unit) = each(("us", 1us), ("ms", 1ms), ("s", 1s), ("m", 1m))
  from = Int(low) * low_unit
  to = Int(high) * high_unit
  expected: Span? = if dots == 2 and from <= to { Span { low: from, high: to } } else { none }
  expect Span.read("{low}{low_name}{".".repeat(dots)}{high}{high_name}") == expected
}

test "a response time is in its range" (response: Span, seed: Int, number: Int) {
  expect response.low <= Scenario { response, seed }.response_time(number, 0s) <= response.high
}

test "a response time doesn't depend on when the request started" (
  response: Span,
  seed: Int,
  number: Int,
  started: Duration,
) {
  scenario = Scenario { response, seed }
  expect scenario.response_time(number, started) == scenario.response_time(number, 0s)
}

test "arrivals get every response time in the range, including both ends" {
  scenario = Scenario { response: Span { low: 5us, high: 8us } }
  times = Set.of(List.filled_by(100, i => scenario.response_time(i + 1, 0s).micros()))
  expect times.keys().sorted() == [5, 6, 7, 8]
}

test "a slowdown includes its first moment and not its last" {
  scenario = Scenario {
    response: Span { low: 1ms, high: 1ms },
    slowdowns: [Span { low: 1s, high: 3s }],
  }

  expect [1s - 1us, 1s, 3s - 1us, 3s].map(started => scenario.response_time(1, started))
    == [1ms, 2s, 2s, 1ms]
}

test "an outage includes its first moment and not its last" {
  scenario = Scenario {
    response: Span { low: 1ms, high: 1ms },
    outages: [Span { low: 1s, high: 3s }],
  }

  expect [1s - 1us, 1s, 3s - 1us, 3s].map(started => scenario.outcome(started))
    == [:success, :failure, :failure, :success]
}

test "stalls may overlap, and come in any order" {
  stalls: List<Period> = [Span { low: 2s, high: 4s }, Span { low: 1s, high: 3s }]
  scenario = Scenario { response: Span { low: 0s, high: 0s }, stalls }
  expect [999ms, 1s, 4s, 5s].map(wanted => scenario.wake_time(wanted)) == [999ms, 4s, 4s, 5s]
}
