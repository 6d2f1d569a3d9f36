test "a span is one time or a range" {
  expect Span.read("20ms..1.5s") == Span { low: 20ms, high: 1.5s }
  expect Span.read("0s") == Span { low: 0s, high: 0s }
  expect Span.read(each("", "5", "1s..", "..1s", "2s..1s", "-1s", "1s..101y", "1s..2s..3s")) is none
}

test "a response time is in its range" (response: Span, seed: Int, number: Int) {
  expect response.low <= Scenario { response, seed }.response_time(number, 0s) <= response.high
}

test "stalls may overlap, and come in any order" {
  stalls: List<Period> = [Span { low: 2s, high: 4s }, Span { low: 1s, high: 3s }]
  scenario = Scenario { response: Span { low: 0s, high: 0s }, stalls }
  expect [999ms, 1s, 4s, 5s].map(wanted => scenario.wake_time(wanted)) == [999ms, 4s, 4s, 5s]
}
