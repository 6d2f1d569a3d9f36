import ./pacing/notation
import ./scenario { Span }

fn answering_in(response: Duration) -> Scenario {
  Scenario { response: Span { low: response, high: response } }
}

fn run_text(text: Str, max_in_flight: pacer.MaxInFlight, scenario: Scenario) -> Summary {
  run(notation.parse(text), Limits { tolerance: 10ms, max_in_flight }, scenario)
}

test "slow responses pile up, and are all waited for" {
  expect run_text("steady 10 for 1s", 100, answering_in(1m)) == Summary {
    counts: Counts { started: 10 },
    peak_in_flight: 10,
    total_wait_micros: 600_000_000,
    longest_wait: 1m,
    last_response: 60.95s,
  }
}

test "a response that ends just as an arrival is due makes room for it" {
  expect run_text("steady 10 for 1s", 1, answering_in(100ms)).counts == Counts { started: 10 }
  expect run_text("steady 10 for 1s", 1, answering_in(100ms + 1us)).counts
    == Counts { started: 5, at_limit: 5 }
}

test "a curve with no arrivals starts nothing" {
  expect run_text("pause for 1h", 1, answering_in(1s)) == Summary {}
}
