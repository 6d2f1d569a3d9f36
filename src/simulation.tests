import ./pacing/notation
import ./scenario { Span }

fn answering_in(response: Duration) -> Scenario {
  Scenario { response: Span { low: response, high: response } }
}

fn run_text(text: Str, max_in_flight: pacing.MaxInFlight, scenario: Scenario) -> Summary {
  run(notation.parse(text), Limits { tolerance: 10ms, max_in_flight }, scenario, _ => {})
}

test "slow responses pile up, and are all waited for" {
  expect run_text("steady 10 for 1s", 100, answering_in(1m)) == Summary {
    counts: Counts { started: 10 },
    peak_in_flight: 10,
    total_wait_micros: 600_000_000,
    longest_wait: 1m,
    last_response: 60.95s,
  }
}

test "a response that ends just as an arrival is due makes room for it" {
  expect run_text("steady 10 for 1s", 1, answering_in(100ms)).counts == Counts { started: 10 }
  expect run_text("steady 10 for 1s", 1, answering_in(100ms + 1us)).counts
    == Counts { started: 5, at_limit: 5 }
}

test "a curve with no arrivals starts nothing" {
  expect run_text("pause for 1h", 1, answering_in(1s)) == Summary {}
}

test "a stall misses all but the arrivals that are within the tolerance" {
  stalled = Scenario { ..answering_in(1ms), stalls: [Span { low: 1s, high: 2s }] }
  summary = run_text("steady 1000 for 3s", 100, stalled)
  expect summary.counts == Counts { started: 2010, late: 990 }
  expect summary.longest_wait == 10.5ms
}

test "a slowdown fills the places, and the schedule carries on" {
  slowed = Scenario { ..answering_in(1ms), slowdowns: [Span { low: 1s, high: 2s }] }

  // The five requests from 1.05s to 1.45s each take 2s, so there's no room again until 3.05s.
  expect run_text("steady 10 for 4s", 5, slowed).counts == Counts { started: 25, at_limit: 15 }
}

test "whatever the responses, each arrival is decided once and starts on its schedule" (
  response_ms: u16,
  stall_ms: u16,
  spare: u8,
) {
  ramped = notation.parse("ramp 0 to 40 for 1s, pause for 1s, ramp 40 to 5 for 2s")
  scenario = Scenario {
    response: Span { low: 0s, high: Int(response_ms) * 1ms },
    stalls: [Span { low: 500ms, high: 501ms + Int(stall_ms) * 1ms }],
  }

  var decided = List<Int>()
  summary = run(
    ramped,
    Limits { tolerance: 30ms, max_in_flight: 1 + Int(spare) },
    scenario,
    decision => {
      match decision {
        :start(request) => {
          expect request.due == ramped.due_time(request.number)
          expect request.started == scenario.wake_time(request.due)
          decided.push(request.number)
        }
        :missed(miss) => for number in miss.first..=miss.last { decided.push(number) }
        :wait(_) | :done => {}
      }
    },
  )

  expect decided == List.filled_by(65, i => i + 1) and summary.counts.total() == 65
}

test "a response is waited for even if it takes a century" {
  summary = run_text("steady 1 for 1s", 1, answering_in(876_000h))
  expect summary.longest_wait == 876_000h and summary.last_response == 876_000h + 500ms
}
