import ./notation

test "a run goes on after a call that's refused" {
  calls: List<Call> = [
    :try_start(50ms),
    :finish(2, 60ms, :success),
    :try_start(40ms),
    :try_start(400ms),
    :finish(1, 400ms, :failure),
    :try_start(450ms),
  ]

  limits = Limits { tolerance: 10ms, max_in_flight: 1 }
  expect make_calls(notation.parse("steady 10 for 1s"), limits, calls).1 == Told {
    starts: [
      Request { number: 1, due: 50ms, started: 50ms },
      Request { number: 5, due: 450ms, started: 450ms },
    ],
    misses: [Miss { first: 2, last: 4 }],
    finishes: [Finish { number: 1, due: 50ms, wait: 350ms, outcome: :failure }],
  }
}

test "a run ends at the first stop that's accepted" {
  calls: List<Call> = [:try_start(50ms), :stop(40ms), :stop(350ms), :try_start(450ms), :stop(1s)]
  limits = Limits { tolerance: 10ms, max_in_flight: 2 }
  expect make_calls(notation.parse("steady 10 for 1s"), limits, calls).1 == Told {
    starts: [Request { number: 1, due: 50ms, started: 50ms }],
    misses: [Miss { first: 2, last: 3 }, Miss { first: 4, last: 4 }],
    stopped_at: 350ms,
  }
}
