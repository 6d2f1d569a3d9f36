import ./pacing/notation
import ./pacing/pacing { Miss, Request }

test "a miss is shared among the stretches that it reaches across" {
  var breakdown = Breakdown.new(notation.parse("steady 3 for 1s, pause for 1s, steady 5 for 1s"))
  request = Request { number: 1, due: 166_667us, started: 170ms }
  breakdown.record(Decision { action: :start(request) })
  breakdown.record(Decision {
    action: :done,
    late: Miss { first: 2, last: 7 },
    at_limit: Miss { first: 8, last: 8 },
  })

  expect breakdown.rows.map(row => row.counts)
    == [Counts { started: 1, late: 2 }, Counts {}, Counts { late: 4, at_limit: 1 }]
}

test "an arrival that's due just as a stretch ends belongs to that stretch" {
  var breakdown = Breakdown.new(notation.parse("steady 1 for 500ms, pause for 1s"))
  breakdown.record(Decision { action: :done, late: Miss { first: 1, last: 1 } })
  expect breakdown.rows.map(row => row.counts.late) == [1, 0]
}
