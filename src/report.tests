test "what was scheduled comes from the curve, whatever was counted" {
  curve = notation.parse("steady 2.4 for 1s, pause for 1s, steady 5.2 for 1s")
  expect counts_table(curve, Counts { late: 9 }, Breakdown.new(curve)) == """
    stretch            scheduled  started  missed: late  missed: at limit
    steady 2.4 for 1s          2        0             0                 0
    pause for 1s               0        0             0                 0
    steady 5.2 for 1s          6        0             0                 0
    total                      8        0             9                 0

    """
}

test "the mean wait is over the requests that were started" {
  traffic = Traffic {
    peak_in_flight: 2,
    total_wait_micros: 1_000_000,
    longest_wait: 700ms,
    last_response: 90s,
  }

  expect traffic_table(traffic, Counts { started: 4, late: 3, at_limit: 1 }) == """
    most in flight    2
    mean wait         250ms
    longest wait      700ms
    last response at  1m30s

    """
}
