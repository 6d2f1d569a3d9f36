// Sorts a run's starts and misses by the stretch in which they were due.

import ./pacing/curve as curves { Curve }
import ./pacing/pacing { Counts, Decision, Reason }
import ./pacing/stretch { Stretch }

// The curve gives the stretch `scheduled` arrivals, and the last of them is `last_number`.
pub data Row { stretch: Stretch, scheduled: Int, last_number: Int, counts: Counts = Counts {} }
  where 0 <= scheduled <= last_number <= curves.max_arrivals

pub type Breakdown { pub readonly rows: List<Row>, pub readonly recorded: Int }
  claim 0 <= @recorded <= arrivals_in(@rows)
  claim every i, row in @rows { row.last_number - row.scheduled == arrivals_in(@rows[..i]) }
  claim every i, row in @rows {
    every earlier in @rows[..i] { earlier.last_number <= row.last_number }
  }

  // The arrivals numbered from 1 to `recorded` are each counted once, in their own row.
  claim every row in @rows { row.counts.total() == row.share_of(@recorded) }

spec fn arrivals_in(rows: [Row]) -> Int {
  if rows.size == 0 { 0 } else { rows[rows.size - 1].last_number }
}

// How many of the run's first `count` arrivals are the row's.
spec fn Row.share_of(self, count: Int) -> Int {
  max(0, min(count, @last_number) - (@last_number - @scheduled))
}

// The total of one column: the arrivals that were missed for a reason, or started if there's none.
spec fn column(rows: [Row], missed: Reason?) -> Int {
  match missed {
    none => rows.sum(row => row.counts.started)
    some(:late) => rows.sum(row => row.counts.late)
    some(:at_limit) => rows.sum(row => row.counts.at_limit)
    some(:stopped) => rows.sum(row => row.counts.stopped)
  }
}

pub spec fn Breakdown.adds_up_to(self, total: Counts) -> Bool {
  @recorded == total.total()
    and column(@rows, none) == total.started
    and column(@rows, :late) == total.late
    and column(@rows, :at_limit) == total.at_limit
    and column(@rows, :stopped) == total.stopped
}

// There's a row for each stretch, with the arrivals that are due after it begins and by its end.
pub spec fn Breakdown.follows(self, curve: Curve) -> Bool {
  @rows.size == curve.stretches.size
    and arrivals_in(@rows) == curve.arrivals()
    and every i, row in @rows {
      row.stretch == curve.stretches[i]
        and row.last_number == arrivals_through(curve, i + 1)
        and row.scheduled == row.last_number - arrivals_through(curve, i)
    }
}

spec fn arrivals_through(curve: Curve, stretches: Int) -> Int {
  curve.arrivals_by(curves.micros_of(curve.stretches[..stretches]) * 1us)
}

spec fn only_counts_differ(rows: [Row], before: [Row]) -> Bool {
  rows.size == before.size
    and every i, row in rows { row == Row { ..before[i], counts: row.counts } }
}

pub fn Breakdown.new(curve: Curve) -> Breakdown {
  claim result.follows(curve) and result.adds_up_to(Counts {})

  var rows = List<Row>(), end = 0s
  proof curves.nothing_arrives_outside_the_curve(curve, 0s)
  for done, stretch in curve.stretches {
    invariant rows.size == done and end.micros() == curves.micros_of(curve.stretches[..done])
    invariant arrivals_in(rows) == curve.arrivals_by(end)
    invariant every row in rows { row.last_number <= arrivals_in(rows) }

    earlier = curve.arrivals_by(end)
    proof curves.arrivals_never_fall(curve, end, end + stretch.length)
    end += stretch.length
    last_number = curve.arrivals_by(end)
    rows.push(Row { stretch, scheduled: last_number - earlier, last_number })
  }

  Breakdown { rows, recorded: 0 }
}

// Takes a pacer's decisions, which have to come in order, with none left out.
pub fn Breakdown.record(edit self, decision: Decision) {
  if decision.late is some(miss) { @count(miss.first, miss.last, :late) }
  if decision.at_limit is some(miss) { @count(miss.first, miss.last, :at_limit) }
  if decision.action is :start(request) { @count(request.number, request.number, none) }
}

// Counts the arrivals from `first` to `last` as missed for a reason, or as started if there's none.
fn Breakdown.count(edit self, first: Int, last: Int, missed: Reason?) {
  require first == @recorded + 1, first <= last <= (@rows.last()?.last_number else 0)
  claim never panics
  claim terminates
  claim @recorded == last and only_counts_differ(@rows, old @rows)
  claim every kind: Reason? {
    column(@rows, kind)
      == column(old @rows, kind) + if kind == missed { last - first + 1 } else { 0 }
  }

  // One miss may reach across several stretches.
  while @recorded < last {
    invariant first - 1 <= @recorded <= last and only_counts_differ(@rows, old @rows)
    invariant every row in @rows { row.counts.total() == row.share_of(@recorded) }
    invariant every kind: Reason? {
      column(@rows, kind)
        == column(old @rows, kind) + if kind == missed { @recorded - first + 1 } else { 0 }
    }

    decreases last - @recorded

    recorded = @recorded
    edit row = @rows[@rows.partition_point(row => row.last_number <= recorded)]
    count = min(last, row.last_number) - recorded
    match missed {
      none => row.counts.started += count
      some(:late) => row.counts.late += count
      some(:at_limit) => row.counts.at_limit += count
      some(:stopped) => row.counts.stopped += count
    }

    @recorded += count
  }
}
