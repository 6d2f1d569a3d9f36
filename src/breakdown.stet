// Sorts a run's starts and misses by the stretch in which they were due.

import ./pacing/curve { Curve }
import ./pacing/pacing { Counts, Decision }
import ./pacing/stretch { Stretch }

// The curve gives the stretch `scheduled` arrivals, and the last of them is `last_number`.
pub data Row { stretch: Stretch, scheduled: Int, last_number: Int, counts: Counts = Counts {} }

pub type Breakdown { pub readonly rows: List<Row> }

pub fn Breakdown.new(curve: Curve) -> Breakdown {
  var rows = List<Row>(), end = 0s
  for stretch in curve.stretches {
    earlier = curve.arrivals_by(end)
    end += stretch.length
    last_number = curve.arrivals_by(end)
    rows.push(Row { stretch, scheduled: last_number - earlier, last_number })
  }

  Breakdown { rows }
}

pub fn Breakdown.record(edit self, decision: Decision) {
  match decision {
    :start(request) => @rows[@row_of(request.number)].counts.started += 1
    :missed(miss) => {
      // One miss may reach across several stretches.
      var first = miss.first
      while first <= miss.last {
        edit row = @rows[@row_of(first)]
        count = min(miss.last, row.last_number) - first + 1
        match miss.reason {
          :late => row.counts.late += count
          :at_limit => row.counts.at_limit += count
        }

        first += count
      }
    }
    :wait(_) | :done => {}
  }
}

fn Breakdown.row_of(self, number: Int) -> Int {
  @rows.partition_point(row => row.last_number < number)
}
