// What became of the requests that have finished, in a whole run or in one stretch.

must not panic

import ./curve { max_arrivals }
import ./ranking { Percentile }

const largest_micros = (Int.max_value() * 1us).micros()

// `by_wait` counts the successes by their rounded waits. There are at most 900 of those for each
// power of ten, so memory levels off however many requests finish.
internal type Tally { pub readonly failures: Int = 0, by_wait: Map<Duration, Int> = Map() }
  where 0 <= failures <= max_arrivals

internal fn Tally.new() -> Tally { Tally {} }

// `wait` is none for a request that failed.
internal fn Tally.add(edit self, wait: Duration?) {
  require @failures < max_arrivals
  claim @failures == old @failures + if wait is none { 1 } else { 0 }

  match wait {
    some(exact) => @by_wait.get_or_insert(ranking.round_up(exact), 0) += 1
    none => @failures += 1
  }
}

fn Tally.count_within(self, micros: Int) -> Int {
  var total = 0
  for wait, count in @by_wait {
    if wait.micros() <= micros { total += count }
  }

  total
}

// Ranks count from 1, at the shortest wait. Any arrival that comes after the successes is
// unanswered. The waits aren't kept in order, since that would slow every finish.
internal fn Tally.at_rank(self, rank: Int) -> Percentile {
  require rank >= 1

  if @count_within(largest_micros) < rank { return :unanswered }
  :waited(largest_micros.partition_point(micros => @count_within(micros) < rank) * 1us)
}
