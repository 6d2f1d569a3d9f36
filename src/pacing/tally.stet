// What became of the requests that have finished, in a whole run or in one stretch.

must not panic

import ./curve { max_arrivals }

internal type Tally { pub readonly failures: Int = 0 } where 0 <= failures <= max_arrivals

internal fn Tally.new() -> Tally { Tally {} }

// `wait` is none for a request that failed.
internal fn Tally.add(edit self, wait: Duration?) {
  require @failures < max_arrivals
  claim @failures == old @failures + if wait is none { 1 } else { 0 }

  if wait is none { @failures += 1 }
}
