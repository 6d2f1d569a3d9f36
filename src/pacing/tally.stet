// What became of the requests that have finished, in a whole run or in one stretch.

must not panic

import ./curve { max_arrivals }
import ./ranking { Percentile }

// The successes whose waits round up to `wait`.
data Bucket { wait: Duration, count: Int } where 1 <= count <= max_arrivals

// Only rounded waits are kept, and there are at most 900 of those for each power of ten, so memory
// levels off however many requests finish.
internal type Tally { pub readonly failures: Int = 0, buckets: List<Bucket> = [] }
  where 0 <= failures <= max_arrivals

internal fn Tally.new() -> Tally { Tally {} }

// `wait` is none for a request that failed.
internal fn Tally.add(edit self, wait: Duration?) {
  require @failures < max_arrivals
  claim @failures == old @failures + if wait is none { 1 } else { 0 }

  exact = wait else {
    @failures += 1
    return
  }

  rounded = ranking.round_up(exact)
  at = @buckets.partition_point(bucket => bucket.wait < rounded)
  if at < @buckets.size and @buckets[at].wait == rounded {
    @buckets[at].count += 1
  } else {
    @buckets.insert(at, Bucket { wait: rounded, count: 1 })
  }
}

// Ranks count from 1, at the shortest wait. Any arrival that comes after the successes is
// unanswered.
internal fn Tally.at_rank(self, rank: Int) -> Percentile {
  require rank >= 1

  var left = rank
  for bucket in @buckets {
    if left <= bucket.count { return :waited(bucket.wait) }
    left -= bucket.count
  }

  :unanswered
}
