// What became of the requests that have finished, in a whole run or in one stretch.

must not panic

import ./curve { max_arrivals }
import ./ranking { Percentile }

const longest = Int.max_value() * 1us  // This is clamped to the largest Duration.

// Callers know this as `pacing.Outcome`.
pub type Outcome = success | failure

// `by_wait` counts the successes by their rounded waits. There are at most 900 of those for each
// power of ten, so memory levels off however many requests finish.
internal type Tally { pub readonly failures: Int = 0, by_wait: Map<Duration, Int> = Map() }
  claim @failures >= 0 and @failures + @by_wait.values().sum() <= max_arrivals
  claim every wait, count in @by_wait { wait >= 0s and count >= 0 }

internal spec fn Tally.finishes(self) -> Int { @failures + @by_wait.values().sum() }

// The successes whose rounded waits are at most `limit`.
internal spec fn Tally.within(self, limit: Duration) -> Int {
  @by_wait.entry_list().sum(entry => if entry.key <= limit { entry.value } else { 0 })
}

internal fn Tally.new() -> Tally {
  claim result.finishes() == 0 and result.failures == 0
  claim every limit: Duration { result.within(limit) == 0 }

  Tally {}
}

internal fn Tally.add(edit self, outcome: Outcome, wait: Duration) {
  proved require @finishes() < max_arrivals and wait >= 0s
  claim @finishes() == (old self).finishes() + 1
  claim @failures == old @failures + Int(outcome is :failure)
  claim every limit: Duration {
    @within(limit)
      == (old self).within(limit) + Int(outcome is :success and ranking.round_up(wait) <= limit)
  }

  match outcome {
    :success => @by_wait.get_or_insert(ranking.round_up(wait), 0) += 1
    :failure => @failures += 1
  }
}

fn Tally.count_within(self, limit: Duration) -> Int {
  claim result == @within(limit)

  var total = 0
  for wait, count in @by_wait {
    invariant 0 <= total and total + _rest.entry_list().sum(entry => entry.value) <= max_arrivals

    if wait <= limit { total += count }
  }

  total
}

// Ranks count from 1, at the shortest wait. Any arrival that comes after the successes is
// unanswered. The waits aren't kept in order, since that would slow every finish.
internal fn Tally.at_rank(self, rank: Int) -> Percentile {
  require rank >= 1
  claim every limit: Duration { ranking.is_within(result, limit) == (@within(limit) >= rank) }

  if @count_within(longest) < rank { return :unanswered }
  :waited(longest.micros().partition_point(micros => @count_within(micros * 1us) < rank) * 1us)
}
