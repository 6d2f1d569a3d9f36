// A goal for a run, such as 99.9% within 500ms, and the rule that judges it.

pub module

must not panic

import ./curve { max_arrivals }
import ./ranking { Share, whole_share }

pub type LongestWait = Duration where it >= 0s, "can't be negative"

// An arrival is good for a goal if it succeeded, and its exact wait was at most `time`.
pub data Goal { share: Share, time: LongestWait }

// How many arrivals are known to be good for a goal so far.
internal data Progress { goal: Goal, good: Int = 0 }

internal fn count_success(edit by_goal: [Progress], wait: Duration) {
  proved require every progress in by_goal { progress.good < max_arrivals }
  claim every i, before in old by_goal {
    by_goal[i].goal == before.goal
      and by_goal[i].good == before.good + Int(wait <= before.goal.time)
  }

  for edit progress in by_goal {
    if wait <= progress.goal.time { progress.good += 1 }
  }
}

// From the worst to the best.
pub type Verdict = broken | undecided | met

// The goal covers `covered` arrivals, of which `good` are known to be good so far.
pub data Score { goal: Goal, verdict: Verdict, good: Int, covered: Int }

// Some of the arrivals are `pending`, and might yet be good.
internal fn judge(share: Share, good: Int, pending: Int, covered: Int) -> Verdict {
  require good >= 0, pending >= 0, good + pending <= covered
  claim (result == :met) == (covered > 0 and good * whole_share >= share.units * covered)
  claim (result == :broken)
    == (covered == 0 or (good + pending) * whole_share < share.units * covered)

  if covered == 0 { return :broken }
  needed = ranking.rank_of(share, covered)
  if good >= needed { :met } else if good + pending < needed { :broken } else { :undecided }
}
