// What became of a run's finished requests. It knows nothing of the schedule.

must not panic

import ./curve { Part, max_arrivals }
import ./goal { Goal, Progress }
import ./tally { Outcome, Tally }

// Each finish is recorded once for the run and once for its own stretch, and judged by each goal.
internal type Results {
  whole_run: Tally,
  internal readonly by_stretch: List<Tally>,
  internal readonly by_goal: List<Progress>,
}
  claim every each in @by_stretch { each.finishes() <= @whole_run.finishes() }
  claim every progress in @by_goal { 0 <= progress.good <= @whole_run.finishes() }

internal spec fn Results.finishes(self) -> Int { @whole_run.finishes() }

internal fn Results.new(stretch_count: Size, goals: [Goal]) -> Results {
  Results {
    whole_run: Tally.new(),
    by_stretch: List.filled(stretch_count, Tally.new()),
    by_goal: goals.map(each => Progress { goal: each }),
  }
}

// Records the finish of a request that was due in the stretch at `index`.
internal fn Results.add(edit self, index: Int, outcome: Outcome, wait: Duration) {
  proved require 0 <= index < @by_stretch.size and @finishes() < max_arrivals and wait >= 0s

  @whole_run.add(outcome, wait)
  @by_stretch[index].add(outcome, wait)
  if outcome is :success { goal.count_success(edit @by_goal, wait) }
}

internal fn Results.tally_of(self, part: Part) -> read Tally {
  require if part is some(index) { 0 <= index < @by_stretch.size } else { true }

  if part is some(index) { @by_stretch[index] } else { @whole_run }
}
