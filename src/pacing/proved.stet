// What a pacer's caller can rely on over a whole run, whatever calls it makes and in whatever
// order. These claims are about what the caller is told and does, and not about the pacer's own
// records.

import ./curve as curves { Curve }
import ./goal { Goal }
import ./pacing { Limits, Miss, Outcome, Pacer, Request }
import ./ranking { Share, whole_share }

pub type Call =
  | try_start(now: Duration)
  | finish(number: Int, time: Duration, outcome: Outcome)
  | stop(now: Duration)

pub data Finish { number: Int, due: Duration, wait: Duration, outcome: Outcome }

// All that the caller has been told: what to send, what was missed, which finishes were accepted,
// and the time of the first stop that was.
pub data Told {
  starts: List<Request> = [],
  misses: List<Miss> = [],
  finishes: List<Finish> = [],
  stopped_at: Duration? = none,
}

spec fn Told.mentions(self, number: Int) -> Int {
  @starts.count(request => request.number == number)
    + @misses.count(miss => miss.first <= number <= miss.last)
}

spec fn Told.missed(self) -> Int { @misses.sum(miss => miss.last - miss.first + 1) }

spec fn Told.starts_between(self, from: Duration, until: Duration) -> Int {
  @starts.count(request => from <= request.started <= until)
}

spec fn Told.failures(self, curve: Curve, stretch: Int?) -> Int {
  @finishes.count(each => each.outcome is :failure and curve.is_in_part(each.due, stretch))
}

spec fn Told.good(self, longest: Duration) -> Int {
  @finishes.count(each => each.outcome is :success and each.wait <= longest)
}

spec fn Told.rounded_within(self, curve: Curve, stretch: Int?, limit: Duration) -> Int {
  @finishes.count(
    each => each.outcome is :success
      and curve.is_in_part(each.due, stretch)
      and each.wait >= 0s
      and ranking.round_up(each.wait) <= limit
  )
}

// The pacer's results are those of the finishes that it accepted.
spec fn Told.matches(self, pacer: Pacer) -> Bool {
  (every stretch: Int? { pacer.failed_in(stretch) == @failures(pacer.curve, stretch) })
    and (every stretch: Int?, limit: Duration {
      pacer.answered_within(limit, stretch) == @rounded_within(pacer.curve, stretch, limit)
    })
    and every progress in pacer.by_goal { progress.good == @good(progress.goal.time) }
}

// Makes the calls on a new pacer, and carries on after any that's refused.
pub fn make_calls(
  curve: Curve,
  limits: Limits,
  calls: [Call],
  goals: [Goal] = [],
) -> (Pacer, Told) {
  spec counts = result.0.counts
  spec told_so_far = result.1

  // No arrival is lost, sent twice, or both missed and sent.
  claim every number: Int {
    told_so_far.mentions(number) == if 1 <= number <= counts.total() { 1 } else { 0 }
  }

  claim counts.started == told_so_far.starts.size and counts.missed() == told_so_far.missed()

  // Whatever calls follow a stop, the arrivals that the caller hears of are just those due by then.
  claim if told_so_far.stopped_at is some(end) {
    counts.total() == curve.arrivals_by(end)
      and every request in told_so_far.starts { request.started <= end }
  }

  // The site never has more requests open than the limit.
  claim told_so_far.starts.size - told_so_far.finishes.size <= limits.max_in_flight

  // There's no burst. No period has more starts than the curve has arrivals in that period and the
  // tolerance before it.
  claim every from: Duration, until: Duration {
    if 0s <= from <= until {
      told_so_far.starts_between(from, until)
        <= curve.arrivals_by(until) - curve.arrivals_by(from - limits.tolerance - 1us)
    }
  }

  // Failures, percentiles and goals go by each request's one finish, and its wait from when it was
  // due.
  claim identical(result.0.curve, curve) and told_so_far.matches(result.0)
  claim result.0.by_goal.size == goals.size
    and every i, each in goals { result.0.by_goal[i].goal == each }
  claim every each in told_so_far.finishes {
    curve.due_time(each.number) == each.due and each.wait >= 0s
  }

  claim every number: Int {
    told_so_far.finishes.count(each => each.number == number) + Int(result.0.in_flight.has(number))
      == told_so_far.starts.count(request => request.number == number)
  }

  var pacer = Pacer.new(curve, limits, goals), told = Told {}
  for call in calls {
    invariant every number: Int {
      told.mentions(number) == if 1 <= number <= pacer.counts.total() { 1 } else { 0 }
    }

    invariant pacer.counts.started == told.starts.size and pacer.counts.missed() == told.missed()
    invariant pacer.is_stopped == (told.stopped_at is not none)
    invariant if told.stopped_at is some(end) { pacer.counts.total() == curve.arrivals_by(end) }
    invariant every request in told.starts {
      request.started <= (told.stopped_at else pacer.latest)
    }

    invariant told.starts.size - told.finishes.size == pacer.in_flight.size
    invariant every from: Duration, until: Duration {
      told.starts_between(from, until) <= max(
        0,
        min(pacer.counts.total(), curve.arrivals_by(until))
          - curve.arrivals_by(from - limits.tolerance - 1us),
      )
    }

    invariant identical(pacer.curve, curve) and told.matches(pacer)
    invariant pacer.by_goal.size == goals.size
      and every i, each in goals { pacer.by_goal[i].goal == each }
    invariant every number, request in pacer.in_flight { curve.due_time(number) == request.due }
    invariant every each in told.finishes {
      curve.due_time(each.number) == each.due and each.wait >= 0s
    }

    invariant every number: Int {
      told.finishes.count(each => each.number == number) + Int(pacer.in_flight.has(number))
        == told.starts.count(request => request.number == number)
    }

    match call {
      :try_start(now) => {
        decision = pacer.try_start(now) catch _ { continue }
        if decision.late is some(miss) { told.misses.push(miss) }
        if decision.at_limit is some(miss) { told.misses.push(miss) }
        if decision.action is :start(request) {
          prove every time: Duration {
            (request.number <= curve.arrivals_by(time)) == (request.due <= time)
          } by {
            curves.due_times_match_arrivals(curve, request.number, time)
          }

          told.starts.push(request)
        }
      }
      :finish(number, time, outcome) => {
        wait = pacer.finish(number, time, outcome) catch _ { continue }
        told.finishes.push(Finish { number, due: time - wait, wait, outcome })
      }
      :stop(now) => {
        leftovers = pacer.stop(now) catch _ { continue }
        if leftovers.late is some(miss) { told.misses.push(miss) }
        if leftovers.stopped is some(miss) { told.misses.push(miss) }
        told.stopped_at = told.stopped_at else now
      }
    }
  }

  prove every from: Duration, until: Duration {
    if 0s <= from <= until {
      curve.arrivals_by(from - limits.tolerance - 1us) <= curve.arrivals_by(until)
    }
  } by {
    if 0s <= from <= until {
      curves.arrivals_never_fall(curve, from - limits.tolerance - 1us, until)
    }
  }

  (pacer, told)
}
