// What a pacer's caller can rely on over a whole run, whatever calls it makes and in whatever
// order. These claims are about what the caller is told and does, and not about the pacer's own
// records.

part proved_lemmas

import ./curve as curves { Curve, Part }
import ./goal { Goal }
import ./pacing { Limits, Miss, Outcome, Pacer, Request }
import ./ranking { Share, whole_share }

pub type Call =
  | try_start(now: Duration)
  | finish(number: Int, time: Duration, outcome: Outcome)
  | stop(now: Duration)

pub data Finish { number: Int, due: Duration, wait: Duration, outcome: Outcome }

// All that the caller has been told: what to send, what was missed, which finishes were accepted,
// and the time of the first stop that was.
pub data Told {
  starts: List<Request> = [],
  misses: List<Miss> = [],
  finishes: List<Finish> = [],
  stopped_at: Duration? = none,
}

spec fn Told.mentions(self, number: Int) -> Int {
  @starts.count(request => request.number == number)
    + @misses.count(miss => miss.first <= number <= miss.last)
}

spec fn Told.missed(self) -> Int { @misses.sum(miss => miss.last - miss.first + 1) }

spec fn Told.starts_between(self, from: Duration, until: Duration) -> Int {
  @starts.count(request => from <= request.started <= until)
}

spec fn Told.failures(self, curve: Curve, part: Part) -> Int {
  @finishes.count(each => each.outcome is :failure and curve.is_in_part(each.due, part))
}

spec fn Told.successes(self) -> [Finish] { @finishes.filter(each => each.outcome is :success) }

spec fn Told.good(self, longest: Duration) -> Int {
  @finishes.count(each => each.outcome is :success and each.wait <= longest)
}

spec fn Finish.is_within(self, curve: Curve, part: Part, limit: Duration) -> Bool {
  curve.is_in_part(@due, part) and @wait >= 0s and ranking.round_up(@wait) <= limit
}

spec fn Told.rounded_within(self, curve: Curve, part: Part, limit: Duration) -> Int {
  @finishes.count(each => each.outcome is :success and each.is_within(curve, part, limit))
}

// The pacer's results are those of the finishes that it accepted.
spec fn Told.matches(self, pacer: Pacer) -> Bool {
  (every part: Part { pacer.failed_in(part) == @failures(pacer.curve, part) })
    and (every part: Part, limit: Duration {
      pacer.answered_within(limit, part) == @rounded_within(pacer.curve, part, limit)
    })
    and every progress in pacer.results.by_goal { progress.good == @good(progress.goal.time) }
}

// Makes the calls on a new pacer, and carries on after any that's refused.
pub fn make_calls(
  curve: Curve,
  limits: Limits,
  calls: [Call],
  goals: [Goal] = [],
) -> (Pacer, Told) {
  spec counts = result.0.counts
  spec told_so_far = result.1

  // No arrival is lost, sent twice, or both missed and sent.
  claim every number: Int {
    told_so_far.mentions(number) == if 1 <= number <= counts.total() { 1 } else { 0 }
  }

  claim counts.started == told_so_far.starts.size and counts.missed() == told_so_far.missed()

  // Whatever calls follow a stop, the arrivals that the caller hears of are just those due by then.
  claim if told_so_far.stopped_at is some(end) {
    counts.total() == curve.arrivals_by(end)
      and every request in told_so_far.starts { request.started <= end }
  }

  // The site never has more requests open than the limit.
  claim told_so_far.starts.size - told_so_far.finishes.size <= limits.max_in_flight

  // There's no burst. No period has more starts than the curve has arrivals in that period and the
  // tolerance before it.
  claim every from: Duration, until: Duration {
    if 0s <= from <= until {
      told_so_far.starts_between(from, until)
        <= curve.arrivals_by(until) - curve.arrivals_by(from - limits.tolerance - 1us)
    }
  }

  // Failures, percentiles and goals go by each request's one finish, and its wait from when it was
  // due.
  claim identical(result.0.curve, curve) and told_so_far.matches(result.0)
  claim result.0.results.by_goal.size == goals.size
    and every i, each in goals { result.0.results.by_goal[i].goal == each }
  claim every each in told_so_far.finishes {
    curve.due_time(each.number) == each.due and each.wait >= 0s
  }

  claim every number: Int {
    told_so_far.finishes.count(each => each.number == number) + Int(result.0.in_flight.has(number))
      == told_so_far.starts.count(request => request.number == number)
  }

  var pacer = Pacer.new(curve, limits, goals), told = Told {}
  for call in calls {
    invariant every number: Int {
      told.mentions(number) == if 1 <= number <= pacer.counts.total() { 1 } else { 0 }
    }

    invariant pacer.counts.started == told.starts.size and pacer.counts.missed() == told.missed()
    invariant pacer.is_stopped == (told.stopped_at is not none)

    // The first stop fixes the total, whatever calls follow.
    invariant if told.stopped_at is some(end) { pacer.counts.total() == curve.arrivals_by(end) }
    invariant every request in told.starts {
      request.started <= (told.stopped_at else pacer.latest)
    }

    invariant told.starts.size - told.finishes.size == pacer.in_flight.size
    invariant every from: Duration, until: Duration {
      told.starts_between(from, until) <= max(
        0,
        min(pacer.counts.total(), curve.arrivals_by(until))
          - curve.arrivals_by(from - limits.tolerance - 1us),
      )
    }

    invariant identical(pacer.curve, curve) and told.matches(pacer)
    invariant every number, request in pacer.in_flight { curve.due_time(number) == request.due }
    invariant every number: Int {
      told.finishes.count(each => each.number == number) + Int(pacer.in_flight.has(number))
        == told.starts.count(request => request.number == number)
    }

    match call {
      :try_start(now) => {
        decision = pacer.try_start(now) catch _ { continue }
        if decision.late is some(miss) { told.misses.push(miss) }
        if decision.at_limit is some(miss) { told.misses.push(miss) }
        if decision.action is :start(request) {
          prove every time: Duration {
            (request.number <= curve.arrivals_by(time)) == (request.due <= time)
          } by {
            curves.due_times_match_arrivals(curve, request.number, time)
          }

          told.starts.push(request)
        }
      }
      :finish(number, time, outcome) => {
        wait = pacer.finish(number, time, outcome) catch _ { continue }
        told.finishes.push(Finish { number, due: time - wait, wait, outcome })
      }
      :stop(now) => {
        leftovers = pacer.stop(now) catch _ { continue }
        if leftovers.late is some(miss) { told.misses.push(miss) }
        if leftovers.stopped is some(miss) { told.misses.push(miss) }
        told.stopped_at = told.stopped_at else now
      }
    }
  }

  prove every from: Duration, until: Duration {
    if 0s <= from <= until {
      curve.arrivals_by(from - limits.tolerance - 1us) <= curve.arrivals_by(until)
    }
  } by {
    if 0s <= from <= until {
      curves.arrivals_never_fall(curve, from - limits.tolerance - 1us, until)
    }
  }

  (pacer, told)
}

// A percentile is the wait at its rank among all the arrivals that are counted, rounded up. If the
// successes run out before that rank, it's unanswered.
pub proof fn percentile_is_the_wait_at_its_rank(
  curve: Curve,
  limits: Limits,
  calls: [Call],
  goals: [Goal],
  share: Share,
  part: Part,
  wait: Duration,
) {
  require curve.has_part(part), wait >= 0s

  spec run = make_calls(curve, limits, calls, goals)
  spec rank = ranking.rank_of(share, curve.arrivals_among(run.0.counts.total(), part))
  spec found = run.0.percentile(share, part)
  spec answered =
    run.1.finishes.filter(each => each.outcome is :success and curve.is_in_part(each.due, part))

  claim if answered.size < rank { found == :unanswered }
  claim if answered.count(each => each.wait < wait)
      < rank
      <= answered.count(each => each.wait <= wait) {
    found == :waited(ranking.round_up(wait))
  }

  if found is some(:waited(limit)) {
    prove ranking.is_within(found, limit)
    prove rank <= run.1.rounded_within(curve, part, limit)
    prove run.1.rounded_within(curve, part, limit) <= answered.size
  }

  spec rounded = ranking.round_up(wait)
  prove every each in run.1.finishes {
    if each.wait <= wait {
      ranking.round_up(each.wait) <= rounded
    } else {
      ranking.round_up(each.wait) >= rounded
    }
  } by {
    ranking.rounding_keeps_order(min(each.wait, wait), max(each.wait, wait))
  }

  prove run.1.rounded_within(curve, part, rounded) >= answered.count(each => each.wait <= wait)
  prove run.1.rounded_within(curve, part, rounded - 1us) <= answered.count(each => each.wait < wait)
  prove ranking.is_within(found, rounded)
    == (rank > 0 and run.1.rounded_within(curve, part, rounded) >= rank)
}

// Two runs have reached the same point, but the `lost` successes of the better one were missed or
// failed in the worse. No percentile and no verdict is then better in the worse run.
pub proof fn a_miss_or_a_failure_never_helps(
  curve: Curve,
  limits: Limits,
  goals: [Goal],
  better_calls: [Call],
  worse_calls: [Call],
  lost: [Finish],
) {
  spec better = make_calls(curve, limits, better_calls, goals)
  spec worse = make_calls(curve, limits, worse_calls, goals)
  spec differ_by_lost = worse.0.counts.total() == better.0.counts.total()
    and worse.0.is_stopped == better.0.is_stopped
    and worse.0.in_flight.size == better.0.in_flight.size
    and is_permutation(better.1.successes(), worse.1.successes() + lost)

  claim every share: Share, part: Part, limit: Duration {
    if differ_by_lost
        and curve.has_part(part)
        and ranking.is_within(worse.0.percentile(share, part), limit) {
      ranking.is_within(better.0.percentile(share, part), limit)
    }
  }

  claim if differ_by_lost {
    every i in 0..goals.size {
      Int(worse.0.scores()[i].verdict) <= Int(better.0.scores()[i].verdict)
    }
  }

  prove every part: Part, limit: Duration {
    if differ_by_lost {
      worse.1.rounded_within(curve, part, limit) <= better.1.rounded_within(curve, part, limit)
    }
  } by {
    if differ_by_lost {
      fewer_are_within(better.1, worse.1, lost, curve, part, limit)
    }
  }

  prove every longest: Duration {
    if differ_by_lost { worse.1.good(longest) <= better.1.good(longest) }
  } by {
    if differ_by_lost { fewer_are_good(better.1, worse.1, lost, longest) }
  }
}
