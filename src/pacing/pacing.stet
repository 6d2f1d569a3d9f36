// Holds a load test to its curve's schedule, and accounts for every arrival.
//
// A Pacer never reads a clock or waits. Each call is given the time since the run began.

pub module

must not panic

import ./curve as curves { Curve, Part }
import ./goal { Goal, Progress, Score, Verdict }
import ./ranking { Percentile, Share, whole_share }
import ./results { Results }
import ./tally

pub type Tolerance = Duration where it >= 0s, "can't be negative"
pub type MaxInFlight = Int where it >= 1, "has to be at least 1"

// A request may start up to `tolerance` after it's due, if fewer than `max_in_flight` are running.
pub data Limits { tolerance: Tolerance, max_in_flight: MaxInFlight }

pub data Request { number: Int, due: Duration, started: Duration }

pub type Outcome = tally.Outcome  // `:success` or `:failure`

pub type Reason = late | at_limit | stopped

// The arrivals numbered from `first` to `last`, including both, will never be started.
pub data Miss { first: Int, last: Int }

pub spec fn includes(missed: Miss?, number: Int) -> Bool {
  missed is some(miss) and miss.first <= number <= miss.last
}

pub type Action =
  | start(Request)         // Send it now, and call `finish` when it ends.
  | wait(until: Duration)  // Nothing is due before then.
  | done                   // Nothing is left to start, though some may still be in flight.

// What to do now, and which arrivals this try missed for each reason. A miss never takes an
// action's place, since a caller that had fallen behind would find a new miss on every try.
pub data Decision { action: Action, late: Miss? = none, at_limit: Miss? = none }

// The counts grew by just the arrivals that the decision names, which follow on without a gap.
spec fn Decision.accounts_for(self, before: Counts, after: Counts) -> Bool {
  last_late = before.total() + (after.late - before.late)
  last_missed = last_late + (after.at_limit - before.at_limit)
  spans(@late, before.total(), last_late)
    and spans(@at_limit, last_late, last_missed)
    and after.stopped == before.stopped
    and match @action {
      :start(request) => after.started == before.started + 1 and request.number == last_missed + 1
      :wait(_) | :done => after.started == before.started
    }
}

// Which arrivals a stop missed for each reason.
pub data Leftovers { late: Miss? = none, stopped: Miss? = none }

spec fn Leftovers.accounts_for(self, before: Counts, after: Counts) -> Bool {
  last_late = before.total() + (after.late - before.late)
  spans(@late, before.total(), last_late)
    and spans(@stopped, last_late, after.total())
    and after.started == before.started
    and after.at_limit == before.at_limit
}

spec fn spans(missed: Miss?, previous: Int, last: Int) -> Bool {
  match missed {
    some(miss) => previous < last and miss.first == previous + 1 and miss.last == last
    none => previous == last
  }
}

pub data Counts { started: Int = 0, late: Int = 0, at_limit: Int = 0, stopped: Int = 0 }
  where started >= 0,
    late >= 0,
    at_limit >= 0,
    stopped >= 0,
    started + late + at_limit + stopped <= curves.max_arrivals

pub fn Counts.missed(self) -> Int { @late + @at_limit + @stopped }

pub fn Counts.total(self) -> Int {
  claim result == @started + @late + @at_limit + @stopped

  @started + @missed()
}

pub table Misuse  | message: Str {
  clock_went_back | "the time is earlier than one that was already reported"
  not_in_flight   | "that request was never started, or has already finished"
}

pub Misuse is Shown {
  fn text(self) -> Text { @message }
}

// Arrivals are counted in order, so those that are counted are the ones from 1 to `counts.total()`.
pub type Pacer {
  pub readonly curve: Curve,
  pub readonly limits: Limits,
  pub readonly counts: Counts,
  pub readonly in_flight: Map<Int, Request>,  // by number
  pub readonly next_due: Duration?,  // when the next arrival is due, if any is left to count
  pub readonly latest: Duration,  // the last time that was given to `try_start` or `stop`
  pub readonly is_stopped: Bool = false,
  internal readonly results: Results,
}
  claim @counts.total() <= @curve.arrivals_by(@latest) and @latest >= 0s
  claim @next_due == if @is_stopped { none } else { @curve.due_time(@counts.total() + 1) }
  claim @in_flight.size <= @limits.max_in_flight
  claim every number, request in @in_flight {
    request.number == number and number <= @counts.total() and 0s < request.due <= request.started
  }

  claim every _, request in @in_flight { request.due <= @curve.length() }
  claim @results.by_stretch.size == @curve.stretches.size
  claim @results.finishes() == @counts.started - @in_flight.size

  // Nothing that happens in a run changes its schedule or its limits.
  claim every method { identical(@curve, old @curve) and @limits == old @limits }

  // A stop is final.
  claim every method {
    if old @is_stopped { @is_stopped and @counts == old @counts }
  }

  // So is a verdict.
  claim every method {
    @results.by_goal.size == old @results.by_goal.size and every i, before in old @results.by_goal {
      @results.by_goal[i].goal == before.goal
        and ((old self).verdict_on(before) is :undecided
          or @verdict_on(@results.by_goal[i]) == (old self).verdict_on(before))
    }
  }

spec fn Pacer.covered(self) -> Int {
  if @is_stopped { @counts.total() } else { @curve.arrivals() }
}

// The best that can happen is that all are good but those that have been missed or have finished.
internal spec fn Pacer.verdict_on(self, progress: Progress) -> Verdict {
  needed = progress.goal.share.units * @covered()
  lost = @counts.total() - @in_flight.size - progress.good
  if @covered() == 0 or (@covered() - lost) * whole_share < needed { return :broken }
  if progress.good * whole_share >= needed { :met } else { :undecided }
}

// The successes in a part of the curve whose rounded waits are at most `limit`.
internal spec fn Pacer.answered_within(self, limit: Duration, part: Part) -> Int {
  if @curve.has_part(part) { @results.tally_of(part).within(limit) } else { 0 }
}

internal spec fn Pacer.failed_in(self, part: Part) -> Int {
  if @curve.has_part(part) { @results.tally_of(part).failures } else { 0 }
}

pub fn Pacer.new(take curve: Curve, limits: Limits, goals: [Goal] = []) -> Pacer {
  claim identical(result.curve, old curve) and result.limits == limits
  claim result.counts == Counts {} and result.in_flight.is_empty() and result.latest == 0s
  claim not result.is_stopped
  claim result.results.by_goal.size == goals.size
    and every i, each in goals { result.results.by_goal[i] == Progress { goal: each } }
  claim every part: Part, limit: Duration {
    result.failed_in(part) == 0 and result.answered_within(limit, part) == 0
  }

  next_due = curve.due_time(1)
  results = Results.new(curve.stretches.size, goals)
  Pacer { curve, limits, counts: Counts {}, in_flight: Map(), next_due, latest: 0s, results }
}

spec fn Pacer.is_on_time(self, number: Int, now: Duration) -> Bool {
  @curve.due_time(number) is some(due) and due <= now and now - due <= @limits.tolerance
}

spec fn Pacer.could_start(self, number: Int, now: Duration) -> Bool {
  not @is_stopped
    and number > @counts.total()
    and @is_on_time(number, now)
    and @in_flight.size < @limits.max_in_flight
}

// Reports that the caller is ready to start a request. It's given the earliest arrival that's due
// and not too late, if there's room. Read the clock again for each call, so that the time spent
// sending one request counts toward the next one's lateness.
pub fn Pacer.try_start(edit self, now: Duration) -> Decision fails Misuse {
  claim never panics
  claim terminates
  claim if now < old @latest { fails :clock_went_back } else { succeeds }
  claim if fails { identical(self, old self) } else { @latest == now }
  claim if succeeds { result.accounts_for(old @counts, @counts) }
  claim identical(@results, old @results)
  claim @is_stopped == old @is_stopped
  claim if succeeds and @is_stopped { result == Decision { action: :done } }

  // No try is wasted. If there's room, and any arrival could still start, then one does.
  claim every number: Int {
    if succeeds and (old self).could_start(number, now) { result.action is :start(_) }
  }

  // A request starts on time, and only if there's room for it.
  claim if succeeds and result.action is :start(request) {
    (old self).could_start(request.number, now)
      and request.started == now
      and @curve.due_time(request.number) == request.due
      and @in_flight.size == old @in_flight.size + 1
      and @in_flight.get(request.number) == request
      and every other: Int {
        other == request.number or @in_flight.get(other) == (old @in_flight).get(other)
      }
  }

  // The reason for a miss is true of every arrival in it.
  claim every number: Int {
    if succeeds and includes(result.late, number) {
      @curve.due_time(number) is some(due) and now - due > @limits.tolerance
    }
  }

  claim every number: Int {
    if succeeds and includes(result.at_limit, number) {
      @is_on_time(number, now) and old @in_flight.size == @limits.max_in_flight
    }
  }

  // Nothing queues. A caller with nothing to send is let go, with all that have come due counted.
  claim if succeeds and result.action is not :start(_) {
    (@is_stopped or @counts.total() == @curve.arrivals_by(now))
      and identical(@in_flight, old @in_flight)
  }

  claim if succeeds and result.action is :wait(until) { until > now and @next_due == until }
  claim if succeeds and result.action is :done {
    @is_stopped or @counts.total() == @curve.arrivals()
  }

  late = @advance_to(now)

  // None is left to wait for a place, or a slow response would delay it.
  is_full = @in_flight.size >= @limits.max_in_flight
  at_limit = if is_full { @miss_all_due_by(now, :at_limit) } else { none }

  // The count never passes the curve's total, so if nothing is left to come, the two are equal.
  proof curves.due_times_match_arrivals(@curve, @counts.total() + 1, now)
  due = @next_due else return Decision { action: :done, late, at_limit }
  if now < due { return Decision { action: :wait(due), late, at_limit } }

  request = Request { number: @counts.total() + 1, due, started: now }
  @in_flight[request.number] = request
  @counts.started += 1
  @next_due = @curve.due_time(request.number + 1)
  Decision { action: :start(request), late, at_limit }
}

// Ends the run at `now`. Every arrival that's due by then and isn't yet counted is missed, and
// later ones are never started or counted. Requests in flight stay so until their finishes are
// reported.
pub fn Pacer.stop(edit self, now: Duration) -> Leftovers fails Misuse {
  claim never panics
  claim terminates
  claim if now < old @latest { fails :clock_went_back } else { succeeds }
  claim if fails { identical(self, old self) } else { @latest == now and @is_stopped }
  claim if succeeds { result.accounts_for(old @counts, @counts) }
  claim identical(@results, old @results)
  claim identical(@in_flight, old @in_flight)

  // The first stop leaves nothing that's due uncounted, and a later one misses nothing.
  claim if succeeds {
    if old @is_stopped {
      result == Leftovers {}
    } else {
      @counts.total() == @curve.arrivals_by(now)
    }
  }

  // The reason for a miss is true of every arrival in it.
  claim every number: Int {
    if succeeds and includes(result.late, number) {
      @curve.due_time(number) is some(due) and now - due > @limits.tolerance
    }
  }

  claim every number: Int {
    if succeeds and includes(result.stopped, number) { @is_on_time(number, now) }
  }

  late = @advance_to(now)
  stopped = @miss_all_due_by(now, :stopped)
  @is_stopped = true
  @next_due = none
  Leftovers { late, stopped }
}

// Takes a reading of the clock, and misses the arrivals that are then past the tolerance.
fn Pacer.advance_to(edit self, now: Duration) -> Miss? fails Misuse {
  if now < @latest { fail :clock_went_back }
  proof curves.arrivals_never_fall(@curve, @latest, now)
  @latest = now

  late_by = now - @limits.tolerance - 1us
  prove every number in 1..=curves.max_arrivals + 1 {
    (number <= @curve.arrivals_by(now)) == (@curve.due_time(number) is some(due) and due <= now)
      and (number <= @curve.arrivals_by(late_by))
        == (@curve.due_time(number) is some(due) and due <= late_by)
  } by {
    curves.due_times_match_arrivals(@curve, number, now)
    curves.due_times_match_arrivals(@curve, number, late_by)
  }

  @miss_all_due_by(late_by, :late)
}

// They're missed together, so a long stall takes no longer to count than a short one.
fn Pacer.miss_all_due_by(edit self, time: Duration, reason: Reason) -> Miss? {
  require time <= @latest

  first = @counts.total() + 1
  proof curves.due_times_match_arrivals(@curve, first, time)
  proof curves.arrivals_never_fall(@curve, time, @latest)
  if time < (try @next_due) { return none }
  last = @curve.arrivals_by(time)
  match reason {
    :late => @counts.late += last - first + 1
    :at_limit => @counts.at_limit += last - first + 1
    :stopped => @counts.stopped += last - first + 1
  }

  @next_due = @curve.due_time(last + 1)
  Miss { first, last }
}

// Reports that a request ended at `time`, which frees its place whatever the outcome. Returns how
// long a visitor would have waited, which is from when it was due and not from when it started.
pub fn Pacer.finish(
  edit self,
  number: Int,
  time: Duration,
  outcome: Outcome = :success,
) -> ignorable Duration fails Misuse {
  spec found = (old @in_flight).get(number)

  claim never panics
  claim terminates
  claim succeeds == (found is some(request) and request.started <= time)
  claim if fails and found is none { fails :not_in_flight }
  claim if fails and found is not none { fails :clock_went_back }
  claim if fails { identical(self, old self) }
  claim identical(self, Pacer { ..old self, in_flight: @in_flight, results: @results })
  claim every other: Int {
    other == number or @in_flight.get(other) == (old @in_flight).get(other)
  }

  claim if succeeds and found is some(request) {
    result == time - request.due
      and not @in_flight.has(number)
      and @in_flight.size == old @in_flight.size - 1
  }

  // It's recorded once for the run and once for its own stretch, and then judged by each goal.
  claim if succeeds and found is some(request) {
    every part: Part {
      @failed_in(part)
        == (old self).failed_in(part)
          + Int(outcome is :failure and @curve.is_in_part(request.due, part))
    }
  }

  claim if succeeds and found is some(request) {
    every part: Part, limit: Duration {
      @answered_within(limit, part)
        == (old self).answered_within(limit, part) + Int(
          outcome is :success
            and @curve.is_in_part(request.due, part)
            and ranking.round_up(result) <= limit
        )
    }
  }

  claim if succeeds {
    every i, before in old @results.by_goal {
      @results.by_goal[i].good
        == before.good + Int(outcome is :success and result <= before.goal.time)
    }
  }

  request = @in_flight.get(number) else fail :not_in_flight
  if time < request.started { fail :clock_went_back }
  waited = time - request.due
  @results.add(@curve.stretch_at(request.due), outcome, waited)
  @in_flight.swap_remove(number)

  // No more arrivals are counted than a goal covers, so a met goal can't become broken.
  proof curves.due_times_match_arrivals(@curve, 1, @latest)
  waited
}

// How many requests have failed, of those that were due in a part of the curve. That's all of it,
// unless `stretch` gives a position in `curve.stretches`.
pub fn Pacer.failures(self, stretch: Part = none) -> Int {
  require @curve.has_part(stretch)
  claim result == @failed_in(stretch)

  @results.tally_of(stretch).failures
}

// Ranks the arrivals that are counted so far by their waits, with the unanswered last, and gives
// the one at `share` of them. Its wait is rounded up to three significant digits. As in `failures`,
// `stretch` chooses a part of the curve. It's none if that part has no arrivals counted.
pub fn Pacer.percentile(self, share: Share, stretch: Part = none) -> Percentile? {
  require @curve.has_part(stretch)

  spec ranked = @curve.arrivals_among(@counts.total(), stretch)

  claim (result is none) == (ranked == 0)

  // It's within a limit exactly when its share of the arrivals are.
  claim every limit: Duration {
    ranking.is_within(result, limit)
      == (ranked > 0 and @answered_within(limit, stretch) * whole_share >= share.units * ranked)
  }

  // The unanswered are all the arrivals that the tally has no wait for, so a miss costs nothing
  // here.
  counted = @curve.arrivals_among(@counts.total(), stretch)
  if counted == 0 { return none }
  @results.tally_of(stretch).at_rank(ranking.rank_of(share, counted))
}

// How each goal stands, in the order that they were given. A goal covers all of the curve's
// arrivals, or after a stop, those that were due by then.
pub fn Pacer.scores(self) -> List<Score> {
  claim result.size == @results.by_goal.size
  claim every i, progress in @results.by_goal {
    result[i].goal == progress.goal
      and result[i].good == progress.good
      and result[i].covered == @covered()
      and result[i].verdict == @verdict_on(progress)
  }

  // Once the run is over and nothing is in flight, every goal is decided.
  claim if (@is_stopped or @counts.total() == @curve.arrivals()) and @in_flight.is_empty() {
    every score in result { score.verdict is not :undecided }
  }

  proof curves.due_times_match_arrivals(@curve, 1, @latest)
  covered = if @is_stopped { @counts.total() } else { @curve.arrivals() }

  // A request in flight might be good however old it is, since its finish can be reported late.
  pending = @in_flight.size + (covered - @counts.total())
  @results.by_goal.map(progress => {
    verdict = goal.judge(progress.goal.share, progress.good, pending, covered)
    Score { goal: progress.goal, verdict, good: progress.good, covered }
  })
}
