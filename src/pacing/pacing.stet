// Holds a load test to its curve's schedule, and accounts for every arrival.
//
// A Pacer never reads a clock or waits. Each call is given the time since the run began.

pub module

must not panic

import ./curve as curves { Curve }

pub type Tolerance = Duration where it >= 0s, "can't be negative"
pub type MaxInFlight = Int where it >= 1, "has to be at least 1"

// A request may start up to `tolerance` after it's due, if fewer than `max_in_flight` are running.
pub data Limits { tolerance: Tolerance, max_in_flight: MaxInFlight }

pub data Request { number: Int, due: Duration, started: Duration }

pub type Reason = late | at_limit

// The arrivals numbered from `first` to `last`, including both, will never be started.
pub data Miss { first: Int, last: Int, reason: Reason }

pub type Decision =
  | start(Request)  // Send it now, and call `finish` when it ends.
  | missed(Miss)
  | wait(until: Duration)  // Nothing is due before then.
  | done                   // Every arrival is counted, though some may still be in flight.

pub data Counts { started: Int = 0, late: Int = 0, at_limit: Int = 0 }
  where started >= 0, late >= 0, at_limit >= 0, started + late + at_limit <= curves.max_arrivals

pub fn Counts.missed(self) -> Int { @late + @at_limit }

pub fn Counts.total(self) -> Int {
  claim result == @started + @late + @at_limit

  @started + @missed()
}

pub table Misuse  | message: Str {
  clock_went_back | "the time is earlier than one that was already reported"
  not_in_flight   | "that request was never started, or has already finished"
}

pub Misuse is Shown {
  fn text(self) -> Text { @message }
}

// Arrivals are counted in order, so those that are counted are the ones from 1 to `counts.total()`.
pub type Pacer {
  pub readonly curve: Curve,
  pub readonly limits: Limits,
  pub readonly counts: Counts,
  pub readonly in_flight: Map<Int, Request>,  // by number
  pub readonly next_due: Duration?,  // when the first arrival that isn't counted yet is due
  pub readonly latest: Duration,  // the last time that was given to `try_start`
}
  claim @counts.total() <= @curve.arrivals_by(@latest) and @latest >= 0s
  claim @next_due == @curve.due_time(@counts.total() + 1)
  claim @in_flight.size <= @limits.max_in_flight
  claim every number, request in @in_flight {
    request.number == number and number <= @counts.total() and 0s < request.due <= request.started
  }

  // Nothing that happens in a run changes its schedule or its limits.
  claim every method { identical(@curve, old @curve) and @limits == old @limits }

pub fn Pacer.new(take curve: Curve, limits: Limits) -> Pacer {
  claim identical(result.curve, old curve) and result.limits == limits
  claim result.counts == Counts {} and result.in_flight.is_empty() and result.latest == 0s

  next_due = curve.due_time(1)
  Pacer { curve, limits, counts: Counts {}, in_flight: Map(), next_due, latest: 0s }
}

// The arrival isn't counted yet, it's due and within the tolerance, and there's room for it.
spec fn Pacer.could_start(self, number: Int, now: Duration) -> Bool {
  number > @counts.total()
    and @in_flight.size < @limits.max_in_flight
    and @curve.due_time(number) is some(due)
    and due <= now
    and now - due <= @limits.tolerance
}

// Reports that the caller is ready to start a request, and decides on the earliest arrival that's
// due. Call it again until it says to wait, with a new reading of the clock each time, so that the
// time spent sending one request counts toward the next one's lateness.
pub fn Pacer.try_start(edit self, now: Duration) -> Decision fails Misuse {
  spec before = old @counts
  spec next = before.total() + 1

  claim never panics
  claim terminates
  claim if now < old @latest { fails :clock_went_back } else { succeeds }
  claim if fails { identical(self, old self) } else { @latest == now }

  // No try is wasted. If there's room, and any arrival could still start, then one does.
  claim every number: Int {
    if succeeds and (old self).could_start(number, now) { result is :start(_) }
  }

  // A caller with nothing to send is let go, so that it can see to its responses.
  claim if succeeds and result is not :start(_) { result is :wait(_) | :done }

  // A request starts on time, and only if there's room for it.
  claim if succeeds and result is :start(request) {
    request.number == next
      and request.started == now
      and @curve.due_time(next) == request.due
      and request.due <= now
      and now - request.due <= @limits.tolerance
      and @counts.started == before.started + 1
      and @counts.total() == next
      and @counts.late == before.late
      and @in_flight.size == old @in_flight.size + 1
      and @in_flight.get(next) == request
  }

  claim every other: Int {
    other == next or @in_flight.get(other) == (old @in_flight).get(other)
  }

  claim if succeeds and result is not :start(_) {
    @counts.started == before.started and identical(@in_flight, old @in_flight)
  }

  // Missed arrivals are counted under their reason, which is true of every one of them.
  claim if succeeds and result is :missed(miss) {
    miss.first == next
      and miss.first <= miss.last
      and miss.last == @counts.total()
      and match miss.reason {
        :late => @counts.at_limit == before.at_limit
        :at_limit => @counts.late == before.late and @in_flight.size == @limits.max_in_flight
      }
  }

  claim if succeeds and result is :missed(miss) {
    every number in miss.first..=miss.last {
      @curve.due_time(number) is some(due)
        and due <= now
        and (miss.reason == :late) == (now - due > @limits.tolerance)
    }
  }

  // Nothing queues. A miss takes all that are late, or at the limit all that are due.
  claim if succeeds and result is :missed(miss) {
    match miss.reason {
      :late => not (@next_due is some(due) and now - due > @limits.tolerance)
      :at_limit => not (@next_due is some(due) and due <= now)
    }
  }

  // The caller is only let go when every arrival that has come due is counted.
  claim if succeeds and result is :wait(_) | :done {
    @counts == before and @counts.total() == @curve.arrivals_by(now)
  }

  claim if succeeds and result is :wait(until) { until > now and @curve.due_time(next) == until }
  claim if succeeds and result is :done { @counts.total() == @curve.arrivals() }

  if now < @latest { fail :clock_went_back }
  number = @counts.total() + 1
  proof curves.arrivals_never_fall(@curve, @latest, now)
  proof curves.due_times_match_arrivals(@curve, number, now)
  @latest = now
  due = @next_due else return :done
  if now < due { return :wait(due) }

  // All that are late are missed together, so a long stall takes no longer to count than a short
  // one.
  late_by = now - @limits.tolerance - 1us
  proof curves.arrivals_never_fall(@curve, late_by, now)
  prove every later in number..=@curve.arrivals_by(now) {
    @curve.due_time(later) is some(its_due)
      and due <= its_due <= now
      and (its_due <= late_by) == (later <= @curve.arrivals_by(late_by))
  } by {
    curves.due_times_match_arrivals(@curve, later, now)
    curves.due_times_match_arrivals(@curve, later, late_by)
    curves.due_times_match_arrivals(@curve, later, due - 1us)
  }

  decision: Decision = if due <= late_by {
    last = @curve.arrivals_by(late_by)
    @counts.late += last - number + 1
    :missed(Miss { first: number, last, reason: :late })
  } else if @in_flight.size >= @limits.max_in_flight {
    // None is left to wait for a place, or a slow response would delay it.
    last = @curve.arrivals_by(now)
    @counts.at_limit += last - number + 1
    :missed(Miss { first: number, last, reason: :at_limit })
  } else {
    request = Request { number, due, started: now }
    @in_flight[number] = request
    @counts.started += 1
    :start(request)
  }

  @next_due = @curve.due_time(@counts.total() + 1)
  proof curves.due_times_match_arrivals(@curve, @counts.total() + 1, now)
  decision
}

// Reports that a request ended at `time`, however it ended, which frees its place. Returns how long
// a visitor would have waited, which is measured from when it was due and not from when it started.
pub fn Pacer.finish(edit self, number: Int, time: Duration) -> ignorable Duration fails Misuse {
  spec found = (old @in_flight).get(number)

  claim never panics
  claim terminates
  claim succeeds == (found is some(request) and request.started <= time)
  claim if fails and found is none { fails :not_in_flight }
  claim if fails and found is not none { fails :clock_went_back }
  claim if fails { identical(self, old self) }
  claim identical(self, Pacer { ..old self, in_flight: @in_flight })
  claim every other: Int {
    other == number or @in_flight.get(other) == (old @in_flight).get(other)
  }

  claim if succeeds and found is some(request) {
    result == time - request.due
      and not @in_flight.has(number)
      and @in_flight.size == old @in_flight.size - 1
  }

  request = @in_flight.get(number) else fail :not_in_flight
  if time < request.started { fail :clock_went_back }
  waited = time - request.due
  @in_flight.swap_remove(number)
  waited
}
