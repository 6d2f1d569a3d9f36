// The helpers come first, then the runs that reach their end, and then those that are ended early.

import sim
import ../src/pacing/pacing { Counts, MaxInFlight, Tolerance }

// Every test describes its load test with one of these, and runs it with `run`.
data Load {
  curve: Text,
  tolerance: Tolerance = 20ms,
  max_in_flight: MaxInFlight = 100,
  goals: List<Text> = [],
}

fn Load.run(self, send: concurrent fn(Request) -> Outcome) -> Pacer {
  limits = Limits { tolerance: @tolerance, max_in_flight: @max_in_flight }
  goals = @goals.map(goal => notation.parse_goal(goal))
  load_test(Pacer.new(notation.parse(@curve), limits, goals), send)
}

// A sender that succeeds even if the end of the run cuts its wait short.
fn succeed_after(time: Duration) -> Outcome {
  _ = tasks.sleep(time)
  :success
}

// A sender that the end of the run can't cut short.
fn succeed_uncanceled_after(time: Duration) -> Outcome {
  _ = tasks.uncanceled(1h, () => Timer.sleep(time))
  :success
}

shared port Site = Visitors { enter, leave, peak, served }

type Visitors { inside: Int = 0, most: Int = 0, numbers: Set<Int> = Set() }

fn Visitors.enter(edit self, number: Int) {
  @inside += 1
  @most = max(@most, @inside)
  @numbers.add(number)
}

fn Visitors.leave(edit self) { @inside -= 1 }
fn Visitors.peak(self) -> Int { @most }
fn Visitors.served(self) -> Int { @numbers.size }

// ---- Keeping to the schedule

test "responses that take an hour don't hold up the next request" {
  load = Load { curve: "steady 20 for 5s", tolerance: 2ms }
  expect load.run(_ => succeed_after(1h)).counts == Counts { started: 100 }
}

test "the pool has no limit of its own, even with thousands of requests in flight" {
  load = Load { curve: "steady 100 for 50s", tolerance: 2ms, max_in_flight: 5000 }
  expect load.run(_ => succeed_after(1h)).counts == Counts { started: 5000 }
}

test "nothing comes between a sleep and the next try" {
  sim.set_max_delay(0s)
  load = Load { curve: "steady 500 for 1s", tolerance: 0s, max_in_flight: 1 }
  expect load.run(_ => :success).counts == Counts { started: 500 }
}

test "a request that holds the core makes the next ones late, and no burst follows" {
  // The core is held from 25ms to 525ms, when arrival 11 is due.
  load = Load { curve: "steady 20 for 1s", tolerance: 5ms }
  began = Clock.monotonic()
  pacer = load.run(request => {
    expect Clock.monotonic() - began <= request.due + 5ms
    if request.number == 1 { Timer.block_core(500ms) }
    :success
  })

  expect pacer.counts == Counts { started: 11, late: 9 }
}

// Each sleep ends late by a part of its length. On Linux that's a thousandth, or five under `nice`.
type Thousandths = Int where 0 <= it <= 5
type Oversleeper { extra: Thousandths }

Oversleeper is Timer {
  forward block_core

  fn sleep(self, time: Duration) -> Timer.sleep { Timer.sleep(time + time * @extra / 1000) }
}

// It has 13 arrivals.
fn Load.after_pause(pause: Str) -> Load {
  curve = "pause for {pause}, steady 0.1 for 30s, steady 100 for 100ms"
  Load { curve, tolerance: 2ms, max_in_flight: 1 }
}

type Seconds = Int where 1 <= it <= 99 * 365 * 86_400
type Halvings = Int where 0 <= it <= 31

// Halving spreads the pauses over every scale. It also saves simulated time, since the test runner
// overflows once a test's runs add up to about a million years, as they may with `--for`.
test "an idle generator is on time after any pause" (
  longest: Seconds,
  halvings: Halvings,
  extra: Thousandths,
) {
  sim.set_max_delay(0s)
  load = Load.after_pause("{max(1, longest >> halvings)}s")
  with Timer = Oversleeper { extra } {
    expect load.run(_ => :success).counts == Counts { started: 13 }
  }
}

test "a pause may be longer than `forever`" {
  sim.set_max_delay(0s)
  load = Load.after_pause(each("1005075627s", "99y"))
  with Timer = Oversleeper { extra: 5 } {
    expect load.run(_ => :success).counts == Counts { started: 13 }
  }
}

// ---- The limit on requests in flight

test "with requests running at once, the limit holds and every arrival is counted"
    with Site = Visitors {} {
  load = Load { curve: "steady 20 for 1s", max_in_flight: 3 }
  simulate(() => {
    pacer = load.run(request => {
      Site.enter(request.number)
      _ = tasks.sleep((1 + request.number % 4) * 100ms)
      Site.leave()
      :success
    })

    expect pacer.counts.total() == 20 and pacer.counts.started == Site.served()
  })

  expect Site.peak() <= 3
}

test "each request is sent at its time, and its response frees its place" {
  // Arrivals are 50ms apart, so the one place is free again for every third.
  load = Load { curve: "steady 20 for 3s", tolerance: 2ms, max_in_flight: 1 }
  began = Clock.monotonic()
  pacer = load.run(request => {
    expect request.number % 3 == 1 and request.due == request.number * 50ms - 25ms
    expect request.due <= Clock.monotonic() - began <= request.due + 2ms
    succeed_after(120ms)
  })

  expect pacer.counts == Counts { started: 20, at_limit: 40 }
}

test "a request that panics frees its place" {
  sim.allow_panics(1)
  load = Load { curve: "steady 20 for 1s", tolerance: 2ms, max_in_flight: 1 }
  pacer = load.run(request => {
    if request.number == 3 { panic("a bug in the tester's request") }
    :success
  })

  expect pacer.counts == Counts { started: 20 }
}

// A generator that's short of CPU. Each reading of the clock holds the core for a millisecond.
type BusyCore {}

BusyCore is Clock {
  forward now, monotonic_micros

  fn monotonic(self) -> MonotonicTime {
    Timer.block_core(1ms)
    Clock.monotonic()
  }
}

test "responses still free their places when a try takes as long as the gap between arrivals" {
  load = Load { curve: "steady 1000 for 1s", max_in_flight: 2 }
  with Clock = BusyCore {} {
    // Each of the two places is used ten times.
    expect load.run(_ => succeed_after(100ms)).counts == Counts { started: 20, at_limit: 980 }
  }
}

// ---- Outcomes

test "the sender says whether its request succeeded, and a panic is a failure" {
  sim.set_max_delay(0s)
  sim.allow_panics(2)
  load = Load { curve: "steady 10 for 1s", goals: ["70% within 250ms"] }
  pacer = load.run(request => {
    _ = tasks.sleep(250ms)
    if request.number is 3 | 10 { panic("a bug in the tester's request") }
    if request.number == 5 { :failure } else { :success }
  })

  expect pacer.counts == Counts { started: 10 } and pacer.failures() == 3
  expect pacer.percentile(70) == :waited(250ms) and pacer.percentile(71) == :unanswered
  expect pacer.scores()[0].verdict == :met
}

test "in any order of tasks, requests that end together are each counted once" {
  sim.set_max_delay(0s)
  load = Load { curve: "steady 10 for 600ms", goals: ["60% within 1s"] }
  simulate(only: [], () => {
    pacer = load.run(request => {
      _ = tasks.sleep(1s - request.started)
      if request.number % 2 == 0 { :failure } else { :success }
    })

    expect pacer.failures() == 3 and pacer.percentile(50) == :waited(950ms)
    expect pacer.scores()[0].good == 3 and pacer.scores()[0].verdict == :broken
  })
}

// ---- Ending early: what's counted

// Times are multiples of 5ms, so that events often fall on the same moment.
type Ticks = Int where 0 <= it <= 60
type Few = Int where 1 <= it <= 8

// The two ways to end a run early.
type Ending = deadline | cancel

fn Ending.after<Result: Owned>(self, time: Duration, run: fn() -> Result) -> Result {
  match self {
    :deadline => tasks.limit_waits(time, run)
    :cancel => tasks.cancel_when(run, () => { _ = tasks.sleep(time) })
  }
}

// Also gives the time at which a bystander noticed the end, which a freeze can put off.
fn Ending.noticed_after<Result: Owned>(
  self,
  time: Duration,
  run: concurrent fn() -> Result,
) -> (Result, Duration) {
  began = Clock.monotonic()
  @after(time, () => tasks.all(run, () => {
    _ = tasks.sleep(forever)
    Clock.monotonic() - began
  }))
}

// A request holds the core, either as it's sent or after a wait.
data Freeze { request: Few, after: Ticks?, length: Ticks }

// A plan for a run that's ended early, which a test can generate.
data EarlyEnd {
  ending: Ending,
  ends: Ticks,
  hundreds_a_second: Few,
  tolerance: Ticks,
  max_in_flight: Few,
  response: Ticks,
  can_cut_short: Bool,
  freeze: Freeze?,
}

fn EarlyEnd.load(self, curve: Str) -> Load {
  Load { curve, tolerance: @tolerance * 5ms, max_in_flight: @max_in_flight }
}

fn EarlyEnd.send(self, request: Request) -> Outcome {
  expect not tasks.is_canceled()
  Site.enter(request.number)
  if @freeze is some(freeze) and freeze.request == request.number {
    if freeze.after is some(ticks) { _ = tasks.sleep(ticks * 5ms) }
    if not tasks.is_canceled() { Timer.block_core(freeze.length * 5ms) }
  }

  time = @response * 5ms
  outcome = if @can_cut_short { succeed_after(time) } else { succeed_uncanceled_after(time) }
  Site.leave()
  outcome
}

fn check_early_end(plan: EarlyEnd) {
  load = plan.load("steady {plan.hundreds_a_second * 100} for 400ms")
  (pacer, ended) =
    plan.ending.noticed_after(plan.ends * 5ms, () => load.run(request => plan.send(request)))
  expect pacer.counts.total() == notation.parse(load.curve).arrivals_by(ended)
  expect pacer.counts.started == Site.served()
}

test "however a run ends, it counts just the arrivals that were due by then" (plan: EarlyEnd)
    with Site = Visitors {} {
  sim.set_max_delay(0s)
  check_early_end(plan)
}

test "in any order of tasks, a run that's ended as an arrival is due counts it once"
    with Site = Visitors {} {
  sim.set_max_delay(0s)
  plan = EarlyEnd {
    ending: each(Ending.all),
    ends: 11,
    hundreds_a_second: 1,
    tolerance: 1,
    max_in_flight: 3,
    response: 8,
    can_cut_short: each(false, true),
    freeze: none,
  }

  simulate(only: [], () => check_early_end(plan))
}

test "a run ends at its caller's deadline" {
  load = Load { curve: "steady 20 for 1m", tolerance: 2ms, max_in_flight: 1 }
  expect tasks.within(1s, () => load.run(_ => :success).counts)
    == :cut_short(Counts { started: 20 })
}

test "a generator that's frozen past its deadline counts what came due meanwhile" {
  // The core is held from 225ms to 2.225s, when arrival 45 is due.
  sim.set_max_delay(0s)
  load = Load { curve: "steady 20 for 1m" }
  counts = tasks.within(
    1s,
    () => load.run(request => {
      if request.number == 5 { Timer.block_core(2s) }
      :success
    }).counts,
  )

  expect counts == :cut_short(Counts { started: 5, late: 39, stopped: 1 })
}

test "nothing starts after the deadline, though a sleep ended before it" {
  // The freeze begins while the generator is asleep until 275ms.
  sim.set_max_delay(0s)
  load = Load { curve: "steady 20 for 1m" }
  counts = tasks.within(
    1s,
    () => load.run(request => {
      if request.number == 5 {
        _ = tasks.sleep(10ms)
        Timer.block_core(1990ms)
      }

      :success
    }).counts,
  )

  expect counts == :cut_short(Counts { started: 5, late: 39, stopped: 1 })
}

test "waiting for requests in flight after the deadline adds no misses" {
  sim.set_max_delay(0s)
  load = Load { curve: "steady 20 for 1m" }
  began = Clock.monotonic()
  counts = tasks.within(1s, () => load.run(_ => succeed_uncanceled_after(3s)).counts)
  expect counts == :cut_short(Counts { started: 20 })
  expect Clock.monotonic() - began == 3.975s
}

test "waiting for requests in flight after a freeze past the deadline adds no misses" {
  sim.set_max_delay(0s)
  load = Load { curve: "steady 20 for 1m" }
  counts = tasks.within(
    1s,
    () => load.run(request => {
      if request.number == 5 { Timer.block_core(2s) }
      succeed_uncanceled_after(3s)
    }).counts,
  )

  expect counts == :cut_short(Counts { started: 5, late: 39, stopped: 1 })
}

test "a request that cancels its pool ends the run" {
  sim.set_max_delay(0s)
  load = Load { curve: "steady 20 for 1m" }
  pacer = load.run(request => {
    if request.number == 5 {
      Timer.block_core(2s)
      tasks.cancel_siblings()
    }

    :success
  })

  expect pacer.counts == Counts { started: 5, late: 39, stopped: 1 }
}

test "a run is whole if its deadline interrupted nothing" {
  load = Load { curve: "steady 2 for 1s", tolerance: 2ms, max_in_flight: 2 }
  expect tasks.within(1s, () => load.run(_ => succeed_uncanceled_after(3s)).counts)
    == :whole(Counts { started: 2 })
}

// ---- Ending early: what the report says

test "a run that's cut short says how many of its arrivals came due" {
  sim.set_max_delay(0s)
  load = Load { curve: "steady 10 for 2s, steady 10000 for 1h", goals: ["90% within 500ms"] }
  pacer = each(Ending.all).after(1s, () => load.run(_ => succeed_after(20ms)))
  expect describe(pacer) == """
    ended early: 10 of 36,000,020 arrivals came due
    10 started, 0 late, 0 at the limit, 0 stopped
    0 failed
    50%: 20ms
    90%: 20ms
    99%: 20ms
    90% within 500ms: met
    """
}

test "arrivals that were missed in a freeze came due too" {
  sim.set_max_delay(0s)
  load = Load { curve: "steady 20 for 1m", goals: ["90% within 500ms"] }
  pacer = each(Ending.all).after(1s, () => load.run(request => {
    if request.number == 5 { Timer.block_core(2s) }
    :success
  }))

  expect describe(pacer).lines()[0] == "ended early: 45 of 1,200 arrivals came due"
}

test "a run ended early even if only its last arrival never came due" {
  sim.set_max_delay(0s)
  load = Load { curve: "steady 10 for 1.05s", goals: ["90% within 500ms"] }
  pacer = each(Ending.all).after(1s, () => load.run(_ => pretend_to_send()))
  expect describe(pacer).lines()[0] == "ended early: 10 of 11 arrivals came due"
}

test "a run that's ended before its first arrival returns at once, and breaks its goal" {
  sim.set_max_delay(0s)
  load = Load { curve: "pause for 5s, steady 10 for 1s", goals: ["90% within 500ms"] }
  began = Clock.monotonic()
  pacer = each(Ending.all).after(1s, () => load.run(_ => pretend_to_send()))
  expect describe(pacer) == """
    ended early: 0 of 10 arrivals came due
    0 started, 0 late, 0 at the limit, 0 stopped
    0 failed
    90% within 500ms: broken
    """
  expect Clock.monotonic() - began == 1s
}

test "a run that's ended in its final pause is a full pass" {
  sim.set_max_delay(0s)
  load = Load { curve: "steady 10 for 1s, pause for 5s", goals: ["90% within 500ms"] }
  pacer = each(Ending.all).after(1s, () => load.run(_ => pretend_to_send()))
  expect describe(pacer) == """
    10 started, 0 late, 0 at the limit, 0 stopped
    0 failed
    50%: 300ms
    90%: 300ms
    99%: 300ms
    90% within 500ms: met
    """
}

// The run may end in either pause or between them, and the curve may have no arrivals.
test "a report says that it ended early exactly when some arrivals never came due" (
  plan: EarlyEnd,
  pause: Few,
  length: Ticks,
) with Site = Visitors {} {
  sim.set_max_delay(0s)
  steady = "steady {plan.hundreds_a_second * 100} for {1 + length * 5}ms"
  load = plan.load("pause for {pause * 5}ms, {steady}, pause for 1s")
  (pacer, ended) =
    plan.ending.noticed_after(plan.ends * 5ms, () => load.run(request => plan.send(request)))
  curve = notation.parse(load.curve)
  report = describe(pacer)
  if curve.due_time(curve.arrivals()) is some(last_due) and last_due > ended {
    warning = "ended early: {curve.arrivals_by(ended)} of {curve.arrivals()} arrivals came due"
    expect report.starts_with("{warning}\n{Site.served()} started")
  } else {
    expect report.starts_with("{Site.served()} started") and not report.contains("ended early")
  }
}

// ---- Ending early: the requests in flight

test "a caller's own sender is cut short when the run ends, and the goal is decided" {
  sim.set_max_delay(0s)
  load = Load { curve: "steady 10 for 1m", goals: ["71% within 1s"] }
  pacer = each(Ending.all).after(1s, () => {
    load.run(_ => if tasks.sleep(300ms) is :woke { :success } else { :failure })
  })

  expect describe(pacer) == """
    ended early: 10 of 600 arrivals came due
    10 started, 0 late, 0 at the limit, 0 stopped
    3 failed
    50%: 300ms
    90%: unanswered
    99%: unanswered
    71% within 1s: broken
    """
}

test "the example's sender lets its requests finish when the run ends early" {
  sim.set_max_delay(0s)
  load = Load { curve: "steady 100 for 1m", goals: ["90% within 500ms"] }
  began = Clock.monotonic()
  pacer = each(Ending.all).after(1s, () => load.run(_ => pretend_to_send()))
  expect describe(pacer) == """
    ended early: 100 of 6,000 arrivals came due
    100 started, 0 late, 0 at the limit, 0 stopped
    0 failed
    50%: 300ms
    90%: 300ms
    99%: 300ms
    90% within 500ms: met
    """
  expect Clock.monotonic() - began == 1.295s
}

test "a site that never answers holds up a run for 5s after its last start" {
  sim.set_max_delay(0s)
  load = Load { curve: "steady 100 for 1m", goals: ["90% within 500ms"] }
  began = Clock.monotonic()
  pacer = each(Ending.all).after(1s, () => load.run(_ => pretend_to_send(forever)))
  expect describe(pacer) == """
    ended early: 100 of 6,000 arrivals came due
    100 started, 0 late, 0 at the limit, 0 stopped
    100 failed
    50%: unanswered
    90%: unanswered
    99%: unanswered
    90% within 500ms: broken
    """
  expect Clock.monotonic() - began == 5.995s
}

test "a freeze past both the run's end and the 5s doesn't fail responses that came in time" {
  // The task that cancels is frozen too, so the arrival that's due as the freeze ends still starts.
  (ending, counts) = each(
    (Ending.deadline, "5 started, 199 late, 0 at the limit, 1 stopped"),
    (Ending.cancel, "6 started, 199 late, 0 at the limit, 0 stopped"),
  )

  sim.set_max_delay(0s)
  load = Load { curve: "steady 20 for 1m", goals: ["90% within 500ms"] }
  pacer = ending.after(1s, () => load.run(request => {
    if request.number == 5 { Timer.block_core(10s) }
    pretend_to_send()
  }))

  expect describe(pacer).lines()[1..3] == [counts, "0 failed"]
}

// Responses take from 0s to 6s, so some are within the sender's 5s and some aren't.
test "however a run ends, each of the example's requests gets its true outcome and wait" (
  ending: Ending,
  ends: Ticks,
  responses: [Ticks; 3],
) {
  sim.set_max_delay(0s)
  load = Load { curve: "steady 100 for 200ms", goals: ["90% within 3s"] }
  times = List.filled_by(20, i => responses[i % 3] * 100ms)
  began = Clock.monotonic()
  pacer = ending.after(ends * 5ms, () => {
    load.run(request => {
      time = times[request.number - 1]
      outcome = pretend_to_send(time)
      expect (outcome is :success) == (time < 5s)
      expect Clock.monotonic() - began == request.started + min(time, 5s)
      outcome
    })
  })

  due = times[..pacer.curve.arrivals_by(ends * 5ms)]
  expect pacer.counts.total() == due.size and pacer.in_flight.is_empty()
  sent = due[..pacer.counts.started]
  expect pacer.failures() == sent.count(time => time >= 5s)
  expect pacer.scores()[0].good == sent.count(time => time <= 3s)
}
