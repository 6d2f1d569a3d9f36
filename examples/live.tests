import sim
import ../src/pacing/curve { Curve }
import ../src/pacing/pacing { Counts }

// The counts of a run in which every request succeeds, unless it panics.
fn run_counts(take pacer: Pacer, send: concurrent fn(Request)) -> Counts {
  load_test(pacer, request => {
    send(request)
    :success
  }).counts
}

shared port Site = Visitors { enter, leave, peak, served }

type Visitors { inside: Int = 0, most: Int = 0, numbers: Set<Int> = Set() }

fn Visitors.enter(edit self, number: Int) {
  @inside += 1
  @most = max(@most, @inside)
  @numbers.add(number)
}

fn Visitors.leave(edit self) { @inside -= 1 }
fn Visitors.peak(self) -> Int { @most }
fn Visitors.served(self) -> Int { @numbers.size }

test "with requests running at once, the limit holds and every arrival is counted"
    with Site = Visitors {} {
  limits = Limits { tolerance: 20ms, max_in_flight: 3 }
  simulate(() => {
    counts = run_counts(Pacer.new(notation.parse("steady 20 for 1s"), limits), request => {
      Site.enter(request.number)
      _ = tasks.sleep((1 + request.number % 4) * 100ms)
      Site.leave()
    })

    expect counts.total() == 20 and counts.started == Site.served()
  })

  expect Site.peak() <= 3
}

test "responses that take an hour don't hold up the next request" {
  limits = Limits { tolerance: 2ms, max_in_flight: 100 }
  counts =
    run_counts(Pacer.new(notation.parse("steady 20 for 5s"), limits), _ => { _ = tasks.sleep(1h) })
  expect counts == Counts { started: 100 }
}

test "the pool has no limit of its own, even with thousands of requests in flight" {
  limits = Limits { tolerance: 2ms, max_in_flight: 5000 }
  counts = run_counts(Pacer.new(notation.parse("steady 100 for 50s"), limits), _ => {
    _ = tasks.sleep(1h)
  })

  expect counts == Counts { started: 5000 }
}

test "each request is sent at its time, and its response frees its place" {
  // Arrivals are 50ms apart, so the one place is free again for every third.
  limits = Limits { tolerance: 2ms, max_in_flight: 1 }
  began = Clock.monotonic()
  counts = run_counts(Pacer.new(notation.parse("steady 20 for 3s"), limits), request => {
    expect request.number % 3 == 1 and request.due == request.number * 50ms - 25ms
    expect request.due <= Clock.monotonic() - began <= request.due + 2ms
    _ = tasks.sleep(120ms)
  })

  expect counts == Counts { started: 20, at_limit: 40 }
}

test "nothing comes between a sleep and the next try" {
  sim.set_max_delay(0s)
  limits = Limits { tolerance: 0s, max_in_flight: 1 }
  expect run_counts(Pacer.new(notation.parse("steady 500 for 1s"), limits), _ => {})
    == Counts { started: 500 }
}

test "a request that holds the core makes the next ones late, and no burst follows" {
  // The core is held from 25ms to 525ms, when arrival 11 is due.
  limits = Limits { tolerance: 5ms, max_in_flight: 100 }
  began = Clock.monotonic()
  counts = run_counts(Pacer.new(notation.parse("steady 20 for 1s"), limits), request => {
    expect Clock.monotonic() - began <= request.due + 5ms
    if request.number == 1 { Timer.block_core(500ms) }
  })

  expect counts == Counts { started: 11, late: 9 }
}

test "a request that panics frees its place" {
  sim.allow_panics(1)
  limits = Limits { tolerance: 2ms, max_in_flight: 1 }
  counts = run_counts(Pacer.new(notation.parse("steady 20 for 1s"), limits), request => {
    if request.number == 3 { panic("a bug in the tester's request") }
  })

  expect counts == Counts { started: 20 }
}

fn pacer_with_goal(curve: Str, goal: Str) -> Pacer {
  limits = Limits { tolerance: 20ms, max_in_flight: 100 }
  Pacer.new(notation.parse(curve), limits, [notation.parse_goal(goal)])
}

test "the sender says whether its request succeeded, and a panic is a failure" {
  sim.set_max_delay(0s)
  sim.allow_panics(2)
  pacer = load_test(pacer_with_goal("steady 10 for 1s", "70% within 250ms"), request => {
    _ = tasks.sleep(250ms)
    if request.number is 3 | 10 { panic("a bug in the tester's request") }
    if request.number == 5 { :failure } else { :success }
  })

  expect pacer.counts == Counts { started: 10 } and pacer.failures() == 3
  expect pacer.percentile(70) == :waited(250ms) and pacer.percentile(71) == :unanswered
  expect pacer.scores()[0].verdict == :met
}

test "in any order of tasks, requests that end together are each counted once" {
  sim.set_max_delay(0s)
  simulate(only: [], () => {
    pacer = load_test(pacer_with_goal("steady 10 for 600ms", "60% within 1s"), request => {
      _ = tasks.sleep(1s - request.started)
      if request.number % 2 == 0 { :failure } else { :success }
    })

    expect pacer.failures() == 3 and pacer.percentile(50) == :waited(950ms)
    expect pacer.scores()[0].good == 3 and pacer.scores()[0].verdict == :broken
  })
}

test "a caller's own sender is cut short when the run ends, and the goal is decided" {
  sim.set_max_delay(0s)
  pacer = each(Ending.all).after(1s, () => {
    load_test(pacer_with_goal("steady 10 for 1m", "71% within 1s"), _ => {
      if tasks.sleep(300ms) is :woke { :success } else { :failure }
    })
  })

  expect describe(pacer) == """
    ended early: 10 of 600 arrivals came due
    10 started, 0 late, 0 at the limit, 0 stopped
    3 failed
    50%: 300ms
    90%: unanswered
    99%: unanswered
    71% within 1s: broken
    """
}

// A generator that's short of CPU. Each reading of the clock holds the core for a millisecond.
type BusyCore {}

BusyCore is Clock {
  forward now, monotonic_micros

  fn monotonic(self) -> MonotonicTime {
    Timer.block_core(1ms)
    Clock.monotonic()
  }
}

test "responses still free their places when a try takes as long as the gap between arrivals" {
  limits = Limits { tolerance: 20ms, max_in_flight: 2 }
  with Clock = BusyCore {} {
    counts = run_counts(Pacer.new(notation.parse("steady 1000 for 1s"), limits), _ => {
      _ = tasks.sleep(100ms)
    })

    // Each of the two places is used ten times.
    expect counts == Counts { started: 20, at_limit: 980 }
  }
}

// Each sleep ends late by a part of its length. On Linux that's a thousandth, or five under `nice`.
type Thousandths = Int where 0 <= it <= 5
type Oversleeper { extra: Thousandths }

Oversleeper is Timer {
  forward block_core

  fn sleep(self, time: Duration) -> Timer.sleep { Timer.sleep(time + time * @extra / 1000) }
}

fn counts_after_pause(pause: Str, extra: Thousandths) -> Counts {
  sim.set_max_delay(0s)
  curve = notation.parse("pause for {pause}, steady 0.1 for 30s, steady 100 for 100ms")
  with Timer = Oversleeper { extra } {
    run_counts(Pacer.new(curve, Limits { tolerance: 2ms, max_in_flight: 1 }), _ => {})
  }
}

type Seconds = Int where 1 <= it <= 99 * 365 * 86_400
type Halvings = Int where 0 <= it <= 31

// Halving spreads the pauses over every scale. It also saves simulated time, since the test runner
// overflows once a test's runs add up to about a million years, as they may with `--for`.
test "an idle generator is on time after any pause" (
  longest: Seconds,
  halvings: Halvings,
  extra: Thousandths,
) {
  pause = max(1, longest >> halvings)
  expect counts_after_pause("{pause}s", extra) == Counts { started: 13 }
}

test "a pause may be longer than `forever`" {
  expect counts_after_pause(each("1005075627s", "99y"), 5) == Counts { started: 13 }
}

test "a run ends at its caller's deadline" {
  pacer = Pacer.new(notation.parse("steady 20 for 1m"), Limits { tolerance: 2ms, max_in_flight: 1 })
  expect tasks.within(1s, () => run_counts(pacer, _ => {})) == :cut_short(Counts { started: 20 })
}

fn counts_by_deadline(send: concurrent fn(Request)) -> Counts {
  sim.set_max_delay(0s)
  limits = Limits { tolerance: 20ms, max_in_flight: 100 }
  pacer = Pacer.new(notation.parse("steady 20 for 1m"), limits)
  :cut_short(counts) =
    tasks.within(1s, () => run_counts(pacer, send)) else panic("it ran to its end")
  counts
}

test "a generator that's frozen past its deadline counts what came due meanwhile" {
  // The core is held from 225ms to 2.225s, when arrival 45 is due.
  counts = counts_by_deadline(request => if request.number == 5 { Timer.block_core(2s) })
  expect counts == Counts { started: 5, late: 39, stopped: 1 }
}

fn wait_regardless(time: Duration) { _ = tasks.uncanceled(1h, () => Timer.sleep(time)) }

test "nothing starts after the deadline, though a sleep ended before it" {
  // The freeze begins while the generator is asleep until 275ms.
  counts = counts_by_deadline(request => if request.number == 5 {
    _ = tasks.sleep(10ms)
    Timer.block_core(1990ms)
  })

  expect counts == Counts { started: 5, late: 39, stopped: 1 }
}

test "waiting for requests in flight after the deadline adds no misses" {
  began = Clock.monotonic()
  expect counts_by_deadline(_ => wait_regardless(3s)) == Counts { started: 20 }
  expect Clock.monotonic() - began == 3.975s
}

test "nor does waiting for them after a freeze" {
  counts = counts_by_deadline(request => {
    if request.number == 5 { Timer.block_core(2s) }
    wait_regardless(3s)
  })

  expect counts == Counts { started: 5, late: 39, stopped: 1 }
}

test "a request that cancels its pool ends the run" {
  sim.set_max_delay(0s)
  limits = Limits { tolerance: 20ms, max_in_flight: 100 }
  counts = run_counts(Pacer.new(notation.parse("steady 20 for 1m"), limits), request => {
    if request.number == 5 {
      Timer.block_core(2s)
      tasks.cancel_siblings()
    }
  })

  expect counts == Counts { started: 5, late: 39, stopped: 1 }
}

test "a run is whole if its deadline interrupted nothing" {
  pacer = Pacer.new(notation.parse("steady 2 for 1s"), Limits { tolerance: 2ms, max_in_flight: 2 })
  expect tasks.within(1s, () => run_counts(pacer, _ => wait_regardless(3s)))
    == :whole(Counts { started: 2 })
}

// Times are multiples of 5ms, so that events often fall on the same moment.
type Ticks = Int where 0 <= it <= 60
type Few = Int where 1 <= it <= 8
type Ending = deadline | cancel

fn Ending.after<Result: Owned>(self, time: Duration, run: fn() -> Result) -> Result {
  match self {
    :deadline => tasks.limit_waits(time, run)
    :cancel => tasks.cancel_when(run, () => { _ = tasks.sleep(time) })
  }
}

// A request holds the core, either as it's sent or after a wait.
data Freeze { request: Few, after: Ticks?, length: Ticks }

data EarlyEnd {
  ending: Ending,
  ends: Ticks,
  hundreds_a_second: Few,
  tolerance: Ticks,
  max_in_flight: Few,
  response: Ticks,
  can_cut_short: Bool,
  freeze: Freeze?,
}

fn EarlyEnd.send(self, request: Request) {
  if @freeze is some(freeze) and freeze.request == request.number {
    if freeze.after is some(ticks) { _ = tasks.sleep(ticks * 5ms) }
    if not tasks.is_canceled() { Timer.block_core(freeze.length * 5ms) }
  }

  if @can_cut_short { _ = tasks.sleep(@response * 5ms) } else { wait_regardless(@response * 5ms) }
}

// Also gives the time at which a bystander noticed the end.
fn EarlyEnd.run(self, curve: Curve) -> (Pacer, Duration) {
  limits = Limits { tolerance: @tolerance * 5ms, max_in_flight: @max_in_flight }
  began = Clock.monotonic()
  tasks.all(
    () => load_test(Pacer.new(curve, limits), request => {
      expect not tasks.is_canceled()
      Site.enter(request.number)
      @send(request)
      Site.leave()
      :success
    }),
    () => {
      _ = tasks.sleep(forever)
      Clock.monotonic() - began
    },
  )
}

fn check_early_end(plan: EarlyEnd) {
  curve = notation.parse("steady {plan.hundreds_a_second * 100} for 400ms")
  (pacer, ended) = plan.ending.after(plan.ends * 5ms, () => plan.run(curve))
  expect pacer.counts.total() == curve.arrivals_by(ended) and pacer.counts.started == Site.served()
}

test "however a run ends, it counts just the arrivals that were due by then" (plan: EarlyEnd)
    with Site = Visitors {} {
  sim.set_max_delay(0s)
  check_early_end(plan)
}

test "in any order of tasks, a run that's ended as an arrival is due counts it once"
    with Site = Visitors {} {
  sim.set_max_delay(0s)
  plan = EarlyEnd {
    ending: each(Ending.all),
    ends: 11,
    hundreds_a_second: 1,
    tolerance: 1,
    max_in_flight: 3,
    response: 8,
    can_cut_short: each(false, true),
    freeze: none,
  }

  simulate(only: [], () => check_early_end(plan))
}

// The report of a run that's ended at 1s.
fn Ending.report(self, curve: Str, send: concurrent fn(Request) -> Outcome) -> Text {
  sim.set_max_delay(0s)
  pacer = pacer_with_goal(curve, "90% within 500ms")
  describe(@after(1s, () => load_test(pacer, send)))
}

test "a run that's cut short says how many of its arrivals came due" {
  report = each(Ending.all).report("steady 10 for 2s, steady 10000 for 1h", _ => {
    _ = tasks.sleep(20ms)
    :success
  })

  expect report == """
    ended early: 10 of 36,000,020 arrivals came due
    10 started, 0 late, 0 at the limit, 0 stopped
    0 failed
    50%: 20ms
    90%: 20ms
    99%: 20ms
    90% within 500ms: met
    """
}

test "arrivals that were missed in a freeze came due too" {
  report = each(Ending.all).report("steady 20 for 1m", request => {
    if request.number == 5 { Timer.block_core(2s) }
    :success
  })

  expect report.lines()[0] == "ended early: 45 of 1,200 arrivals came due"
}

test "a run ended early even if only its last arrival never came due" {
  report = each(Ending.all).report("steady 10 for 1.05s", _ => pretend_to_send())
  expect report.lines()[0] == "ended early: 10 of 11 arrivals came due"
}

// The run may end in either pause or between them, and the curve may have no arrivals.
test "a report says that it ended early exactly when some arrivals never came due" (
  plan: EarlyEnd,
  pause: Few,
  length: Ticks,
) with Site = Visitors {} {
  sim.set_max_delay(0s)
  load = "steady {plan.hundreds_a_second * 100} for {1 + length * 5}ms"
  curve = notation.parse("pause for {pause * 5}ms, {load}, pause for 1s")
  (pacer, ended) = plan.ending.after(plan.ends * 5ms, () => plan.run(curve))
  report = describe(pacer)
  if curve.due_time(curve.arrivals()) is some(last_due) and last_due > ended {
    warning = "ended early: {curve.arrivals_by(ended)} of {curve.arrivals()} arrivals came due"
    expect report.starts_with("{warning}\n{Site.served()} started")
  } else {
    expect report.starts_with("{Site.served()} started") and not report.contains("ended early")
  }
}

test "the example's sender lets its requests finish when the run ends early" {
  began = Clock.monotonic()
  expect each(Ending.all).report("steady 100 for 1m", _ => pretend_to_send()) == """
    ended early: 100 of 6,000 arrivals came due
    100 started, 0 late, 0 at the limit, 0 stopped
    0 failed
    50%: 300ms
    90%: 300ms
    99%: 300ms
    90% within 500ms: met
    """
  expect Clock.monotonic() - began == 1.295s
}

test "a run that's ended in its final pause is a full pass" {
  expect each(Ending.all).report("steady 10 for 1s, pause for 5s", _ => pretend_to_send()) == """
    10 started, 0 late, 0 at the limit, 0 stopped
    0 failed
    50%: 300ms
    90%: 300ms
    99%: 300ms
    90% within 500ms: met
    """
}

test "a site that never answers holds up a run for 5s after its last start" {
  began = Clock.monotonic()
  expect each(Ending.all).report("steady 100 for 1m", _ => pretend_to_send(forever)) == """
    ended early: 100 of 6,000 arrivals came due
    100 started, 0 late, 0 at the limit, 0 stopped
    100 failed
    50%: unanswered
    90%: unanswered
    99%: unanswered
    90% within 500ms: broken
    """
  expect Clock.monotonic() - began == 5.995s
}

test "a freeze past both the run's end and the 5s doesn't fail responses that came in time" {
  // The task that cancels is frozen too, so the arrival that's due as the freeze ends still starts.
  (ending, counts) = each(
    (Ending.deadline, "5 started, 199 late, 0 at the limit, 1 stopped"),
    (Ending.cancel, "6 started, 199 late, 0 at the limit, 0 stopped"),
  )

  report = ending.report("steady 20 for 1m", request => {
    if request.number == 5 { Timer.block_core(10s) }
    pretend_to_send()
  })

  expect report.lines()[1..3] == [counts, "0 failed"]
}

// Responses take from 0s to 6s, so some are within the sender's 5s and some aren't.
test "however a run ends, each of the example's requests gets its true outcome and wait" (
  ending: Ending,
  ends: Ticks,
  responses: [Ticks; 3],
) {
  sim.set_max_delay(0s)
  times = List.filled_by(20, i => responses[i % 3] * 100ms)
  began = Clock.monotonic()
  pacer = ending.after(ends * 5ms, () => {
    load_test(pacer_with_goal("steady 100 for 200ms", "90% within 3s"), request => {
      time = times[request.number - 1]
      outcome = pretend_to_send(time)
      expect (outcome is :success) == (time < 5s)
      expect Clock.monotonic() - began == request.started + min(time, 5s)
      outcome
    })
  })

  due = times[..pacer.curve.arrivals_by(ends * 5ms)]
  expect pacer.counts.total() == due.size and pacer.in_flight.is_empty()
  sent = due[..pacer.counts.started]
  expect pacer.failures() == sent.count(time => time >= 5s)
  expect pacer.scores()[0].good == sent.count(time => time <= 3s)
}

test "a run that's ended before its first arrival returns at once, and breaks its goal" {
  began = Clock.monotonic()
  expect each(Ending.all).report("pause for 5s, steady 10 for 1s", _ => pretend_to_send()) == """
    ended early: 0 of 10 arrivals came due
    0 started, 0 late, 0 at the limit, 0 stopped
    0 failed
    90% within 500ms: broken
    """
  expect Clock.monotonic() - began == 1s
}
