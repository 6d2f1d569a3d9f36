import ./notation

fn pacer_for(
  text: Str,
  tolerance: Tolerance,
  max_in_flight: MaxInFlight,
  goals: [Str] = [],
) -> Pacer {
  limits = Limits { tolerance, max_in_flight }
  Pacer.new(notation.parse(text), limits, goals.map(each => notation.parse_goal(each)))
}

fn start(number: Int, due: Duration, started: Duration) -> Decision {
  Decision { action: :start(Request { number, due, started }) }
}

fn wait(until: Duration) -> Decision { Decision { action: :wait(until) } }

const done = Decision { action: :done }

fn Decision.with_late(self, first: Int, last: Int) -> Decision {
  Decision { ..self, late: Miss { first, last } }
}

fn Decision.with_at_limit(self, first: Int, last: Int) -> Decision {
  Decision { ..self, at_limit: Miss { first, last } }
}

test "requests start on schedule, though none has been answered" {
  var pacer = pacer_for("steady 2 for 1s", 0s, 10)
  expect pacer.try_start(0s) == wait(250ms)
  expect pacer.try_start(250ms) == start(1, 250ms, 250ms)
  expect pacer.try_start(250ms) == wait(750ms)
  expect pacer.try_start(750ms) == start(2, 750ms, 750ms)
  expect pacer.try_start(750ms) == done
  expect pacer.counts == Counts { started: 2 } and pacer.in_flight.size == 2
}

test "a start may be as late as the tolerance, and no later" {
  var pacer = pacer_for("steady 2 for 1s", 10ms, 10)
  expect pacer.try_start(260ms) == start(1, 250ms, 260ms)
  expect pacer.try_start(760ms + 1us) == done.with_late(2, 2)
}

test "a stall isn't made up for by a burst" {
  var pacer = pacer_for("steady 10 for 10s", 100ms, 100)
  expect pacer.try_start(5s) == start(50, 4.95s, 5s).with_late(1, 49)
  expect pacer.try_start(5s) == wait(5.05s)
}

test "a caller that tries as often as arrivals come goes on sending after a stall" {
  // It wakes at 20ms, too late for the first ten arrivals, and then tries once a millisecond.
  var pacer = pacer_for("steady 1000 for 1s", 10ms, 1000)
  for ms in 20..=1020 { _ = pacer.try_start(ms * 1ms) }
  expect pacer.counts == Counts { started: 990, late: 10 }
}

test "an arrival at the limit doesn't get a place that's freed later" {
  var pacer = pacer_for("steady 10 for 1s", 1s, 1)
  expect pacer.try_start(50ms) == start(1, 50ms, 50ms)
  expect pacer.try_start(300ms) == wait(350ms).with_at_limit(2, 3)
  pacer.finish(1, 300ms)
  expect pacer.try_start(300ms) == wait(350ms)
  expect pacer.try_start(350ms) == start(4, 350ms, 350ms)
}

test "an arrival that's both late and at the limit is late" {
  var pacer = pacer_for("steady 10 for 1s", 100ms, 1)
  _ = pacer.try_start(50ms)
  expect pacer.try_start(300ms) == wait(350ms).with_late(2, 2).with_at_limit(3, 3)
}

test "a finish may be reported after a later try, and only then frees its place" {
  var pacer = pacer_for("steady 10 for 1s", 10ms, 1)
  _ = pacer.try_start(50ms)
  expect pacer.try_start(150ms) == wait(250ms).with_at_limit(2, 2)
  expect pacer.finish(1, 100ms) == 50ms
  expect pacer.try_start(250ms) == start(3, 250ms, 250ms)
}

test "a try may be earlier than a finish that's already reported, and gets its place" {
  var pacer = pacer_for("steady 10 for 1s", 10ms, 1)
  _ = pacer.try_start(50ms)
  pacer.finish(1, 151ms)
  expect pacer.try_start(150ms) == start(2, 150ms, 150ms)
}

test "the pacer is done at the last arrival, though a pause follows" {
  var pacer = pacer_for("steady 1 for 1s, pause for 1h", 0s, 1)
  _ = pacer.try_start(500ms)
  expect pacer.try_start(500ms) == done
}

test "a visitor's wait includes the time by which the start was late" {
  var pacer = pacer_for("steady 2 for 1s", 10ms, 1)
  _ = pacer.try_start(255ms)
  expect pacer.finish(1, 355ms) == 105ms
}

test "a caller's mistakes are refused" {
  var pacer = pacer_for("steady 2 for 1s", 10ms, 1)
  expect pacer.try_start(-1us) fails :clock_went_back
  expect pacer.finish(1, 0s) fails :not_in_flight
  _ = pacer.try_start(250ms)
  expect pacer.try_start(249ms) fails :clock_went_back
  expect pacer.finish(1, 249ms) fails :clock_went_back
  pacer.finish(1, 250ms)
  expect pacer.finish(1, 250ms) fails :not_in_flight
}

test "sleeping through the largest curve is counted in one call" {
  var pacer = pacer_for("steady 1000000000 for 100y", 0s, 1)
  expect pacer.try_start(9_000_000h) == done.with_late(1, 3_153_600_000_000_000_000)
  expect pacer.try_start(9_000_000h) == done
}

const end_of_time = Int.max_value() * 1us  // This is clamped to the largest Duration.

test "the widest limits and the furthest times are handled exactly" {
  var pacer = pacer_for("steady 1000000000 for 100y", end_of_time, Int.max_value())
  expect pacer.try_start(-end_of_time) fails :clock_went_back
  expect pacer.try_start(0s) == wait(1us)
  expect pacer.try_start(end_of_time) == start(1, 1us, end_of_time)
  expect pacer.finish(each(Int.min_value(), 0, Int.max_value()), end_of_time) fails :not_in_flight
  expect pacer.finish(1, -end_of_time) fails :clock_went_back
  expect pacer.finish(1, end_of_time) == end_of_time - 1us
}

test "all of the largest curve can be missed at the limit" {
  var pacer = pacer_for("steady 1000000000 for 100y", end_of_time, 1)
  _ = pacer.try_start(1us)
  expect pacer.try_start(end_of_time) == done.with_at_limit(2, curves.max_arrivals)
  expect pacer.try_start(end_of_time) == done
  expect pacer.counts.total() == 3_153_600_000_000_000_000
}

// Arrivals are due at 50ms, 150ms and so on.
fn ten_a_second() -> Pacer { pacer_for("steady 10 for 10s", 100ms, 2) }

fn miss(first: Int, last: Int) -> Miss { Miss { first, last } }

test "a stop counts what's due, and leaves requests in flight" {
  var pacer = ten_a_second()
  expect pacer.try_start(50ms) == start(1, 50ms, 50ms)
  expect pacer.stop(1s) == Leftovers { late: miss(2, 9), stopped: miss(10, 10) }
  expect pacer.counts == Counts { started: 1, late: 8, stopped: 1 }
  expect pacer.counts.missed() == 9 and pacer.counts.total() == 10
  expect pacer.in_flight.keys() == [1]
}

test "after a stop, nothing starts and no count changes" {
  var pacer = ten_a_second()
  _ = pacer.try_start(50ms)
  _ = pacer.stop(1s)
  expect pacer.try_start(999ms) fails :clock_went_back
  expect pacer.try_start(5s) == done
  expect pacer.stop(6s) == Leftovers {}
  expect pacer.finish(1, 7s) == 6.95s
  expect pacer.counts == Counts { started: 1, late: 8, stopped: 1 } and pacer.next_due is none
}

fn stop_new_pacer(now: Duration) -> Leftovers {
  var pacer = ten_a_second()
  pacer.stop(now)
}

test "a stop includes its own moment, and goes by the same tolerance as a try" {
  expect stop_new_pacer(49.999ms) == Leftovers {}
  expect stop_new_pacer(150ms) == Leftovers { stopped: miss(1, 2) }
  expect stop_new_pacer(150.001ms) == Leftovers { late: miss(1, 1), stopped: miss(2, 2) }
  expect stop_new_pacer(1h) == Leftovers { late: miss(1, 100) }
}

test "an arrival that's on time at a stop is stopped, even at the limit" {
  var pacer = ten_a_second()
  expect pacer.try_start(50ms) == start(1, 50ms, 50ms)
  expect pacer.try_start(150ms) == start(2, 150ms, 150ms)
  expect pacer.stop(260ms) == Leftovers { stopped: miss(3, 3) }
  expect pacer.counts == Counts { started: 2, stopped: 1 }
}

test "a stop that's refused doesn't end the run" {
  var pacer = ten_a_second()
  expect pacer.try_start(150ms) == start(1, 50ms, 150ms)
  expect pacer.stop(149ms) fails :clock_went_back
  expect pacer.try_start(150ms) == start(2, 150ms, 150ms)
}

test "the clock still can't go back after a stop" {
  var pacer = ten_a_second()
  _ = pacer.stop(1s)
  _ = pacer.try_start(5s)
  expect pacer.stop(4s) fails :clock_went_back
  _ = pacer.stop(6s)
  expect pacer.try_start(5s) fails :clock_went_back
}

test "a stop may be earlier than a finish that's already reported" {
  var pacer = ten_a_second()
  _ = pacer.try_start(50ms)
  pacer.finish(1, 1s)
  expect pacer.stop(150ms) == Leftovers { stopped: miss(2, 2) }
}

test "a stop counts any number of arrivals in one call" {
  var pacer = pacer_for("steady 1000000000 for 99y", 100ms, 2)
  _ = pacer.stop(99 * 365 * 24h)
  expect pacer.counts == Counts { late: 3_122_063_999_899_999_000, stopped: 100_001_000 }
}

test "all of the largest curve can be stopped" {
  var pacer = pacer_for("steady 1000000000 for 100y", end_of_time, 1)
  expect pacer.stop(-end_of_time) fails :clock_went_back
  expect pacer.stop(end_of_time) == Leftovers { stopped: miss(1, curves.max_arrivals) }
}

test "a failure frees its place, and still counts as started" {
  var pacer = pacer_for("steady 10 for 1s", 10ms, 1)
  _ = pacer.try_start(55ms)
  expect pacer.finish(1, 100ms, :failure) == 50ms
  expect pacer.try_start(150ms) == start(2, 150ms, 150ms)
  pacer.finish(2, 200ms)
  expect pacer.counts == Counts { started: 2 } and pacer.failures() == 1
}

test "a failure belongs to the stretch in which it was due" {
  // The first arrival is due just as its stretch ends, and starts in the last one.
  var pacer = pacer_for("steady 1 for 500ms, pause for 1ms, steady 1 for 1s", 10ms, 1)
  _ = pacer.try_start(505ms)
  pacer.finish(1, 1s, :failure)
  expect [0, 1, 2].map(index => pacer.failures(stretch: index)) == [1, 0, 0]
  _ = pacer.try_start(1501ms)
  pacer.finish(2, 2s, :failure)
  expect [0, 1, 2].map(index => pacer.failures(stretch: index)) == [1, 0, 1]
  expect pacer.failures() == 2
}

test "a failure after a stop is counted, and one that's refused isn't" {
  var pacer = ten_a_second()
  _ = pacer.try_start(50ms)
  _ = pacer.stop(60ms)
  expect pacer.finish(1, 49ms, :failure) fails :clock_went_back
  pacer.finish(1, 1s, :failure)
  expect pacer.finish(1, 1s, :failure) fails :not_in_flight
  expect pacer.failures() == 1 and pacer.counts == Counts { started: 1 }
}

fn Pacer.verdicts(self) -> List<goal.Verdict> { @scores().map(score => score.verdict) }

test "percentiles and verdicts count the requests that are in flight or failed" {
  goals = ["50% within 200ms", "75% within 1s", "100% within 1s"]
  var pacer = pacer_for("steady 4 for 1s", 10ms, 4, goals)
  expect pacer.percentile(50) is none and pacer.verdicts() == [:undecided, :undecided, :undecided]
  for due in [125ms, 375ms, 625ms, 875ms] { _ = pacer.try_start(due) }
  pacer.finish(1, 248.401ms)
  expect pacer.percentile(25) == :waited(124ms) and pacer.percentile(50) == :unanswered
  pacer.finish(2, 575ms)
  expect pacer.verdicts() == [:met, :undecided, :undecided]
  pacer.finish(3, 626ms, :failure)
  expect pacer.verdicts() == [:met, :undecided, :broken]
  pacer.finish(4, 1.875s)
  expect pacer.verdicts() == [:met, :met, :broken]
  expect pacer.scores().map(score => score.good) == [2, 3, 3]
  expect pacer.counts == Counts { started: 4 } and pacer.failures() == 1
  expect pacer.percentile(50) == :waited(200ms)
  expect pacer.percentile(50.0001) == :waited(1s) and pacer.percentile(75) == :waited(1s)
  expect pacer.percentile(100) == :unanswered
}

// One for each stretch, and then one for the run.
fn Pacer.percentiles(self, share: Share) -> List<Percentile?> {
  List.filled_by(@curve.stretches.size, index => @percentile(share, index)) + [@percentile(share)]
}

test "a stretch's percentile is of the arrivals that were due in it, including the missed" {
  var pacer = pacer_for("steady 2 for 1s, pause for 1s, steady 2 for 1s", 10ms, 4)
  expect pacer.try_start(250ms) == start(1, 250ms, 250ms)
  expect pacer.percentiles(50) == [:unanswered, none, none, :unanswered]
  expect pacer.try_start(2.75s) == start(4, 2.75s, 2.75s).with_late(2, 3)
  pacer.finish(4, 2.8s)
  pacer.finish(1, 3s)
  expect pacer.percentiles(50) == [:waited(2.75s), none, :waited(50ms), :waited(2.75s)]
  expect pacer.percentiles(51) == [:unanswered, none, :unanswered, :unanswered]
}

test "a percentile is exact among any number of misses" {
  var pacer = pacer_for("steady 1 for 1s, steady 1000000000 for 99y", 0s, 1)
  _ = pacer.try_start(500ms)
  _ = pacer.stop(end_of_time)
  pacer.finish(1, 1s)
  expect pacer.percentiles(0.0001) == [:waited(500ms), :unanswered, :unanswered]
}

test "after a stop, a goal covers what was due by then, and finishes still count" {
  goals = ["50% within 100ms", "90% within 100ms"]
  var pacer = pacer_for("steady 10 for 10s", 100ms, 4, goals)
  expect pacer.try_start(50ms) == start(1, 50ms, 50ms)
  expect pacer.verdicts() == [:undecided, :undecided] and pacer.scores()[0].covered == 100
  expect pacer.stop(160ms) == Leftovers { stopped: miss(2, 2) }
  expect pacer.verdicts() == [:undecided, :broken] and pacer.scores()[0].covered == 2
  _ = pacer.stop(5s)
  expect pacer.verdicts() == [:undecided, :broken]
  pacer.finish(1, 150ms)
  expect pacer.verdicts() == [:met, :broken]
}

test "a run with no arrivals breaks every goal" {
  goals = ["50% within 100ms", "90% within 100ms"]
  var pacer = pacer_for("steady 10 for 10s", 100ms, 4, goals)
  _ = pacer.stop(49ms)
  expect pacer.verdicts() == [:broken, :broken]
  expect pacer_for("pause for 1s", 100ms, 4, goals).verdicts() == [:broken, :broken]
}

test "a goal goes by the exact wait, and only by a request's first finish" {
  var pacer = pacer_for("steady 4 for 1s", 10ms, 4, ["25% within 123.401ms", "100% within 123.4ms"])
  expect pacer.try_start(135ms) == start(1, 125ms, 135ms)
  pacer.finish(1, 248.401ms)
  expect pacer.verdicts() == [:met, :broken]
  expect pacer.finish(1, 248.401ms, :failure) fails :not_in_flight
  expect pacer.failures() == 0 and pacer.verdicts() == [:met, :broken]
}

test "a goal is broken by just the miss that puts it out of reach, however many there are" {
  var pacer = pacer_for("steady 1000000000 for 99y", 0s, 4, ["99.9999% within 1s"])
  _ = pacer.try_start(52m + 2.064001s)
  expect pacer.counts.late == 3_122_064_000_000 and pacer.verdicts() == [:undecided]
  _ = pacer.try_start(52m + 2.064002s)
  expect pacer.verdicts() == [:broken]
}

type Step = pass(ms: u8) | poll | finish_oldest

test "matches a model that looks at every arrival" (steps: [Step], tolerance_ms: u8, spare: u8) {
  tolerance = Int(tolerance_ms) * 1ms
  limit = 1 + Int(spare) % 4
  var pacer =
    pacer_for("steady 50 for 400ms, pause for 200ms, steady 100 for 300ms", tolerance, limit)
  var waiting = List.filled_by(20, i => 10ms + i * 20ms) + List.filled_by(30, i => 605ms + i * 10ms)
  var now = 0s, running = List<Int>(), counts = Counts {}
  for step in steps {
    match step {
      :pass(ms) => now += Int(ms) * 1ms
      :finish_oldest => if not running.is_empty() { pacer.finish(running.remove(0), now) }
      :poll => {
        while pacer.try_start(now).action is :start(_) {}
        while waiting.first() is some(due) and due <= now {
          if now - due > tolerance {
            counts.late += 1
          } else if running.size == limit {
            counts.at_limit += 1
          } else {
            counts.started += 1
            running.push(51 - waiting.size)
          }

          _ = waiting.remove(0)
        }
      }
    }

    expect pacer.counts == counts and pacer.in_flight.keys().sorted() == running
  }

  for due in waiting.filter(due => due <= now) {
    if now - due > tolerance { counts.late += 1 } else { counts.stopped += 1 }
  }

  _ = pacer.stop(now)
  expect pacer.counts == counts and pacer.in_flight.keys().sorted() == running
}

// What a model knows of one arrival.
type Fate = uncounted | missed | running | failed | succeeded(wait: Duration)
data Arrival { due: Duration, stretch: Int, fate: Fate = :uncounted }

fn model_round_up(wait: Duration) -> Duration {
  unit = 10.pow(max("{wait.micros()}".size - 3, 0))
  wait.micros().round_up(unit) * 1us
}

fn model_percentile(arrivals: [Arrival], share: Share) -> Percentile? {
  ranked = arrivals.filter(each => each.fate is not :uncounted).sorted_by(each => {
    if each.fate is :succeeded(wait) { wait.micros() } else { Int.max_value() }
  })

  for before, arrival in ranked {
    if (before + 1) * 1_000_000 < share.units * ranked.size { continue }
    return if arrival.fate is :succeeded(wait) {
      :waited(model_round_up(wait))
    } else {
      :unanswered
    }
  }

  none
}

fn model_score(covered: [Arrival], wanted: Goal) -> Score {
  good = covered.count(each => each.fate is :succeeded(wait) and wait <= wanted.time)
  possible = good + covered.count(each => each.fate is :uncounted | :running)
  needed = wanted.share.units * covered.size
  verdict: goal.Verdict = if covered.is_empty() or possible * 1_000_000 < needed {
    :broken
  } else if good * 1_000_000 >= needed {
    :met
  } else {
    :undecided
  }

  Score { goal: wanted, verdict, good, covered: covered.size }
}

// Shares are multiples of 5% and times of 10ms, so that they often tie with a rank or a wait.
type Twentieths = Int where 1 <= it <= 20
type Ticks = Int where 0 <= it <= 8
type Event = try_after(Ticks) | respond(which: u8, took: Ticks, extra_us: Ticks, Outcome)

test "percentiles, failures and goals match a model that keeps every arrival" (
  events: [Event],
  stop_at: u8?,
  wanted: [(Twentieths, Ticks)],
  share: Share,
) {
  curve = notation.parse("steady 50 for 70ms, pause for 20ms, steady 25 for 160ms")
  limits = Limits { tolerance: 30ms, max_in_flight: 3 }
  goals = wanted.map(((parts, ticks)) => Goal { share: Share(5 * parts), time: ticks * 10ms })
  var pacer = Pacer.new(curve, limits, goals), without_goals = Pacer.new(curve, limits), now = 0s
  var arrivals = [10ms, 30ms, 50ms, 70ms].map(due => Arrival { due, stretch: 0 })
    + [130ms, 170ms, 210ms, 250ms].map(due => Arrival { due, stretch: 2 })
  for step, event in events {
    before = pacer.verdicts()
    if stop_at is some(at) and step == at % 16 {
      expect pacer.stop(now) == without_goals.stop(now)
      arrivals.retain(each => each.due <= now)
    }

    match event {
      :try_after(ticks) => {
        now += ticks * 10ms
        decision = pacer.try_start(now)
        expect decision == without_goals.try_start(now)
        if decision.action is :start(request) { arrivals[request.number - 1].fate = :running }
      }
      :respond(which, took, extra_us, outcome) => if not pacer.in_flight.is_empty() {
        request = pacer.in_flight.values()[which % pacer.in_flight.size]
        time = request.started + took * 10ms + extra_us / 4 * 1us
        pacer.finish(request.number, time, outcome)
        without_goals.finish(request.number, time)
        edit arrival = arrivals[request.number - 1]
        arrival.fate = if outcome is :success { :succeeded(time - arrival.due) } else { :failed }
      }
    }

    for edit arrival in arrivals[..pacer.counts.total()] {
      if arrival.fate is :uncounted { arrival.fate = :missed }
    }

    parts: List<Int?> = [none, 0, 1, 2]
    for part in parts {
      members = arrivals.filter(each => part is none or part == each.stretch)
      expect pacer.failures(part) == members.count(each => each.fate is :failed)
      for asked in goals.map(each => each.share) + [share] {
        expect pacer.percentile(asked, part) == model_percentile(members, asked)
      }
    }

    expect pacer.scores() == goals.map(each => model_score(arrivals, each))
    for i, verdict in pacer.verdicts() {
      expect before[i] is :undecided or verdict == before[i]
      if pacer.next_due is none and pacer.in_flight.is_empty() { expect verdict is not :undecided }
    }
  }
}
