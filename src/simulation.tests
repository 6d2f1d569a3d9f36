import ./pacing/notation
import ./pacing/pacing { Counts }
import ./pacing/stretch { Rate }
import ./scenario { Period, Span }

fn answering_in(response: Duration) -> Scenario {
  Scenario { response: Span { low: response, high: response } }
}

fn run_text(text: Str, max_in_flight: pacing.MaxInFlight, scenario: Scenario) -> Summary {
  run(notation.parse(text), Limits { tolerance: 10ms, max_in_flight }, scenario)
}

test "slow responses pile up, and are all waited for" {
  summary = run_text("steady 10 for 1s", 100, answering_in(1m))
  expect summary.pacer.counts == Counts { started: 10 }
  expect summary.traffic == Traffic {
    peak_in_flight: 10,
    total_wait_micros: 600_000_000,
    longest_wait: 1m,
    last_response: 60.95s,
  }
}

test "a response that ends just as an arrival is due makes room for it" {
  expect run_text("steady 10 for 1s", 1, answering_in(100ms)).pacer.counts == Counts { started: 10 }
  expect run_text("steady 10 for 1s", 1, answering_in(100ms + 1us)).pacer.counts
    == Counts { started: 5, at_limit: 5 }
}

test "a curve with no arrivals starts nothing" {
  summary = run_text("pause for 1h", 1, answering_in(1s))
  expect summary.pacer.counts == Counts {} and summary.traffic == Traffic {}
}

test "a stall misses all but the arrivals that are within the tolerance" {
  stalled = Scenario { ..answering_in(1ms), stalls: [Span { low: 1s, high: 2s }] }
  summary = run_text("steady 1000 for 3s", 100, stalled)
  expect summary.pacer.counts == Counts { started: 2010, late: 990 }
  expect summary.traffic.longest_wait == 10.5ms
}

test "a slowdown fills the places, and the schedule carries on" {
  slowed = Scenario { ..answering_in(1ms), slowdowns: [Span { low: 1s, high: 2s }] }

  // The five requests from 1.05s to 1.45s each take 2s, so there's no room again until 3.05s.
  expect run_text("steady 10 for 4s", 5, slowed).pacer.counts
    == Counts { started: 25, at_limit: 15 }
}

test "whatever the responses, each arrival is decided once and starts on its schedule" (
  response_ms: u16,
  stall_ms: u16,
  spare: u8,
) {
  ramped = notation.parse("ramp 0 to 40 for 1s, pause for 1s, ramp 40 to 5 for 2s")
  scenario = Scenario {
    response: Span { low: 0s, high: Int(response_ms) * 1ms },
    stalls: [Span { low: 500ms, high: 501ms + Int(stall_ms) * 1ms }],
  }

  var simulation = Simulation.new(ramped, Limits { tolerance: 30ms, max_in_flight: 1 + Int(spare) })
  var decided = List<Int>()
  loop {
    decision = simulation.step(scenario)
    for missed in [decision.late, decision.at_limit] {
      if missed is some(miss) {
        for number in miss.first..=miss.last { decided.push(number) }
      }
    }

    match decision.action {
      :start(request) => {
        expect request.due == ramped.due_time(request.number)
        expect request.started == scenario.wake_time(request.due)
        decided.push(request.number)
      }
      :wait(_) => {}
      :done => break
    }
  }

  expect decided == List.filled_by(65, i => i + 1) and simulation.pacer.counts.total() == 65
}

test "a response is waited for even if it takes a century" {
  summary = run_text("steady 1 for 1s", 1, answering_in(876_000h))
  expect summary.traffic.longest_wait == 876_000h
    and summary.traffic.last_response == 876_000h + 500ms
}

// Times are multiples of 5ms and rates are round, so that events often fall on the same moment.
type Ticks = Int where 0 <= it <= 40
type Tens = Int where 0 <= it <= 20
data Piece { first: Tens, last: Tens?, extra: Ticks }
data Window { from: Ticks, extra: Ticks }
type Pieces = List<Piece> where it.size <= 6
type Windows = List<Window> where it.size <= 3

data Setup {
  pieces: Pieces,
  tolerance: Ticks,
  spare_places: Tens,
  response: Window,
  slow_response: Window,
  slowdowns: Windows,
  outages: Windows,
  stalls: Windows,
  seed: Int,
}

fn Piece.stretch(self) -> stretch.Stretch {
  stretch.ramp(Rate(10 * @first), Rate(10 * (@last else @first)), (1 + @extra) * 5ms)
}

fn Window.span(self) -> Span { Span { low: @from * 5ms, high: (@from + @extra) * 5ms } }

fn Window.period(self) -> Period {
  Span { low: @from * 10ms, high: @from * 10ms + (1 + @extra) * 5ms }
}

data Answer { row: Int, wait: Duration, has_failed: Bool }

// `rows` has the counts for each stretch, and `answers` has one for each request that was started.
data Expected { counts: Counts, rows: List<Counts>, traffic: Traffic, answers: List<Answer> }

// Decides each arrival by itself, with no pacer and no heap.
fn model(curve: Curve, limits: Limits, scenario: Scenario) -> Expected {
  var traffic = Traffic {}, rows = List.filled(curve.stretches.size, Counts {})
  var ends = List<Duration>(), answers = List<Answer>(), row = 0, row_began = 0s
  for number in 1..=curve.arrivals() {
    due = curve.due_time(number) else panic("each arrival has a due time")
    while due > row_began + curve.stretches[row].length {
      row_began += curve.stretches[row].length
      row += 1
    }

    var tried = due
    for stall in scenario.stalls.sorted_by(stall => stall.low.micros()) {
      if stall.low <= tried < stall.high { tried = stall.high }
    }

    running = ends.count(end => end > tried)
    if tried - due > limits.tolerance {
      rows[row].late += 1
    } else if running >= limits.max_in_flight {
      rows[row].at_limit += 1
    } else {
      // The response time is drawn from just the seed, the arrival's number and the range.
      is_slow = scenario.slowdowns.any(slowdown => slowdown.low <= tried < slowdown.high)
      response = if is_slow { scenario.slow_response } else { scenario.response }
      end = tried + Scenario { response, seed: scenario.seed }.response_time(number, 0s)
      ends.push(end)
      has_failed = scenario.outages.any(outage => outage.low <= tried < outage.high)
      answers.push(Answer { row, wait: end - due, has_failed })
      rows[row].started += 1
      traffic.peak_in_flight = max(traffic.peak_in_flight, running + 1)
      traffic.total_wait_micros += (end - due).micros()
      traffic.longest_wait = max(traffic.longest_wait, end - due)
      traffic.last_response = max(traffic.last_response, end)
    }
  }

  total = Counts {
    started: rows.sum(counts => counts.started),
    late: rows.sum(counts => counts.late),
    at_limit: rows.sum(counts => counts.at_limit),
  }

  Expected { counts: total, rows, traffic, answers }
}

test "a run and its breakdown match a model that looks at every arrival" (setup: Setup) {
  drawn = Curve.of(setup.pieces.map(piece => piece.stretch()))
  limits = Limits { tolerance: setup.tolerance * 5ms, max_in_flight: 1 + setup.spare_places }
  scenario = Scenario {
    response: setup.response.span(),
    slowdowns: setup.slowdowns.map(window => window.period()),
    slow_response: setup.slow_response.span(),
    outages: setup.outages.map(window => window.period()),
    stalls: setup.stalls.map(window => window.period()),
    seed: setup.seed,
  }

  summary = run(drawn, limits, scenario)
  pacer = summary.pacer
  rows = summary.breakdown.rows
  expected = model(drawn, limits, scenario)
  expect pacer.counts == expected.counts and summary.traffic == expected.traffic
  expect rows.map(row => row.counts) == expected.rows
  expect rows.map(row => row.scheduled) == expected.rows.map(counts => counts.total())
  for index, counts in expected.rows {
    expect pacer.failures(index)
      == expected.answers.count(answer => answer.row == index and answer.has_failed)
    waits = expected.answers
      .filter(answer => answer.row == index and not answer.has_failed)
      .map(answer => answer.wait.micros())
      .sorted()
    match pacer.percentile(50, index) {
      none => expect counts.total() == 0
      some(:unanswered) => expect 2 * waits.size < counts.total()
      some(:waited(median)) => {
        exact = waits[(counts.total() - 1) / 2]
        expect median.micros() == exact.round_up(10.pow(max("{exact}".size - 3, 0)))
      }
    }
  }
}
