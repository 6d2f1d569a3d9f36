// Drives a pacer against a scenario, on a made-up clock that jumps from one arrival to the next.

part simulation_lemmas

import ./breakdown { Breakdown }
import ./pacing/curve as curves { Curve }
import ./pacing/goal { Goal }
import ./pacing/pacing { Decision, Limits, Outcome, Pacer, Request }
import ./scenario { Scenario }

// The results of a run, which the command prints.
pub data Summary {
  pacer: Pacer,  // has the counts, the failures, the percentiles and the goals' scores
  breakdown: Breakdown,
  traffic: Traffic,
}

// The figures that a pacer doesn't keep, over the requests that were started. A wait runs from when
// a request was due until its response.
pub data Traffic {
  peak_in_flight: Int = 0,
  total_wait_micros: i128 = 0,
  longest_wait: Duration = 0s,
  last_response: Duration = 0s,
}

data Response { number: Int, ends: Duration, outcome: Outcome }

fn ends_sooner(a: Response, b: Response) -> Bool { a.ends < b.ends }

type Simulation {
  pacer: Pacer,
  breakdown: Breakdown,
  now: Duration = 0s,
  responses: Heap<Response> = Heap(),
  traffic: Traffic = Traffic {},
}
  claim @breakdown.follows(@pacer.curve) and @breakdown.adds_up_to(@pacer.counts)
  claim @pacer.latest <= @now
  claim not @pacer.is_stopped and @pacer.counts.stopped == 0
  claim answer_each_once(@responses.items(), @pacer.in_flight)
  claim @pacer.in_flight.size <= @traffic.peak_in_flight <= @pacer.limits.max_in_flight
  claim total_wait_fits(@traffic, @pacer)

// Each request in flight has one response on its way, which follows its start.
spec fn answer_each_once(responses: [Response], in_flight: Map<Int, Request>) -> Bool {
  responses.size == in_flight.size
    and have_distinct_numbers(responses)
    and every response in responses {
      in_flight.get(response.number) is some(request) and request.started <= response.ends
    }
}

spec fn have_distinct_numbers(responses: [Response]) -> Bool {
  opaque
  every response in responses {
    responses.count(other => other.number == response.number) == 1
  }
}

// No Duration is more than 2^60 microseconds.
spec fn total_wait_fits(traffic: Traffic, pacer: Pacer) -> Bool {
  0 <= traffic.total_wait_micros <= (pacer.counts.started - pacer.in_flight.size) * (1 << 60)
}

// Each step but the last either counts an arrival, or waits until one is due.
spec fn Simulation.steps_left(self) -> Int {
  is_waiting = @pacer.next_due is some(due) and @now < due
  2 * (@pacer.curve.arrivals() - @pacer.counts.total()) + if is_waiting { 1 } else { 0 }
}

// Runs the whole curve, and then lets the requests that are in flight finish.
pub fn run(curve: Curve, limits: Limits, scenario: Scenario, goals: [Goal] = []) -> Summary {
  spec counts = result.pacer.counts

  // Each row adds up to what the curve scheduled, and each column to its total.
  claim counts.total() == curve.arrivals()
  claim result.breakdown.follows(curve) and result.breakdown.adds_up_to(counts)
  claim every row in result.breakdown.rows { row.counts.total() == row.scheduled }

  // It never stops early, so the summary needs no column for that reason.
  claim counts.stopped == 0 and every row in result.breakdown.rows { row.counts.stopped == 0 }

  // No goal is left undecided, so a run that broke none has met them all.
  claim every score in result.pacer.scores() { score.verdict is not :undecided }

  claim result.traffic.peak_in_flight <= limits.max_in_flight
  claim never panics
  claim terminates

  var simulation = Simulation.new(curve, limits, goals)
  while simulation.step(scenario).action is not :done {
    decreases simulation.steps_left()
  }

  while simulation.responses.peek() is some(next) {
    decreases simulation.responses.size

    simulation.deliver_responses(next.ends)
  }

  // Every request that was started has been answered.
  prove simulation.pacer.in_flight.is_empty()

  spec rows = simulation.breakdown.rows
  prove every i in 0..rows.size { rows[i].counts.stopped == 0 } by {
    sum_without(rows, i, row => row.counts.stopped)
  }

  Summary { pacer: simulation.pacer, breakdown: simulation.breakdown, traffic: simulation.traffic }
}

fn Simulation.new(curve: Curve, limits: Limits, goals: [Goal] = []) -> Simulation {
  Simulation { pacer: Pacer.new(curve, limits, goals), breakdown: Breakdown.new(curve) }
}

// Asks the pacer for its next decision, and carries that out.
fn Simulation.step(edit self, scenario: Scenario) -> Decision {
  claim never panics
  claim terminates
  claim identical(@pacer.curve, old @pacer.curve) and @pacer.limits == old @pacer.limits
  claim if result.action is :done {
    @pacer.counts.total() == @pacer.curve.arrivals()
  } else {
    0 <= @steps_left() < (old self).steps_left()
  }

  @deliver_responses(@now)
  spec before = self
  decision = @pacer.try_start(@now) catch _ { panic("the made-up clock never goes back") }

  @breakdown.record(decision)
  match decision.action {
    :start(request) => {
      ends = @now + scenario.response_time(request.number, @now)
      response = Response { number: request.number, ends, outcome: scenario.outcome(@now) }
      @responses.push(response, ends_sooner)
      proof response_added(
        before.responses.items(),
        @responses.items(),
        response,
        before.pacer.in_flight,
      )
      @traffic.peak_in_flight = max(@traffic.peak_in_flight, @pacer.in_flight.size)
    }
    :wait(until) => @now = scenario.wake_time(until)
    :done => {}
  }

  decision
}

fn Simulation.deliver_responses(edit self, now: Duration) {
  claim never panics
  claim terminates
  claim identical(@pacer.curve, old @pacer.curve) and @pacer.limits == old @pacer.limits
  claim @pacer.counts == old @pacer.counts
  claim if (old @responses).peek() is some(first) and first.ends <= now {
    @responses.size < old @responses.size
  }

  while @responses.peek() is some(response) and response.ends <= now {
    invariant answer_each_once(@responses.items(), @pacer.in_flight)
    invariant total_wait_fits(@traffic, @pacer)
    decreases @responses.size

    spec before = @responses.items()
    spec first = response
    wait = @pacer.finish(response.number, response.ends, response.outcome) catch _ {
      panic("each request has one response, which follows its start")
    }

    @traffic.total_wait_micros += wait.micros()
    @traffic.longest_wait = max(@traffic.longest_wait, wait)
    @traffic.last_response = response.ends
    @responses.pop(ends_sooner)
    proof response_removed(before, @responses.items(), first)
  }
}
