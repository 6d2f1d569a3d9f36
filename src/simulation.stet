// Drives a pacer against a scenario, on a made-up clock that jumps from one arrival to the next.

import ./breakdown { Breakdown }
import ./pacing/curve { Curve }
import ./pacing/pacing { Counts, Decision, Limits, Pacer }
import ./scenario { Scenario }

// A wait runs from when a request was due until its response.
pub data Summary {
  counts: Counts = Counts {},
  peak_in_flight: Int = 0,
  total_wait_micros: i128 = 0,
  longest_wait: Duration = 0s,
  last_response: Duration = 0s,
}

data Response { number: Int, ends: Duration }

fn ends_sooner(a: Response, b: Response) -> Bool { a.ends < b.ends }

type Simulation {
  pacer: Pacer,
  breakdown: Breakdown,
  now: Duration = 0s,
  responses: Heap<Response> = Heap(),
  summary: Summary = Summary {},
}
  claim @breakdown.follows(@pacer.curve) and @breakdown.adds_up_to(@pacer.counts)

// Runs the whole curve, and then lets the requests that are in flight finish.
pub fn run(curve: Curve, limits: Limits, scenario: Scenario) -> (Summary, Breakdown) {
  // Each row adds up to what the curve scheduled, and each column to its total.
  claim result.0.counts.total() == curve.arrivals()
  claim result.1.follows(curve) and result.1.adds_up_to(result.0.counts)
  claim every row in result.1.rows { row.counts.total() == row.scheduled }

  var simulation = Simulation.new(curve, limits)
  while simulation.step(scenario) is not :done {}
  while simulation.responses.peek() is some(next) { simulation.deliver_responses(next.ends) }
  (Summary { ..simulation.summary, counts: simulation.pacer.counts }, simulation.breakdown)
}

fn Simulation.new(curve: Curve, limits: Limits) -> Simulation {
  Simulation { pacer: Pacer.new(curve, limits), breakdown: Breakdown.new(curve) }
}

// Asks the pacer for its next decision, and carries that out.
fn Simulation.step(edit self, scenario: Scenario) -> Decision {
  @deliver_responses(@now)
  decision = @pacer.try_start(@now) catch _ { panic("the made-up clock never goes back") }
  @breakdown.record(decision)
  match decision {
    :start(request) => {
      ends = @now + scenario.response_time(request.number, @now)
      @responses.push(Response { number: request.number, ends }, ends_sooner)
      @summary.peak_in_flight = max(@summary.peak_in_flight, @pacer.in_flight.size)
    }
    :wait(until) => @now = scenario.wake_time(until)
    :missed(_) | :done => {}
  }

  decision
}

fn Simulation.deliver_responses(edit self, now: Duration) {
  while @responses.peek() is some(response) and response.ends <= now {
    wait = @pacer.finish(response.number, response.ends) catch _ {
      panic("each request has one response, which follows its start")
    }

    @summary.total_wait_micros += wait.micros()
    @summary.longest_wait = max(@summary.longest_wait, wait)
    @summary.last_response = response.ends
    @responses.pop(ends_sooner)
  }
}
