// Drives a pacer against a scenario, on a made-up clock that jumps from one arrival to the next.

import ./pacing/curve { Curve }
import ./pacing/pacing { Counts, Decision, Limits, Pacer }
import ./scenario { Scenario }

// A wait runs from when a request was due until its response.
pub data Summary {
  counts: Counts = Counts {},
  peak_in_flight: Int = 0,
  total_wait_micros: i128 = 0,
  longest_wait: Duration = 0s,
  last_response: Duration = 0s,
}

data Response { number: Int, ends: Duration }

fn ends_sooner(a: Response, b: Response) -> Bool { a.ends < b.ends }

type Simulation { pacer: Pacer, responses: Heap<Response> = Heap(), summary: Summary = Summary {} }

// Runs the whole curve, and then lets the requests that are in flight finish. `observe` is shown
// each of the pacer's decisions.
pub fn run<E>(
  curve: Curve,
  limits: Limits,
  scenario: Scenario,
  observe: fn(Decision) fails E,
) -> Summary {
  var simulation = Simulation { pacer: Pacer.new(curve, limits) }, now = 0s
  loop {
    simulation.deliver_responses(now)
    decision = simulation.try_start(scenario, now)
    observe(decision)
    match decision {
      :start(_) | :missed(_) => {}
      :wait(until) => now = scenario.wake_time(until)
      :done => break
    }
  }

  while simulation.responses.peek() is some(next) { simulation.deliver_responses(next.ends) }
  Summary { ..simulation.summary, counts: simulation.pacer.counts }
}

fn Simulation.try_start(edit self, scenario: Scenario, now: Duration) -> Decision {
  decision = @pacer.try_start(now) catch _ { panic("the made-up clock never goes back") }
  if decision is :start(request) {
    ends = now + scenario.response_time(request.number, now)
    @responses.push(Response { number: request.number, ends }, ends_sooner)
    @summary.peak_in_flight = max(@summary.peak_in_flight, @pacer.in_flight.size)
  }

  decision
}

fn Simulation.deliver_responses(edit self, now: Duration) {
  while @responses.peek() is some(response) and response.ends <= now {
    wait = @pacer.finish(response.number, response.ends) catch _ {
      panic("each request has one response, which follows its start")
    }

    @summary.total_wait_micros += wait.micros()
    @summary.longest_wait = max(@summary.longest_wait, wait)
    @summary.last_response = response.ends
    @responses.pop(ends_sooner)
  }
}
