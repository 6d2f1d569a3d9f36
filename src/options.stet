// The command's options, and the rules that turn them into a run or refuse them.

import cli
import time
import ./pacing/curve { Curve }
import ./pacing/goal { Goal }
import ./pacing/notation
import ./pacing/pacing { Limits, MaxInFlight, Tolerance }
import ./scenario { Period, Scenario, Span, default_slow_response }

// Runs a curve of request rates against made-up response times, and prints a summary.
// A CURVE looks like "ramp 0 to 100 for 10s, steady 100 for 1m, pause for 5s".
// A rate may end in /s, /m or /h, as in "steady 90/m for 10m". With no ending, it's per second.
pub data Options {
  curve: Text,
  goals: List<Text>,  // such as "99.9% within 500ms"; a broken one exits with 1
  tolerance: Tolerance = 10ms,  // how late a request may start
  max_in_flight: MaxInFlight = 100,  // how many requests may run at once
  response: Span = Span { low: 50ms, high: 50ms },  // how long a response takes, such as 20ms..80ms
  slowdowns: List<Period>,  // requests that start then get slow responses
  // This is optional, so that giving it with no slowdown can be refused. `cli` then has no default
  // to show, so the help spells out `default_slow_response`, and a test keeps the two the same.
  slow_response: Span?,  // how long those take (2s by default)
  outages: List<Period>,  // requests that start then fail
  stalls: List<Period>,  // the load generator freezes then
  seed: Int = 1,  // chooses the response times within their range
}

pub Options is cli.Cli {
  curve as "CURVE",
  goals as "--goal GOAL",
  response as "--response TIME[..TIME]",
  slowdowns as "--slowdown FROM..TO",
  slow_response as "--slow-response TIME[..TIME]",
  outages as "--outage FROM..TO",
  stalls as "--stall FROM..TO"
}

pub type Refusal =
  | bad_curve(notation.Problem)
  | bad_goal(position: Int, mistake: notation.GoalMistake)  // Positions count from 1.
  // In the rest, the options are each valid, but together would give misleading results.
  | after_the_curve(option: Text, curve_length: Duration)
  | unused_slow_response
  | quicker_slowdown(slow: Span, usual: Span)

pub Refusal is Shown {
  fn text(self) -> Text {
    match self {
      :bad_curve(problem) => problem.text()
      :bad_goal(position, mistake) => "goal {position}: {mistake.advice}"
      :after_the_curve(option, length) =>
        "{option} begins after the end of the curve, which lasts {time.format_duration(length)}"
      :unused_slow_response => "--slow-response does nothing without a --slowdown"
      :quicker_slowdown(slow, usual) =>
        "--slow-response ({slow}) can't be quicker than --response ({usual}) at either end"
    }
  }
}

// What the simulation is to be given.
pub data Plan { curve: Curve, limits: Limits, scenario: Scenario, goals: List<Goal> }

pub fn Options.plan(self) -> Plan fails Refusal {
  curve = notation.parse(@curve) catch problem { fail :bad_curve(problem) }
  var goals = List<Goal>()
  for index, text in @goals {
    goals.push(notation.parse_goal(text) catch mistake { fail :bad_goal(index + 1, mistake) })
  }

  limits = Limits { tolerance: @tolerance, max_in_flight: @max_in_flight }
  scenario = @scenario(curve.length())
  Plan { curve, limits, scenario, goals }
}

fn Options.scenario(self, curve_length: Duration) -> Scenario {
  check_periods("--slowdown", @slowdowns, curve_length)
  check_periods("--outage", @outages, curve_length)
  check_periods("--stall", @stalls, curve_length)
  if @slow_response is not none and @slowdowns.is_empty() { fail Refusal.unused_slow_response }

  slow_response = @slow_response else default_slow_response
  if not @slowdowns.is_empty() and slow_response.is_quicker_at_either_end(@response) {
    fail Refusal.quicker_slowdown(slow_response, @response)
  }

  Scenario {
    response: @response,
    slowdowns: @slowdowns,
    slow_response,
    outages: @outages,
    stalls: @stalls,
    seed: @seed,
  }
}

fn check_periods(option: Str, periods: [Period], curve_length: Duration) {
  if periods.any(period => period.low > curve_length) {
    fail Refusal.after_the_curve(option, curve_length)
  }
}
