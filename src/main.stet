// The pacer command, which tries a curve on a made-up clock. The library is in pacing/.
import cli
import io
import system
import time
import ./pacing/goal { Goal }
import ./pacing/notation
import ./pacing/pacing { Limits, MaxInFlight, Tolerance }
import ./report
import ./scenario { Period, Scenario, Span, default_slow_response }
import ./simulation

// Runs a curve of request rates against made-up response times, and prints a summary.
// A CURVE looks like "ramp 0 to 100 for 10s, steady 100 for 1m, pause for 5s".
// A rate may end in /s, /m or /h, as in "steady 90/m for 10m". With no ending, it's per second.
data Options {
  curve: Text,
  goals: List<Text>,  // such as "99.9% within 500ms"; a broken one exits with 1
  tolerance: Tolerance = 10ms,  // how late a request may start
  max_in_flight: MaxInFlight = 100,  // how many requests may run at once
  response: Span = Span { low: 50ms, high: 50ms },  // how long a response takes, such as 20ms..80ms
  slowdowns: List<Period>,  // requests that start then get slow responses
  slow_response: Span?,  // how long those take (2s by default)
  outages: List<Period>,  // requests that start then fail
  stalls: List<Period>,  // the load generator freezes then
  seed: Int = 1,  // chooses the response times within their range
}

Options is cli.Cli {
  curve as "CURVE",
  goals as "--goal GOAL",
  response as "--response TIME[..TIME]",
  slowdowns as "--slowdown FROM..TO",
  slow_response as "--slow-response TIME[..TIME]",
  outages as "--outage FROM..TO",
  stalls as "--stall FROM..TO"
}

// Options that are each valid, but together would give misleading results.
type Conflict =
  | after_the_curve(option: Text, curve_length: Duration)
  | unused_slow_response
  | quicker_slowdown(slow: Span, usual: Span)

Conflict is Shown {
  fn text(self) -> Text {
    match self {
      :after_the_curve(option, length) =>
        "{option} begins after the end of the curve, which lasts {time.format_duration(length)}"
      :unused_slow_response => "--slow-response does nothing without a --slowdown"
      :quicker_slowdown(slow, usual) =>
        "--slow-response ({slow}) can't be quicker than --response ({usual}) at either end"
    }
  }
}

fn check_periods(option: Str, periods: [Period], curve_length: Duration) {
  if periods.any(period => period.low > curve_length) {
    fail Conflict.after_the_curve(option, curve_length)
  }
}

fn Options.scenario(self, curve_length: Duration) -> Scenario {
  check_periods("--slowdown", @slowdowns, curve_length)
  check_periods("--outage", @outages, curve_length)
  check_periods("--stall", @stalls, curve_length)
  if @slow_response is not none and @slowdowns.is_empty() { fail Conflict.unused_slow_response }

  slow_response = @slow_response else default_slow_response
  if not @slowdowns.is_empty() and slow_response.is_quicker_than(@response) {
    fail Conflict.quicker_slowdown(slow_response, @response)
  }

  Scenario {
    response: @response,
    slowdowns: @slowdowns,
    slow_response,
    outages: @outages,
    stalls: @stalls,
    seed: @seed,
  }
}

// The command never runs with trouble that begins after the curve.
claim before simulation.run(curve, _, scenario, _) {
  every period in scenario.slowdowns + scenario.outages + scenario.stalls {
    period.low <= curve.length()
  }
}

// A slow response that was given is the one that's run, and there's a slowdown to use it.
claim before simulation.run(_, _, scenario, _) {
  any cli.read<Options>(_, _, _, _, _) returned options {
    if options.slow_response is some(given) {
      scenario.slow_response == given and not scenario.slowdowns.is_empty()
    }
  }
}

// In a slowdown, neither the best response time nor the worst is better than usual.
claim before simulation.run(_, _, scenario, _) {
  if not scenario.slowdowns.is_empty() {
    scenario.slow_response.low >= scenario.response.low
      and scenario.slow_response.high >= scenario.response.high
  }
}

fn main() -> u8 {
  options = cli.read<Options>("pacer", prints_help: false) catch e {
    if e.reason is not :help { return cli.report(e) }
    return print(e.help.map(line => "{line.unquoted()}\n").join(""))
  }

  curve = notation.parse(options.curve) catch problem {
    return io.report(2, "pacer: {system.unquoted_line(problem.text())}")
  }

  var goals = List<Goal>()
  for index, text in options.goals {
    goals.push(notation.parse_goal(text) catch mistake {
      return io.report(2, "pacer: goal {index + 1}: {system.unquoted_line(mistake.advice)}")
    })
  }

  limits = Limits { tolerance: options.tolerance, max_in_flight: options.max_in_flight }
  scenario = options.scenario(curve.length()) catch conflict {
    return io.report(2, "pacer: {system.unquoted_line(conflict.text())}")
  }

  summary = simulation.run(curve, limits, scenario, goals)
  is_broken = summary.pacer.scores().any(score => score.verdict is :broken)
  print(report.text(summary), exit_code: if is_broken { 1 } else { 0 })
}

// Returns `exit_code`, unless the output was lost.
fn print(output: Str, exit_code: u8 = 0) -> u8 {
  io.write_stdout(output) catch e { return io.report(3, "pacer: output was lost: {e}") }
  exit_code
}
