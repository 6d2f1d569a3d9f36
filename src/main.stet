// The pacer command, which tries a curve on a made-up clock. The library is in pacing/.
import cli
import io
import system
import ./options { Options }
import ./report
import ./simulation

// The command never runs with trouble that begins after the curve.
claim before simulation.run(curve, _, scenario, _) {
  every period in scenario.slowdowns + scenario.outages + scenario.stalls {
    period.low <= curve.length()
  }
}

// A slow response that was given is the one that's run, and there's a slowdown to use it.
claim before simulation.run(_, _, scenario, _) {
  any cli.read<Options>(_, _, _, _, _) returned options {
    if options.slow_response is some(given) {
      scenario.slow_response == given and not scenario.slowdowns.is_empty()
    }
  }
}

// In a slowdown, neither the best response time nor the worst is better than usual.
claim before simulation.run(_, _, scenario, _) {
  if not scenario.slowdowns.is_empty() {
    scenario.slow_response.low >= scenario.response.low
      and scenario.slow_response.high >= scenario.response.high
  }
}

fn main() -> u8 {
  options = cli.read<Options>("pacer", prints_help: false) catch e {
    if e.reason is not :help { return cli.report(e) }
    return print(e.help.map(line => "{line.unquoted()}\n").join(""))
  }

  plan = options.plan() catch refusal {
    return io.report(2, "pacer: {system.unquoted_line(refusal.text())}")
  }

  summary = simulation.run(plan.curve, plan.limits, plan.scenario, plan.goals)
  is_broken = summary.pacer.scores().any(score => score.verdict is :broken)
  print(report.text(summary), exit_code: if is_broken { 1 } else { 0 })
}

// Returns `exit_code`, unless the output was lost.
fn print(output: Str, exit_code: u8 = 0) -> u8 {
  io.write_stdout(output) catch e { return io.report(3, "pacer: output was lost: {e}") }
  exit_code
}
