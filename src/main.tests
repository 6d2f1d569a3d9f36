// These tests run the real main on a simulated machine.
import server/scenarios { CommandResult, run_command }

fn with_tool(scene: fn()) { scenarios.run(main, autostart: false, scene) }

fn refusal(message: Str) -> CommandResult {
  CommandResult { exit_code: 2, stderr: "pacer: {message}\n" }
}

test "a run prints its summary, and succeeds even if starts were missed" with scenarios {
  curve = "steady 10 for 1s, pause for 1s, steady 2 for 1s"
  summary = """
    stretch           scheduled  started  missed: late  missed: at limit
    steady 10 for 1s         10        4             0                 6
    pause for 1s              0        0             0                 0
    steady 2 for 1s           2        1             1                 0
    total                    12        5             1                 6

    most in flight    2
    mean wait         450ms
    longest wait      450ms
    last response at  3.2s

    """
  with_tool(() => {
    expect run_command("'{curve}' --response 450ms --max-in-flight 2 --stall 2s..2.5s")
      == CommandResult { stdout: summary }
  })
}

test "a run with no starts has no waits to report" with scenarios {
  with_tool(() => {
    result = run_command("'pause for 1s'")
    expect result.exit_code == 0 and not result.stdout.contains("wait")
  })
}

test "a seed repeats a run, and another seed changes it" with scenarios {
  command = "'steady 100 for 1s' --response 1ms..1s --seed"
  with_tool(() => {
    expect run_command("{command} 7") == run_command("{command} 7")
    expect run_command("{command} 7") != run_command("{command} 8")
  })
}

test "a bad curve or option is refused" with scenarios {
  with_tool(() => {
    expect run_command("''") == refusal("the curve has no stretches")
    expect run_command("'pause for 1s, pause for 5'") == refusal(
      "stretch 2: a time needs a unit, as in 250ms or 1m30s, and is from 1us to 100 years"
    )
    for option in ["--tolerance=-1ms", "--max-in-flight 0", "--response 2s..1s", "--stall 5s"] {
      expect run_command("'pause for 1s' {option}").exit_code == 2
    }
  })
}
