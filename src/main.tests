// These tests run the real main on a simulated machine.
import time
import server/scenarios { CommandResult, run_command, start_command }
import ./scenario { default_slow_response }

fn with_tool(scene: fn()) { scenarios.run(main, autostart: false, scene) }

fn refusal(message: Str) -> CommandResult {
  CommandResult { exit_code: 2, stderr: "pacer: {message}\n" }
}

// The rest of the summary's line that begins with `label`, with one space between its figures.
fn figures(result: CommandResult, label: Str) -> Text? {
  line = try result.stdout.lines().first_where(line => line.starts_with(label))
  line.trim_prefix(label).words().list().join(" ")
}

// The same, for a row of the table of percentiles.
fn percentiles(result: CommandResult, label: Str) -> Text? {
  figures(CommandResult { stdout: try result.stdout.split_text("\n\n").get(2) }, label)
}

// The stretches as one of the two tables shows them, without its heading and its total.
fn labels(result: CommandResult, section: Int) -> List<Text> {
  rows = result.stdout.split_text("\n\n").list()[section].lines()
  rows[1..rows.size - 1].map(row => "{row.cut_text("  ").0}")
}

test "a run prints its summary, and succeeds even if starts were missed" with scenarios {
  curve = "steady 10 for 1s, pause for 1s, steady 2 for 1s"
  summary = """
    stretch           scheduled  started  missed: late  missed: at limit
    steady 10 for 1s         10        4             0                 6
    pause for 1s              0        0             0                 0
    steady 2 for 1s           2        1             1                 0
    total                    12        5             1                 6

    most in flight    2
    mean wait         450ms
    longest wait      450ms
    last response at  3.2s

    stretch           failed         50%         90%         99%
    steady 10 for 1s       0  unanswered  unanswered  unanswered
    pause for 1s           0           -           -           -
    steady 2 for 1s        0       450ms  unanswered  unanswered
    total                  0  unanswered  unanswered  unanswered

    """
  with_tool(() => {
    expect run_command("'{curve}' --response 450ms --max-in-flight 2 --stall 2s..2.5s")
      == CommandResult { stdout: summary }
  })
}

test "both tables show each rate in the unit that it was written in" with scenarios {
  curve = "steady 1/m for 1h, ramp 600/h to 1200/h for 30m, steady 2.50/s for 10s"
  rows: List<Text> = [
    "steady 1/m for 1h0m0s",
    "ramp 600/h to 1200/h for 30m0s",
    "steady 2.5 for 10s",
  ]
  with_tool(() => {
    result = run_command("'{curve}' --goal '100% within 50ms'")
    expect labels(result, 0) == rows and labels(result, 2) == rows
    expect rows.filter_map(row => figures(result, row)) == ["60 60 0 0", "450 450 0 0", "25 25 0 0"]
    expect result.stdout.ends_with("\n100% within 50ms: met, 535 of 535 good\n")
    expect result.exit_code == 0
  })
}

test "the tables leave the unit off /s and 0, and their rows can be pasted back" with scenarios {
  curve =
    "ramp 30/m to 30/m for 4s, steady 0/h for 1s, ramp 7200/h to 0/m for 3s, ramp 1 to 2/s for 2s"
  rows: List<Text> = [
    "steady 30/m for 4s",
    "pause for 1s",
    "ramp 7200/h to 0 for 3s",
    "ramp 1 to 2 for 2s",
  ]
  with_tool(() => {
    result = run_command("'{curve}'")
    expect labels(result, 0) == rows and labels(result, 2) == rows
    expect rows.filter_map(row => figures(result, row))
      == ["2 2 0 0", "0 0 0 0", "3 3 0 0", "3 3 0 0"]
    expect run_command("'{rows.join(", ")}'") == result
  })
}

test "a ramp whose ends have different units is refused" with scenarios {
  ends = each("100 to 600/m", "60/h to 1/m")
  with_tool(() => {
    expect run_command("'pause for 1s, ramp {ends} for 1m'") == refusal(
      "stretch 2: a ramp's ends need the same unit, and a rate with no ending is per second"
    )
  })
}

test "a rate with a bad ending or no number is refused" with scenarios {
  rate = each("5/d", "5/min", "5/M", "5/2m", "5/m/m", "5 /m", "5/", "/m")
  advice = if rate == "/m" {
    "a rate is a number with at most 6 decimal places, from 0 to 1000000000 a second"
  } else {
    "a rate may end in /s, /m or /h, with no space"
  }

  with_tool(() => {
    expect run_command("'steady {rate} for 1m'") == refusal("stretch 1: {advice}")
  })
}

test "the help shows a rate's endings" with scenarios {
  with_tool(() => {
    expect run_command("--help").stdout.contains("may end in /s, /m or /h")
  })
}

test "a run with no starts has no waits to report" with scenarios {
  with_tool(() => {
    result = run_command("'pause for 1s'")
    expect result.exit_code == 0 and not result.stdout.contains("wait")
  })
}

test "a seed repeats a run, and another seed changes it" with scenarios {
  command = "'steady 100 for 1s' --response 1ms..1s --seed"
  with_tool(() => {
    expect run_command("{command} 7") == run_command("{command} 7")
    expect run_command("{command} 7") != run_command("{command} 8")
  })
}

test "--tolerance says how late a request may start" with scenarios {
  // The generator wakes 50ms, 150ms, 250ms, 350ms and 450ms late for the first five arrivals.
  command = "'steady 10 for 1s' --stall 0s..500ms"
  with_tool(() => {
    expect figures(run_command(command), "total") == "10 5 5 0"
    expect figures(run_command("{command} --tolerance 149.999ms"), "total") == "10 6 4 0"
    expect figures(run_command("{command} --tolerance 150ms"), "total") == "10 7 3 0"
  })
}

test "each --stall freezes the generator" with scenarios {
  command = "'steady 10 for 1s' --stall 600ms..900ms --stall 0s..200ms"
  with_tool(() => { expect figures(run_command(command), "total") == "10 5 5 0" })
}

test "each --slowdown slows the requests that start in it, by --slow-response" with scenarios {
  // The requests at 250ms and 750ms are slow, and the other eight take 50ms.
  command = "'steady 10 for 1s' --slowdown 250ms..350ms --slowdown 700ms..800ms"
  with_tool(() => {
    usual = run_command(command)
    expect figures(usual, "mean wait") == "440ms" and figures(usual, "last response at") == "2.75s"

    given = run_command("{command} --slow-response 3s")
    expect figures(given, "mean wait") == "640ms" and figures(given, "last response at") == "3.75s"
  })
}

test "each --outage fails the requests that start in it, and changes no wait" with scenarios {
  // The request that's due at 250ms starts at 255ms, and the one at 850ms is just outside.
  command = "'steady 10 for 1s' --stall 200ms..255ms --slowdown 700ms..800ms --response 1ms..9ms"
  with_tool(() => {
    failing = run_command("{command} --outage 255ms..256ms --outage 650ms..850ms")
    expect percentiles(failing, "total") is some(row) and row.starts_with("3 ")
    expect failing.exit_code == 0
    expect failing.stdout.cut_text("failed").0 == run_command(command).stdout.cut_text("failed").0
  })
}

test "failures and percentiles are given for each stretch" with scenarios {
  curve = "steady 10 for 10s, pause for 1s, steady 100 for 10s"
  with_tool(() => {
    result = run_command("'{curve}' --outage 950ms..2050ms --goal '99% within 50ms'")
    expect figures(result, "total") == "1,100 1,100 0 0"
    expect percentiles(result, "steady 10 for 10s") == "11 50ms unanswered unanswered"
    expect percentiles(result, "pause for 1s") == "0 - - -"
    expect percentiles(result, "steady 100 for 10s") == "0 50ms 50ms 50ms"
    expect percentiles(result, "total") == "11 50ms 50ms 50ms"
    expect result.stdout.ends_with("50ms\n\n99% within 50ms: met, 1,089 of 1,100 good\n")
    expect result.exit_code == 0
  })
}

test "a lower limit doesn't flatter a slow site, and a broken goal exits with 1" with scenarios {
  goals = "--goal '80% within 100ms' --goal '99% within 3s'"
  command = "'steady 100 for 1m' --slowdown 30s..40s {goals} --max-in-flight"
  with_tool(() => {
    roomy = run_command("{command} 1000")
    expect percentiles(roomy, "total") == "0 50ms 2s 2s" and roomy.exit_code == 0
    expect roomy.stdout.lines().last_items(2)
      == ["80% within 100ms: met, 5,000 of 6,000 good", "99% within 3s: met, 6,000 of 6,000 good"]

    tight = run_command("{command} 10")
    expect percentiles(tight, "total") == "0 50ms unanswered unanswered" and tight.exit_code == 1
    expect tight.stdout.lines().last_items(3) == [
      "",
      "80% within 100ms: met, 5,000 of 6,000 good",
      "99% within 3s: broken, 5,050 of 6,000 good",
    ]
  })
}

test "a run with no arrivals breaks its goal" with scenarios {
  with_tool(() => {
    result = run_command("'pause for 1s' --goal '1% within 1h'")
    expect result.exit_code == 1 and result.stdout.ends_with(": broken, 0 of 0 good\n")
  })
}

test "a bad goal is refused, with its position and what's wrong" with scenarios {
  bad_share = "a share is above 0% and at most 100%, with at most 4 decimal places and a % sign"
  bad_time = "a time needs a unit, as in 250ms or 1m30s, and can't be negative"
  (text, advice) = each(
    ("0% within 1s", bad_share),
    ("100.0001% within 1s", bad_share),
    ("99.99999% within 1s", bad_share),
    ("99 within 1s", bad_share),
    ("-1% within 1s", bad_share),
    ("99% within 5", bad_time),
    ("99% within -1s", bad_time),
    ("", "write `SHARE% within TIME`, as in `99.9% within 500ms`"),
  )

  with_tool(() => {
    expect run_command("'steady 1 for 1s' --goal '50% within 1s' --goal '{text}'")
      == refusal("goal 2: {advice}")
  })
}

test "options that are left out have the defaults that the help gives" with scenarios {
  command = "'steady 1000 for 3s' --slowdown 1s..2s --stall 200ms..500ms"
  defaults = "--tolerance 10ms --max-in-flight 100 --response 50ms --slow-response 2s"
  varied = "'steady 100 for 1s' --response 1ms..1s"
  with_tool(() => {
    expect run_command(command) == run_command("{command} {defaults}")
    expect run_command(varied) == run_command("{varied} --seed 1")
    help = run_command("--help")
    expect help.exit_code == 0 and help.stdout.starts_with("usage: pacer [options] CURVE\n")
    for default in ["10ms", "100", "50ms", "2s", "1"] {
      expect help.stdout.contains("({default} by default)")
    }
  })
}

test "the help gives the slow response that's really the default" with scenarios {
  with_tool(() => {
    expect run_command("--help").stdout
      .contains("those take ({default_slow_response} by default)\n")
  })
}

test "a summary that can't be written ends the command with 3" with scenarios {
  goal = each("", "--goal '100% within 1s'", "--goal '100% within 0s'")
  with_tool(() => {
    command = start_command("'steady 1 for 1s' {goal}")
    command.close_output()
    expect command.wait_for_exit(1s) == 3
    expect command.stderr().starts_with("pacer: output was lost: ")
  })
}

test "a range with three dots is refused" with scenarios {
  option = each("--stall", "--slowdown", "--outage", "--response", "--slow-response")
  advice = "must be a time from 0s to 100 years, or a rising range such as 20ms..80ms (see --help)"
  with_tool(() => {
    expect run_command("'steady 10 for 10s' {option} 0s...5s") == refusal("{option} {advice}")
  })
}

test "a bad curve or option is refused" with scenarios {
  with_tool(() => {
    expect run_command("''") == refusal("the curve has no stretches")
    expect run_command("'pause for 1s, pause for 5'") == refusal(
      "stretch 2: a time needs a unit, as in 250ms or 1m30s, and is from 1us to 100 years"
    )
    expect run_command("'pause for 100y, pause for 1s'")
      == refusal("the curve is longer than 100 years")
    for option in [
      "--tolerance=-1ms", "--max-in-flight 0", "--response 2s..1s", "--stall 5s", "--outage 5s",
    ] {
      expect run_command("'pause for 1s' {option}").exit_code == 2
    }
  })
}

test "a bad curve is reported before a bad goal, and that before bad trouble" with scenarios {
  mistakes = "--stall 1h..2h --goal soon"
  with_tool(() => {
    expect run_command("'' {mistakes}") == refusal("the curve has no stretches")
    expect run_command("'pause for 1s' {mistakes}")
      == refusal("goal 1: write `SHARE% within TIME`, as in `99.9% within 500ms`")
  })
}

test "trouble may begin at the curve's last moment, and run past it" with scenarios {
  command = "'steady 1 for 500ms'"
  with_tool(() => {
    expect percentiles(run_command("{command} --outage 500ms..1h"), "total")
      == "1 unanswered unanswered unanswered"
    expect figures(run_command("{command} --slowdown 500ms..1h"), "mean wait") == "2s"
    expect figures(run_command("{command} --stall 500ms..1h"), "total") == "1 0 1 0"
  })
}

test "trouble may begin in a final pause, where no request starts" with scenarios {
  with_tool(() => {
    result = run_command("'steady 10 for 1s, pause for 5s' --outage 3s..4s")
    expect figures(result, "total") == "10 10 0 0" and result.exit_code == 0
    expect percentiles(result, "total") == "0 50ms 50ms 50ms"
  })
}

test "trouble that begins after the curve is refused" with scenarios {
  option = each("--outage", "--slowdown", "--stall")
  with_tool(() => {
    expect run_command("'steady 1 for 500ms' {option} 500.001ms..1h")
      == refusal("{option} begins after the end of the curve, which lasts 500ms")
    expect run_command("'steady 100 for 1m' {option} 30s..33s {option} 30m..33m")
      == refusal("{option} begins after the end of the curve, which lasts 1m0s")
  })
}

test "--slow-response is refused with no --slowdown, even if it's the default" with scenarios {
  time = each("5s", "2s")
  with_tool(() => {
    expect run_command("'steady 100 for 1m' --slow-response {time}")
      == refusal("--slow-response does nothing without a --slowdown")
  })
}

// Times are a few microseconds, so that they often tie.
type Micros = Int where 0 <= it <= 6
type TroubleKind = slowdown | outage | stall
data Trouble { kind: TroubleKind, from: Micros, extra: Micros }
type Troubles = List<Trouble> where it.size <= 4

fn Trouble.option(self) -> Text { "--{@kind.name} {@from}us..{@from + 1 + @extra}us" }

test "a run is refused exactly when some of its trouble can't happen" (
  pause: Micros,
  troubles: Troubles,
  gives_slow_response: Bool,
) with scenarios {
  var command = "'steady 1000000 for 1us, pause for {1 + pause}us'"
  var reasons = List<Text>()
  for trouble in troubles {
    command.add(" {trouble.option()}")
    if trouble.from > 2 + pause { reasons.push("--{trouble.kind.name} begins after") }
  }

  if gives_slow_response {
    command.add(" --slow-response 2s")
    if not command.contains("--slowdown") { reasons.push("--slow-response does nothing") }
  }

  with_tool(() => {
    result = run_command(command)
    if reasons.is_empty() {
      expect result.exit_code == 0 and figures(result, "total") == "1 1 0 0"
    } else {
      expect result.exit_code == 2 and result.stdout == ""
      expect reasons.any(reason => result.stderr.starts_with("pacer: {reason}"))
    }
  })
}

test "a slowdown that's quicker than usual at either end is refused" with scenarios {
  (options, slow, usual) = each(
    ("--response 3s", "2s", "3s"),
    ("--response 20ms..2.000001s", "2s", "20ms..2.000001s"),
    ("--slow-response 49.999ms", "49.999ms", "50ms"),
    ("--response 20ms..80ms --slow-response 19ms..5s", "19ms..5s", "20ms..80ms"),
  )

  with_tool(() => {
    expect run_command("'steady 10 for 1m' --slowdown 0..30s {options}") == refusal(
      "--slow-response ({slow}) can't be quicker than --response ({usual}) at either end"
    )
  })
}

test "a slowdown's range may equal or overlap the usual one" with scenarios {
  options = each("--response 2s", "--response 20ms..80ms --slow-response 50ms..2s")
  with_tool(() => {
    result = run_command("'steady 10 for 1m' --slowdown 0..30s {options}")
    expect result.exit_code == 0 and figures(result, "total") == "600 600 0 0"
  })
}

test "a site may take over 2s, with no slowdown or a slower one" with scenarios {
  command = "'steady 10 for 1m' --response 3s"
  with_tool(() => {
    usual = run_command(command)
    expect figures(usual, "total") == "600 600 0 0" and figures(usual, "mean wait") == "3s"

    slowed = run_command("{command} --slowdown 0..30s --slow-response 5s")
    expect figures(slowed, "mean wait") == "4s" and percentiles(slowed, "total") == "0 3s 5s 5s"
    expect usual.exit_code == 0 and slowed.exit_code == 0
  })
}

// The times are around the default slow response, and `slow` is none to leave it at that.
data Responses { low: Micros, high: Micros } where low <= high

fn Responses.range(self) -> Text { "{1_999_997 + @low}us..{1_999_997 + @high}us" }

test "a slowdown is refused exactly when it's quicker, and otherwise never shortens a wait" (
  usual: Responses,
  slow: Responses?,
  seed: u16,
) with scenarios {
  command = "'steady 1 for 1s' --seed {seed} --response {usual.range()}"
  option = if slow is some(given) { "--slow-response {given.range()}" } else { "" }
  used = slow else Responses { low: 3, high: 3 }
  with_tool(() => {
    slowed = run_command("{command} --slowdown 0..1s {option}")
    if used.low >= usual.low and used.high >= usual.high {
      expect slowed.exit_code == 0 and longest_wait(slowed) >= longest_wait(run_command(command))
    } else {
      expect slowed.exit_code == 2 and slowed.stdout == ""
    }
  })
}

fn longest_wait(result: CommandResult) -> Duration {
  shown = figures(result, "longest wait") else panic("nothing was started")
  time.parse_duration(shown) else panic("a wait is a time")
}

test "a response that takes no time meets a goal of 0s" with scenarios {
  with_tool(() => {
    result =
      run_command("'steady 10 for 1s' --response 0s --max-in-flight 1 --goal '100% within 0s'")
    expect figures(result, "total") == "10 10 0 0" and figures(result, "most in flight") == "1"
    expect figures(result, "mean wait") == "0s" and figures(result, "longest wait") == "0s"
    expect figures(result, "last response at") == "950ms"
    expect percentiles(result, "total") == "0 0s 0s 0s"
    expect result.stdout.ends_with("\n100% within 0s: met, 10 of 10 good\n")
    expect result.exit_code == 0
  })
}

test "starts that go together after a stall still keep to the limit" with scenarios {
  with_tool(() => {
    result = run_command("'steady 10 for 1s' --stall 0..500ms --tolerance 1s --max-in-flight 2")
    expect figures(result, "total") == "10 7 0 3"
    expect figures(result, "mean wait") == "164.285ms"
    expect figures(result, "longest wait") == "500ms"
    expect figures(result, "last response at") == "1s"
    expect percentiles(result, "total") == "0 50ms unanswered unanswered"
  })
}

test "a stall doesn't delay a response that's on its way" with scenarios {
  with_tool(() => {
    result = run_command("'steady 1 for 1s' --response 100ms --stall 550ms..1s")
    expect figures(result, "total") == "1 1 0 0"
    expect figures(result, "last response at") == "600ms" and longest_wait(result) == 100ms
  })
}

test "a slow failure holds its place, and counts toward the mean and longest waits" with scenarios {
  trouble = "--slowdown 0..500ms --outage 0..500ms"
  with_tool(() => {
    result = run_command("'steady 2 for 1s' {trouble} --max-in-flight 1")
    expect figures(result, "total") == "2 1 0 1"
    expect figures(result, "mean wait") == "2s" and figures(result, "longest wait") == "2s"
    expect figures(result, "last response at") == "2.25s"
    expect percentiles(result, "total") == "1 unanswered unanswered unanswered"
    expect result.exit_code == 0
  })
}

test "a goal can be met though a rounded percentile is above its time" with scenarios {
  goals = "--goal '100% within 1005ms' --goal '100% within 1s'"
  with_tool(() => {
    result = run_command("'steady 10 for 1s' --response 1001ms {goals}")
    expect figures(result, "longest wait") == "1.001s"
    expect percentiles(result, "total") == "0 1.01s 1.01s 1.01s"
    expect result.stdout.lines().last_items(2)
      == ["100% within 1.005s: met, 10 of 10 good", "100% within 1s: broken, 0 of 10 good"]
    expect result.exit_code == 1
  })
}
