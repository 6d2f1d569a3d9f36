// These tests are outside the library's folder, so they call it as a user's code does.
import runtime
import sim
import tasks
import ./pacing/curve { Curve }
import ./pacing/notation
import ./pacing/pacing { Limits, Pacer }
import ./pacing/stretch { Millionths, UnitRate, ramp, steady }

// Whether the call panics in this file, and not inside the library.
fn panics_here(call: concurrent fn()) -> Bool {
  sim.allow_panics(1)
  tasks.isolated(call) catch report {
    return report.reason is :panic
      and runtime.last_stop() is some(stop)
      and stop.file.ends_with("caller.tests")
  }

  false
}

// A rate that's only known at run time.
fn read_rate(text: Str) -> UnitRate {
  UnitRate(Millionths.read(text) else panic("a rate is a number"))
}

test "the highest rate is allowed, and a higher one panics in the caller's code" {
  per_second = read_rate("1000000000")
  per_minute = read_rate("60000000000")
  expect Curve.of([steady(per_second, 1us)]).arrivals() == 1000
  expect Curve.of([ramp(0, per_minute, 1us, :minute)]).arrivals() == 500

  above_per_second = read_rate("1000000000.000001")
  above_per_minute = read_rate("60000000000.000001")
  expect panics_here(() => { _ = steady(above_per_second, 1us) })
  expect panics_here(() => { _ = ramp(0, above_per_minute, 1us, :minute) })
}

test "a pause has no results, and a stretch that isn't there panics in the caller's code" {
  curve = notation.parse("steady 2 for 1s, pause for 1s")
  pacer = Pacer.new(curve, Limits { tolerance: 10ms, max_in_flight: 1 })
  expect pacer.failures(stretch: 1) == 0 and pacer.percentile(50, stretch: 1) is none

  position = each(2, -1)
  expect panics_here(() => { _ = pacer.failures(stretch: position) })
  expect panics_here(() => { _ = pacer.percentile(50, stretch: position) })
}
