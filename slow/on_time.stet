// Tries the example on the real clock, where a sleep ends late. It takes over a minute, and needs a
// quiet machine. Run it with `stet run slow/on_time.stet`.
import ../examples/live
import ../src/pacing/notation
import ../src/pacing/pacing { Limits, Pacer, Tolerance }

// Even a quiet machine sometimes runs a program late, so one start in five may be missed.
fn is_mostly_on_time(curve: Str, tolerance: Tolerance) -> Bool {
  pacer = Pacer.new(notation.parse(curve), Limits { tolerance, max_in_flight: 10 })
  counts = live.load_test(pacer, _ => :success).counts
  Console.print("{curve}, within {tolerance}: {counts.started} of {counts.total()} started")
  counts.missed() <= counts.total() / 5
}

fn main() -> u8 {
  short_sleeps_pass = is_mostly_on_time("steady 73 for 5s", 500us)
  long_sleeps_pass = is_mostly_on_time("steady 0.1 for 1m", 3ms)
  if short_sleeps_pass and long_sleeps_pass { 0 } else { 1 }
}
