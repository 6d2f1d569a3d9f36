// The made-up conditions that the command runs a curve against.

import random
import time
import ./pacing/pacing { Outcome }
import ./pacing/stretch { max_length }

// It's written as `20ms..80ms`, or as `20ms` if both ends are the same.
pub data Span { low: Duration, high: Duration } where 0s <= low <= high <= max_length

pub Span is Shown {
  fn text(self) -> Text {
    low = time.format_duration(@low)
    if @low == @high { low } else { "{low}..{time.format_duration(@high)}" }
  }
}

pub Span is FromText {
  misfit = "must be a time from 0s to 100 years, or a rising range such as 20ms..80ms"

  fn read(text: Str) -> Span? {
    // In `0s...5s`, the third dot would be read as a decimal point.
    if text.contains("...") { return none }
    (first, second) = text.cut_text("..")
    low = try time.parse_duration(first)
    high = try time.parse_duration(second else first)
    if 0s <= low <= high <= max_length { Span { low, high } } else { none }
  }
}

// One quicker end is enough to shorten some response. So this doesn't put spans in order: if one
// lies strictly inside the other, it's true both ways.
pub fn Span.is_quicker_at_either_end(self, other: Span) -> Bool {
  @low < other.low or @high < other.high
}

// A part of the run, which includes its `low` and not its `high`.
pub type Period = Span where it.low < it.high, "has to be a range of times, such as 10s..15s"

fn Span.covers(self, moment: Duration) -> Bool { @low <= moment < @high }

pub const default_slow_response = Span { low: 2s, high: 2s }

// A request that starts in one of the `slowdowns` takes `slow_response` in place of `response`.
// One that starts in one of the `outages` fails. During the `stalls`, the load generator itself is
// frozen.
pub data Scenario {
  response: Span,
  slowdowns: List<Period> = [],
  slow_response: Span = default_slow_response,
  outages: List<Period> = [],
  stalls: List<Period> = [],
  seed: Int = 1,
}

pub spec fn is_during(periods: [Period], moment: Duration) -> Bool {
  any period in periods { period.low <= moment < period.high }
}

// Each arrival has a random stream of its own, so that it takes the same time whichever others were
// missed, and runs with different limits can be compared.
pub fn Scenario.response_time(self, number: Int, started: Duration) -> Duration {
  spec range = if is_during(@slowdowns, started) { @slow_response } else { @response }

  claim range.low <= result <= range.high
  claim never panics

  is_slow = @slowdowns.any(slowdown => slowdown.covers(started))
  span = if is_slow { @slow_response } else { @response }
  var rng = random.stream(@seed, number)
  rng.between(span.low.micros(), span.high.micros()) * 1us
}

// All that a start time decides about a response is whether it's one of the slow ones.
pub proof fn start_only_chooses_the_range(
  scenario: Scenario,
  number: Int,
  one: Duration,
  other: Duration,
) {
  require is_during(scenario.slowdowns, one) == is_during(scenario.slowdowns, other)
  claim scenario.response_time(number, one) == scenario.response_time(number, other)
}

pub fn Scenario.outcome(self, started: Duration) -> Outcome {
  claim (result == :failure) == is_during(@outages, started)

  if @outages.any(outage => outage.covers(started)) { :failure } else { :success }
}

// When a generator that meant to wake at `wanted` really does. One stall may run into another.
pub fn Scenario.wake_time(self, wanted: Duration) -> Duration {
  // It's the first moment from then on that's in no stall.
  claim result >= wanted and not is_during(@stalls, result)
  claim every moment: Duration {
    if wanted <= moment < result { is_during(@stalls, moment) }
  }

  claim terminates

  var woke = wanted
  while @stalls.first_where(stall => stall.covers(woke)) is some(stall) {
    decreases max_length.micros() - woke.micros()

    woke = stall.high
  }

  woke
}
