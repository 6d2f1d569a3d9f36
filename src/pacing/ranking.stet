// Shares of a run's arrivals, and the waits that are found by ranking them.

pub module

must not panic

import time

pub type Percent = Decimal(4)
pub type Share = Percent where 0 < it <= 100

// 100%, in a Share's units.
internal const whole_share = 1_000_000

// An arrival is unanswered if it was missed, failed or is in flight.
pub type Percentile = waited(Duration) | unanswered

pub spec fn is_within(percentile: Percentile?, limit: Duration) -> Bool {
  percentile is some(:waited(wait)) and wait <= limit
}

pub Percentile is Shown {
  fn text(self) -> Text {
    match self {
      :waited(wait) => time.format_duration(wait)
      :unanswered => "unanswered"
    }
  }
}

// The fewest of `count` arrivals that make up at least a share of them.
internal fn rank_of(share: Share, count: Int) -> Int {
  require count >= 0
  claim (result - 1) * whole_share < share.units * count <= result * whole_share
  claim min(count, 1) <= result <= count

  Int((i128(share.units) * count + whole_share - 1) / whole_share)
}

spec fn has_three_digits(micros: Int) -> Bool {
  micros < 1000 or (micros % 10 == 0 and has_three_digits(micros / 10))
}

// The least number from `micros` on that has at most three significant digits.
spec fn next_round(micros: Int) -> Int {
  claim result >= micros and has_three_digits(result)
  decreases micros

  if micros <= 1000 { micros } else { 10 * next_round((micros + 9) / 10) }
}

proof fn none_is_nearer(micros: Int, other: Int) {
  require other >= micros and has_three_digits(other)
  claim next_round(micros) <= other
  decreases micros

  if micros > 1000 { none_is_nearer((micros + 9) / 10, other / 10) }
}

// Rounds a wait up to three significant digits of microseconds. Like any Duration, the result stops
// at the largest, which is about 36,000 years.
internal fn round_up(wait: Duration) -> Duration {
  require wait >= 0s
  claim result.micros() == min(next_round(wait.micros()), 1 << 60)
  claim result >= wait
  claim never panics
  claim terminates

  var digits = wait.micros(), unit = 1us
  while digits > 1000 {
    invariant unit >= 1us and (digits - 1) * unit.micros() < wait.micros()
    invariant next_round(digits) * unit.micros() == next_round(wait.micros())
    decreases digits

    digits = digits.ceil_div(10)
    unit *= 10
  }

  digits * unit
}

// So it makes no difference whether waits are ranked before they're rounded, or after.
internal proof fn rounding_keeps_order(shorter: Duration, longer: Duration) {
  require 0s <= shorter <= longer
  claim round_up(shorter) <= round_up(longer)

  none_is_nearer(shorter.micros(), next_round(longer.micros()))
}
