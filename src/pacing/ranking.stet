// Shares of a run's arrivals, and the waits that are found by ranking them.

pub module

must not panic

import time

pub type Percent = Decimal(4)
pub type Share = Percent where 0 < it <= 100

// 100%, in a Share's units.
internal const whole_share = 1_000_000

// An arrival is unanswered if it was missed, failed or is in flight.
pub type Percentile = waited(Duration) | unanswered

pub Percentile is Shown {
  fn text(self) -> Text {
    match self {
      :waited(wait) => time.format_duration(wait)
      :unanswered => "unanswered"
    }
  }
}

// The fewest of `count` arrivals that make up at least a share of them.
internal fn rank_of(share: Share, count: Int) -> Int {
  require count >= 0
  claim (result - 1) * whole_share < share.units * count <= result * whole_share
  claim min(count, 1) <= result <= count

  Int((i128(share.units) * count + whole_share - 1) / whole_share)
}

// Rounds a wait up to three significant digits of microseconds. Like any Duration, the result stops
// at the largest, which is about 36,000 years.
internal fn round_up(wait: Duration) -> Duration {
  require wait >= 0s

  var digits = wait.micros(), unit = 1us
  while digits > 1000 {
    decreases digits

    digits = digits.ceil_div(10)
    unit *= 10
  }

  digits * unit
}
