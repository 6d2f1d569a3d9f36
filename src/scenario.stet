// The made-up conditions that the command runs a curve against.

import random
import time
import ./pacing/stretch { max_length }

// It's written as `20ms..80ms`, or as `20ms` if both ends are the same.
pub data Span { low: Duration, high: Duration } where 0s <= low <= high <= max_length

pub Span is Shown {
  fn text(self) -> Text {
    "{time.format_duration(@low)}..{time.format_duration(@high)}"
  }
}

pub Span is FromText {
  misfit = "must be a time from 0s to 100 years, or a rising range such as 20ms..80ms"

  fn read(text: Str) -> Span? {
    (first, second) = text.cut_text("..")
    low = try time.parse_duration(first)
    high = try time.parse_duration(second else first)
    if 0s <= low <= high <= max_length { Span { low, high } } else { none }
  }
}

pub data Scenario { response: Span, seed: Int = 1 }

// Each arrival has a random stream of its own, so that it takes the same time whichever others were
// missed, and runs with different limits can be compared.
pub fn Scenario.response_time(self, number: Int) -> Duration {
  var rng = random.stream(@seed, number)
  rng.between(@response.low.micros(), @response.high.micros()) * 1us
}
