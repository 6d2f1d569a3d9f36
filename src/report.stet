// Words a run's summary for the person who asked for it.

import time
import unicode
import ./simulation { Summary }

pub fn text(summary: Summary) -> Text {
  counts = summary.counts
  var rows: List<List<Text>> = [
    ["scheduled", counts.total().with_commas()],
    ["started", counts.started.with_commas()],
    ["missed: late", counts.late.with_commas()],
    ["missed: at limit", counts.at_limit.with_commas()],
    ["most in flight", summary.peak_in_flight.with_commas()],
  ]

  if counts.started > 0 {
    mean_wait = Int(summary.total_wait_micros / counts.started) * 1us
    rows.push(["mean wait", time.format_duration(mean_wait)])
    rows.push(["longest wait", time.format_duration(summary.longest_wait)])
    rows.push(["last response at", time.format_duration(summary.last_response)])
  }

  unicode.format_table(rows, [:left, :right])
}
