// Words a run's results for the person who asked for it.

import time
import unicode
import ./breakdown { Breakdown }
import ./pacing/curve { Curve, Part }
import ./pacing/goal { Score }
import ./pacing/notation
import ./pacing/pacing { Counts, Pacer }
import ./pacing/ranking { Share }
import ./simulation { Summary, Traffic }

pub fn text(summary: Summary) -> Text {
  pacer = summary.pacer
  var sections: List<Text> = [
    counts_table(pacer.curve, pacer.counts, summary.breakdown),
    traffic_table(summary.traffic, pacer.counts),
    percentiles_table(pacer),
  ]

  scores = pacer.scores()
  if not scores.is_empty() {
    sections.push(scores.map(score => goal_line(score)).join(""))
  }

  sections.join("\n")
}

// What was scheduled comes from the curve and not from the counts, so that the columns wouldn't add
// up if an arrival were dropped or counted twice.
fn counts_table(curve: Curve, total: Counts, breakdown: Breakdown) -> Text {
  var rows: List<List<Text>> = [
    ["stretch", "scheduled", "started", "missed: late", "missed: at limit"],
  ]
  for row in breakdown.rows {
    rows.push(counts_row(notation.format(row.stretch), row.scheduled, row.counts))
  }

  rows.push(counts_row("total", curve.arrivals(), total))
  unicode.format_table(rows, [:left, :right, :right, :right, :right])
}

fn counts_row(label: Str, scheduled: Int, counts: Counts) -> List<Text> {
  var cells: List<Text> = [label]
  for count in [scheduled, counts.started, counts.late, counts.at_limit] {
    cells.push(count.with_commas())
  }

  cells
}

fn traffic_table(traffic: Traffic, counts: Counts) -> Text {
  var rows: List<List<Text>> = [["most in flight", traffic.peak_in_flight.with_commas()]]
  if counts.started > 0 {
    mean_wait = Int(traffic.total_wait_micros / counts.started) * 1us
    rows.push(["mean wait", time.format_duration(mean_wait)])
    rows.push(["longest wait", time.format_duration(traffic.longest_wait)])
    rows.push(["last response at", time.format_duration(traffic.last_response)])
  }

  unicode.format_table(rows, [:left, :left])
}

fn percentiles_table(pacer: Pacer) -> Text {
  var rows: List<List<Text>> = [["stretch", "failed", "50%", "90%", "99%"]]
  for index, stretch in pacer.curve.stretches {
    rows.push(percentiles_row(notation.format(stretch), pacer, index))
  }

  rows.push(percentiles_row("total", pacer, none))
  unicode.format_table(rows, [:left, :right, :right, :right, :right])
}

fn percentiles_row(label: Str, pacer: Pacer, part: Part) -> List<Text> {
  var cells: List<Text> = [label, pacer.failures(part).with_commas()]
  for share in [Share(50), Share(90), Share(99)] {
    cells.push(if pacer.percentile(share, part) is some(found) { "{found}" } else { "-" })
  }

  cells
}

fn goal_line(score: Score) -> Text {
  good = "{score.good.with_commas()} of {score.covered.with_commas()} good"
  "{notation.format_goal(score.goal)}: {score.verdict.name}, {good}\n"
}
