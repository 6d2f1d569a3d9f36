// Reads a curve that's written as text, with commas or line breaks between its stretches:
//
//     ramp 0 to 100 for 10s, steady 100 for 1m30s, pause for 5s
//
// It also reads a goal, such as `99.9% within 500ms`.

pub module

must not panic

import time
import ./curve { Curve }
import ./goal { Goal, LongestWait }
import ./ranking { Percent, Share }
import ./stretch { Length, Millionths, Rate, Stretch }

pub table Mistake | advice: Str {
  unknown_form    | "write `steady RATE for TIME`, `ramp RATE to RATE for TIME` or `pause for TIME`"
  bad_rate        | "a rate is a number from 0 to 1000000000, with at most 6 decimal places"
  bad_length      | "a time needs a unit, as in 250ms or 1m30s, and is from 1us to 100 years"
}

pub type Problem =
  | empty
  | too_long
  | bad_stretch(position: Int, mistake: Mistake)  // Positions count from 1.

pub Problem is Shown {
  fn text(self) -> Text {
    match self {
      :empty => "the curve has no stretches"
      :too_long => "the curve is longer than 100 years"
      :bad_stretch(position, mistake) => "stretch {position}: {mistake.advice}"
    }
  }
}

const separators = ascii_set(",\n")

pub fn parse(text: Str) -> Curve fails Problem {
  var stretches = List<Stretch>()
  for piece in text.split_in(separators) {
    if piece.is_blank() { continue }
    parsed = parse_stretch(piece) catch mistake {
      fail Problem.bad_stretch(stretches.size + 1, mistake)
    }

    stretches.push(parsed)
  }

  if stretches.is_empty() { fail Problem.empty }
  Curve.of(stretches) catch _ { fail Problem.too_long }
}

fn parse_stretch(text: Str) -> Stretch {
  match text.words().list() {
    ["steady", rate, "for", length] => stretch.steady(parse_rate(rate), parse_length(length))
    ["ramp", first, "to", last, "for", length] =>
      stretch.ramp(parse_rate(first), parse_rate(last), parse_length(length))
    ["pause", "for", length] => stretch.pause(parse_length(length))
    else => fail Mistake.unknown_form
  }
}

fn parse_rate(word: Str) -> Rate {
  number = Millionths.read(word) else fail Mistake.bad_rate
  Rate.of(number) else fail Mistake.bad_rate
}

fn parse_length(word: Str) -> Length {
  duration = time.parse_duration(word) else fail Mistake.bad_length
  Length.of(duration) else fail Mistake.bad_length
}

// Writes a stretch so that `parse` reads it back.
pub fn format(piece: Stretch) -> Text {
  first = piece.first.text().without_trailing_zeros()
  last = piece.last.text().without_trailing_zeros()
  length = time.format_duration(piece.length)
  if piece.first != piece.last { return "ramp {first} to {last} for {length}" }
  if piece.first == 0 { "pause for {length}" } else { "steady {first} for {length}" }
}

pub table GoalMistake | advice: Str {
  unknown_form        | "write `SHARE% within TIME`, as in `99.9% within 500ms`"
  bad_share           | "a share is above 0% and at most 100%, with at most 4 decimal places and a % sign"
  bad_time            | "a time needs a unit, as in 250ms or 1m30s, and can't be negative"
}

pub GoalMistake is Shown {
  fn text(self) -> Text { @advice }
}

pub fn parse_goal(text: Str) -> Goal fails GoalMistake {
  match text.words().list() {
    [share, "within", longest] => {
      Goal {
        share: parse_share(share) else fail :bad_share,
        time: parse_longest_wait(longest) else fail :bad_time,
      }
    }
    else => fail :unknown_form
  }
}

fn parse_share(word: Str) -> Share? { Share.of(try Percent.read(try word.strip_suffix("%"))) }

fn parse_longest_wait(word: Str) -> LongestWait? { LongestWait.of(try time.parse_duration(word)) }

// Writes a goal so that `parse_goal` reads it back.
pub fn format_goal(wanted: Goal) -> Text {
  "{wanted.share.text().without_trailing_zeros()}% within {time.format_duration(wanted.time)}"
}
