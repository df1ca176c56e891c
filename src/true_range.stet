// Rewords the JSON reader's errors for a number that's out of range.
//
// The reader goes by the type that a number is stored in, such as a byte, so it may give a wider
// range than the field's, or only a part of it. The true ends come from the field's own type. An
// error doesn't name that type, so `reworded` has to list which fields have which.
import json
import ./plan { Positive, ScoreLimit }
import ./score { Percent }

data Ends { least: Int, most: Int }

// The least and the greatest byte that a type allows.
fn ends_of(allows: fn(Int) -> Bool) -> Ends {
  allowed = List.filled_by(256, n => n).filter(n => allows(n))
  Ends { least: allowed[0], most: allowed[allowed.size - 1] }
}

const percent = ends_of(n => Percent.of(n) is not none)
const score_limit = ends_of(n => ScoreLimit.of(n) is not none)
const least_positive = ends_of(n => Positive.of(n) is not none).least

// These are the reader's words. plan_file.tests fails if a later toolchain changes them.
const stored_ranges: List<Text> = [
  "must be 0 to 255",
  "must be at most {percent.most}",
  "must be at least 0, and not too large",
  "is out of range",
]

// `source` is the plan's text. Any other error, or one in another field, is left as it is.
pub fn reworded(take error: json.Error, source: [u8]) -> json.Error {
  if not stored_ranges.has("{error.reason}") { return error }
  is_negative = error.offset is some(start) and source[start] == '-'
  error.reason = match error.path.split('.').list() {
    ["weights", _] | [_, "max_glow"] => "must be {percent.least} to {percent.most}"
    [_, "min_score" | "min_gain"] => "must be {score_limit.least} to {score_limit.most}"
    [_, "stay_minutes" | "min_stay_minutes" | "column" | "row"] | ["grid", _] => if is_negative {
      "must be at least {least_positive}"
    } else {
      "must be at least {least_positive}, and not too large"
    }
    else => return error
  }

  error
}
