import random
import unicode
import ./samples
import ./texts { with_extra_minutes, with_grid, with_two_stops }

const sample = """
  \{
    "weights": \{
      "twilight": 100, "moon": 40, "low": 99, "middle": 80, "high": 30, "glow": 60, "aurora": 90
    },
    "limits": \{ "min_score": 30, "max_sun": -12.5, "max_glow": 25 },
    "tour": \{ "depart": "20:00", "return_by": "01:30", "stay_minutes": 90 },
    "stops": [
      \{ "name": "Þingvellir", "column": 3, "row": 2, "drive_minutes": 45, "road": "open" },
      \{ "name": "Grótta", "column": 1, "row": 1, "drive_minutes": 10, "road": "closed" }
    ]
  }
  """

// What's wrong with the sample once `from` is replaced by `to`.
fn refusal(from: Str, to: Str) -> Text { problem_in(sample.replace(from, to)) }

fn problem_in(source: Str) -> Text {
  _ = read(source) catch e { return e.message() }
  "accepted"
}

test "a plan is read" {
  plan = read(sample)
  expect plan.weights.low == 99
  expect plan.limits == Limits { min_score: 30, max_sun: -12.5, max_glow: 25 }
  expect (plan.tour.depart.minute, plan.tour.return_by.minute) == (480, 810)
  expect plan.stops[0]
    == Stop { name: "Þingvellir", column: 3, row: 2, drive_minutes: 45, road: :open }
}

test refusal {
  "Grótta", "Þingvellir"    => "Þingvellir is listed twice"
  "Grótta", " "             => `"stops[1].name": can't be blank`
  "Grótta", "\u{ad}"        => `"stops[1].name": can't be blank`
  `, "road": "closed"`, ""  => `"stops[1].road": is needed`
  "closed", "icy"           => `"stops[1].road": must be open or closed`
  "max_glow", "max_glov"    => `"limits": line 5: max_glov isn't allowed here. Did you mean max_glow?`
  "99", "101"               => `"weights.low": must be 0 to 100`
  "99", "300.0"             => `"weights.low": must be 0 to 100`
  "99", "-1.5"              => `"weights.low": must be 0 to 100`
  `"row": 2`, `"row": -1.5` => `"stops[0].row": must be a whole number`
  "-12.5", "12"             => `"limits.max_sun": must be -90 to 0`
  "01:30", "19:00"          => `"tour": return_by must be after depart, and before noon`
  "01:30", "25:30"          => `"tour.return_by": must be a time from 00:00 to 23:59`
  "45", "-45"               => `"stops[0].drive_minutes": must be at least 0, and not too large`
  "45", "9".repeat(20)      => `"stops[0].drive_minutes": is out of range`
  `"row": 2`, `"row": 0`    => `"stops[0].row": must be at least 1`
}

test "extra_minutes is read, and may be left out" {
  minutes = each(1, 45, 180)
  expect read(with_extra_minutes(sample, "{minutes}")).tour.extra_minutes == minutes
  expect read(sample).tour.extra_minutes is none
}

fn extra_minutes_refusal(value: Str) -> Text { problem_in(with_extra_minutes(sample, value)) }

test extra_minutes_refusal {
  "0"    => `"tour.extra_minutes": must be 1 to 180`
  "181"  => `"tour.extra_minutes": must be 1 to 180`
  "-1"   => `"tour.extra_minutes": must be 1 to 180`
  "null" => `"tour.extra_minutes": is null`
}

test "extra_minutes has to be a whole number" {
  value = each("1.5", `"45"`, "true", "[45]", "\{}", "99999999999999999999")
  expect extra_minutes_refusal(value).starts_with(`"tour.extra_minutes": `)
}

const spaces: List<Str> = [" ", "  ", "\t", "\u{a0}", "\u{2009}"]
const unseen: List<Str> = ["\u{ad}", "\u{200b}", "\u{200e}", "\u{feff}", "\u{7f}"]

fn now_and_then(edit rng: random.Rng, choices: [Str]) -> Text {
  if rng.below(8) == 0 { choices[rng.below(choices.size)] } else { "" }
}

// The name as someone else might type it, or paste it from a web page.
fn retyped(edit rng: random.Rng, name: Str) -> Text {
  var text = now_and_then(edit rng, spaces)
  for c in name.chars {
    var typed: Text = if c == ' ' { spaces[rng.below(spaces.size)] } else { "{c}" }
    if rng.below(8) == 0 { typed = unicode.upper(typed) }
    if rng.below(2) == 0 { typed = unicode.nfd(typed) }
    text.add(typed + now_and_then(edit rng, unseen))
  }

  text + now_and_then(edit rng, spaces)
}

const distinct_names: List<Str> = ["Grótta", "Vík", "Vik", "Stóra Laxá", "Stóra Laxá 2", "Ás"]

fn written(plan: Plan, two_stops: WrittenTwoStops? = none) -> Text {
  Plan { weights, limits, tour, stops, .. } = plan
  json.encode(WrittenPlan { weights, limits, tour, stops, two_stops })
}

test "stops are refused just if a reader would take two for the same" (seed: u32) {
  var rng = random.new(seed), plan = read(sample)
  picked = List.filled_by(2 + rng.below(3), _ => rng.below(distinct_names.size))
  plan.stops = picked.map(n => Stop {
    ..samples.stop(1 + rng.below(2), 10),
    name: retyped(edit rng, distinct_names[n]),
  })

  if Set.of(picked).size == picked.size {
    expect read(written(plan)) == plan
  } else {
    expect read(written(plan)) fails :listed_twice(_)
  }
}

test "a name needs something to see" {
  name = each(unseen) + each("", " ", "\u{a0}") + each(unseen)
  expect refusal("Grótta", name) == `"stops[1].name": can't be blank`
}

const one_link = `{ "between": ["Grótta", "þingvellir "], "drive_minutes": 0, "road": "open" }`

const two_stops_sample: Text =
  `{ "min_stay_minutes": 45, "min_gain": 5, "links": [` + one_link + "] }"

test "two_stops is read, and may be left out" {
  links: List<Link> = [Link { from: 1, to: 0, drive_minutes: 0, road: :open }]
  expect read(with_two_stops(sample, two_stops_sample)).two_stops
    == TwoStops { min_stay_minutes: 45, min_gain: 5, links }
  expect read(sample).two_stops is none
}

fn two_stops_refusal(from: Str, to: Str) -> Text {
  problem_in(with_two_stops(sample, two_stops_sample.replace(from, to)))
}

test two_stops_refusal {
  one_link, ""             => "accepted"
  ": 5,", ": 100,"         => "accepted"
  two_stops_sample, "null" => `"two_stops": is null`
  "45", "46"               => `"two_stops.min_stay_minutes": must be at most half of stay_minutes`
  "45", "0"                => `"two_stops.min_stay_minutes": must be at least 1`
  ": 5,", ": 0,"           => `"two_stops.min_gain": must be 1 to 100`
  ": 5,", ": 101,"         => `"two_stops.min_gain": must be 1 to 100`
  `"min_gain": 5,`, ""     => `"two_stops.min_gain": is needed`
  "open", "icy"            => `"two_stops.links[0].road": must be open or closed`
  `, "road": "open"`, ""   => `"two_stops.links[0].road": is needed`
  `"Grótta", `, ""         => `"two_stops.links[0].between": has the wrong number of items`
  "Grótta", " "            => `"two_stops.links[0].between[0]": can't be blank`
}

test "the list of links is needed" {
  expect problem_in(with_two_stops(sample, `{ "min_stay_minutes": 45, "min_gain": 5 }`))
    == `"two_stops.links": is needed`
}

test "a bad link is refused with both names, as in the stops" {
  expect two_stops_refusal("Grótta", "Grotta")
    == `"two_stops.links[0].between": can't link Grotta and Þingvellir, as Grotta isn't a stop`
  expect two_stops_refusal("þingvellir ", "Vík")
    == `"two_stops.links[0].between": can't link Grótta and Vík, as Vík isn't a stop`
  expect two_stops_refusal("Grótta", "ÞINGVELLIR")
    == `"two_stops.links[0].between": can't link Þingvellir and Þingvellir, as they're the same stop`
  expect two_stops_refusal(one_link, "{one_link}, {one_link}")
    == `"two_stops.links[1].between": can't link Grótta and Þingvellir, as they're already linked`
}

test "links are refused just if a stop is unknown, or a stop or a pair repeats" (seed: u32) {
  var rng = random.new(seed), plan = read(sample)

  // The last of the names isn't a stop's.
  known = distinct_names.size - 1
  plan.stops = distinct_names[..known].map(name => Stop { ..samples.stop(1, 10), name })
  pairs = List.filled_by(rng.below(4), _ => (rng.below(known + 1), rng.below(known + 1)))
  links = pairs.map(((from, to)) => WrittenLink {
    between: [retyped(edit rng, distinct_names[from]), retyped(edit rng, distinct_names[to])],
    drive_minutes: 5,
    road: :open,
  })

  source = written(plan, WrittenTwoStops { min_stay_minutes: 1, min_gain: 1, links })
  both_ways = pairs + pairs.map(((from, to)) => (to, from))
  if Set.of(both_ways).size == both_ways.size and both_ways.all(pair => pair.0 < known) {
    expect read(source).two_stops?.links
      == pairs.map(((from, to)) => Link { from, to, drive_minutes: 5, road: :open })
  } else {
    expect read(source) fails :bad_link(_, _, _, _)
  }
}

test "grid is read, with or without two_stops, and may be left out" {
  source = each(sample, with_two_stops(sample, two_stops_sample))
  expect read(source).grid is none
  expect read(with_grid(source, `{ "columns": 16, "rows": 1 }`))
    == Plan { ..read(source), grid: GridSize { columns: 16, rows: 1 } }
}

fn grid_refusal(grid: Str) -> Text { problem_in(with_grid(sample, grid)) }

test grid_refusal {
  "null"                                  => `"grid": is null`
  "[16, 8]"                               => `"grid": must be an object`
  `{ "columns": 16 }`                     => `"grid.rows": is needed`
  `{ "rows": 8 }`                         => `"grid.columns": is needed`
  `{ "columns": 0, "rows": 8 }`           => `"grid.columns": must be at least 1`
  `{ "columns": 16, "rows": null }`       => `"grid.rows": is null`
  `{ "columns": 16, "rows": 8.5 }`        => `"grid.rows": must be a whole number`
  `{ "columns": "16", "rows": 8 }`        => `"grid.columns": must be a whole number`
  `{ "columns": 16, "rows": 8, "km": 1 }` => `"grid": line 7: the name at column 39 isn't allowed here`
}

// Each field's path, its text in `full_sample`, and its least and greatest values.
const ranged_fields: List<(Str, Str, Int, Int?)> = [
  ("weights.twilight", `"twilight": 100`, 0, 100),
  ("weights.moon", `"moon": 40`, 0, 100),
  ("weights.low", `"low": 99`, 0, 100),
  ("weights.middle", `"middle": 80`, 0, 100),
  ("weights.high", `"high": 30`, 0, 100),
  ("weights.glow", `"glow": 60`, 0, 100),
  ("weights.aurora", `"aurora": 90`, 0, 100),
  ("limits.max_glow", `"max_glow": 25`, 0, 100),
  ("limits.min_score", `"min_score": 30`, 1, 100),
  ("two_stops.min_gain", `"min_gain": 5`, 1, 100),
  ("tour.stay_minutes", `"stay_minutes": 90`, 1, none),
  ("two_stops.min_stay_minutes", `"min_stay_minutes": 45`, 1, none),
  ("stops[0].column", `"column": 3`, 1, none),
  ("stops[1].row", `"row": 1`, 1, none),
  ("grid.columns", `"columns": 16`, 1, none),
  ("grid.rows", `"rows": 8`, 1, none),
]

// It has every field, and begins with a byte-order mark.
fn full_sample() -> Text {
  "\u{feff}" + with_grid(with_two_stops(sample, two_stops_sample), `{ "columns": 16, "rows": 8 }`)
}

fn problem_with(field: Str, value: Str) -> Text {
  problem_in(full_sample().replace(field, "{field.cut(':').0}: {value}"))
}

test "a whole number of any size is told its field's range, just if it's outside" {
  (path, field, least, most) = each(ranged_fields)
  too_low = if most is some(top) { "must be {least} to {top}" } else { "must be at least {least}" }
  too_high = if most is none { "{too_low}, and not too large" } else { too_low }

  // These are on each side of the fields' own ends, and of those of every type of integer.
  var sizes: List<i128> = [0, 1, 2, 100, 101, 300]
  for bits in [7, 8, 16, 32, 56, 63, 64, 126] {
    for step in -1..=1 { sizes.push((i128(1) << bits) + step) }
  }

  for number in sizes + sizes.map(size => -size) {
    problem = problem_with(field, "{number}")
    if number < least {
      expect problem == "\"{path}\": {too_low}"
    } else if number > (most else (1 << 56)) {
      expect problem == "\"{path}\": {too_high}"
    } else {
      expect problem == "accepted" or problem.ends_with("must be at most half of stay_minutes")
    }
  }

  expect problem_with(field, "9".repeat(400)) == "\"{path}\": {too_high}"
}

test "a value that isn't a whole number is told that, and not a range" {
  (path, field, _, _) = each(ranged_fields)
  (value, problem) = each(
    ("null", "is null"),
    (`"300"`, "must be a whole number"),
    ("1.5", "must be a whole number"),
    ("5.0", "must be a whole number, without a point"),
    ("3e2", "can't have an exponent"),
  )

  expect problem_with(field, value) == "\"{path}\": {problem}"
}
