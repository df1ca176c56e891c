import random
import unicode
import ./samples

const sample = """
  \{
    "weights": \{
      "twilight": 100, "moon": 40, "low": 99, "middle": 80, "high": 30, "glow": 60, "aurora": 90
    },
    "limits": \{ "min_score": 30, "max_sun": -12.5, "max_glow": 25 },
    "tour": \{ "depart": "20:00", "return_by": "01:30", "stay_minutes": 90 },
    "stops": [
      \{ "name": "Þingvellir", "column": 3, "row": 2, "drive_minutes": 45, "road": "open" },
      \{ "name": "Grótta", "column": 1, "row": 1, "drive_minutes": 10, "road": "closed" }
    ]
  }
  """

// What's wrong with the sample once `from` is replaced by `to`.
fn refusal(from: Str, to: Str) -> Text {
  _ = read(sample.replace(from, to)) catch e {
    return match e {
      json.Error(error) => "{error}"
      BadStop(stop) => "{stop.name} {stop.problem}"
    }
  }

  "accepted"
}

test "a plan is read" {
  plan = read(sample)
  expect plan.weights.low == 99
  expect plan.limits == Limits { min_score: 30, max_sun: -12.5, max_glow: 25 }
  expect (plan.tour.depart.minute, plan.tour.return_by.minute) == (480, 810)
  expect plan.stops[0]
    == Stop { name: "Þingvellir", column: 3, row: 2, drive_minutes: 45, road: :open }
}

test refusal {
  "Grótta", "Þingvellir"   => "Þingvellir is listed twice"
  "Grótta", " "            => `"stops[1].name": can't be blank`
  "Grótta", "\u{ad}"       => `"stops[1].name": can't be blank`
  `, "road": "closed"`, "" => `"stops[1].road": is needed`
  "closed", "icy"          => `"stops[1].road": must be open or closed`
  "max_glow", "max_glov"   => `"limits": line 5: max_glov isn't allowed here. Did you mean max_glow?`
  "99", "101"              => `"weights.low": must be at most 100`
  "-12.5", "12"            => `"limits.max_sun": must be -90 to 0`
  "01:30", "19:00"         => `"tour": return_by must be after depart, and before noon`
  "01:30", "25:30"         => `"tour.return_by": must be a time from 00:00 to 23:59`
  "45", "-45"              => `"stops[0].drive_minutes": must be at least 0, and not too large`
  `"row": 2`, `"row": 0`   => `"stops[0].row": must be at least 1`
}

const spaces: List<Str> = [" ", "  ", "\t", "\u{a0}", "\u{2009}"]
const unseen: List<Str> = ["\u{ad}", "\u{200b}", "\u{200e}", "\u{feff}", "\u{7f}"]

fn now_and_then(edit rng: random.Rng, choices: [Str]) -> Text {
  if rng.below(8) == 0 { choices[rng.below(choices.size)] } else { "" }
}

// The name as someone else might type it, or paste it from a web page.
fn retyped(edit rng: random.Rng, name: Str) -> Text {
  var text = now_and_then(edit rng, spaces)
  for c in name.chars {
    var typed: Text = if c == ' ' { spaces[rng.below(spaces.size)] } else { "{c}" }
    if rng.below(8) == 0 { typed = unicode.upper(typed) }
    if rng.below(2) == 0 { typed = unicode.nfd(typed) }
    text.add(typed + now_and_then(edit rng, unseen))
  }

  text + now_and_then(edit rng, spaces)
}

const distinct_names: List<Str> = ["Grótta", "Vík", "Vik", "Stóra Laxá", "Stóra Laxá 2", "Ás"]

test "stops are refused just if a reader would take two for the same" (seed: u32) {
  var rng = random.new(seed), plan = read(sample)
  picked = List.filled_by(2 + rng.below(3), _ => rng.below(distinct_names.size))
  plan.stops = picked.map(n => Stop {
    ..samples.stop(1 + rng.below(2), 10),
    name: retyped(edit rng, distinct_names[n]),
  })

  if Set.of(picked).size == picked.size {
    expect read(json.encode(plan)) == plan
  } else {
    expect read(json.encode(plan)) fails BadStop { problem: "is listed twice", .. }
  }
}

test "a name needs something to see" {
  name = each(unseen) + each("", " ", "\u{a0}") + each(unseen)
  expect refusal("Grótta", name) == `"stops[1].name": can't be blank`
}

fn blank_forecast(columns: Size, rows: Size) -> Forecast { samples.evening(columns, [], rows) }

test "stops count from the top left, and have to be on the grid" {
  plan = read(sample)
  expect plan.stops.map(stop => stop.cell_index(blank_forecast(5, 2))) == [7, 0]
  expect plan.check_stops_are_on(blank_forecast(3, 2)) succeeds
  expect plan.check_stops_are_on(each(blank_forecast(2, 2), blank_forecast(3, 1))) fails BadStop {
    name: "Þingvellir",
    ..,
  }
}
