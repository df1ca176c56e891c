// Random forecasts, plans and requests for tests.
import random { Rng }
import ./forecast { Degrees, Height, Place }
import ./model { WholeHour, WholeNight }
import ./night { Time, clock }
import ./plan { Limits, Link, Plan, Road, Stop, Tour, TwoStops }
import ./samples
import ./score { Cell, Weights }
import ./survey { Request }

fn one_of(edit rng: Rng, choices: [Str]) -> Text { choices[rng.below(choices.size)] }

// Some of its places are repeated, and some may be off the grid.
pub fn request(edit rng: Rng) -> Request {
  weights = Weights {
    twilight: u8(rng.below(101)),
    moon: u8(rng.below(101)),
    low: u8(rng.below(60)),
    middle: u8(rng.below(60)),
    high: u8(rng.below(60)),
    glow: u8(rng.below(60)),
    aurora: u8(rng.below(101)),
  }

  places =
    List.filled_by(rng.below(8), _ => Place { column: 1 + rng.below(5), row: 1 + rng.below(3) })
  Request { weights, places, most_tiles: [1, 2, 9, Int.max_value()][rng.below(4)] }
}

// A valid forecast, unless it happens to have no grids.
pub fn forecast(edit rng: Rng, columns: Size, rows: Size) -> Text {
  grids(edit rng, columns, rows, 1) + hours(edit rng, columns, rows)
}

// A forecast from its first hour to its end.
pub fn hours(edit rng: Rng, columns: Size, rows: Size) -> Text {
  var text = "", hour = rng.below(4)
  for _ in 0..1 + rng.below(5) {
    text.add(one_of(edit rng, ["", "", "", " ", "# hour\n\n"]))
    text.add("hour {clock(60 * hour)} sun {rng.below(20) - 28} moon {rng.below(40) - 10}\n")
    text.add(grids(edit rng, columns, rows, rng.below(6)))
    hour += 1 + rng.below(4)
  }

  text + one_of(edit rng, ["end", "end\n", "end\r\n# hour\n"])
}

// Each layer has `chances` in five of being there. Half the time they're out of order.
fn grids(edit rng: Rng, columns: Size, rows: Size, chances: Int) -> Text {
  var names: List<Str> = ["low", "middle", "high", "glow", "aurora"], text = ""
  if rng.below(2) == 0 { rng.shuffle(edit names) }
  for name in names {
    if rng.below(5) < chances { text.add(grid(edit rng, name, columns, rows)) }
  }

  text
}

pub fn grid(edit rng: Rng, name: Str, columns: Size, rows: Size) -> Text {
  var text = "{name}\n"
  for _ in 0..rows {
    gap = one_of(edit rng, [" ", " ", " ", "\t", "   "])
    text.add(one_of(edit rng, ["", "", "", gap, "00", "\n"]))
    text.add("{rng.below(101)}")
    for _ in 1..columns {
      number = rng.below(120)
      text.add(if number > 110 { "{gap}?" } else { "{gap}{min(number, 100)}" })
    }

    text.add(one_of(edit rng, ["\n", "\n", "\n", "\r\n", " \n", "#5\n"]))
  }

  text
}

// The text with one byte added, or one line left out, repeated or added.
pub fn damaged(edit rng: Rng, text: [u8]) -> List<u8> {
  var lines = text.split('\n').map(line => copy line)
  (at, other) = (rng.below(lines.size), rng.below(lines.size))
  match rng.below(5) {
    0 => _ = lines.remove(at)
    1 => lines.insert(at, lines[at])
    2 => lines.insert(at, lines[other])
    3 => lines.insert(at, copy one_of(edit rng, ["end", "hour 23:00 sun 0 moon 0", "hours"]).bytes)
    else => lines[at].insert(rng.below(lines[at].size + 1), u8(rng.below(128)))
  }

  lines.flat_map(line => concat([line, "\n"]))
}

// A plan without links, and a night of 3 by 2 cells for it, which has every hindrance and some
// gaps.
pub fn unlinked_night(edit rng: Rng, weights: Weights) -> (Plan, WholeNight) {
  tonight = WholeNight { columns: 3, rows: 2, hours: List.filled_by(24, _ => any_hour(edit rng)) }
  (any_plan(edit rng, weights), tonight)
}

fn any_reading(edit rng: Rng, least: Int) -> u8 {
  if rng.below(30) == 0 { 255 } else { u8(least + 10 * rng.below(4)) }
}

fn any_height(edit rng: Rng, highest: Int) -> Height? {
  if rng.below(15) == 0 { return none }
  Height.of(Degrees.units(100 * highest - rng.below(4000)))
}

fn any_hour(edit rng: Rng) -> WholeHour? {
  if rng.below(15) == 0 { return none }
  cells = List.filled_by(6, _ => Cell {
    low: any_reading(edit rng, 0),
    middle: any_reading(edit rng, 0),
    high: any_reading(edit rng, 0),
    glow: any_reading(edit rng, 0),
    aurora: any_reading(edit rng, 70),
  })

  WholeHour {
    sun: any_height(edit rng, -8),
    moon: any_height(edit rng, 35),
    lit: u8(rng.below(101)),
    cells,
  }
}

fn any_plan(edit rng: Rng, weights: Weights) -> Plan {
  depart = rng.below(1439)
  return_by = min(depart + 1 + rng.below(420), 1439)
  Plan {
    weights,
    limits: Limits {
      min_score: u8(1 + rng.below(70)),
      max_sun: -12,
      max_glow: u8(20 + 10 * rng.below(2)),
    },
    tour: Tour {
      depart: Time { minute: depart },
      return_by: Time { minute: return_by },
      stay_minutes: 1 + rng.below(130),
    },
    stops: List.filled_by(2 + rng.below(4), n => Stop {
      name: "Stop {n}",
      column: 1 + rng.below(3),
      row: 1 + rng.below(2),
      drive_minutes: 17 * rng.below(4),
      road: if rng.below(5) == 0 { :closed } else { :open },
    }),
  }
}

// A plan with links, and a night for it. They have few different scores and drives, so ties are
// common. The tour may begin at noon, or end just before it.
pub fn linked_night(edit rng: Rng) -> (Plan, WholeNight) {
  stops = List.filled_by(2 + rng.below(3), n => Stop {
    ..samples.stop(n + 1, [0, 7, 7, 30][rng.below(4)]),
    road: road(edit rng),
  })

  var links = List<Link>()
  for to in 0..stops.size {
    for from in 0..to {
      drive_minutes = [0, 7, 7, 23, 60, 75][rng.below(6)]
      link = Link { from, to, drive_minutes, road: road(edit rng) }
      if rng.below(4) > 0 {
        links.push(if rng.below(2) == 0 { link } else { link.reversed() })
      }
    }
  }

  rng.shuffle(edit links)
  (length, stay_minutes) = (60 + rng.below(240), 2 + rng.below(140))
  depart = [0, 1439 - length, rng.below(1440 - length)][rng.below(3)]
  var plan = samples.plan_with(stops)
  plan.limits.min_score = u8(30 + rng.below(60))
  plan.tour = Tour {
    depart: Time { minute: depart },
    return_by: Time { minute: depart + length },
    stay_minutes,
  }

  plan.two_stops = TwoStops {
    min_stay_minutes: 1 + rng.below(stay_minutes / 2),
    min_gain: u8(1 + rng.below(8)),
    links,
  }

  step = [1, 45, 45, 90][rng.below(4)]
  sky = List.filled_by(24, _ => patchy_hour(edit rng, stops.size, step))
  (plan, WholeNight { columns: stops.size, rows: 1, hours: sky })
}

fn road(edit rng: Rng) -> Road {
  if rng.below(12) == 0 { :closed } else { :open }
}

// The cloud comes in multiples of `step`.
fn patchy_hour(edit rng: Rng, columns: Size, step: Int) -> WholeHour? {
  if rng.below(12) == 0 { return none }
  cells = List.filled_by(columns, _ => Cell {
    low: u8(step * rng.below(100 / step + 1)),
    middle: 0,
    high: 0,
    glow: if rng.below(8) == 0 { 26 } else { 25 },
    aurora: if rng.below(20) == 0 { score.missing } else { 100 },
  })

  WholeHour { sun: if rng.below(12) == 0 { -11.99 } else { -12 }, moon: -10, lit: 100, cells }
}
