// Random forecasts and requests for tests.
import random { Rng }
import ./forecast { Place }
import ./night { clock }
import ./score { Weights }
import ./survey { Request }

fn one_of(edit rng: Rng, choices: [Str]) -> Text { choices[rng.below(choices.size)] }

// Some of its places are repeated, and some may be off the grid.
pub fn request(edit rng: Rng) -> Request {
  weights = Weights {
    twilight: u8(rng.below(101)),
    moon: u8(rng.below(101)),
    low: u8(rng.below(60)),
    middle: u8(rng.below(60)),
    high: u8(rng.below(60)),
    glow: u8(rng.below(60)),
    aurora: u8(rng.below(101)),
  }

  places =
    List.filled_by(rng.below(8), _ => Place { column: 1 + rng.below(5), row: 1 + rng.below(3) })
  Request { weights, places, most_tiles: [1, 2, 9, Int.max_value()][rng.below(4)] }
}

// A valid forecast, unless it happens to have no grids.
pub fn forecast(edit rng: Rng, columns: Size, rows: Size) -> Text {
  grids(edit rng, columns, rows, 1) + hours(edit rng, columns, rows)
}

// A forecast from its first hour to its end.
pub fn hours(edit rng: Rng, columns: Size, rows: Size) -> Text {
  var text = "", hour = rng.below(4)
  for _ in 0..1 + rng.below(5) {
    text.add(one_of(edit rng, ["", "", "", " ", "# hour\n\n"]))
    text.add("hour {clock(60 * hour)} sun {rng.below(20) - 28} moon {rng.below(40) - 10}\n")
    text.add(grids(edit rng, columns, rows, rng.below(6)))
    hour += 1 + rng.below(4)
  }

  text + one_of(edit rng, ["end", "end\n", "end\r\n# hour\n"])
}

// Each layer has `chances` in five of being there. Half the time they're out of order.
fn grids(edit rng: Rng, columns: Size, rows: Size, chances: Int) -> Text {
  var names: List<Str> = ["low", "middle", "high", "glow", "aurora"], text = ""
  if rng.below(2) == 0 { rng.shuffle(edit names) }
  for name in names {
    if rng.below(5) < chances { text.add(grid(edit rng, name, columns, rows)) }
  }

  text
}

pub fn grid(edit rng: Rng, name: Str, columns: Size, rows: Size) -> Text {
  var text = "{name}\n"
  for _ in 0..rows {
    gap = one_of(edit rng, [" ", " ", " ", "\t", "   "])
    text.add(one_of(edit rng, ["", "", "", gap, "00", "\n"]))
    text.add("{rng.below(101)}")
    for _ in 1..columns {
      number = rng.below(120)
      text.add(if number > 110 { "{gap}?" } else { "{gap}{min(number, 100)}" })
    }

    text.add(one_of(edit rng, ["\n", "\n", "\n", "\r\n", " \n", "#5\n"]))
  }

  text
}

// The text with one byte added, or one line left out, repeated or added.
pub fn damaged(edit rng: Rng, text: [u8]) -> List<u8> {
  var lines = text.split('\n').map(line => copy line)
  (at, other) = (rng.below(lines.size), rng.below(lines.size))
  match rng.below(5) {
    0 => _ = lines.remove(at)
    1 => lines.insert(at, lines[at])
    2 => lines.insert(at, lines[other])
    3 => lines.insert(at, copy one_of(edit rng, ["end", "hour 23:00 sun 0 moon 0", "hours"]).bytes)
    else => lines[at].insert(rng.below(lines[at].size + 1), u8(rng.below(128)))
  }

  lines.flat_map(line => concat([line, "\n"]))
}
