import random
import ./forecast { Hour, Place }
import ./generated
import ./model
import ./plain_file
import ./samples
import ./score { Cell }

// A ";" stands for a line break.
fn read(text: Str) -> Forecast {
  weights = samples.plan_with([]).weights
  request = Request { weights, places: samples.every_place(3, 2), most_tiles: 9 }
  read_text(text.replace(";", "\n"), request)
}

fn read_text(text: [u8], request: Request) -> Forecast {
  var reader = Reader.new(request)
  reader.add_lines(text)
  reader.finish()
}

fn hour_of(text: Str, index: Size) -> Hour { read(text).hours[index] else panic("no such hour") }

fn refusal(text: Str) -> Text {
  _ = read(text) catch Invalid(e) { return "{e.line}: {e.message}" }
  "accepted"
}

const heading = "hour 21:00 sun -20 moon 5"

test "an hour has its heights and its five grids, in any order" {
  text = "# Tonight;hour 01:00 sun -24.5 moon 12 lit 60;;aurora;1 2 3;4 5 6  # south;"
    + "low;11 12 13;14 15 16;middle;0 0 0;0 ? 0;high;0 0 0;0 35 0;glow;0 0 0;0 45 0;end;"
  expect (read(text).columns, read(text).rows) == (3, 2)
  expect read(text).hours.count(slot => slot is not none) == 1
  hour = hour_of(text, 13)
  expect hour.sun == -24.5 and hour.moon == 12 and hour.lit == 60
  expect hour.cells[4] == Cell { low: 15, middle: 255, high: 35, glow: 45, aurora: 5 }
}

test "a grid before the first hour serves each hour that lacks its own" {
  text = "glow;7;{heading};glow;9;low;1;hour 22:00 sun -20 moon 5;end"
  expect hour_of(text, 9).cells[0] == Cell { low: 1, middle: 255, high: 255, glow: 9, aurora: 255 }
  expect hour_of(text, 10).cells[0]
    == Cell { low: 255, middle: 255, high: 255, glow: 7, aurora: 255 }
}

test "heights may be missing, and the moon is full unless the forecast says otherwise" {
  hour = hour_of("hour 12:00 sun ? moon ? {each("", "lit ?")};low;0;end", 0)
  expect hour.sun is none and hour.moon is none and hour.lit is none
  expect hour.light().moon == 100
}

test refusal {
  ""                                  => `1: there's no "end" line, so the forecast may be cut short`
  "{heading};low;10"                  => `3: there's no "end" line, so the forecast may be cut short`
  "{heading};low;10;end;10"           => `5: there's more after "end"`
  "low;10;end"                        => "3: the forecast has no hours"
  "{heading};end"                     => "2: the forecast has no grids"
  "{heading};10"                      => "2: expected the name of a grid before its rows"
  "lo"                                => "1: expected hour, low, middle, high, glow, aurora, end or a row of numbers"
  "low;1 101"                         => "2: 101 isn't a whole number from 0 to 100, or ?"
  "low;Þ 1"                           => "2: Þ isn't a whole number from 0 to 100, or ?"
  "low;1 2;3"                         => "3: the row's length is 1, but the first's is 2"
  "low;1;high;1 2"                    => "4: the row's length is 2, but the first's is 1"
  "low;1;high;1;2;end"                => "3: the grid's height is 2, but the first's is 1"
  "low;high"                          => "1: the low grid has no rows"
  "{heading};low;1;low"               => "4: this is a second low grid for the same time"
  "hour 21:00"                        => `1: expected a line like "hour 21:00 sun -24.5 moon 12 lit 60"`
  "hour 24:00 sun 0 moon 0"           => "1: 24:00 isn't a time from 00:00 to 23:00"
  "hour 21:30 sun 0 moon 0"           => "1: 21:30 isn't on the hour"
  "hour 21:00 sun -91 moon 0"         => "1: -91 isn't a height from -90 to 90, with at most two decimals, or ?"
  "{heading} lit 101"                 => "1: 101 isn't a whole number from 0 to 100, or ?"
  "{heading};{heading}"               => "2: 21:00 isn't after 21:00 in a night from noon to noon"
  "hour 09:00 sun 0 moon 0;{heading}" => "2: 21:00 isn't after 09:00 in a night from noon to noon"
}

const unknown_line = "expected hour, low, middle, high, glow, aurora, end or a row of numbers"

test "a row that begins with NaN is refused at its own line" {
  expect refusal("low;NaN 30;end") == "2: {unknown_line}"
  expect refusal("glow;0 0;0 0;{heading};low;10 20;NaN 30;end") == "7: {unknown_line}"
}

const strays: List<Str> = ["NaN 30", " inf", "N/A", "x", "low 5", "Low", "hours", "ends", "e # end"]

// This says where the mistake is without asking the plain version, which could be wrong too.
test "a stray word, on any line of a valid forecast, is refused at that line" (seed: u32) {
  var rng = random.new(seed)
  rows = 1 + rng.below(3)
  text = generated.grid(edit rng, "glow", 2, rows) + generated.hours(edit rng, 2, rows)
  lines = text.lines()
  for at, line in lines {
    var damaged = copy lines
    stray = strays[rng.below(strays.size)]
    if rng.below(2) == 0 { damaged[at] = stray } else { damaged.insert(at, stray) }
    expect refusal(damaged.join(";")) == "{at + 1}: {unknown_line}"
    if line == "end" { break }
  }
}

test "an unknown line comes before its grid's height, but a faulty hour or grid doesn't" {
  tall = "low;1;high;1;2"
  expect refusal("{tall};NaN") == "6: {unknown_line}"
  expect refusal("{tall};{each("hour", "high")}")
    == "3: the grid's height is 2, but the first's is 1"
}

fn expect_plain_outcome(text: [u8], request: Request) {
  expect plain_file.outcome(() => model.kept(read_text(text, request)))
    == plain_file.outcome(() => plain_file.read(text, request))
}

test "any forecast is read as the plain version reads it" (seed: u32) {
  var rng = random.new(seed)
  text = generated.forecast(edit rng, 1 + rng.below(70), 1 + rng.below(4))
  expect_plain_outcome(text, generated.request(edit rng))
}

test "any forecast with a mistake is refused as the plain version refuses it" (seed: u32) {
  var rng = random.new(seed)
  text = generated.forecast(edit rng, 1 + rng.below(4), 1 + rng.below(3))
  expect_plain_outcome(generated.damaged(edit rng, text), generated.request(edit rng))
}

test "grids of several batches are read as the plain version reads them" {
  (columns, rows) = each((batch_size + 3, 2), (301, 57), (1, batch_size + 65))
  var rng = random.new(columns)
  grids = ["glow", "low", "aurora"].map(name => generated.grid(edit rng, name, columns, rows))
  text = "{grids[0]}{heading}\n{grids[1]}{grids[2]}end"
  places =
    List.filled_by(50, _ => Place { column: 1 + rng.below(columns), row: 1 + rng.below(rows) })
  request = Request { ..generated.request(edit rng), places }
  expect model.kept(read_text(text, request)) == plain_file.read(text, request)
}

test "a reader that assumes the usual order notices any other" {
  var reader =
    Reader.new(Request { weights: samples.plan_with([]).weights, places: [], most_tiles: 9 })

  reader.assume_order()
  reader.add_lines("glow\n5\n{heading}\nlow\n1\naurora\n9\n")
  expect reader.add_lines(each("middle", "high", "glow")) fails survey.OutOfOrder {}
}
