// Reads a forecast, a few lines at a time. README.md describes the format.
import ./forecast { Degrees, Forecast, Height, Hour }
import ./grids { Grid, Grids }
import ./night { Time }
import ./row
import ./score { Percent }

pub data Invalid { line: Int, message: Text }

type Layer = low | middle | high | glow | aurora

// The grids that follow an "hour" line, or that come before the first.
type Layers = Map<Layer, Grid>

data HourLine { start: Time, sun: Height?, moon: Height?, lit: Percent }
data Section { heading: HourLine, layers: Layers = Map() }

// The grid whose rows are being read. `line` is where its name is.
data OpenGrid { layer: Layer, line: Int, rows: Size = 0, cells: List<u8> = [] }

// The first row of the first grid sets `columns`, and the end of that grid sets `rows`.
pub type Reader {
  line: Int = 0,
  columns: Size? = none,
  rows: Size? = none,
  all_night: Layers = Map(),
  sections: List<Section> = [],
  open: OpenGrid? = none,
  has_ended: Bool = false,
  readings: List<u8> = [],  // Space for one row.
}

pub fn Reader.new() -> Reader { Reader {} }

// Takes whole lines. Only the forecast's last may be without its line break.
pub fn Reader.add_lines(edit self, text: [u8]) {
  var at = 0
  while at < text.size {
    if @add_usual_row(text, at) is some(end) {
      at = end + 1
    } else {
      line = text[at..].cut('\n').0
      @add_line(line)
      at += line.size + 1
    }
  }
}

// Reads the line at `at` in place, if it's a faultless row, and returns where it ends.
fn Reader.add_usual_row(edit self, text: [u8], at: Size) -> Size? {
  edit grid = @open else return none
  found = try row.read_usual(text, at, edit @readings)
  if found.count != @columns { return none }
  @line += 1
  grid.rows += 1
  grid.cells.extend(@readings[..found.count])
  found.end
}

fn Reader.add_line(edit self, whole_line: [u8]) {
  @line += 1
  line = whole_line.cut('#').0.trim()
  first = line.first() else return
  if @has_ended { fail @invalid(`there's more after "end"`) }
  if not first.is_letter() { return @add_row(line) }

  @close_grid()
  text = line.utf8_lossy()
  if text == "end" {
    @has_ended = true
  } else if Layer.from_name(text) is some(layer) {
    @open_grid(layer)
  } else if text.words().first() == "hour" {
    @add_hour(@hour_line(text.words().list()))
  } else {
    fail @invalid("expected hour, low, middle, high, glow, aurora, end or a row of numbers")
  }
}

pub fn Reader.finish(self) -> Forecast {
  // Without this, a download that was cut short could turn a cloud cover of 100 into 10.
  if not @has_ended {
    fail @invalid(`there's no "end" line, so the forecast may be cut short`)
  }

  if @sections.is_empty() { fail @invalid("the forecast has no hours") }
  (some(columns), some(rows)) = (@columns, @rows) else fail @invalid("the forecast has no grids")

  unknown = Frozen.of(List.filled(columns * rows, score.missing))
  var hours = List.filled_by<Hour?>(night.hours, _ => none)
  for section in @sections {
    heading = section.heading
    grids = Grids {
      low: @grid(section, :low) else unknown,
      middle: @grid(section, :middle) else unknown,
      high: @grid(section, :high) else unknown,
      glow: @grid(section, :glow) else unknown,
      aurora: @grid(section, :aurora) else unknown,
    }

    hours[heading.start.minute / 60] = Hour {
      sun: heading.sun,
      moon: heading.moon,
      lit: heading.lit,
      grids,
    }
  }

  Forecast { columns, rows, hours }
}

fn Reader.grid(self, section: Section, layer: Layer) -> Grid? {
  section.layers.get(layer) else @all_night.get(layer)
}

fn Reader.invalid(self, message: Str) -> Invalid { Invalid { line: max(@line, 1), message } }

fn Reader.hour_line(self, words: [Str]) -> HourLine {
  (time, sun, moon, lit) = match words {
    [_, t, "sun", s, "moon", m] => (t, s, m, "?")
    [_, t, "sun", s, "moon", m, "lit", l] => (t, s, m, l)
    else => fail @invalid(`expected a line like "hour 21:00 sun -24.5 moon 12 lit 60"`)
  }

  start = Time.read(time) else fail @invalid("{time} isn't a time from 00:00 to 23:00")
  if start.minute % 60 != 0 { fail @invalid("{time} isn't on the hour") }
  HourLine { start, sun: @height(sun), moon: @height(moon), lit: @lit_share(lit) }
}

fn Reader.height(self, word: Str) -> Height? {
  if word == "?" { return none }
  if Degrees.read(word) is some(degrees) and Height.of(degrees) is some(height) { return height }
  fail @invalid("{word} isn't a height from -90 to 90, with at most two decimals, or ?")
}

fn Reader.lit_share(self, word: Str) -> Percent {
  if word == "?" { return 100 }
  if word.parse_digits(10) is some(share) and share <= 100 { return u8(share) }
  fail @invalid(not_a_percentage(word))
}

fn not_a_percentage(word: Str) -> Text { "{word} isn't a whole number from 0 to 100, or ?" }

fn Reader.add_hour(edit self, heading: HourLine) {
  if @sections.last() is some(last) and heading.start.minute <= last.heading.start.minute {
    fail @invalid("{heading.start} isn't after {last.heading.start} in a night from noon to noon")
  }

  @sections.push(Section { heading })
}

fn Reader.layers(self) -> edit Layers {
  if @sections.is_empty() { @all_night } else { @sections[@sections.size - 1].layers }
}

fn Reader.open_grid(edit self, layer: Layer) {
  if @layers().has(layer) {
    fail @invalid("this is a second {layer.name} grid for the same time")
  }

  @open = OpenGrid { layer, line: @line }
}

fn Reader.add_row(edit self, line: [u8]) {
  edit grid = @open else fail @invalid("expected the name of a grid before its rows")
  size_before = grid.cells.size
  row.read(line, edit grid.cells) catch e { fail @invalid(not_a_percentage(e.word)) }
  grid.rows += 1

  found = grid.cells.size - size_before
  expected = @columns else found
  if found != expected {
    fail @invalid("the row's length is {found}, but the first's is {expected}")
  }

  @columns = found
  @readings.grow_to(found + row.spare_cells, 0)
}

fn Reader.close_grid(edit self) {
  OpenGrid { layer, line, rows, cells } = @open.take() else return
  if rows == 0 {
    fail Invalid { line, message: "the {layer.name} grid has no rows" }
  }

  expected = @rows else rows
  if rows != expected {
    fail Invalid { line, message: "the grid's height is {rows}, but the first's is {expected}" }
  }

  @rows = rows
  @layers().put(layer, Frozen.of(cells))
}
