// The plain reader that tests compare the program with. It goes a line and a word at a time, keeps
// every grid, and only then scores them.
import ./forecast { Degrees, Height }
import ./forecast_file { Invalid }
import ./model { Summary, WholeHour, WholeNight }
import ./night { Time }
import ./score { Cell, Percent }
import ./survey { OutOfOrder, Request }

pub fn read(text: [u8], request: Request) -> Summary {
  var reader = Reader {}
  for line in text.lines() { reader.add_line(line) }
  model.summary(reader.finish(), request)
}

pub type Outcome = accepted(Summary) | refused(Invalid)

pub fn outcome(reading: fn() -> Summary fails Invalid | OutOfOrder) -> Outcome {
  :accepted(reading() catch Invalid(invalid) { return :refused(invalid) })
}

type Layer = low | middle | high | glow | aurora

// The grids that follow an "hour" line, or that come before the first.
type Layers = Map<Layer, List<u8>>

data HourLine { start: Time, sun: Height?, moon: Height?, lit: Percent? }
data Section { heading: HourLine, layers: Layers = Map() }

// The grid whose rows are being read. `line` is where its name is.
data OpenGrid { layer: Layer, line: Int, rows: Size = 0, cells: List<u8> = [] }

// The first row of the first grid sets `columns`, and the end of that grid sets `rows`.
type Reader {
  line: Int = 0,
  columns: Size? = none,
  rows: Size? = none,
  all_night: Layers = Map(),
  sections: List<Section> = [],
  open: OpenGrid? = none,
  has_ended: Bool = false,
}

fn Reader.add_line(edit self, whole_line: [u8]) {
  @line += 1
  line = whole_line.cut('#').0.trim()
  first = line.first() else return
  if @has_ended { fail @invalid(`there's more after "end"`) }
  if not first.is_letter() { return @add_row(line) }

  text = line.utf8_lossy()
  if text == "end" {
    @close_grid()
    @has_ended = true
  } else if Layer.from_name(text) is some(layer) {
    @close_grid()
    @open_grid(layer)
  } else if text.words().first() == "hour" {
    @close_grid()
    @add_hour(@hour_line(text.words().list()))
  } else {
    fail @invalid("expected hour, low, middle, high, glow, aurora, end or a row of numbers")
  }
}

fn Reader.finish(self) -> WholeNight {
  if not @has_ended {
    fail @invalid(`there's no "end" line, so the forecast may be cut short`)
  }

  if @sections.is_empty() { fail @invalid("the forecast has no hours") }
  (some(columns), some(rows)) = (@columns, @rows) else fail @invalid("the forecast has no grids")

  var hours = List.filled_by<WholeHour?>(night.hours, _ => none)
  for section in @sections {
    grids = Layer.all.map(layer => @grid(section, layer) else List.filled(columns * rows, u8(255)))
    cells = List.filled_by(columns * rows, at => Cell {
      low: grids[0][at],
      middle: grids[1][at],
      high: grids[2][at],
      glow: grids[3][at],
      aurora: grids[4][at],
    })

    HourLine { start, sun, moon, lit } = section.heading
    hours[start.minute / 60] = WholeHour { sun, moon, lit, cells }
  }

  WholeNight { columns, rows, hours }
}

fn Reader.grid(self, section: Section, layer: Layer) -> List<u8>? {
  section.layers.get(layer) else @all_night.get(layer)
}

fn Reader.invalid(self, message: Str) -> Invalid { Invalid { line: max(@line, 1), message } }

fn Reader.hour_line(self, words: [Str]) -> HourLine {
  (time, sun, moon, lit) = match words {
    [_, t, "sun", s, "moon", m] => (t, s, m, "?")
    [_, t, "sun", s, "moon", m, "lit", l] => (t, s, m, l)
    else => fail @invalid(`expected a line like "hour 21:00 sun -24.5 moon 12 lit 60"`)
  }

  start = Time.read(time) else fail @invalid("{time} isn't a time from 00:00 to 23:00")
  if start.minute % 60 != 0 { fail @invalid("{time} isn't on the hour") }
  HourLine { start, sun: @height(sun), moon: @height(moon), lit: @lit_share(lit) }
}

fn Reader.height(self, word: Str) -> Height? {
  if word == "?" { return none }
  if Degrees.read(word) is some(degrees) and Height.of(degrees) is some(height) { return height }
  fail @invalid("{word} isn't a height from -90 to 90, with at most two decimals, or ?")
}

fn Reader.lit_share(self, word: Str) -> Percent? {
  if word == "?" { return none }
  if word.parse_digits(10) is some(share) and share <= 100 { return u8(share) }
  fail @invalid(not_a_percentage(word))
}

fn not_a_percentage(word: Str) -> Text { "{word} isn't a whole number from 0 to 100, or ?" }

fn Reader.add_hour(edit self, heading: HourLine) {
  if @sections.last() is some(last) and heading.start.minute <= last.heading.start.minute {
    fail @invalid("{heading.start} isn't after {last.heading.start} in a night from noon to noon")
  }

  @sections.push(Section { heading })
}

fn Reader.layers(self) -> edit Layers {
  if @sections.is_empty() { @all_night } else { @sections[@sections.size - 1].layers }
}

fn Reader.open_grid(edit self, layer: Layer) {
  if @layers().has(layer) {
    fail @invalid("this is a second {layer.name} grid for the same time")
  }

  @open = OpenGrid { layer, line: @line }
}

fn Reader.add_row(edit self, line: [u8]) {
  edit grid = @open else fail @invalid("expected the name of a grid before its rows")
  size_before = grid.cells.size
  for word in line.words() {
    grid.cells.push(reading_of(word) else fail @invalid(not_a_percentage(word.utf8_lossy())))
  }

  grid.rows += 1

  found = grid.cells.size - size_before
  expected = @columns else found
  if found != expected {
    fail @invalid("the row's length is {found}, but the first's is {expected}")
  }

  @columns = found
}

fn reading_of(word: [u8]) -> u8? {
  if word == "?" { return 255 }
  number = try word.parse_digits(10)
  if number <= 100 { u8(number) } else { none }
}

fn Reader.close_grid(edit self) {
  OpenGrid { layer, line, rows, cells } = @open.take() else return
  if rows == 0 {
    fail Invalid { line, message: "the {layer.name} grid has no rows" }
  }

  expected = @rows else rows
  if rows != expected {
    fail Invalid { line, message: "the grid's height is {rows}, but the first's is {expected}" }
  }

  @rows = rows
  @layers().put(layer, cells)
}
