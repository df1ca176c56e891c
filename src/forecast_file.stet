// Reads a forecast, a few lines at a time. README.md describes the format.
import ./forecast { Degrees, Forecast, Heading, Height }
import ./grids { Layer }
import ./night { Time }
import ./row
import ./score { Percent }
import ./survey { Survey }

pub data Invalid { line: Int, message: Text }

// The grid whose rows are being read. `line` is where its name is.
data OpenGrid { layer: Layer, line: Int, rows: Size = 0 }

// Rows go to the survey in batches that are whole vectors, and stay in the nearest cache.
const batch_size = 8192

// The first row of the first grid sets `columns`, and the end of that grid sets `rows`.
pub type Reader {
  pub readonly survey: Survey,
  line: Int = 0,
  columns: Size? = none,
  rows: Size? = none,
  hour: Time? = none,
  layers: List<Layer> = [],  // The grids since the last "hour" line, or else since the start.
  open: OpenGrid? = none,
  has_ended: Bool = false,
  batch: List<u8> = [],  // The first `batched` are readings, and the rest is room for more.
  batched: Size = 0,
}
  claim every method { @survey.request == old @survey.request }

pub fn Reader.new(take survey: Survey) -> Reader { Reader { survey } }

pub fn Reader.assume_order(edit self) { @survey.assume_order() }

// Takes whole lines. Only the forecast's last may be without its line break.
pub fn Reader.add_lines(edit self, text: [u8]) {
  var at = 0
  while at < text.size {
    invariant at == 0 or at > text.size or text[at - 1] == '\n'

    if @add_usual_row(text, at) is some(end) {
      at = end + 1
    } else {
      line = text[at..].cut('\n').0
      @add_line(line)
      at += line.size + 1
    }
  }
}

// Reads the line at `at` in place, if it's a faultless row, and returns where it ends.
fn Reader.add_usual_row(edit self, text: [u8], at: Size) -> Size? {
  proved require at <= text.size and (at == 0 or text[at - 1] == '\n')

  if @open is none { return none }
  found = try row.read_usual(text, at, edit @batch[@batched..])
  if found.count != @columns { return none }
  @line += 1
  @keep_row(found.count)
  found.end
}

fn Reader.add_line(edit self, whole_line: [u8]) {
  @line += 1
  line = whole_line.cut('#').0.trim()
  first = line.first() else return
  if @has_ended { fail @invalid(`there's more after "end"`) }
  if not first.is_letter() { return @add_row(line) }

  @close_grid()
  text = line.utf8_lossy()
  if text == "end" {
    @has_ended = true
  } else if Layer.from_name(text) is some(layer) {
    @open_grid(layer)
  } else if text.words().first() == "hour" {
    @add_hour(@hour_line(text.words().list()))
  } else {
    fail @invalid("expected hour, low, middle, high, glow, aurora, end or a row of numbers")
  }
}

pub fn Reader.finish(take self) -> Forecast {
  claim if succeeds { @survey.request.is_answered_by(result) }

  // Without this, a download that was cut short could turn a cloud cover of 100 into 10.
  if not @has_ended {
    fail @invalid(`there's no "end" line, so the forecast may be cut short`)
  }

  if @hour is none { fail @invalid("the forecast has no hours") }
  if @rows is none { fail @invalid("the forecast has no grids") }
  (take @survey).finish() else panic("the survey has had a grid")
}

fn Reader.invalid(self, message: Str) -> Invalid { Invalid { line: max(@line, 1), message } }

fn Reader.hour_line(self, words: [Str]) -> Heading {
  (time, sun, moon, lit) = match words {
    [_, t, "sun", s, "moon", m] => (t, s, m, "?")
    [_, t, "sun", s, "moon", m, "lit", l] => (t, s, m, l)
    else => fail @invalid(`expected a line like "hour 21:00 sun -24.5 moon 12 lit 60"`)
  }

  start = Time.read(time) else fail @invalid("{time} isn't a time from 00:00 to 23:00")
  if start.minute % 60 != 0 { fail @invalid("{time} isn't on the hour") }
  Heading { start, sun: @height(sun), moon: @height(moon), lit: @lit_share(lit) }
}

fn Reader.height(self, word: Str) -> Height? {
  if word == "?" { return none }
  if Degrees.read(word) is some(degrees) and Height.of(degrees) is some(height) { return height }
  fail @invalid("{word} isn't a height from -90 to 90, with at most two decimals, or ?")
}

fn Reader.lit_share(self, word: Str) -> Percent {
  if word == "?" { return 100 }
  if word.parse_digits(10) is some(share) and share <= 100 { return u8(share) }
  fail @invalid(not_a_percentage(word))
}

fn not_a_percentage(word: Str) -> Text { "{word} isn't a whole number from 0 to 100, or ?" }

fn Reader.add_hour(edit self, heading: Heading) {
  if @hour is some(last) and heading.start.minute <= last.minute {
    fail @invalid("{heading.start} isn't after {last} in a night from noon to noon")
  }

  @hour = heading.start
  @layers.clear()
  @survey.start_hour(heading)
}

fn Reader.open_grid(edit self, layer: Layer) {
  if @layers.has(layer) {
    fail @invalid("this is a second {layer.name} grid for the same time")
  }

  @layers.push(layer)
  @open = OpenGrid { layer, line: @line }
  @survey.start_grid(layer)
}

fn Reader.add_row(edit self, line: [u8]) {
  if @open is none { fail @invalid("expected the name of a grid before its rows") }
  var readings = List<u8>()
  row.read(line, edit readings) catch e { fail @invalid(not_a_percentage(e.word)) }

  found = readings.size
  expected = @columns else found
  if found != expected {
    fail @invalid("the row's length is {found}, but the first's is {expected}")
  }

  @columns = found
  @batch.grow_to(batch_size + found + row.spare_cells, 0)
  @batch[@batched..][..found].copy_from(readings)
  @keep_row(found)
}

// Counts the row that has just been put after the batch.
inline fn Reader.keep_row(edit self, length: Size) {
  edit grid = @open else panic("a row has a grid")
  grid.rows += 1

  // A grid that's too tall is refused at its end, when its height is known.
  if @rows is some(rows) and grid.rows > rows { return }
  @batched += length
  if @batched >= batch_size { @pass_on(@batched.round_down(batch_size)) }
}

fn Reader.pass_on(edit self, count: Size) {
  @survey.add(@batch[..count])
  @batch.copy_items(count, 0, @batched - count)
  @batched -= count
}

// Any line that begins with a letter does this.
pub fn Reader.close_grid(edit self) {
  OpenGrid { layer, line, rows } = @open.take() else return
  if rows == 0 {
    fail Invalid { line, message: "the {layer.name} grid has no rows" }
  }

  expected = @rows else rows
  if rows != expected {
    fail Invalid { line, message: "the grid's height is {rows}, but the first's is {expected}" }
  }

  @rows = rows
  @pass_on(@batched)
  @survey.end_grid(@columns else panic("a row has been read"), rows)
}
