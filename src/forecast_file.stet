// Reads a forecast, a few lines at a time. README.md describes the format, and source.stet how
// a Reader fits in with the rest.
import ./forecast { Forecast, Heading }
import ./grids { Layer }
import ./hour_line
import ./night { Time }
import ./row
import ./proofs/script { Script }
import ./survey { Request, Survey }

// A file may begin with this, which is skipped before its lines come here.
pub const byte_order_mark = "\u{feff}"

pub data Invalid { line: Int, message: Text }

// The grid whose rows are being read. `line` is where its name is.
data OpenGrid { layer: Layer, line: Int, rows: Size = 0 }

// Rows go to the survey in batches that are whole vectors, and stay in the nearest cache.
const batch_size = 8192

// The first row of the first grid sets `columns`, and the end of that grid sets `rows`.
pub type Reader {
  pub readonly survey: Survey,
  line: Int = 0,
  columns: Size? = none,
  rows: Size? = none,
  hour: Time? = none,
  layers: List<Layer> = [],  // The grids since the last "hour" line, or else since the start.
  open: OpenGrid? = none,
  has_ended: Bool = false,
  batch: List<u8> = [],  // The first `batched` are readings, and the rest is room for more.
  batched: Size = 0,
  pub readonly script: ProofOnly<Script> = proof_only(Script {}),
}
  // The survey has had all that the lines say, apart from the batch.
  claim @batched <= @batch.size
  claim is_too_tall(@open, @rows) or identical(@script.sheet, @survey.sheet.add(@batch[..@batched]))
  claim @survey.sheet.open == @open?.layer
    and if @open is none { @batched == 0 and @script.sheet.readings == [] }
  claim if @has_ended { @open is none }
  claim if @hour is none { not @script.sheet.has_hours() }
  claim every width in @script.widths { width == @columns }
  claim @columns != 0 and if @survey.frame is some(frame) { frame.columns == @columns }
  claim every method { @survey.request == old @survey.request }

// Such a grid is refused at its end, when its height is known.
fn is_too_tall(open: OpenGrid?, rows: Size?) -> Bool {
  open is some(grid) and rows is some(height) and grid.rows > height
}

pub fn Reader.new(request: Request) -> Reader {
  claim result.survey.request == request and identical(result.script, Script {})

  Reader { survey: Survey.new(request) }
}

pub fn Reader.assume_order(edit self) {
  claim identical(@script, old @script)

  @survey.assume_order()
}

pub fn Reader.has_hours(self) -> Bool {
  claim if not result { not @script.sheet.has_hours() }

  @hour is not none
}

// Takes whole lines. Only the forecast's last may be without its line break.
pub fn Reader.add_lines(edit self, text: [u8]) {
  claim if succeeds { identical(@script, (old @script).after_lines(text)) }

  var at = 0
  while at < text.size {
    invariant at == 0 or at > text.size or text[at - 1] == '\n'
    invariant identical(
      @script.after_lines(text[min(at, text.size)..]),
      (old @script).after_lines(text),
    )

    if @add_usual_row(text, at) is some(end) {
      at = end + 1
    } else {
      line = text[at..].cut('\n').0
      @add_line(line)
      at += line.size + 1
    }
  }
}

// Reads the line at `at` in place, if it's a faultless row, and returns where it ends.
fn Reader.add_usual_row(edit self, text: [u8], at: Size) -> Size? {
  proved require at <= text.size and (at == 0 or text[at - 1] == '\n')
  claim if result is some(end) {
    end == at + text[at..].find_or_end('\n')
      and identical(@script, (old @script).after_line(text[at..end]))
  } else {
    identical(@script, old @script)
  }

  if @open is none { return none }
  found = try row.read_usual(text, at, edit @batch[@batched..])
  if found.count != @columns { return none }
  @line += 1
  @keep_row(found.count)
  found.end
}

fn Reader.add_line(edit self, whole_line: [u8]) {
  claim if succeeds { identical(@script, (old @script).after_line(whole_line)) }

  proof unfold @script.after_line(whole_line)
  @line += 1
  line = whole_line.cut('#').0
  words = line.trim()
  first = words.first() else return
  if @has_ended { fail @invalid(`there's more after "end"`) }
  if not first.is_letter() { return @add_row(line) }

  // An unknown line may have been meant as a row, so it doesn't show where the grid ends.
  keyword = keyword_of(words)
    else fail @invalid("expected hour, low, middle, high, glow, aurora, end or a row of numbers")

  @close_grid()
  match keyword {
    :end => @has_ended = true
    :grid(layer) => @open_grid(layer)
    :hour => @add_hour(hour_line.read(words) catch e { fail @invalid(e.message) })
  }
}

// The kinds of line that aren't rows.
type Keyword = end | grid(Layer) | hour

fn keyword_of(words: [u8]) -> Keyword? {
  if words == "end" { return :end }
  if layer_named(words) is some(layer) { return :grid(layer) }
  if words.words().first() == "hour" { :hour } else { none }
}

fn layer_named(name: [u8]) -> Layer? {
  claim result == script.layer_named(name)

  Layer.from_name(try name.utf8())
}

pub fn Reader.finish(take self) -> Forecast {
  claim if succeeds {
    @survey.request.is_answered_by(result) and @script.is_told_by(result)
  }

  // Without this, a download that was cut short could turn a cloud cover of 100 into 10.
  if not @has_ended {
    fail @invalid(`there's no "end" line, so the forecast may be cut short`)
  }

  if @hour is none { fail @invalid("the forecast has no hours") }
  if @rows is none { fail @invalid("the forecast has no grids") }
  (take @survey).finish() else panic("the survey has had a grid")
}

fn Reader.invalid(self, message: Str) -> Invalid { Invalid { line: max(@line, 1), message } }

fn Reader.add_hour(edit self, heading: Heading) {
  proved require @open is none
  claim if succeeds {
    identical(@script, Script { ..old @script, sheet: (old @script).sheet.start_hour(heading) })
  }

  if @hour is some(last) and heading.start.minute <= last.minute {
    fail @invalid("{heading.start} isn't after {last} in a night from noon to noon")
  }

  @hour = heading.start
  @layers.clear()
  @survey.start_hour(heading)
  @script = proof_only(Script { ..@script, sheet: @survey.sheet })
}

fn Reader.open_grid(edit self, layer: Layer) {
  proved require @open is none and not @has_ended
  claim if succeeds {
    identical(@script, Script { ..old @script, sheet: (old @script).sheet.start_grid(layer) })
  }

  if @layers.has(layer) {
    fail @invalid("this is a second {layer.name} grid for the same time")
  }

  @survey.start_grid(layer)
  @layers.push(layer)
  @open = OpenGrid { layer, line: @line }
  @script = proof_only(Script { ..@script, sheet: @survey.sheet })
}

fn Reader.add_row(edit self, line: [u8]) {
  proved require line.trim().size > 0
  claim if succeeds {
    identical(@script, (old @script).after_row(row.readings_in(line)))
  }

  if @open is none { fail @invalid("expected the name of a grid before its rows") }
  var readings = List<u8>()
  row.read(line, edit readings) catch e { fail @invalid(row.not_a_percentage(e.word)) }

  found = readings.size
  expected = @columns else found
  if found != expected {
    fail @invalid("the row's length is {found}, but the first's is {expected}")
  }

  @columns = found
  @batch.grow_to(batch_size + found + row.spare_cells, 0)
  @batch[@batched..][..found].copy_from(readings)
  @keep_row(found)
}

// Counts the row that has just been put after the batch.
inline fn Reader.keep_row(edit self, length: Size) {
  proved require length == @columns and @batched + length <= @batch.size
  claim identical(
    @script,
    (old @script).after_row((old @batch)[old @batched..old @batched + length]),
  )

  edit grid = @open else panic("a row has a grid")
  grid.rows += 1
  @script = proof_only(@script.after_row(@batch[@batched..@batched + length]))
  if is_too_tall(@open, @rows) { return }
  @batched += length
  if @batched >= batch_size { @pass_on(@batched.round_down(batch_size)) }
}

fn Reader.pass_on(edit self, count: Size) {
  require count <= @batched
  proved require @open is not none
  claim identical(@script, old @script) and @batched == old @batched - count
  claim (@open, @columns, @rows) == (old @open, old @columns, old @rows)

  @survey.add(@batch[..count])
  @batch.copy_items(count, 0, @batched - count)
  @batched -= count
}

// An hour, a grid's name or "end" does this.
pub fn Reader.close_grid(edit self) {
  claim if succeeds { @open is none and identical(@script, (old @script).closed()) }

  OpenGrid { layer, line, rows } = @open else return
  if rows == 0 {
    fail Invalid { line, message: "the {layer.name} grid has no rows" }
  }

  expected = @rows else rows
  if rows != expected {
    fail Invalid { line, message: "the grid's height is {rows}, but the first's is {expected}" }
  }

  @pass_on(@batched)
  @survey.end_grid(@columns else panic("a row has been read"), rows)
  (@open, @rows) = (none, rows)
  @script = proof_only(Script { ..@script, sheet: @survey.sheet })
}
