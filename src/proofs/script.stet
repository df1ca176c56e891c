// What a forecast's text says, line by line. Only proofs use it. It doesn't say which texts are
// refused.
import ../forecast { Forecast, Heading }
import ../forecast_file { byte_order_mark }
import ../grids { Layer }
import ../hour_line
import ../night { Time }
import ../row
import ./sheet { Sheet }

// What the lines so far have said. `widths` has the length of each row.
pub spec data Script { sheet: Sheet = Sheet {}, widths: List<Int> = [] }

pub spec fn Script.after_lines(self, text: [u8]) -> Script {
  decreases text.size

  if text.size == 0 { return self }
  end = text.find_or_end('\n')
  @after_line(text[..end]).after_lines(text[min(end + 1, text.size)..])
}

pub spec fn Script.after_line(self, whole_line: [u8]) -> Script {
  opaque
  line = whole_line.cut('#').0
  words = line.trim()
  if words.size == 0 { return self }
  if not is_letter(words[0]) { return @after_row(row.readings_in(line)) }

  closed = @sheet.end_grid()
  sheet = if layer_named(words) is some(layer) {
    closed.start_grid(layer)
  } else if words == "end" {
    closed
  } else {
    closed.start_hour(heading_in(words))
  }

  Script { ..self, sheet }
}

// A line that isn't a heading is refused, so it doesn't matter what that's taken to say.
pub spec fn heading_in(line: [u8]) -> Heading {
  opaque
  if line.size <= Size.max_items() and hour_line.heading_in(line) is some(heading) {
    return heading
  }

  Heading { start: Time { minute: 0 }, sun: none, moon: none, lit: none }
}

pub spec fn Script.closed(self) -> Script { Script { ..self, sheet: @sheet.end_grid() } }

pub spec fn Script.after_row(self, readings: [u8]) -> Script {
  Script { sheet: @sheet.add(readings), widths: @widths + [readings.size] }
}

spec fn is_letter(byte: u8) -> Bool { 'a' <= byte <= 'z' or 'A' <= byte <= 'Z' }

pub spec fn layer_named(name: [u8]) -> Layer? {
  if name == "low" { return :low }
  if name == "middle" { return :middle }
  if name == "high" { return :high }
  if name == "glow" { return :glow }
  if name == "aurora" { :aurora } else { none }
}

// Whether the forecast has just what the lines say, and is as wide as each of their rows.
pub spec fn Script.is_told_by(self, forecast: Forecast) -> Bool {
  @sheet.is_told_by(forecast) and @is_as_wide_as(forecast.columns)
}

pub spec fn Script.is_as_wide_as(self, columns: Int) -> Bool {
  every width in @widths { width == columns }
}

// Whether the forecast has just what a file with these contents says.
pub spec fn is_read_from(contents: [u8], forecast: Forecast) -> Bool {
  Script {}.after_lines(contents[text_start(contents)..]).is_told_by(forecast)
}

// The lines begin after any byte-order mark.
pub spec fn text_start(contents: [u8]) -> Int {
  if contents.starts_with(byte_order_mark) { byte_order_mark.size } else { 0 }
}

// Text may be passed on in pieces, if they're cut at the ends of lines.
pub proof fn lines_follow_on(script: Script, text: [u8], start: Int, cut: Int, end: Int) {
  require 0 <= start <= cut <= end <= text.size, cut == start or cut == end or text[cut - 1] == '\n'
  claim identical(
    script.after_lines(text[start..end]),
    script.after_lines(text[start..cut]).after_lines(text[cut..end]),
  )
  decreases cut - start

  if start < cut < end {
    size = text[start..cut].find_or_end('\n')
    lines_follow_on(script.after_line(text[start..start + size]), text, start + size + 1, cut, end)
  }
}

pub proof fn an_end_line_only_closes(script: Script) {
  claim identical(script.after_lines("end"), script.closed())
}
