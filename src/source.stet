// Fetches a forecast's text from a file or a pipe, and passes it to the reader.
import io
import ./forecast { Forecast }
import ./forecast_file { Reader }
import ./survey { Request, Survey }

const byte_order_mark = "\u{feff}"

// With no path, it reads standard input.
pub fn read(path: Path?, request: Request) -> Forecast {
  var input = io.reader_or_stdin(path), reader = Reader.new(Survey.new(request))
  skip_byte_order_mark(edit input)
  while next_lines(edit input) is some(size) {
    reader.add_lines(input.buffered()[..size])
    input.skip(size)
  }

  reader.finish()
}

fn skip_byte_order_mark(edit input: io.Reader) {
  _ = input.fill(byte_order_mark.size)
  if input.buffered().starts_with(byte_order_mark) { input.skip(byte_order_mark.size) }
}

// Buffers at least one whole line, and returns the size of all that are whole, or none at the end.
fn next_lines(edit input: io.Reader) -> Size? {
  var searched: Size = 0
  while input.fill(searched + 1) > searched {
    if input.buffered()[searched..].find_last('\n') is some(at) { return searched + at + 1 }
    searched = input.buffered().size
  }

  if searched > 0 { searched } else { none }
}
