// Fetches a forecast's text from a file or a pipe, and passes it to the reader.
//
// A large file is cut into parts at its "hour" lines, and each core reads one. If anything is wrong
// with it, it's read again from the top, which finds the first mistake and its line.
import cores
import io
import system
import ./forecast { Forecast }
import ./forecast_file { Invalid, Reader }
import ./script { Script }
import ./survey { OutOfOrder, Request }

const byte_order_mark = "\u{feff}"

// A smaller part wouldn't pay for its thread.
const least_part_size = 1 << 20

// Whether the forecast has just what a file with these contents says.
pub spec fn is_read_from(contents: [u8], forecast: Forecast) -> Bool {
  Script {}.after_lines(contents[text_start(contents)..]).is_told_by(forecast)
}

spec fn text_start(contents: [u8]) -> Int {
  if contents.starts_with(byte_order_mark) { byte_order_mark.size } else { 0 }
}

// With no path, it reads standard input.
pub fn read(path: Path?, request: Request) -> Forecast {
  claim if succeeds { request.is_answered_by(result) }

  opened = if path is some(name) { io.open(name) } else { io.open_stdin() }
  file = opened else return read_in_order(io.stdin(), request)
  stat = file.stat()
  if stat.kind is :file and stat.size >= 2 * least_part_size {
    jobs = min(cores.count(), stat.size / least_part_size)
    if read_in_parts(file, stat.size, jobs, request) is some(tonight) { return tonight }
  }

  read_in_order(file.reader(), request)
}

fn read_in_order(take input: io.Reader, request: Request) -> Forecast {
  proved require input.position() == 0 and input.end == system.no_limit
  claim never uses files except [files.read]
  claim if succeeds { request.is_answered_by(result) }
  claim every contents: List<u8> {
    if succeeds and io.holds(input.name, contents) { is_read_from(contents, result) }
  }

  var reader = Reader.new(request)
  skip_byte_order_mark(edit input)
  while next_lines(edit input) is some(size) {
    invariant input.name == old input.name and input.end == system.no_limit
    invariant every contents: List<u8> {
      if io.holds(input.name, contents) { has_read(reader.script, contents, input.position()) }
    }

    spec (before, start) = (reader.script, input.position())
    prove every contents: List<u8> {
      if io.holds(input.name, contents) {
        has_read(before.after_lines(input.buffered()[..size]), contents, start + size)
      }
    } by {
      script.lines_follow_on(Script {}, contents, text_start(contents), start, start + size)
    }

    reader.add_lines(input.buffered()[..size])
    input.skip(size)
  }

  reader.finish()
}

// Whether the script has the lines up to `end`, which is where one ends.
spec fn has_read(script: Script, contents: [u8], end: Int) -> Bool {
  start = text_start(contents)
  start <= end <= contents.size
    and (end == start or end == contents.size or contents[end - 1] == '\n')
    and identical(script, Script {}.after_lines(contents[start..end]))
}

// Returns none unless the file is faultless, and each part has a grid to show the size.
fn read_in_parts(file: io.File, size: Size, jobs: Int, request: Request) -> Forecast? {
  require jobs >= 1
  claim if succeeds and result is some(tonight) { request.is_answered_by(tonight) }

  // One core reads the all-night grids, which every part needs, while the others look for cuts.
  share = size / jobs
  found = cores.map(List.filled_by(jobs, k => k), k => if k == 0 {
    read_opening(file, request)
  } else {
    Found.cut(hour_line_near(file, k * share, share / 2))
  }) catch Invalid(_) {
    return none
  }

  :opening(opening, first_hour) = found[0] else panic("the first job reads the opening")
  prove opening.survey.request == request
  var starts: List<Size> = [first_hour]
  for each_found in found {
    if each_found is :cut(some(at)) and at > starts[starts.size - 1] { starts.push(at) }
  }

  parts = List.filled_by(starts.size, k => {
    end = starts.get(k + 1) else size
    Part { start: starts[k], size: max(end - starts[k], 0), is_last: k == starts.size - 1 }
  })

  forecasts = read_each(file, opening, parts) catch Invalid(_) { return none }

  prove every part in forecasts { request.is_answered_by(part) }
  forecast.joined(forecasts)
}

// The offsets of some whole hours. Only the last part has the "end" line.
data Part { start: Size, size: Size, is_last: Bool }

fn read_each(file: io.File, opening: Reader, parts: [Part]) -> List<Forecast> {
  claim if succeeds {
    every part in result { opening.survey.request.is_answered_by(part) }
  }

  cores.map(parts, part => read_part(file, opening, part))
}

// A file can be read again, so it's safe to bet that its grids are in the usual order.
fn read_part(file: io.File, opening: Reader, part: Part) -> Forecast {
  claim if succeeds { opening.survey.request.is_answered_by(result) }

  var hopeful = copy opening
  hopeful.assume_order()
  finish_part(file, hopeful, part) catch OutOfOrder(_) { finish_part(file, opening, part) }
}

// This is twice what an io.Reader fetches at once, and a few percent quicker.
const buffer_size = 1 << 17

fn finish_part(file: io.File, take reader: Reader, part: Part) -> Forecast {
  claim if succeeds { reader.survey.request.is_answered_by(result) }

  // The first `waiting` bytes are the start of a line.
  var buffer = List.filled(buffer_size, u8(0)), waiting: Size = 0, fetched: Size = 0
  while fetched < part.size {
    if waiting == buffer.size { buffer.grow_by(buffer.size, 0) }
    more =
      file.read_at(part.start + fetched, edit buffer[waiting..].first_items(part.size - fetched))
    if more == 0 { fail file.error(:busy) }  // The file has been cut short meanwhile.
    fetched += more

    size = waiting + more
    whole = (buffer[..size].find_last('\n') else -1) + 1
    reader.add_lines(buffer[..whole])
    waiting = size - whole
    buffer.copy_items(whole, 0, waiting)
  }

  reader.add_lines(buffer[..waiting])
  if not part.is_last { reader.add_lines("end") }
  reader.finish()
}

// A reader that has come to the first "hour" line, or else another such line, with its offset.
type Found = opening(Reader, Size) | cut(Size?)

fn read_opening(file: io.File, request: Request) -> Found {
  claim if succeeds {
    result is :opening(reader, _) and reader.survey.request == request
  }

  var input = file.reader(), reader = Reader.new(request)
  skip_byte_order_mark(edit input)
  while next_lines(edit input) is some(size) {
    opening = first_hour_line(input.buffered()[..size]) else size
    reader.add_lines(input.buffered()[..opening])
    input.skip(opening)
    if opening < size { break }
  }

  reader.close_grid()
  :opening(reader, input.position())
}

const probe_size = 1 << 16

// Looks further and further each way from `middle`, as far as `reach`. It may overlook a line that
// two probes share, which only makes the parts less even.
fn hour_line_near(file: io.File, middle: Size, reach: Size) -> Size? {
  var probe = List.filled(probe_size, u8(0))
  for distance in 0..reach by probe_size {
    for start in [middle + distance, max(middle - distance - probe_size, 0)] {
      size = file.read_at(start, edit probe)
      (partial_line, some(lines)) = probe[..size].cut('\n') else continue
      if first_hour_line(lines) is some(at) { return start + partial_line.size + 1 + at }
    }
  }

  none
}

// Where the first line that begins with "hour" starts. `text` has to begin at the start of a line.
fn first_hour_line(text: [u8]) -> Size? {
  var from: Size = 0
  while text[from..].find_bytes("hour") is some(offset) {
    at = from + offset
    start = (text[..at].find_last('\n') else -1) + 1
    if text[start..at].trim().is_empty() { return start }
    from = at + text[at..].find_or_end('\n')
  }

  none
}

fn skip_byte_order_mark(edit input: io.Reader) {
  proved require input.position() == 0 and input.end == system.no_limit
  claim input.name == old input.name and input.end == system.no_limit
  claim every contents: List<u8> {
    if succeeds and io.holds(input.name, contents) { input.position() == text_start(contents) }
  }

  _ = input.fill(byte_order_mark.size)
  if input.buffered().starts_with(byte_order_mark) { input.skip(byte_order_mark.size) }
}

// Buffers at least one whole line, and returns the size of all that are whole, or none at the end.
fn next_lines(edit input: io.Reader) -> Size? {
  proved require input.end == system.no_limit
  claim input.name == old input.name
    and input.end == system.no_limit
    and input.position() == (old input).position()
  claim if succeeds and result is some(size) { 0 < size <= input.buffered().size }
  claim every contents: List<u8> {
    if succeeds and io.holds(input.name, contents) and input.position() <= contents.size {
      start = input.position()
      if result is some(size) {
        start + size <= contents.size
          and input.buffered()[..size] == contents[start..start + size]
          and (start + size == contents.size or contents[start + size - 1] == '\n')
      } else {
        start == contents.size
      }
    }
  }

  var searched: Size = 0
  while input.fill(searched + 1) > searched {
    if input.buffered()[searched..].find_last('\n') is some(at) { return searched + at + 1 }
    searched = input.buffered().size
  }

  if searched > 0 { searched } else { none }
}
