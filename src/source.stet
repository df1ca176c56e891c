// Fetches a forecast's text from a file or a pipe, and passes it to the reader.
//
// A large file is cut into parts at its "hour" lines, and each core reads one. If anything is wrong
// with it, it's read again from the top, which finds the first mistake and its line.
import cores
import io
import system
import ./proofs/cuts
import ./forecast { Forecast }
import ./forecast_file { Invalid, Reader }
import ./proofs/script { Script }
import ./survey { OutOfOrder, Request }

const byte_order_mark = "\u{feff}"

// A smaller part wouldn't pay for its thread.
const least_part_size = 1 << 20

// Whether the forecast has just what a file with these contents says.
pub spec fn is_read_from(contents: [u8], forecast: Forecast) -> Bool {
  Script {}.after_lines(contents[text_start(contents)..]).is_told_by(forecast)
}

// Whether every read of the file, or of standard input, has agreed with `contents`.
pub spec fn is_held_by(path: Path?, contents: [u8]) -> Bool {
  if path is some(name) {
    io.holds(name.display(), contents)
  } else {
    (every io.open_stdin returned opened {
      if opened is some(file) { io.holds(file.name, contents) }
    }) and every io.stdin returned input { io.holds(input.name, contents) }
  }
}

spec fn text_start(contents: [u8]) -> Int {
  if contents.starts_with(byte_order_mark) { byte_order_mark.size } else { 0 }
}

// With no path, it reads standard input.
pub fn read(path: Path?, request: Request) -> Forecast {
  claim never uses files except [files.read]
  claim every contents: List<u8> {
    if succeeds and is_held_by(path, contents) { is_read_from(contents, result) }
  }

  claim if succeeds { request.is_answered_by(result) }

  // Standard input isn't opened if it's a pipe, or a file that's partly read or open for writing.
  opened = if path is some(name) { io.open(name) } else { io.open_stdin() }
  before = first_stat(opened)
  is_file = before?.kind == :file
  tonight = match opened {
    some(file) if is_file => read_file(file, request)
    some(file) => read_in_order(file.reader(), request)
    none => read_in_order(io.stdin(), request)
  }

  // A download that wrote over the file meanwhile would leave us with parts of two forecasts.
  if is_file and stat(opened) != before {
    fail io.Error { path: opened?.name else "standard input", reason: :changed }
  }

  tonight
}

// Standard input that isn't opened can only be looked at by its name in /dev.
fn stat(opened: io.File?) -> io.Stat? {
  if opened is some(file) { file.stat() } else { io.stat("/dev/stdin") }
}

// Where the system won't show us standard input, it's no worse than a pipe.
fn first_stat(opened: io.File?) -> io.Stat? {
  if opened is not none { return stat(opened) }
  stat(none) catch io.Error { reason: :denied, .. } { none }
}

fn read_file(file: io.File, request: Request) -> Forecast {
  claim every contents: List<u8> {
    if succeeds and io.holds(file.name, contents) { is_read_from(contents, result) }
  }

  claim if succeeds { request.is_answered_by(result) }

  size = file.size()
  if size >= 2 * least_part_size {
    jobs = min(cores.count(), size / least_part_size)
    if read_in_parts(file, size, jobs, request) is some(tonight) { return tonight }
  }

  read_in_order(file.reader(), request)
}

fn read_in_order(take input: io.Reader, request: Request) -> Forecast {
  proved require input.position() == 0 and input.end == system.no_limit
  claim never uses files except [files.read]
  claim if succeeds { request.is_answered_by(result) }
  claim every contents: List<u8> {
    if succeeds and io.holds(input.name, contents) { is_read_from(contents, result) }
  }

  var reader = Reader.new(request)
  skip_byte_order_mark(edit input)
  while next_lines(edit input) is some(size) {
    invariant input.name == old input.name and input.end == system.no_limit
    invariant every contents: List<u8> {
      if io.holds(input.name, contents) { has_read(reader.script, contents, input.position()) }
    }

    spec (before, start) = (reader.script, input.position())
    prove every contents: List<u8> {
      if io.holds(input.name, contents) {
        has_read(before.after_lines(input.buffered()[..size]), contents, start + size)
      }
    } by {
      script.lines_follow_on(Script {}, contents, text_start(contents), start, start + size)
    }

    reader.add_lines(input.buffered()[..size])
    input.skip(size)
  }

  reader.finish()
}

// Whether the script has the lines up to `end`, which is where one ends.
spec fn has_read(script: Script, contents: [u8], end: Int) -> Bool {
  start = text_start(contents)
  start <= end <= contents.size
    and (end == start or end == contents.size or contents[end - 1] == '\n')
    and identical(script, Script {}.after_lines(contents[start..end]))
}

// Returns none unless the file is faultless, and each part has a grid to show the size.
fn read_in_parts(file: io.File, size: Size, jobs: Int, request: Request) -> Forecast? {
  require jobs >= 1
  claim if succeeds and result is some(tonight) { request.is_answered_by(tonight) }
  claim every contents: List<u8> {
    if succeeds
        and result is some(tonight)
        and io.holds(file.name, contents)
        and size == contents.size {
      is_read_from(contents, tonight)
    }
  }

  (opening, bounds) = find_parts(file, size, jobs, request) catch Invalid(_) { return none }
  parts = read_parts(file, opening, bounds) catch Invalid(_) { return none }
  spec each_part = parts
  whole = try forecast.joined(parts)
  prove every contents: List<u8> {
    if io.holds(file.name, contents) and size == contents.size { is_read_from(contents, whole) }
  } by {
    cuts.parts_add_up(contents, text_start(contents), bounds, opening.script, each_part, whole)
  }

  whole
}

// Returns a reader that has had the all-night grids, and the offsets where the parts begin and end.
fn find_parts(file: io.File, size: Size, jobs: Int, request: Request) -> (Reader, List<Size>) {
  require jobs >= 1
  claim if succeeds {
    result.0.survey.request == request
      and result.1.size >= 2
      and result.1[result.1.size - 1] == size
  }

  claim every contents: List<u8> {
    if succeeds and io.holds(file.name, contents) and size == contents.size {
      cuts.is_opening(result.0.script, contents, text_start(contents), result.1[0])
        and are_cuts(contents, result.1)
    }
  }

  found = search(file, size / jobs, jobs, request)
  :opening(opening, first_hour) = found[0] else panic("the first job reads the opening")
  var bounds: List<Size> = [first_hour]
  for each_found in found {
    if each_found is :cut(some(at)) and at > bounds[bounds.size - 1] { bounds.push(at) }
  }

  bounds.push(size)
  (opening, bounds)
}

spec fn are_cuts(contents: [u8], bounds: [Size]) -> Bool {
  every k, bound in bounds {
    cuts.is_cut(contents, text_start(contents), bound) and (k == 0 or bounds[k - 1] <= bound)
  }
}

// One core reads the all-night grids, which every part needs, while the others look for cuts.
fn search(file: io.File, share: Size, jobs: Int, request: Request) -> List<Found> {
  claim if succeeds {
    every found in result {
      if found is :opening(reader, _) { reader.survey.request == request }
    }
  }

  claim every contents: List<u8> {
    if succeeds and io.holds(file.name, contents) {
      every found in result { found.is_in(contents) }
    }
  }

  cores.map(List.filled_by(jobs, k => k), k => if k == 0 {
    read_opening(file, request)
  } else {
    Found.cut(hour_line_near(file, k * share, share / 2))
  })
}

fn read_parts(file: io.File, opening: Reader, bounds: [Size]) -> List<Forecast> {
  require bounds.size >= 1
  claim if succeeds {
    result.size == bounds.size - 1
      and every part in result { opening.survey.request.is_answered_by(part) }
  }

  claim every contents: List<u8> {
    if succeeds and io.holds(file.name, contents) {
      every k, part in result {
        is_part_of(contents, bounds[k], bounds[k + 1], opening.script, part)
      }
    }
  }

  cores.map(List.filled_by(bounds.size - 1, k => k), k => {
    read_part(file, opening, Part {
      start: bounds[k],
      end: bounds[k + 1],
      is_last: k == bounds.size - 2,
    })
  })
}

// The offsets of some whole hours. Only the last part has the "end" line.
data Part { start: Size, end: Size, is_last: Bool }

// Whether the forecast has just what the opening says, and then the lines from `start` to `end`.
spec fn is_part_of(contents: [u8], start: Int, end: Int, opening: Script, part: Forecast) -> Bool {
  if 0 <= start <= end <= contents.size {
    opening.after_lines(contents[start..end]).is_told_by(part)
  }
}

// A file can be read again, so it's safe to bet that its grids are in the usual order.
fn read_part(file: io.File, opening: Reader, part: Part) -> Forecast {
  claim every contents: List<u8> {
    if succeeds and io.holds(file.name, contents) {
      is_part_of(contents, part.start, part.end, opening.script, result)
    }
  }

  claim if succeeds { opening.survey.request.is_answered_by(result) }

  var hopeful = copy opening
  hopeful.assume_order()
  finish_part(file, hopeful, part) catch OutOfOrder(_) { finish_part(file, opening, part) }
}

// This is twice what an io.Reader fetches at once, and a few percent quicker.
const buffer_size = 1 << 17

fn finish_part(file: io.File, take reader: Reader, part: Part) -> Forecast {
  claim if succeeds { reader.survey.request.is_answered_by(result) }
  claim every contents: List<u8> {
    if succeeds and io.holds(file.name, contents) {
      is_part_of(contents, part.start, part.end, reader.script, result)
    }
  }

  read_lines(file, part.start, part.end, edit reader)
  if not part.is_last {
    proof script.an_end_line_only_closes(reader.script)
    reader.add_lines("end")
  }

  reader.finish()
}

fn read_lines(file: io.File, start: Size, end: Size, edit reader: Reader) {
  claim reader.survey.request == old reader.survey.request
  claim every contents: List<u8> {
    if succeeds and io.holds(file.name, contents) and start <= end <= contents.size {
      identical(reader.script, (old reader).script.after_lines(contents[start..end]))
    }
  }

  // The first `waiting` bytes are the start of a line.
  var buffer = List.filled(buffer_size, u8(0)), waiting: Size = 0, at = start
  while at < end {
    invariant start <= at - waiting and at <= max(start, end) and waiting <= buffer.size
    invariant every contents: List<u8> {
      if io.holds(file.name, contents) and start <= end <= contents.size {
        buffer[..waiting] == contents[at - waiting..at]
          and (at - waiting == start or contents[at - waiting - 1] == '\n')
          and identical(
            reader.script,
            (old reader).script.after_lines(contents[start..at - waiting]),
          )
      }
    }

    if waiting == buffer.size { buffer.grow_by(buffer.size, 0) }
    more = file.read_at(at, edit buffer[waiting..].first_items(end - at))
    if more == 0 { fail file.error(:busy) }  // The file has been cut short meanwhile.
    at += more

    size = waiting + more
    whole = (buffer[..size].find_last('\n') else -1) + 1
    prove every contents: List<u8> {
      if io.holds(file.name, contents) and start <= end <= contents.size {
        buffer[..size] == contents[at - size..at]
      }
    }

    prove every contents: List<u8> {
      if io.holds(file.name, contents) and start <= end <= contents.size {
        identical(
          reader.script.after_lines(buffer[..whole]),
          (old reader).script.after_lines(contents[start..at - size + whole]),
        )
      }
    } by {
      prove buffer[..whole] == contents[at - size..at - size + whole]
      script.lines_follow_on((old reader).script, contents, start, at - size, at - size + whole)
    }

    reader.add_lines(buffer[..whole])
    waiting = size - whole
    buffer.copy_items(whole, 0, waiting)
  }

  prove every contents: List<u8> {
    if io.holds(file.name, contents) and start <= end <= contents.size {
      identical(
        reader.script.after_lines(buffer[..waiting]),
        (old reader).script.after_lines(contents[start..end]),
      )
    }
  } by {
    script.lines_follow_on((old reader).script, contents, start, end - waiting, end)
  }

  reader.add_lines(buffer[..waiting])
}

// A reader that has come to the first "hour" line, or else another such line, with its offset.
type Found = opening(Reader, Size) | cut(Size?)

spec fn Found.is_in(self, contents: [u8]) -> Bool {
  match self {
    :opening(reader, end) => cuts.is_opening(reader.script, contents, text_start(contents), end)
    :cut(at) => if at is some(start) { begins_an_hour(contents, start) }
  }
}

spec fn begins_an_hour(contents: [u8], at: Int) -> Bool {
  at >= 1 and cuts.is_hour_line(contents, at) and contents[at - 1] == '\n'
}

fn read_opening(file: io.File, request: Request) -> Found {
  claim if succeeds {
    result is :opening(reader, _) and reader.survey.request == request
  }

  claim every contents: List<u8> {
    if succeeds and io.holds(file.name, contents) { result.is_in(contents) }
  }

  var input = file.reader(), reader = Reader.new(request)
  skip_byte_order_mark(edit input)
  while next_lines(edit input) is some(size) {
    invariant input.name == file.name and input.end == system.no_limit
    invariant every contents: List<u8> {
      if io.holds(file.name, contents) { has_read(reader.script, contents, input.position()) }
    }

    opening = first_hour_line(input.buffered()[..size]) else size
    spec (start, lines) = (input.position(), input.buffered()[..size])
    prove every contents: List<u8> {
      if io.holds(file.name, contents) {
        has_read(reader.script.after_lines(input.buffered()[..opening]), contents, start + opening)
          and if opening < size { cuts.is_hour_line(contents, start + opening) }
      }
    } by {
      prove input.buffered()[..opening] == contents[start..start + opening]
      script.lines_follow_on(Script {}, contents, text_start(contents), start, start + opening)
      if opening < size {
        cuts.an_hour_line_is_in_the_text(contents, start, lines, opening)
      }
    }

    reader.add_lines(input.buffered()[..opening])
    input.skip(opening)
    if opening < size { break }
  }

  reader.close_grid()
  if reader.has_hours() { panic("the opening ends at the first hour") }
  :opening(reader, input.position())
}

const probe_size = 1 << 16

// Looks further and further each way from `middle`, as far as `reach`. It may overlook a line that
// two probes share, which only makes the parts less even.
fn hour_line_near(file: io.File, middle: Size, reach: Size) -> Size? {
  claim every contents: List<u8> {
    if succeeds and io.holds(file.name, contents) and result is some(at) {
      begins_an_hour(contents, at)
    }
  }

  var probe = List.filled(probe_size, u8(0))
  for distance in 0..reach by probe_size {
    for start in [middle + distance, max(middle - distance - probe_size, 0)] {
      size = file.read_at(start, edit probe)
      (partial_line, some(lines)) = probe[..size].cut('\n') else continue
      at = first_hour_line(lines) else continue
      first_line = start + partial_line.size + 1

      return first_line + at
    }
  }

  none
}

// Where the first line that begins with "hour" starts. `text` has to begin at the start of a line.
fn first_hour_line(text: [u8]) -> Size? {
  claim if result is some(start) {
    cuts.is_hour_line(text, start) and (start == 0 or text[start - 1] == '\n')
  }

  var from: Size = 0
  while text[from..].find_bytes("hour") is some(offset) {
    at = from + offset
    start = (text[..at].find_last('\n') else -1) + 1
    if text[start..at].all(byte => byte.is_space()) { return start }

    from = at + text[at..].find_or_end('\n')
  }

  none
}

fn skip_byte_order_mark(edit input: io.Reader) {
  proved require input.position() == 0 and input.end == system.no_limit
  claim input.name == old input.name and input.end == system.no_limit
  claim every contents: List<u8> {
    if succeeds and io.holds(input.name, contents) { input.position() == text_start(contents) }
  }

  _ = input.fill(byte_order_mark.size)
  if input.buffered().starts_with(byte_order_mark) { input.skip(byte_order_mark.size) }
}

// Buffers at least one whole line, and returns the size of all that are whole, or none at the end.
fn next_lines(edit input: io.Reader) -> Size? {
  proved require input.end == system.no_limit
  claim input.name == old input.name
    and input.end == system.no_limit
    and input.position() == (old input).position()
  claim if succeeds and result is some(size) { 0 < size <= input.buffered().size }
  claim every contents: List<u8> {
    if succeeds and io.holds(input.name, contents) and input.position() <= contents.size {
      start = input.position()
      if result is some(size) {
        start + size <= contents.size
          and input.buffered()[..size] == contents[start..start + size]
          and (start + size == contents.size or contents[start + size - 1] == '\n')
      } else {
        start == contents.size
      }
    }
  }

  var searched: Size = 0
  while input.fill(searched + 1) > searched {
    if input.buffered()[searched..].find_last('\n') is some(at) { return searched + at + 1 }
    searched = input.buffered().size
  }

  if searched > 0 { searched } else { none }
}
