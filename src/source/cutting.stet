// Reads a large file's opening, and finds "hour" lines that cut the rest into parts of about the
// same size. proofs/cuts.stet shows why it may be cut there.
import cores
import io
import system
import ../forecast_file { Reader }
import ../proofs/cuts
import ../proofs/script { Script, text_start }
import ../survey { Request }
import ./in_order { has_read, next_lines, skip_byte_order_mark }

// Returns a reader that has had the all-night grids, and the offsets where the parts begin and end.
pub fn find_parts(file: io.File, size: Size, jobs: Int, request: Request) -> (Reader, List<Size>) {
  require jobs >= 1
  claim if succeeds {
    result.0.survey.request == request
      and result.1.size >= 2
      and result.1[result.1.size - 1] == size
  }

  claim every contents: List<u8> {
    if succeeds and io.holds(file.name, contents) and size == contents.size {
      cuts.is_opening(result.0.script, contents, text_start(contents), result.1[0])
        and are_cuts(contents, result.1)
    }
  }

  found = search(file, size / jobs, jobs, request)
  :opening(opening, first_hour) = found[0] else panic("the first job reads the opening")
  var bounds: List<Size> = [first_hour]
  for each_found in found {
    if each_found is :cut(some(at)) and at > bounds[bounds.size - 1] { bounds.push(at) }
  }

  bounds.push(size)
  (opening, bounds)
}

spec fn are_cuts(contents: [u8], bounds: [Size]) -> Bool {
  every k, bound in bounds {
    cuts.is_cut(contents, text_start(contents), bound) and (k == 0 or bounds[k - 1] <= bound)
  }
}

// One core reads the all-night grids, which every part needs, while the others look for cuts.
fn search(file: io.File, share: Size, jobs: Int, request: Request) -> List<Found> {
  claim if succeeds {
    every found in result {
      if found is :opening(reader, _) { reader.survey.request == request }
    }
  }

  claim every contents: List<u8> {
    if succeeds and io.holds(file.name, contents) {
      every found in result { found.is_in(contents) }
    }
  }

  cores.map(List.filled_by(jobs, k => k), k => if k == 0 {
    read_opening(file, request)
  } else {
    Found.cut(hour_line_near(file, k * share, share / 2))
  })
}

// A reader that has come to the first "hour" line, or else another such line, with its offset.
type Found = opening(Reader, Size) | cut(Size?)

spec fn Found.is_in(self, contents: [u8]) -> Bool {
  match self {
    :opening(reader, end) => cuts.is_opening(reader.script, contents, text_start(contents), end)
    :cut(at) => if at is some(start) { begins_an_hour(contents, start) }
  }
}

spec fn begins_an_hour(contents: [u8], at: Int) -> Bool {
  at >= 1 and cuts.is_hour_line(contents, at) and contents[at - 1] == '\n'
}

fn read_opening(file: io.File, request: Request) -> Found {
  claim if succeeds {
    result is :opening(reader, _) and reader.survey.request == request
  }

  claim every contents: List<u8> {
    if succeeds and io.holds(file.name, contents) { result.is_in(contents) }
  }

  var input = file.reader(), reader = Reader.new(request)
  skip_byte_order_mark(edit input)
  while next_lines(edit input) is some(size) {
    invariant input.name == file.name and input.end == system.no_limit
    invariant every contents: List<u8> {
      if io.holds(file.name, contents) { has_read(reader.script, contents, input.position()) }
    }

    opening = first_hour_line(input.buffered()[..size]) else size
    spec (start, lines) = (input.position(), input.buffered()[..size])
    prove every contents: List<u8> {
      if io.holds(file.name, contents) {
        has_read(reader.script.after_lines(input.buffered()[..opening]), contents, start + opening)
          and if opening < size { cuts.is_hour_line(contents, start + opening) }
      }
    } by {
      prove input.buffered()[..opening] == contents[start..start + opening]
      script.lines_follow_on(Script {}, contents, text_start(contents), start, start + opening)
      if opening < size {
        cuts.an_hour_line_is_in_the_text(contents, start, lines, opening)
      }
    }

    reader.add_lines(input.buffered()[..opening])
    input.skip(opening)
    if opening < size { break }
  }

  reader.close_grid()
  if reader.has_hours() { panic("the opening ends at the first hour") }
  :opening(reader, input.position())
}

pub const probe_size = 1 << 16

// Looks further and further each way from `middle`, as far as `reach`. It may overlook a line that
// two probes share, which only makes the parts less even.
fn hour_line_near(file: io.File, middle: Size, reach: Size) -> Size? {
  claim every contents: List<u8> {
    if succeeds and io.holds(file.name, contents) and result is some(at) {
      begins_an_hour(contents, at)
    }
  }

  var probe = List.filled(probe_size, u8(0))
  for distance in 0..reach by probe_size {
    for start in [middle + distance, max(middle - distance - probe_size, 0)] {
      size = file.read_at(start, edit probe)
      (partial_line, some(lines)) = probe[..size].cut('\n') else continue
      at = first_hour_line(lines) else continue
      first_line = start + partial_line.size + 1

      return first_line + at
    }
  }

  none
}

// Where the first line that begins with "hour" starts. `text` has to begin at the start of a line.
fn first_hour_line(text: [u8]) -> Size? {
  claim if result is some(start) {
    cuts.is_hour_line(text, start) and (start == 0 or text[start - 1] == '\n')
  }

  var from: Size = 0
  while text[from..].find_bytes("hour") is some(offset) {
    at = from + offset
    start = (text[..at].find_last('\n') else -1) + 1
    if text[start..at].all(byte => byte.is_space()) { return start }

    from = at + text[at..].find_or_end('\n')
  }

  none
}
