// Reads a large file's parts side by side, each on its own core, and joins them. Each part's reader
// is a copy of one that has had the opening, which is all that comes before the first hour.
import cores
import io
import ../forecast { Forecast }
import ../forecast_file { Invalid, Reader }
import ../proofs/cuts
import ../proofs/script { Script, is_read_from, text_start }
import ../survey { OutOfOrder, Request }
import ./cutting

// Returns none unless the file is faultless, and each part has a grid to show the size.
pub fn read(file: io.File, size: Size, jobs: Int, request: Request) -> Forecast? {
  require jobs >= 1
  claim if succeeds and result is some(tonight) { request.is_answered_by(tonight) }
  claim every contents: List<u8> {
    if succeeds
        and result is some(tonight)
        and io.holds(file.name, contents)
        and size == contents.size {
      is_read_from(contents, tonight)
    }
  }

  (opening, bounds) = cutting.find_parts(file, size, jobs, request) catch Invalid(_) { return none }
  parts = read_parts(file, opening, bounds) catch Invalid(_) { return none }
  spec each_part = parts
  whole = try forecast.joined(parts)
  prove every contents: List<u8> {
    if io.holds(file.name, contents) and size == contents.size { is_read_from(contents, whole) }
  } by {
    cuts.parts_add_up(contents, text_start(contents), bounds, opening.script, each_part, whole)
  }

  whole
}

fn read_parts(file: io.File, opening: Reader, bounds: [Size]) -> List<Forecast> {
  require bounds.size >= 1
  claim if succeeds {
    result.size == bounds.size - 1
      and every part in result { opening.survey.request.is_answered_by(part) }
  }

  claim every contents: List<u8> {
    if succeeds and io.holds(file.name, contents) {
      every k, part in result {
        is_part_of(contents, bounds[k], bounds[k + 1], opening.script, part)
      }
    }
  }

  cores.map(List.filled_by(bounds.size - 1, k => k), k => {
    read_part(file, opening, Part {
      start: bounds[k],
      end: bounds[k + 1],
      is_last: k == bounds.size - 2,
    })
  })
}

// The offsets of some whole hours. Only the last part has the "end" line.
data Part { start: Size, end: Size, is_last: Bool }

// Whether the forecast has just what the opening says, and then the lines from `start` to `end`.
spec fn is_part_of(contents: [u8], start: Int, end: Int, opening: Script, part: Forecast) -> Bool {
  if 0 <= start <= end <= contents.size {
    opening.after_lines(contents[start..end]).is_told_by(part)
  }
}

// A file can be read again, so it's safe to bet that its grids are in the usual order.
fn read_part(file: io.File, opening: Reader, part: Part) -> Forecast {
  claim every contents: List<u8> {
    if succeeds and io.holds(file.name, contents) {
      is_part_of(contents, part.start, part.end, opening.script, result)
    }
  }

  claim if succeeds { opening.survey.request.is_answered_by(result) }

  var hopeful = copy opening
  hopeful.assume_order()
  finish_part(file, hopeful, part) catch OutOfOrder(_) { finish_part(file, opening, part) }
}

// This is twice what an io.Reader fetches at once, and a few percent quicker.
const buffer_size = 1 << 17

fn finish_part(file: io.File, take reader: Reader, part: Part) -> Forecast {
  claim if succeeds { reader.survey.request.is_answered_by(result) }
  claim every contents: List<u8> {
    if succeeds and io.holds(file.name, contents) {
      is_part_of(contents, part.start, part.end, reader.script, result)
    }
  }

  read_lines(file, part.start, part.end, edit reader)
  if not part.is_last {
    proof script.an_end_line_only_closes(reader.script)
    reader.add_lines("end")
  }

  reader.finish()
}

fn read_lines(file: io.File, start: Size, end: Size, edit reader: Reader) {
  claim reader.survey.request == old reader.survey.request
  claim every contents: List<u8> {
    if succeeds and io.holds(file.name, contents) and start <= end <= contents.size {
      identical(reader.script, (old reader).script.after_lines(contents[start..end]))
    }
  }

  // The first `waiting` bytes are the start of a line.
  var buffer = List.filled(buffer_size, u8(0)), waiting: Size = 0, at = start
  while at < end {
    invariant start <= at - waiting and at <= max(start, end) and waiting <= buffer.size
    invariant every contents: List<u8> {
      if io.holds(file.name, contents) and start <= end <= contents.size {
        buffer[..waiting] == contents[at - waiting..at]
          and (at - waiting == start or contents[at - waiting - 1] == '\n')
          and identical(
            reader.script,
            (old reader).script.after_lines(contents[start..at - waiting]),
          )
      }
    }

    if waiting == buffer.size { buffer.grow_by(buffer.size, 0) }
    more = file.read_at(at, edit buffer[waiting..].first_items(end - at))
    if more == 0 { fail file.error(:busy) }  // The file has been cut short meanwhile.
    at += more

    size = waiting + more
    whole = (buffer[..size].find_last('\n') else -1) + 1
    prove every contents: List<u8> {
      if io.holds(file.name, contents) and start <= end <= contents.size {
        buffer[..size] == contents[at - size..at]
      }
    }

    prove every contents: List<u8> {
      if io.holds(file.name, contents) and start <= end <= contents.size {
        identical(
          reader.script.after_lines(buffer[..whole]),
          (old reader).script.after_lines(contents[start..at - size + whole]),
        )
      }
    } by {
      prove buffer[..whole] == contents[at - size..at - size + whole]
      script.lines_follow_on((old reader).script, contents, start, at - size, at - size + whole)
    }

    reader.add_lines(buffer[..whole])
    waiting = size - whole
    buffer.copy_items(whole, 0, waiting)
  }

  prove every contents: List<u8> {
    if io.holds(file.name, contents) and start <= end <= contents.size {
      identical(
        reader.script.after_lines(buffer[..waiting]),
        (old reader).script.after_lines(contents[start..end]),
      )
    }
  } by {
    script.lines_follow_on((old reader).script, contents, start, end - waiting, end)
  }

  reader.add_lines(buffer[..waiting])
}
