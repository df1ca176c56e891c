// Opens a forecast's file or standard input, chooses how to read it, and refuses a file that
// changed meanwhile.
//
// The text goes through these, and the whole night's grids are never held at once:
// - source/in_order.stet fetches whole lines from the top. Or, for a large file,
//   source/cutting.stet finds "hour" lines to cut it at, and source/in_parts.stet has each core
//   fetch one part's lines.
// - A `Reader` (forecast_file.stet) checks those lines against the format. Each part has its own.
// - It passes their headings and readings to its `Survey` (survey.stet), which picks the grid that
//   counts for each hour and layer, holds any that comes before its turn, and makes the `Forecast`.
// - The survey has a `Tally` (tally.stet) for the hour that's arriving, which scores its cells.
//
// Two more types exist only in proofs, and keep all that those throw away. A survey's `Sheet`
// (proofs/sheet.stet) has every heading and reading so far. A reader's `Script`
// (proofs/script.stet) is the sheet that its lines spell out, with the length of each row. The
// claims say that the forecast has just what the whole text's script has.
import cores
import io
import ./forecast { Forecast }
import ./proofs/script { is_read_from }
import ./source/in_order
import ./source/in_parts
import ./survey { Request }

// A smaller part wouldn't pay for its thread.
const least_part_size = 1 << 20

// Whether every read of the file, or of standard input, has agreed with `contents`.
pub spec fn is_held_by(path: Path?, contents: [u8]) -> Bool {
  if path is some(name) {
    io.holds(name.display(), contents)
  } else {
    (every io.open_stdin returned opened {
      if opened is some(file) { io.holds(file.name, contents) }
    }) and every io.stdin returned input { io.holds(input.name, contents) }
  }
}

// With no path, it reads standard input.
pub fn read(path: Path?, request: Request) -> Forecast {
  claim never uses files except [files.read]
  claim every contents: List<u8> {
    if succeeds and is_held_by(path, contents) { is_read_from(contents, result) }
  }

  claim if succeeds { request.is_answered_by(result) }

  // Standard input isn't opened if it's a pipe, or a file that's partly read or open for writing.
  opened = if path is some(name) { io.open(name) } else { io.open_stdin() }
  before = first_stat(opened)
  is_file = before?.kind == :file
  tonight = match opened {
    some(file) if is_file => read_file(file, request)
    some(file) => in_order.read(file.reader(), request)
    none => in_order.read(io.stdin(), request)
  }

  // A download that wrote over the file meanwhile would leave us with parts of two forecasts.
  if is_file and stat(opened) != before {
    fail io.Error { path: opened?.name else "standard input", reason: :changed }
  }

  tonight
}

// Standard input that isn't opened can only be looked at by its name in /dev.
fn stat(opened: io.File?) -> io.Stat? {
  if opened is some(file) { file.stat() } else { io.stat("/dev/stdin") }
}

// Where the system won't show us standard input, it's no worse than a pipe.
fn first_stat(opened: io.File?) -> io.Stat? {
  if opened is not none { return stat(opened) }
  stat(none) catch io.Error { reason: :denied, .. } { none }
}

fn read_file(file: io.File, request: Request) -> Forecast {
  claim every contents: List<u8> {
    if succeeds and io.holds(file.name, contents) { is_read_from(contents, result) }
  }

  claim if succeeds { request.is_answered_by(result) }

  size = file.size()
  if size >= 2 * least_part_size {
    jobs = min(cores.count(), size / least_part_size)
    if in_parts.read(file, size, jobs, request) is some(tonight) { return tonight }
  }

  // If the parts had a mistake, this finds the first one, and its line.
  in_order.read(file.reader(), request)
}
