// Passes a forecast's lines to one reader, from the top. It works on a pipe too.
import io
import system
import ../forecast { Forecast }
import ../forecast_file { Reader, byte_order_mark }
import ../proofs/script { Script, is_read_from, text_start }
import ../survey { Request }

pub fn read(take input: io.Reader, request: Request) -> Forecast {
  proved require input.position() == 0 and input.end == system.no_limit
  claim never uses files except [files.read]
  claim if succeeds { request.is_answered_by(result) }
  claim every contents: List<u8> {
    if succeeds and io.holds(input.name, contents) { is_read_from(contents, result) }
  }

  var reader = Reader.new(request)
  skip_byte_order_mark(edit input)
  while next_lines(edit input) is some(size) {
    invariant input.name == old input.name and input.end == system.no_limit
    invariant every contents: List<u8> {
      if io.holds(input.name, contents) { has_read(reader.script, contents, input.position()) }
    }

    spec (before, start) = (reader.script, input.position())
    prove every contents: List<u8> {
      if io.holds(input.name, contents) {
        has_read(before.after_lines(input.buffered()[..size]), contents, start + size)
      }
    } by {
      script.lines_follow_on(Script {}, contents, text_start(contents), start, start + size)
    }

    reader.add_lines(input.buffered()[..size])
    input.skip(size)
  }

  reader.finish()
}

// Whether the script has the lines up to `end`, which is where one ends.
pub spec fn has_read(script: Script, contents: [u8], end: Int) -> Bool {
  start = text_start(contents)
  start <= end <= contents.size
    and (end == start or end == contents.size or contents[end - 1] == '\n')
    and identical(script, Script {}.after_lines(contents[start..end]))
}

pub fn skip_byte_order_mark(edit input: io.Reader) {
  proved require input.position() == 0 and input.end == system.no_limit
  claim input.name == old input.name and input.end == system.no_limit
  claim every contents: List<u8> {
    if succeeds and io.holds(input.name, contents) { input.position() == text_start(contents) }
  }

  _ = input.fill(byte_order_mark.size)
  if input.buffered().starts_with(byte_order_mark) { input.skip(byte_order_mark.size) }
}

// Buffers at least one whole line, and returns the size of all that are whole, or none at the end.
pub fn next_lines(edit input: io.Reader) -> Size? {
  proved require input.end == system.no_limit
  claim input.name == old input.name
    and input.end == system.no_limit
    and input.position() == (old input).position()
  claim if succeeds and result is some(size) { 0 < size <= input.buffered().size }
  claim every contents: List<u8> {
    if succeeds and io.holds(input.name, contents) and input.position() <= contents.size {
      start = input.position()
      if result is some(size) {
        start + size <= contents.size
          and input.buffered()[..size] == contents[start..start + size]
          and (start + size == contents.size or contents[start + size - 1] == '\n')
      } else {
        start == contents.size
      }
    }
  }

  var searched: Size = 0
  while input.fill(searched + 1) > searched {
    if input.buffered()[searched..].find_last('\n') is some(at) { return searched + at + 1 }
    searched = input.buffered().size
  }

  if searched > 0 { searched } else { none }
}
