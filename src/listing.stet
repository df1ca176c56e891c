// Lists every score, for --scores.
import ./forecast { Forecast }
import ./night { clock }
import ./score { Percent }

// The text goes out in blocks that fit in the cache, and that start on a file's page boundaries.
const usual_block_size = 256 * 1024

// A score takes three columns, and a space or a line break.
const field_size = 4
const heading_size = "hour 00:00\n".size

// Passes `add` a heading for each hour, and a line for each row of its tiles.
pub fn write<E>(forecast: Forecast, add: fn([u8]) fails E, block_size: Size = usual_block_size) {
  require block_size >= heading_size

  // What runs over the end of one block begins the next.
  var text = List.filled(block_size + heading_size, u8(0)), size: Size = 0
  columns = forecast.layout.columns
  for n, slot in forecast.hours {
    some(hour) = slot else continue
    text[size..size + heading_size].copy_from("hour {clock(60 * n)}\n")
    size = pass_on(edit text, size + heading_size, add)

    var at: Size = 0
    while at < hour.tiles.size {
      scores = hour.tiles[at..].first_items((block_size - size).ceil_div(field_size))
      edit fields = text[size..size + field_size * scores.size]
      write_fields(scores, edit fields)
      for end in columns - at % columns..=scores.size by columns {
        fields[field_size * end - 1] = '\n'
      }

      at += scores.size
      size = pass_on(edit text, size + field_size * scores.size, add)
    }
  }

  add(text[..size])
}

// Sends a block if the first `size` bytes fill one, and returns how many are left.
fn pass_on<E>(edit text: [u8], size: Size, add: fn([u8]) fails E) -> Size {
  block_size = text.size - heading_size
  if size < block_size { return size }
  add(text[..block_size])
  text.copy_items(block_size, 0, size - block_size)
  size - block_size
}

simd fn write_fields(scores: [Percent], edit text: [u8]) {
  require text.size == field_size * scores.size

  var at: Size = 0
  while at + 64 <= scores.size {
    var hundreds = [u8(0); 64], tens = [u8(0); 64], ones = [u8(0); 64]
    for k in 0..64 { (hundreds[k], tens[k], ones[k]) = digits(scores[at + k]) }
    edit fields = text[field_size * at..field_size * (at + 64)]
    for k in 0..64 {
      fields[4 * k] = hundreds[k]
      fields[4 * k + 1] = tens[k]
      fields[4 * k + 2] = ones[k]
      fields[4 * k + 3] = ' '
    }

    at += 64
  }

  for rest in at..scores.size {
    (hundreds, tens, ones) = digits(scores[rest])
    text.chunk(rest, field_size).copy_from([hundreds, tens, ones, ' '])
  }
}

// With spaces for the leading zeros.
inline fn digits(points: Percent) -> (u8, u8, u8) {
  if points == 100 { return ('1', '0', '0') }
  (' ', if points < 10 { ' ' } else { '0' + points / 10 }, '0' + points % 10)
}
