fn cells_of(line: Str) -> List<u8> {
  var cells = List<u8>()
  read(line, edit cells)
  cells
}

expect cells_of("0 35 ? 100") == [0, 35, 255, 100]
expect cells_of("  7\t 007   0100 ") == [7, 7, 100]

test "a row may take several blocks, and end in either half of one" {
  count = each(150, 180)
  expect cells_of("5 ".repeat(count)) == List.filled(count, u8(5))
}

test "a word that isn't a percentage is named" {
  word =
    each("101", "255", "1000", "-1", "+1", "1.5", "??", "1?", "?1", "x", "99999999999999999999")
  expect cells_of("1 {word} 2") fails BadReading { word }
}

// Expects the vector code to give the plain answer or none, and says if it answered. It tries the
// line alone, and between two others.
fn is_read_as_usual(line: [u8]) -> Bool {
  has_answered = is_line_read_as_usual(line, 0)
  expect is_line_read_as_usual(concat(["x1\n", line, "\n", "1x".repeat(70)]), 3) == has_answered
  has_answered
}

fn is_line_read_as_usual(text: [u8], from: Size) -> Bool {
  var fast = List.filled(text.size + spare_cells, u8(9)), plain = List<u8>()
  row = read_usual(text, from, edit fast) else return false
  line = text[from..].cut('\n').0
  read_by_words(line, edit plain)
  expect fast[..row.count] == plain and row.end == from + line.size
  true
}

test "the vector code reads every usual word itself, at every place in a block" {
  words = List.filled_by(101, n => "{n}") + ["?", "05"]
  line = words.join(each(" ", "\t", "   ")) + each("", "\r")
  for indent in 0..=block_size { expect is_read_as_usual(" ".repeat(indent) + line) }
}

test "every short row is read as the plain version reads it, across the end of a vector" {
  letters = "019? :".bytes
  end = each(64, block_size)
  for code in 0..letters.size.pow(5) {
    row = List.filled_by(5, place => letters[code / letters.size.pow(place) % letters.size])
    _ = is_read_as_usual(concat([" ".repeat(end - 1 - code % 5), row]))
  }
}

test "every byte is read as the plain version reads it, at each place in a word" {
  (before, after) = each((" ", " "), ("1", " "), ("10", " "), (" ", "0"), (" ", "00"), ("1", "0"))
  for byte in 0..256 { _ = is_read_as_usual(concat([before, [u8(byte)], after])) }
}

test "a group of slots may have its holes anywhere" {
  for filled in 0..256 {
    words = List.filled_by(8, slot => if (filled >> slot) & 1 == 1 { "{slot} " } else { "  " })
    expect is_read_as_usual(words.join("").repeat(9))
  }
}

test "a row is left to the plain version if there's no room for it" {
  var cells = List.filled(200 + spare_cells, u8(0))
  expect read_usual("0 ".repeat(200), 0, edit cells) == Row { count: 200, end: 400 }
  expect read_usual("0 ".repeat(200 + spare_cells + 1), 0, edit cells) is none
}

test "a long row with one byte changed is read as the plain version reads it" (
  place: u8,
  byte: u8,
) {
  var line = copy "100 7 ? 42 10 0 ".repeat(16).bytes
  line[place] = byte
  _ = is_read_as_usual(line)
}
