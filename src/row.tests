fn cells_of(line: Str) -> List<u8> {
  var cells = List<u8>()
  read(line, edit cells)
  cells
}

expect cells_of("0 35 ? 100") == [0, 35, 255, 100]
expect cells_of("  7\t 007   0100 ") == [7, 7, 100]

test "a word that isn't a percentage is named" {
  word =
    each("101", "255", "1000", "-1", "+1", "1.5", "??", "1?", "?1", "x", "99999999999999999999")
  expect cells_of("1 {word} 2") fails BadReading { word }
}

// Expects the vector code to give the plain answer or to change nothing, and says if it answered.
fn is_read_by_blocks(line: [u8]) -> Bool {
  var fast: List<u8> = [9], plain: List<u8> = [9]
  has_answered = read_by_blocks(line, edit fast)
  if has_answered { read_by_words(line, edit plain) }
  expect fast == plain
  has_answered
}

test "the vector code reads every usual word itself, at every place in a block" {
  words = List.filled_by(101, n => "{n}") + ["?", "05"]
  line = words.join(each(" ", "\t", "   "))
  for indent in 0..=block_size { expect is_read_by_blocks(" ".repeat(indent) + line) }
}

test "every short row is read as the plain version reads it, across the end of a block" {
  letters = "019? :".bytes
  for code in 0..letters.size.pow(5) {
    row = List.filled_by(5, place => letters[code / letters.size.pow(place) % letters.size])
    _ = is_read_by_blocks(concat([" ".repeat(block_size - 1 - code % 5), row]))
  }
}

test "a long row with one byte changed is read as the plain version reads it" (
  place: u8,
  byte: u8,
) {
  var line = copy "100 7 ? 42 10 0 ".repeat(16).bytes
  line[place] = byte
  _ = is_read_by_blocks(line)
}
