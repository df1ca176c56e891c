fn cells_of(line: Str) -> List<u8> {
  var cells = List<u8>()
  read(line, edit cells)
  cells
}

expect cells_of("0 35 ? 100") == [0, 35, 255, 100]
expect cells_of("  7\t 007   0100 ") == [7, 7, 100]

test "a word that isn't a percentage is named" {
  word =
    each("101", "255", "1000", "-1", "+1", "1.5", "??", "1?", "?1", "x", "99999999999999999999")
  expect cells_of("1 {word} 2") fails BadReading { word }
}
