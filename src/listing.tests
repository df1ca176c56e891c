import ./samples { evening, hour }

fn listed(tonight: Forecast, block_size: Size) -> List<u8> {
  var text = List<u8>()
  write(tonight, piece => text.extend(piece), block_size)
  text
}

expect listed(evening(3, [hour([0, 7, 42, 100, 99, 10])], 2), usual_block_size)
  == "hour 20:00\n  0   7  42\n100  99  10\n".bytes

test "a grid of any shape is listed a row to a line, wherever the blocks end" (extra: u8) {
  (columns, rows) = each((1, 101), (101, 3), (64, 2))
  scores = List.filled_by(columns * rows, at => u8(at % 101))
  lines = scores.chunks(columns).map(row => row.map(points => "{points}".pad_start(3)).join(" "))
  grid = lines.join("\n")
  tonight = evening(columns, [hour(scores), none, hour(scores)], rows, Int.max_value())
  expect listed(tonight, heading_size + each(1, 5) * Int(extra))
    == "hour 20:00\n{grid}\nhour 22:00\n{grid}\n".bytes
}
