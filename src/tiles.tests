import random
import ./model

test "tiles at the edges average just the cells that they have" {
  expect averages([10, 20, 30, 40, 50, 60, 70, 80, 90], 3, 2) == [30, 45, 75, 90]
}

test "any grid is averaged as in the plain version" (seed: u32, across: u8, down: u8, side: u8) {
  (columns, rows, scale) = (Int(across) + 1, Int(down) % 20 + 1, Int(side) % 30 + 1)
  var rng = random.new(seed)
  scores = List<Percent>.filled_by(columns * rows, _ => u8(rng.below(101)))
  expect averages(scores, columns, scale)
    == model.averages(scores.map(points => Int(points)), columns, scale)
}

test "a tall tile's total may be too large for 16 bits" {
  rows = each(rows_at_once, rows_at_once + 1, 3 * rows_at_once)
  expect averages(List<Percent>.filled(2 * rows, 100), 2, rows) == [100]
}
