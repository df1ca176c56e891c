import random
import ./model

fn grids_of(cells: [Cell]) -> Grids {
  Grids {
    low: Frozen.of(cells.map(cell => cell.low)),
    middle: Frozen.of(cells.map(cell => cell.middle)),
    high: Frozen.of(cells.map(cell => cell.high)),
    glow: Frozen.of(cells.map(cell => cell.glow)),
    aurora: Frozen.of(cells.map(cell => cell.aurora)),
  }
}

fn expect_plain_scores(cells: [Cell], light: Light, weights: Weights) {
  expect grids_of(cells).scores(light, weights).map(points => Int(points))
    == cells.map(cell => model.score_of(cell, light, weights))
}

test "any bytes score as in the plain version" (cells: List<Cell>, light: Light, weights: Weights) {
  expect_plain_scores(cells, light, weights)
}

test "grids of every length score as in the plain version" (seed: u32, size: u8, weights: Weights) {
  var rng = random.new(seed)
  cells = List.filled_by(size, _ => Cell {
    low: u8(rng.below(104)),
    middle: u8(rng.below(104)),
    high: u8(rng.below(104)),
    glow: u8(rng.below(104)),
    aurora: u8(rng.below(104)),
  })

  expect_plain_scores(cells, Light { twilight: 5, moon: 20 }, weights)
}
