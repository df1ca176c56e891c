const usual = Weights {
  twilight: 100,
  moon: 40,
  low: 100,
  middle: 80,
  high: 30,
  glow: 60,
  aurora: 100,
}

const dark = Light { twilight: 0, moon: 0 }
const perfect = Cell { low: 0, middle: 0, high: 0, glow: 0, aurora: 100 }

test "a perfect sky scores 100 under any weights" (weights: Weights) {
  expect cell_score(perfect, dark, weights) == 100
}

test "each hindrance takes away its own weight" {
  expect cell_score(perfect, Light { twilight: 30, moon: 0 }, usual) == 70
  expect cell_score(perfect, Light { twilight: 0, moon: 100 }, usual) == 60
  expect cell_score(Cell { ..perfect, low: 50 }, dark, usual) == 50
  expect cell_score(Cell { ..perfect, middle: 50 }, dark, usual) == 60
  expect cell_score(Cell { ..perfect, high: 50 }, dark, usual) == 85
  expect cell_score(Cell { ..perfect, glow: 50 }, dark, usual) == 70
  expect cell_score(Cell { ..perfect, aurora: 45 }, dark, usual) == 45
}

test "each hindrance takes its share of what the others left" {
  // By hand: 100, 100, 80, 72, 60, 53, 51, 36.
  cell = Cell { low: 10, middle: 20, high: 40, glow: 5, aurora: 70 }
  expect cell_score(cell, Light { twilight: 0, moon: 50 }, usual) == 36
}

test "a missing forecast counts as the worst one" {
  expect cell_score(Cell { ..perfect, low: missing }, dark, usual) == 0
  expect cell_score(Cell { ..perfect, middle: missing }, dark, usual) == 20
  expect cell_score(Cell { ..perfect, high: missing }, dark, usual) == 70
  expect cell_score(Cell { ..perfect, glow: missing }, dark, usual) == 40
  expect cell_score(Cell { ..perfect, aurora: missing }, dark, usual) == 0
}
