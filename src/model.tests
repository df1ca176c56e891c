// The plain version that tests compare the program with. It calls none of the program's code.
import ./score { Cell, Light, Weights }

pub fn score_of(cell: Cell, light: Light, weights: Weights) -> Int {
  hindrances = [
    (weights.twilight, light.twilight),
    (weights.moon, light.moon),
    (weights.low, cell.low),
    (weights.middle, cell.middle),
    (weights.high, cell.high),
    (weights.glow, cell.glow),
    (weights.aurora, if cell.aurora <= 100 { 100 - cell.aurora } else { 100 }),
  ]

  var points = 100
  for (weight, amount) in hindrances {
    lost = nearest_hundreds(Int(weight) * min(Int(amount), 100))
    points = nearest_hundreds(points * (100 - lost))
  }

  points
}

fn nearest_hundreds(n: Int) -> Int { n / 100 + Int(n % 100 >= 50) }
