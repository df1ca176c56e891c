// An hour's grids, and the vector code that scores them.
import ./score { Cell, Light, Percent, Weights }

// One reading for each cell, row by row. Several hours may share a grid.
pub type Grid = Frozen<List<u8>>

pub data Grids { low: Grid, middle: Grid, high: Grid, glow: Grid, aurora: Grid }
  where middle.size == low.size
    and high.size == low.size
    and glow.size == low.size
    and aurora.size == low.size

pub fn Grids.size(self) -> Size { @low.size }

pub fn Grids.cell(self, at: Size) -> Cell {
  require at < @size()

  Cell { low: @low[at], middle: @middle[at], high: @high[at], glow: @glow[at], aurora: @aurora[at] }
}

// A percentage in a vector. The product of two fits in the same 16 bits, so no lane is ever widened
// further, and a division by 100 is one multiplication and a shift.
type Lane = u16 where it <= 100

pub simd fn Grids.scores(self, light: Light, weights: Weights) -> List<Percent> {
  claim result.size == @size()
  claim every at in 0..@size() { result[at] == score.cell_score(@cell(at), light, weights) }

  start = hindered(hindered(100, weights.twilight, light.twilight), weights.moon, light.moon)
  low = @low[..]
  middle = @middle[..]
  high = @high[..]
  glow = @glow[..]
  aurora = @aurora[..]
  var scores = List<Percent>.filled(low.size, 0)
  for at in 0..low.size {
    // A missing reading is above 100, so `min` makes it the cautious 100.
    var points = hindered(start, weights.low, min(low[at], 100))
    points = hindered(points, weights.middle, min(middle[at], 100))
    points = hindered(points, weights.high, min(high[at], 100))
    points = hindered(points, weights.glow, min(glow[at], 100))
    strength = if aurora[at] > 100 { 0 } else { aurora[at] }
    scores[at] = u8(hindered(points, weights.aurora, 100 - strength))
  }

  scores
}

inline fn hindered(points: Lane, weight: Lane, amount: Lane) -> Lane {
  lost = (weight * amount + 50) / 100
  (points * (100 - lost) + 50) / 100
}
