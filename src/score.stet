// What a viewing score is.
//
// A cell starts with 100 points. Seven hindrances then each take away a share of what's left, and
// the points are rounded to a whole number after each.

// true_range.stet lists the plan's fields that have this type, to give their range in errors.
pub type Percent = u8 where it <= 100

// A grid holds one byte for each cell. It's a percentage, or above 100 if the forecast is missing.
pub const missing: u8 = 255

// The share of the points that each hindrance takes away when it's at its worst.
pub data Weights {
  twilight: Percent,
  moon: Percent,
  low: Percent,
  middle: Percent,
  high: Percent,
  glow: Percent,
  aurora: Percent,
}

// The light that falls on every cell alike.
pub data Light { twilight: Percent, moon: Percent }

// The forecasts for one cell in one hour.
pub data Cell { low: u8, middle: u8, high: u8, glow: u8, aurora: u8 }

pub fn cell_score(cell: Cell, light: Light, weights: Weights) -> Percent {
  var points = sky_score(light, weights)
  points = hindered(points, weights.low, known_or(cell.low, 100))
  points = hindered(points, weights.middle, known_or(cell.middle, 100))
  points = hindered(points, weights.high, known_or(cell.high, 100))
  points = hindered(points, weights.glow, known_or(cell.glow, 100))
  hindered(points, weights.aurora, 100 - known_or(cell.aurora, 0))
}

// The points that every cell has left before its own forecasts count.
pub fn sky_score(light: Light, weights: Weights) -> Percent {
  hindered(hindered(100, weights.twilight, light.twilight), weights.moon, light.moon)
}

pub fn Cell.has_gap(self) -> Bool {
  [@low, @middle, @high, @glow, @aurora].any(reading => is_missing(reading))
}

fn is_missing(reading: u8) -> Bool { reading > 100 }

fn known_or(reading: u8, cautious: Percent) -> Percent {
  if is_missing(reading) { cautious } else { reading }
}

fn hindered(points: Percent, weight: Percent, amount: Percent) -> Percent {
  percent_of(points, 100 - percent_of(amount, weight))
}

// Rounds to the nearest whole number, and a half up.
pub fn percent_of(whole: Percent, share: Percent) -> Percent {
  u8((Int(whole) * Int(share) + 50) / 100)
}

pub proof fn more_cloud_never_improves_a_score(
  clearer: Cell,
  cloudier: Cell,
  light: Light,
  weights: Weights,
) {
  require cloudier.low >= clearer.low, cloudier.middle >= clearer.middle
  require cloudier.high >= clearer.high
  require cloudier.glow == clearer.glow, cloudier.aurora == clearer.aurora
  claim cell_score(cloudier, light, weights) <= cell_score(clearer, light, weights)

  worse_sky_scores_no_more(clearer, cloudier, light, light, weights)
}

pub proof fn a_gap_never_improves_a_score(real: Cell, gappy: Cell, light: Light, weights: Weights) {
  require gappy.low == real.low or gappy.low == missing
  require gappy.middle == real.middle or gappy.middle == missing
  require gappy.high == real.high or gappy.high == missing
  require gappy.glow == real.glow or gappy.glow == missing
  require gappy.aurora == real.aurora or gappy.aurora == missing
  claim cell_score(gappy, light, weights) <= cell_score(real, light, weights)

  worse_sky_scores_no_more(real, gappy, light, light, weights)
}

pub proof fn more_light_never_improves_a_score(
  cell: Cell,
  darker: Light,
  brighter: Light,
  weights: Weights,
) {
  require brighter.twilight >= darker.twilight, brighter.moon >= darker.moon
  claim cell_score(cell, brighter, weights) <= cell_score(cell, darker, weights)

  worse_sky_scores_no_more(cell, cell, darker, brighter, weights)
}

// Rounding can't leave a point where there's nothing to see.
pub proof fn nothing_to_see_scores_nothing(cell: Cell, light: Light, weights: Weights) {
  require (cell.low == 100 and weights.low == 100) or (cell.aurora == 0 and weights.aurora == 100)
  claim cell_score(cell, light, weights) == 0
}

proof fn worse_sky_scores_no_more(
  better: Cell,
  worse: Cell,
  darker: Light,
  brighter: Light,
  weights: Weights,
) {
  require brighter.twilight >= darker.twilight, brighter.moon >= darker.moon
  require known_or(worse.low, 100) >= known_or(better.low, 100)
  require known_or(worse.middle, 100) >= known_or(better.middle, 100)
  require known_or(worse.high, 100) >= known_or(better.high, 100)
  require known_or(worse.glow, 100) >= known_or(better.glow, 100)
  require known_or(worse.aurora, 0) <= known_or(better.aurora, 0)
  claim cell_score(worse, brighter, weights) <= cell_score(better, darker, weights)

  spec twilight = both((100, 100), weights.twilight, brighter.twilight, darker.twilight)
  spec moon = both(twilight, weights.moon, brighter.moon, darker.moon)
  spec low = both(moon, weights.low, known_or(worse.low, 100), known_or(better.low, 100))
  spec middle = both(low, weights.middle, known_or(worse.middle, 100), known_or(better.middle, 100))
  spec high = both(middle, weights.high, known_or(worse.high, 100), known_or(better.high, 100))
  spec glow = both(high, weights.glow, known_or(worse.glow, 100), known_or(better.glow, 100))
  spec last =
    both(glow, weights.aurora, 100 - known_or(worse.aurora, 0), 100 - known_or(better.aurora, 0))
  prove last.0 <= last.1
}

// The points of a worse cell and of a better one.
type Pair = (Percent, Percent)

// Applies one hindrance to both cells, which keeps them in order.
spec fn both(points: Pair, weight: Percent, worse: Percent, better: Percent) -> Pair {
  claim if points.0 <= points.1 and worse >= better { result.0 <= result.1 }

  (hindered(points.0, weight, worse), hindered(points.1, weight, better))
}
