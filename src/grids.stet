// The kinds of grid, and the vector code that scores them one after another.
import ./score { Cell, Light, Percent, Weights }

// In the order in which they take away points.
pub type Layer = low | middle | high | glow | aurora

// An hour's readings, row by row. Only proofs keep them.
pub spec data Grids {
  low: List<u8> = [],
  middle: List<u8> = [],
  high: List<u8> = [],
  glow: List<u8> = [],
  aurora: List<u8> = [],
}

pub spec fn Grids.of(self, layer: Layer) -> [u8] {
  match layer {
    :low => @low
    :middle => @middle
    :high => @high
    :glow => @glow
    :aurora => @aurora
  }
}

pub spec fn Grids.replaced(self, layer: Layer, readings: [u8]) -> Grids {
  match layer {
    :low => Grids { ..self, low: readings }
    :middle => Grids { ..self, middle: readings }
    :high => Grids { ..self, high: readings }
    :glow => Grids { ..self, glow: readings }
    :aurora => Grids { ..self, aurora: readings }
  }
}

pub spec fn Grids.cell(self, at: Int) -> Cell {
  Cell {
    low: @low.get(at) else score.missing,
    middle: @middle.get(at) else score.missing,
    high: @high.get(at) else score.missing,
    glow: @glow.get(at) else score.missing,
    aurora: @aurora.get(at) else score.missing,
  }
}

pub spec fn Grids.has_size(self, size: Int) -> Bool {
  @low.size == size
    and @middle.size == size
    and @high.size == size
    and @glow.size == size
    and @aurora.size == size
}

// Every cell's score, by the plain version.
pub spec fn Grids.scores(self, light: Light, weights: Weights) -> List<Percent> {
  range_list(0, @low.size).map(at => score.cell_score(@cell(at), light, weights))
}

// What's left of a cell's points, once each grid that has reached it has taken its share.
pub spec fn Grids.points_left(self, at: Int, sky_score: Percent, weights: Weights) -> Percent {
  opaque
  low = Layer.low.leaves(sky_score, @low.get(at), weights)
  middle = Layer.middle.leaves(low, @middle.get(at), weights)
  high = Layer.high.leaves(middle, @high.get(at), weights)
  glow = Layer.glow.leaves(high, @glow.get(at), weights)
  Layer.aurora.leaves(glow, @aurora.get(at), weights)
}

pub spec fn Layer.leaves(self, points: Percent, reading: u8?, weights: Weights) -> Percent {
  if reading is some(known) { score.percent_of(points, @share(known, weights)) } else { points }
}

// More readings of a layer take their share of just their own cells, if no later layer has begun.
pub proof fn readings_take_their_share(
  grids: Grids,
  layer: Layer,
  readings: [u8],
  at: Int,
  sky_score: Percent,
  weights: Weights,
) {
  require every later: Layer {
    if Int(later) > Int(layer) { grids.of(later).size == 0 }
  }

  claim grids.replaced(layer, grids.of(layer) + readings).points_left(at, sky_score, weights)
    == layer.leaves(
      grids.points_left(at, sky_score, weights),
      readings.get(at - grids.of(layer).size),
      weights,
    )
}

// The percentage of its points that a cell keeps, for each reading. Those above 100 are missing.
pub type Shares = [Percent; 128]

pub spec fn Layer.has_shares(self, shares: Shares, weights: Weights) -> Bool {
  every reading in 0..128 { shares[reading] == @share(u8(reading), weights) }
}

pub fn Layer.shares(self, weights: Weights) -> Shares {
  claim @has_shares(result, weights)

  var shares = [Percent(0); 128]
  for reading in 0..128 { shares[reading] = @share(u8(reading), weights) }

  shares
}

fn Layer.share(self, reading: u8, weights: Weights) -> Percent {
  weight = match self {
    :low => weights.low
    :middle => weights.middle
    :high => weights.high
    :glow => weights.glow
    :aurora => weights.aurora
  }

  amount = if reading > 100 { 100 } else if self is :aurora { 100 - reading } else { reading }
  100 - percent_of(amount, weight)
}

// What `hinder` leaves of a cell's points.
spec fn after(points: Percent, reading: u8, shares: Shares) -> Percent {
  score.percent_of(points, shares[Int(min(reading, 127))])
}

pub proof fn the_layers_in_order_give_the_plain_score(
  grids: Grids,
  at: Int,
  light: Light,
  weights: Weights,
) {
  require grids.has_size(grids.low.size), 0 <= at < grids.low.size
  claim grids.points_left(at, score.sky_score(light, weights), weights)
    == score.cell_score(grids.cell(at), light, weights)
}

pub fn Layer.recorded(self, reading: u8, cell: Cell) -> Cell {
  match self {
    :low => Cell { ..cell, low: reading }
    :middle => Cell { ..cell, middle: reading }
    :high => Cell { ..cell, high: reading }
    :glow => Cell { ..cell, glow: reading }
    :aurora => Cell { ..cell, aurora: reading }
  }
}

// Takes one layer's toll of each cell's points.
pub simd fn hinder(edit points: [Percent], readings: [u8], shares: Shares) {
  require points.size == readings.size
  claim every cell in 0..points.size {
    points[cell] == after((old points)[cell], readings[cell], shares)
  }

  // One instruction looks up 64 readings in a table of 64.
  var lower = [Percent(0); 64], upper = [Percent(0); 64]
  for k in 0..64 { (lower[k], upper[k]) = (shares[k], shares[64 + k]) }

  var at: Size = 0
  while at + 64 <= points.size {
    invariant every cell in 0..at {
      points[cell] == after((old points)[cell], readings[cell], shares)
    }

    invariant every cell in at..points.size { points[cell] == (old points)[cell] }

    var kept = [Percent(0); 64]
    for k in 0..64 {
      reading = min(readings[at + k], 127)
      (if_lower, if_upper) = (lower[Int(reading & 63)], upper[Int(reading & 63)])
      kept[k] = if reading < 64 { if_lower } else { if_upper }
    }

    for k in 0..64 { points[at + k] = percent_of(points[at + k], kept[k]) }
    at += 64
  }

  for rest in at..points.size {
    points[rest] = percent_of(points[rest], shares[Int(min(readings[rest], 127))])
  }
}

// Rounds to the nearest whole number in 16-bit lanes. At these sizes, 5243 / 2^19 is as good as
// 1 / 100.
inline fn percent_of(whole: Percent, share: Percent) -> Percent {
  claim result == score.percent_of(whole, share)

  hundredths = u16(whole) * u16(share) + 50
  u8(u16((u32(hundredths) * 5243) >> 16) >> 3)
}
