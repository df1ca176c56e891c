// The kinds of grid, and the vector code that scores them one after another.
import ./score { Cell, Percent, Weights }

// In the order in which they take away points.
pub type Layer = low | middle | high | glow | aurora

// The percentage of its points that a cell keeps, for each reading. Those above 100 are missing.
pub type Shares = [Percent; 128]

pub fn Layer.shares(self, weights: Weights) -> Shares {
  weight = match self {
    :low => weights.low
    :middle => weights.middle
    :high => weights.high
    :glow => weights.glow
    :aurora => weights.aurora
  }

  var shares = [Percent(0); 128]
  for reading in 0..128 {
    amount = if reading > 100 { 100 } else if self is :aurora { 100 - reading } else { reading }
    shares[reading] = 100 - percent_of(u8(amount), weight)
  }

  shares
}

pub fn Layer.record(self, reading: u8, edit cell: Cell) {
  match self {
    :low => cell.low = reading
    :middle => cell.middle = reading
    :high => cell.high = reading
    :glow => cell.glow = reading
    :aurora => cell.aurora = reading
  }
}

// Takes one layer's toll of each cell's points.
pub simd fn hinder(edit points: [Percent], readings: [u8], shares: Shares) {
  require points.size == readings.size

  // One instruction looks up 64 readings in a table of 64.
  var lower = [Percent(0); 64], upper = [Percent(0); 64]
  for k in 0..64 { (lower[k], upper[k]) = (shares[k], shares[64 + k]) }

  var at: Size = 0
  while at + 64 <= points.size {
    var kept = [Percent(0); 64]
    for k in 0..64 {
      reading = min(readings[at + k], 127)
      (if_lower, if_upper) = (lower[Int(reading & 63)], upper[Int(reading & 63)])
      kept[k] = if reading < 64 { if_lower } else { if_upper }
    }

    for k in 0..64 { points[at + k] = percent_of(points[at + k], kept[k]) }
    at += 64
  }

  for rest in at..points.size {
    points[rest] = percent_of(points[rest], shares[Int(min(readings[rest], 127))])
  }
}

// Rounds to the nearest whole number in 16-bit lanes. At these sizes, 5243 / 2^19 is as good as
// 1 / 100.
inline fn percent_of(whole: Percent, share: Percent) -> Percent {
  hundredths = u16(whole) * u16(share) + 50
  u8(u16((u32(hundredths) * 5243) >> 16) >> 3)
}
