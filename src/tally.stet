// Scores one hour while its grids go by, a layer at a time, without storing them.
import ./forecast { Frame, Heading, Hour }
import ./grids { Grids, Layer, Shares }
import ./score { Cell, Light, Percent, Weights }
import ./tiles

// The first `done` layers have taken their points, and so have `count` readings of the next.
// `grids` has all the readings that it's been given.
pub type Tally {
  pub readonly frame: Frame,
  pub readonly heading: Heading,
  pub readonly weights: Weights,
  pub readonly done: Size = 0,
  pub readonly count: Size = 0,
  pub readonly grids: ProofOnly<Grids> = proof_only(Grids {}),
  points: List<Percent>,
  cells: List<Cell>,
  sky_score: Percent,
  shares: List<Shares>,
}
  claim @frame.is_valid() and @points.size == @frame.columns * @frame.rows
  claim @sky_score == score.sky_score(@heading.light(), @weights)
  claim @shares.size == 5 and every layer: Layer { layer.has_shares(@shares[Int(layer)], @weights) }
  // The layers come once each, and in order.
  claim @done <= 5 and @count <= @points.size and every layer: Layer {
    @grids.of(layer).size
      == if Int(layer) < @done { @points.size } else if Int(layer) == @done { @count } else { 0 }
  }
  // Each cell has lost the points that its own readings take away.
  claim every at in 0..@grids.low.size {
    at < @points.size and @points[at] == @grids.points_left(at, @sky_score, @weights)
  }
  // Each place has its own cell's readings.
  claim @cells.size == @frame.offsets.size and every position in 0..@cells.size {
    @cells[position] == @grids.cell(@frame.offsets[position])
  }

const unknown_cell = Cell {
  low: score.missing,
  middle: score.missing,
  high: score.missing,
  glow: score.missing,
  aurora: score.missing,
}

// It uses the memory of `spare`, whatever that holds.
pub fn Tally.new(
  frame: Frame,
  heading: Heading,
  weights: Weights,
  take spare: List<Percent>,
) -> Tally {
  proved require frame.is_valid()
  claim result.frame == frame and result.heading == heading and result.weights == weights
  claim result.done == 0 and result.count == 0

  spare.grow_to(frame.columns * frame.rows, 0)
  spare.truncate(frame.columns * frame.rows)
  Tally {
    frame,
    heading,
    weights,
    points: spare,
    cells: List.filled(frame.offsets.size, unknown_cell),
    sky_score: score.sky_score(heading.light(), weights),
    shares: Layer.all.map(layer => layer.shares(weights)),
  }
}

pub spec fn Tally.is_same_hour(self, other: Tally) -> Bool {
  @frame == other.frame and @heading == other.heading and @weights == other.weights
}

// Scores the next readings of the layer whose turn it is.
pub fn Tally.add(edit self, readings: [u8]) {
  require @done < 5, @count + readings.size <= @frame.columns * @frame.rows
  claim @is_same_hour(old self) and @done == old @done and @count == old @count + readings.size
  claim every layer: Layer {
    @grids.of(layer) == (old @grids).of(layer) + if Int(layer) == @done { readings } else { [] }
  }

  (layer, start, end) = (Layer.all[@done], @count, @count + readings.size)
  if @done == 0 { @points[start..end].fill(@sky_score) }
  grids.hinder(edit @points[start..end], readings, @shares[@done])

  spec next = @grids.replaced(layer, @grids.of(layer) + readings)
  prove every at in 0..next.low.size {
    at < @points.size and @points[at] == next.points_left(at, @sky_score, @weights)
  } by {
    grids.readings_take_their_share(@grids, layer, readings, at, @sky_score, @weights)
  }

  record(layer, readings, start, @frame.offsets, edit @cells)
  @count = end
  @grids = proof_only(@grids.replaced(layer, @grids.of(layer) + readings))
}

// Notes the readings of the cells at these offsets, among those from `start` on.
fn record(layer: Layer, readings: [u8], start: Size, offsets: [Size], edit cells: [Cell]) {
  require cells.size == offsets.size
  proved require every j in 0..offsets.size {
    every i in 0..j { offsets[i] < offsets[j] }
  }

  claim every position, offset in offsets {
    cells[position]
      == if start <= offset < start + readings.size {
        layer.recorded(readings[offset - start], (old cells)[position])
      } else {
        (old cells)[position]
      }
  }

  for position in offsets.partition_point(offset => offset < start)..offsets.size {
    if offsets[position] >= start + readings.size { break }
    cells[position] = layer.recorded(readings[offsets[position] - start], cells[position])
  }
}

pub fn Tally.end_layer(edit self) {
  require @done < 5, @count == @frame.columns * @frame.rows
  claim @is_same_hour(old self) and @grids == old @grids and @done == old @done + 1 and @count == 0

  (@done, @count) = (@done + 1, 0)
}

// Leaves any memory that the hour doesn't need in `spare`.
pub fn Tally.finish(take self, edit spare: List<Percent>) -> Hour {
  require @done == 5
  claim result.fits(@frame, @weights) and result.grids == @grids and result.has_heading(@heading)

  prove @grids.of(:low).size == @points.size
    and @grids.of(:middle).size == @points.size
    and @grids.of(:high).size == @points.size
    and @grids.of(:glow).size == @points.size
    and @grids.of(:aurora).size == @points.size
  prove every at in 0..@points.size {
    @points[at] == score.cell_score(@grids.cell(at), @heading.light(), @weights)
  } by {
    grids.the_layers_in_order_give_the_plain_score(@grids, at, @heading.light(), @weights)
  }

  prove @points == @grids.scores(@heading.light(), @weights)
  var averages = take @points
  if @frame.layout.scale > 1 {
    spare = averages
    averages = tiles.averages(spare, @frame.columns, @frame.layout.scale)
  }

  Hour {
    sun: @heading.sun,
    moon: @heading.moon,
    lit: @heading.lit,
    cells: @cells,
    tiles: averages,
    grids: @grids,
  }
}
