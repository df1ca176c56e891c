// Scores each hour while its grids are being read, and keeps just its map and its stops' readings.
//
// Layers take their points in a fixed order. A grid that comes in its turn is scored piece by piece
// and never stored, and any other is held until its turn. Which layers an hour leaves out isn't
// known until it ends, so without `assume_order`, all that come after one are held too.
import ./forecast { Forecast, Height, Hour, Place }
import ./grids { Layer, Shares }
import ./night { Time }
import ./score { Cell, Percent, Weights }
import ./tiles { Layout, Side }

// What's wanted of a forecast: the readings at `places`, and maps of up to `most_tiles` each way.
pub data Request { weights: Weights, places: List<Place>, most_tiles: Int where it >= 1 }

pub data Heading { start: Time, sun: Height?, moon: Height?, lit: Percent }

// A whole grid's readings, row by row. They stay in the batches that they came in, since one list
// would be copied as it grew.
type Grid = List<List<u8>>

// Several surveys may share a grid.
type Grids = Map<Layer, Frozen<Grid>>

// The size of every grid. `marks` has the position in one of each requested place, in order.
data Frame { columns: Side, rows: Side, layout: Layout, marks: List<Size> }

// An hour's scores so far. The first `done` layers have taken their points.
type Tally {
  start: Percent = 0,
  done: Size = 0,
  points: List<Percent> = [],
  cells: List<Cell> = [],
}

// The grid that's arriving has had `count` readings scored, or else is being held.
type Arrival = scored(count: Size) | held(Grid)

pub type Survey {
  request: Request,
  shares: List<Shares>,
  assumes_order: Bool = false,
  frame: Frame? = none,
  all_night: Grids = Map(),
  heading: Heading? = none,
  held: Grids = Map(),
  tally: Tally = Tally {},
  arrival: Arrival = :held([]),
  unsized: List<Heading> = [],  // Hours that ended before any grid had shown the size.
  hours: List<Hour?>,
}

const unknown_cell = Cell {
  low: score.missing,
  middle: score.missing,
  high: score.missing,
  glow: score.missing,
  aurora: score.missing,
}

const unknown_readings = [score.missing; 4096]

pub fn Survey.new(request: Request) -> Survey {
  Survey {
    request,
    shares: Layer.all.map(layer => layer.shares(request.weights)),
    hours: List.filled_by<Hour?>(night.hours, _ => none),
  }
}

// A grid came after one that takes its points later, though the survey was to assume that none
// would.
pub data OutOfOrder {}

// From now on, a layer that an hour skips is taken to be left out, and is scored at once.
pub fn Survey.assume_order(edit self) { @assumes_order = true }

pub fn Survey.start_hour(edit self, heading: Heading) {
  @end_hour()
  @heading = heading
  light = forecast.light(heading.sun, heading.moon, heading.lit)
  @tally.start = score.sky_score(light, @request.weights)
  @tally.done = 0
}

pub fn Survey.start_grid(edit self, layer: Layer) {
  @arrival = :held([])
  if @heading is none or @frame is none { return }
  if @tally.done > Int(layer) { fail OutOfOrder {} }
  while @tally.done < Int(layer) and (@assumes_order or @held.has(Layer.all[@tally.done])) {
    @score_next_layer()
  }

  if @tally.done == Int(layer) { @arrival = :scored(0) }
}

// Takes the grid's next readings.
pub fn Survey.add(edit self, readings: [u8]) {
  match edit @arrival {
    :held(grid) => grid.push(copy readings)
    :scored(count) => {
      frame = @frame else panic("a grid is only scored once its size is known")
      @tally.add(frame, @shares, count, readings)
      count += readings.size
    }
  }
}

// Every grid has to be the same size.
pub fn Survey.end_grid(edit self, layer: Layer, columns: Side, rows: Side) {
  if @frame is none { @frame = frame_for(@request, columns, rows) }
  match replace(edit @arrival, :held([])) {
    :scored(_) => @tally.done += 1
    :held(grid) => {
      edit store = if @heading is none { @all_night } else { @held }
      store[layer] = Frozen.of(grid)
    }
  }
}

// Returns none if there were no grids.
pub fn Survey.finish(take self) -> Forecast? {
  frame = copy try @frame
  for heading in replace(edit @unsized, []) { @start_hour(heading) }
  @end_hour()
  var places = Map<Place, Size>()
  for position, mark in frame.marks {
    places[Place { column: mark % frame.columns + 1, row: mark / frame.columns + 1 }] = position
  }

  Forecast { columns: frame.columns, rows: frame.rows, layout: frame.layout, places, hours: @hours }
}

fn frame_for(request: Request, columns: Side, rows: Side) -> Frame {
  var marks = List<Size>()
  for place in request.places {
    if place.column <= columns and place.row <= rows {
      marks.push((place.row - 1) * columns + place.column - 1)
    }
  }

  marks.sort()
  marks.dedup()
  Frame { columns, rows, layout: tiles.layout_for(columns, rows, request.most_tiles), marks }
}

fn Survey.end_hour(edit self) {
  heading = @heading.take() else return
  if @frame is none { return @unsized.push(heading) }
  while @tally.done < Layer.all.size { @score_next_layer() }
  @held.clear()

  frame = @frame else panic("the size is known")
  averages = if frame.layout.scale == 1 {
    replace(edit @tally.points, [])
  } else {
    tiles.averages(@tally.points, frame.columns, frame.layout.scale)
  }

  @hours[heading.start.minute / 60] = Hour {
    sun: heading.sun,
    moon: heading.moon,
    lit: heading.lit,
    cells: replace(edit @tally.cells, []),
    tiles: averages,
  }
}

// Uses the hour's own grid if that's held, or else the all-night one, or else missing readings.
fn Survey.score_next_layer(edit self) {
  frame = @frame else panic("a grid is only scored once its size is known")
  layer = Layer.all[@tally.done]
  if (@held.get(layer) else @all_night.get(layer)) is some(grid) {
    var at: Size = 0
    for batch in grid {
      @tally.add(frame, @shares, at, batch)
      at += batch.size
    }
  } else {
    size = frame.columns * frame.rows
    for at in 0..size by unknown_readings.size {
      @tally.add(frame, @shares, at, unknown_readings.first_items(size - at))
    }
  }

  @tally.done += 1
}

// Scores the next layer's readings of the cells from `at` on.
fn Tally.add(edit self, frame: Frame, shares: [Shares], at: Size, readings: [u8]) {
  end = at + readings.size
  if @done == 0 {
    @points.grow_to(frame.columns * frame.rows, 0)
    @points[at..end].fill(@start)
    @cells.grow_to(frame.marks.size, unknown_cell)
  }

  grids.hinder(edit @points[at..end], readings, shares[@done])
  for position in frame.marks.partition_point(mark => mark < at)..frame.marks.size {
    if frame.marks[position] >= end { break }
    Layer.all[@done].record(readings[frame.marks[position] - at], edit @cells[position])
  }
}
