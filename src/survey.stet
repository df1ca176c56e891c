// Scores each hour while its grids are being read, and keeps just its map and its stops' readings.
//
// Layers take their points in a fixed order. A grid that comes in its turn is scored piece by piece
// and never stored, and any other is held until its turn. Which layers an hour leaves out isn't
// known until it ends, so without `assume_order`, all that come after one are held too.
import ./forecast { Forecast, Frame, Heading, Hour, Place }
import ./grids { Layer }
import ./night
import ./score { Percent, Weights }
import ./tally { Tally }
import ./tiles { Side }

// What's wanted of a forecast: the readings at `places`, and maps of up to `most_tiles` each way.
pub data Request { weights: Weights, places: List<Place>, most_tiles: Int where it >= 1 }

// A whole grid's readings, row by row. They stay in the batches that they came in, since one list
// would be copied as it grew.
type Grid = List<List<u8>>

// Several surveys may share a grid.
type Store = Map<Layer, Frozen<Grid>>

// What's being done with the grid that's arriving.
type Arrival = idle | scored | held(Layer, Grid)

// An hour is `unsized` if it ended before any grid had shown the size.
type Slot = absent | unsized(Heading) | scored(Hour)

// There's a `tally` as soon as there's both a `heading` and a `frame`.
pub type Survey {
  request: Request,
  assumes_order: Bool = false,
  frame: Frame? = none,
  all_night: Store = Map(),
  heading: Heading? = none,
  held: Store = Map(),
  tally: Tally? = none,
  spare: List<Percent> = [],
  arrival: Arrival = :idle,
  hours: List<Slot>,
}
  claim @hours.size == night.hours
  claim if @frame is some(frame) { frame.is_valid() }
  claim if @tally is some(tally) { @frame == tally.frame and tally.weights == @request.weights }
  claim every slot in @hours {
    if slot is :scored(hour) { @frame is some(frame) and hour.fits(frame, @request.weights) }
  }

const unknown_readings = [score.missing; 4096]

pub fn Survey.new(request: Request) -> Survey {
  Survey { request, hours: List.filled(night.hours, Slot.absent) }
}

// A grid came after one that takes its points later, though the survey was to assume that none
// would.
pub data OutOfOrder {}

// From now on, a layer that an hour skips is taken to be left out, and is scored at once.
pub fn Survey.assume_order(edit self) { @assumes_order = true }

pub fn Survey.start_hour(edit self, heading: Heading) {
  @end_hour()
  @heading = heading
  if @frame is some(frame) {
    @tally = Tally.new(frame, heading, @request.weights, replace(edit @spare, []))
  }
}

pub fn Survey.start_grid(edit self, layer: Layer) {
  if edit @tally is some(tally) {
    if tally.done > Int(layer) { fail OutOfOrder {} }
    while tally.done < Int(layer) and (@assumes_order or @held.has(Layer.all[tally.done])) {
      score_next_layer(edit tally, @held, @all_night)
    }
  }

  @arrival = if @tally?.done == Int(layer) { :scored } else { :held(layer, []) }
}

// Takes the grid's next readings.
pub fn Survey.add(edit self, readings: [u8]) {
  match edit @arrival {
    :idle => panic("readings belong to a grid")
    :held(_, grid) => grid.push(copy readings)
    :scored => {
      edit tally = @tally else panic("a grid is only scored once its size is known")
      tally.add(readings)
    }
  }
}

// Every grid has to be the same size.
pub fn Survey.end_grid(edit self, columns: Side, rows: Side) {
  if @frame is none {
    frame = frame_for(@request, columns, rows)
    if @heading is some(heading) { @tally = Tally.new(frame, heading, @request.weights, []) }
    @frame = frame
  }

  match replace(edit @arrival, :idle) {
    :idle => panic("a grid has begun")
    :held(layer, grid) => {
      edit store = if @heading is none { @all_night } else { @held }
      store[layer] = Frozen.of(grid)
    }
    :scored => {
      edit tally = @tally else panic("a grid is only scored once its size is known")
      tally.end_layer()
    }
  }
}

// Returns none if there were no grids.
pub fn Survey.finish(take self) -> Forecast? {
  @end_hour()
  frame = try @frame
  var hours = List<Hour?>()
  for slot in take @hours {
    hours.push(match take slot {
      :absent => none
      :scored(hour) => hour
      :unsized(heading) => {
        tally = Tally.new(frame, heading, @request.weights, replace(edit @spare, []))
        finished(tally, Map(), @all_night, edit @spare)
      }
    })
  }

  Forecast.new(frame, @request.weights, hours)
}

fn frame_for(request: Request, columns: Side, rows: Side) -> Frame {
  claim result.is_valid()

  var marks = List<Size>()
  for place in request.places {
    if place.column <= columns and place.row <= rows {
      marks.push((place.row - 1) * columns + place.column - 1)
    }
  }

  marks.sort()
  marks.dedup()
  Frame { columns, rows, layout: tiles.layout_for(columns, rows, request.most_tiles), marks }
}

fn Survey.end_hour(edit self) {
  heading = @heading.take() else return
  @hours[heading.start.minute / 60] = if @tally.take() is some(tally) {
    :scored(finished(tally, @held, @all_night, edit @spare))
  } else {
    :unsized(heading)
  }

  @held.clear()
}

fn finished(take tally: Tally, held: Store, all_night: Store, edit spare: List<Percent>) -> Hour {
  claim result.fits(tally.frame, tally.weights)

  while tally.done < Layer.all.size { score_next_layer(edit tally, held, all_night) }
  tally.finish(edit spare)
}

// Uses the hour's own grid if that's held, or else the all-night one, or else missing readings.
fn score_next_layer(edit tally: Tally, held: Store, all_night: Store) {
  claim tally.is_same_hour(old tally)

  layer = Layer.all[tally.done]
  if (held.get(layer) else all_night.get(layer)) is some(grid) {
    for batch in grid { tally.add(batch) }
  } else {
    size = tally.frame.columns * tally.frame.rows
    while tally.count < size { tally.add(unknown_readings.first_items(size - tally.count)) }
  }

  tally.end_layer()
}
