// Scores each hour while its grids are being read, and keeps just its map and its stops' readings.
//
// Layers take their points in a fixed order. A grid that comes in its turn is scored piece by piece
// and never stored, and any other is held until its turn. Which layers an hour leaves out isn't
// known until it ends, so without `assume_order`, all that come after one are held too.
part proofs/survey

import ./forecast { Forecast, Frame, Heading, Hour, Place }
import ./grids { Layer }
import ./night
import ./score { Percent, Weights }
import ./proofs/sheet { Layers, Section, Sheet, grid_that_counts }
import ./tally { Tally }
import ./tiles { Layout, Side }

// What's wanted of a forecast: the readings at `places`, and maps of up to `most_tiles` each way.
pub data Request { weights: Weights, places: List<Place>, most_tiles: Int where it >= 1 }

// Whether it's scored with these weights, has each place that's on the grid, and has a tile for
// each cell if there's room.
pub spec fn Request.is_answered_by(self, forecast: Forecast) -> Bool {
  forecast.weights == @weights
    and @allows(forecast.layout, forecast.columns, forecast.rows)
    and every place in @places {
      forecast.places.has(place) == place.is_within(forecast.columns, forecast.rows)
    }
}

spec fn Request.is_met_by(self, frame: Frame) -> Bool {
  @allows(frame.layout, frame.columns, frame.rows) and every place in @places {
    frame.has(place) == place.is_within(frame.columns, frame.rows)
  }
}

spec fn Request.allows(self, layout: Layout, columns: Int, rows: Int) -> Bool {
  if max(columns, rows) <= @most_tiles {
    layout.scale == 1 and layout.columns == columns and layout.rows == rows
  }
}

// A whole grid's readings, row by row. They stay in the batches that they came in, since one list
// would be copied as it grew.
type Grid = List<List<u8>>

// Several surveys may share a grid.
type Store = Map<Layer, Frozen<Grid>>

// What's being done with the grid that's arriving.
type Arrival = idle | scored | held(Layer, Grid)

// An hour is `unsized` if it ended before any grid had shown the size.
type Slot = absent | unsized(Heading) | scored(Hour)

// `sheet` has all that the survey has been given.
pub type Survey {
  pub readonly request: Request,
  pub readonly frame: Frame? = none,
  pub readonly sheet: ProofOnly<Sheet> = proof_only(Sheet {}),
  assumes_order: Bool = false,
  all_night: Store = Map(),
  heading: Heading? = none,
  held: Store = Map(),
  tally: Tally? = none,
  spare: List<Percent> = [],
  arrival: Arrival = :idle,
  hours: List<Slot>,
}
  claim if @frame is some(frame) { frame.is_valid() and @request.is_met_by(frame) }
  claim holds(@all_night, @sheet.all_night, 0)
  // The hours that have ended, and the one that hasn't, are the sheet's.
  claim @hours.size == night.hours and every n, slot in @hours {
    slot.stands_for(@sheet.earlier.get(n), @sheet.all_night, @frame, @request.weights)
  }
  claim if @sheet.current is some(section) {
    @heading == section.heading and holds(@held, section.grids, @tally?.done else 0)
  } else {
    @heading is none
      and (every layer: Layer { not @held.has(layer) })
      and every slot in @hours { slot is :absent }
  }
  // There's a tally as soon as there's both an hour and a size.
  claim if @tally is some(tally) {
    @frame == tally.frame
      and tally.weights == @request.weights
      and @sheet.current is some(section)
      and has_taken(tally, section, @sheet.all_night)
  } else {
    @frame is none or @heading is none
  }
  claim if @frame is none and @sheet.current is some(section) { is_blank(section.grids) }
  // The grid that's arriving is held whole, or else the tally has had all of it so far.
  claim match @arrival {
    :idle => @sheet.open is none and @sheet.readings == [] and (@tally?.count else 0) == 0
    :held(layer, grid) => @sheet.open == layer
      and readings_of(grid) == @sheet.readings
      and if @tally is some(tally) { tally.count == 0 and tally.done < Int(layer) }
    :scored => @sheet.open is some(layer)
      and @tally is some(tally)
      and tally.done == Int(layer)
      and tally.grids.of(layer) == @sheet.readings
  }
  claim every method { @request == old @request }

const unknown_readings = [score.missing; 4096]

pub fn Survey.new(request: Request) -> Survey {
  claim result.request == request and result.frame is none and identical(result.sheet, Sheet {})

  Survey { request, hours: List.filled(night.hours, Slot.absent) }
}

// A grid came after one that takes its points later, though the survey was to assume that none
// would.
pub data OutOfOrder {}

// From now on, a layer that an hour skips is taken to be left out, and is scored at once.
pub fn Survey.assume_order(edit self) {
  claim identical(@sheet, old @sheet) and @frame == old @frame

  @assumes_order = true
}

pub fn Survey.start_hour(edit self, heading: Heading) {
  require @arrival is :idle
  claim identical(@sheet, (old @sheet).start_hour(heading)) and @frame == old @frame

  if @heading is some(last) {
    @hours[last.start.minute / 60] = slot_for(last, @tally.take(), @held, @all_night, edit @spare)
  }

  @heading = heading
  @held.clear()
  if @frame is some(frame) {
    @tally = Tally.new(frame, heading, @request.weights, replace(edit @spare, []))
  }

  @sheet = proof_only(@sheet.start_hour(heading))
}

pub fn Survey.start_grid(edit self, layer: Layer) {
  require @arrival is :idle
  claim identical(@sheet, if succeeds { (old @sheet).start_grid(layer) } else { old @sheet })
  claim @frame == old @frame

  if edit @tally is some(tally) {
    if tally.done > Int(layer) { fail OutOfOrder {} }
    while tally.done < Int(layer) and (@assumes_order or @held.has(Layer.all[tally.done])) {
      invariant tally.done <= Int(layer)
        and tally.count == 0
        and @frame == tally.frame
        and tally.weights == @request.weights
      invariant @sheet.current is some(section)
        and has_taken(tally, section, @sheet.all_night)
        and holds(@held, section.grids, tally.done)

      score_next_layer(edit tally, @held, @all_night)
    }
  }

  @arrival = if @tally?.done == Int(layer) { :scored } else { :held(layer, []) }
  @sheet = proof_only(@sheet.start_grid(layer))
}

// Takes the grid's next readings.
pub fn Survey.add(edit self, readings: [u8]) {
  claim identical(@sheet, (old @sheet).add(readings)) and @frame == old @frame

  match edit @arrival {
    :idle => panic("readings belong to a grid")
    :held(_, grid) => grid.push(copy readings)
    :scored => {
      edit tally = @tally else panic("a grid is only scored once its size is known")
      tally.add(readings)
    }
  }

  @sheet = proof_only(@sheet.add(readings))
}

// Every grid has to be the same size.
pub fn Survey.end_grid(edit self, columns: Side, rows: Side) {
  claim identical(@sheet, (old @sheet).end_grid())
  claim @frame is some(frame)
    and if old @frame is none {
      frame.columns == columns and frame.rows == rows
    } else {
      @frame == old @frame
    }

  if @frame is none {
    frame = frame_for(@request, columns, rows)
    if @heading is some(heading) { @tally = Tally.new(frame, heading, @request.weights, []) }
    @frame = frame
  }

  match replace(edit @arrival, :idle) {
    :idle => panic("a grid has begun")
    :held(layer, grid) => {
      edit store = if @heading is none { @all_night } else { @held }
      store[layer] = Frozen.of(grid)
    }
    :scored => {
      edit tally = @tally else panic("a grid is only scored once its size is known")
      tally.end_layer()
    }
  }

  @sheet = proof_only(@sheet.end_grid())
}

// Returns none if there were no grids.
pub fn Survey.finish(take self) -> Forecast? {
  require @arrival is :idle
  claim (result is none) == (@frame is none)
  claim if result is some(forecast) {
    @sheet.is_told_by(forecast)
      and @request.is_answered_by(forecast)
      and forecast.columns == @frame?.columns
      and forecast.rows == @frame?.rows
  }

  frame = try @frame
  spec (sheet, weights) = (@sheet.end_hour(), @request.weights)
  var slots = take @hours, spare = take @spare
  if @heading is some(last) {
    slots[last.start.minute / 60] = slot_for(last, take @tally, @held, @all_night, edit spare)
  }

  prove every n, slot in slots {
    slot.stands_for(sheet.earlier.get(n), sheet.all_night, frame, weights)
  }

  var hours = List<Hour?>()
  for n, slot in take slots {
    invariant hours.size == n and every k, hour in hours {
      is_right(hour, sheet.earlier.get(k), sheet.all_night, frame, weights)
    }

    hours.push(match take slot {
      :absent => none
      :scored(hour) => hour
      :unsized(heading) => {
        tally = Tally.new(frame, heading, @request.weights, replace(edit spare, []))
        finished(tally, Map(), @all_night, edit spare)
      }
    })
  }

  Forecast.new(frame, @request.weights, hours)
}

fn frame_for(request: Request, columns: Side, rows: Side) -> Frame {
  claim result.is_valid()
    and result.columns == columns
    and result.rows == rows
    and request.is_met_by(result)

  var offsets = List<Size>()
  for place in request.places {
    if place.column <= columns and place.row <= rows {
      offsets.push((place.row - 1) * columns + place.column - 1)
    }
  }

  offsets.sort()
  offsets.dedup()
  Frame { columns, rows, layout: tiles.layout_for(columns, rows, request.most_tiles), offsets }
}

fn slot_for(
  heading: Heading,
  take tally: Tally?,
  held: Store,
  all_night: Store,
  edit spare: List<Percent>,
) -> Slot {
  some(begun) = take tally else return :unsized(heading)
  :scored(finished(begun, held, all_night, edit spare))
}

fn finished(take tally: Tally, held: Store, all_night: Store, edit spare: List<Percent>) -> Hour {
  require tally.count == 0
  claim result.fits(tally.frame, tally.weights) and result.has_heading(tally.heading)
  claim every layer: Layer {
    result.grids.of(layer)
      == if Int(layer) < tally.done {
        tally.grids.of(layer)
      } else {
        stored(layer, held, all_night, tally.frame)
      }
  }

  while tally.done < Layer.all.size {
    invariant tally.is_same_hour(old tally) and tally.count == 0 and tally.done >= old tally.done
    invariant every layer: Layer {
      if Int(layer) < tally.done {
        tally.grids.of(layer)
          == if Int(layer) < old tally.done {
            (old tally).grids.of(layer)
          } else {
            stored(layer, held, all_night, tally.frame)
          }
      }
    }

    score_next_layer(edit tally, held, all_night)
  }

  tally.finish(edit spare)
}

// Uses the hour's own grid if that's held, or else the all-night one, or else missing readings.
fn score_next_layer(edit tally: Tally, held: Store, all_night: Store) {
  require tally.done < 5, tally.count == 0
  claim tally.is_same_hour(old tally) and tally.done == old tally.done + 1 and tally.count == 0
  claim every layer: Layer {
    tally.grids.of(layer)
      == if Int(layer) == old tally.done {
        stored(layer, held, all_night, tally.frame)
      } else {
        (old tally).grids.of(layer)
      }
  }

  layer = Layer.all[tally.done]
  if (held.get(layer) else all_night.get(layer)) is some(grid) {
    for at, batch in grid {
      invariant every other: Layer {
        tally.grids.of(other)
          == if other == layer { readings_of(grid[..at]) } else { (old tally).grids.of(other) }
      }

      tally.add(batch)
    }
  } else {
    size = tally.frame.columns * tally.frame.rows
    while tally.count < size {
      invariant every other: Layer {
        if other != layer { tally.grids.of(other) == (old tally).grids.of(other) }
      }

      invariant every reading in tally.grids.of(layer) { reading == score.missing }

      tally.add(unknown_readings.first_items(size - tally.count))
    }
  }

  tally.end_layer()
}
