// How what a survey keeps stands for its sheet.
part of survey

spec fn is_blank(grids: Layers) -> Bool {
  every layer: Layer { not grids.has(layer) }
}

spec fn readings_of(grid: [List<u8>]) -> [u8] { grid.flat_map(batch => batch) }

// Whether the store has just these grids, leaving aside the first `done` layers.
spec fn holds(store: Store, grids: Layers, done: Int) -> Bool {
  every layer: Layer {
    if Int(layer) >= done {
      if store.get(layer) is some(grid) {
        grids.get(layer) is some(given) and given.readings == readings_of(grid)
      } else {
        not grids.has(layer)
      }
    }
  }
}

// Whether each layer that the tally has done was the grid that counts.
spec fn has_taken(tally: Tally, section: Section, all_night: Layers) -> Bool {
  tally.heading == section.heading and every layer: Layer {
    if Int(layer) < tally.done {
      tally.grids.of(layer)
        == grid_that_counts(layer, section.grids, all_night, tally.frame.columns * tally.frame.rows)
    }
  }
}

// Whether the slot has the hour that the sheet has there, or else what it takes to score it later.
spec fn Slot.stands_for(
  self,
  said: Section?,
  all_night: Layers,
  frame: Frame?,
  weights: Weights,
) -> Bool {
  some(section) = said else return self is :absent
  match self {
    :absent => false
    :unsized(heading) => heading == section.heading and is_blank(section.grids)
    :scored(hour) => frame is some(size)
      and hour.fits(size, weights)
      and section.is_told_by(hour, all_night, size.columns * size.rows)
  }
}

// The same, once every hour has been scored.
spec fn is_right(
  slot: Hour?,
  said: Section?,
  all_night: Layers,
  frame: Frame,
  weights: Weights,
) -> Bool {
  some(section) = said else return slot is none
  slot is some(hour)
    and hour.fits(frame, weights)
    and section.is_told_by(hour, all_night, frame.columns * frame.rows)
}

// The readings that `score_next_layer` uses.
spec fn stored(layer: Layer, held: Store, all_night: Store, frame: Frame) -> [u8] {
  some(grid) = (held.get(layer) else all_night.get(layer))
    else return repeated_byte(score.missing, frame.columns * frame.rows)
  readings_of(grid)
}
