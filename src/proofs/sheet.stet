// What a forecast says, with every reading kept. Only proofs use it.
import ../forecast { Forecast, Heading, Hour }
import ../grids { Layer }
import ../night
import ../score

// A grid's readings, row by row.
pub spec data Given { readings: List<u8> }

pub type Layers = SpecMap<Layer, Given>

// An "hour" line, and the grids that follow it.
pub spec data Section { heading: Heading, grids: Layers }

// The forecast so far. `earlier` goes by hours since noon, and `readings` has those of
// the grid that's `open`.
pub spec data Sheet {
  all_night: Layers = SpecMap(),
  earlier: SpecMap<Int, Section> = SpecMap(),
  current: Section? = none,
  open: Layer? = none,
  readings: List<u8> = [],
}

pub spec fn Sheet.start_hour(self, heading: Heading) -> Sheet {
  Sheet { ..@end_hour(), current: Section { heading, grids: SpecMap() } }
}

pub spec fn Sheet.end_hour(self) -> Sheet {
  some(section) = @current else return self
  Sheet {
    ..self,
    earlier: @earlier.with_entry(section.heading.start.minute / 60, section),
    current: none,
  }
}

pub spec fn Sheet.start_grid(self, layer: Layer) -> Sheet {
  Sheet { ..self, open: layer, readings: [] }
}

pub spec fn Sheet.add(self, readings: [u8]) -> Sheet {
  Sheet { ..self, readings: @readings + readings }
}

// A grid before the first hour is for all night.
pub spec fn Sheet.end_grid(self) -> Sheet {
  closed = Sheet { ..self, open: none, readings: [] }
  some(layer) = @open else return closed
  some(section) = @current else return Sheet {
    ..closed,
    all_night: @all_night.with_entry(layer, Given { readings: @readings }),
  }

  Sheet {
    ..closed,
    current: Section {
      ..section,
      grids: section.grids.with_entry(layer, Given { readings: @readings }),
    },
  }
}

pub spec fn Sheet.ended(self) -> Sheet { @end_grid().end_hour() }

pub spec fn Sheet.has_hours(self) -> Bool {
  @current is not none or any n in 0..night.hours { @earlier.has(n) }
}

// The grid that counts is the hour's own, or else the all-night one, or else all missing.
pub spec fn grid_that_counts(layer: Layer, own: Layers, all_night: Layers, size: Int) -> [u8] {
  (own.get(layer) else all_night.get(layer))?.readings else repeated_byte(score.missing, size)
}

// Whether the hour has the section's heights, and the grids that count for it.
pub spec fn Section.is_told_by(self, hour: Hour, all_night: Layers, size: Int) -> Bool {
  hour.has_heading(@heading) and every layer: Layer {
    hour.grids.of(layer) == grid_that_counts(layer, @grids, all_night, size)
  }
}

// Whether the forecast has just the sheet's hours, each in its slot.
pub spec fn Sheet.is_told_by(self, forecast: Forecast) -> Bool {
  every n, slot in forecast.hours {
    if @ended().earlier.get(n) is some(section) {
      slot is some(hour)
        and section.is_told_by(hour, @ended().all_night, forecast.columns * forecast.rows)
    } else {
      slot is none
    }
  }
}
