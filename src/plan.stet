// What the operator decides: her weights, her limits, the tour's times, her stops and their links.
// plan_file.stet reads it, and placement.stet checks it against a forecast.
import json { Json }
import ./forecast { Degrees, Forecast, Place }
import ./names { Name }
import ./night { Time }
import ./score { Percent, Weights }

// The errors for these two types, and for Percent, are reworded by the field's name. So if you add
// or rename such a field, or change its type, change the list in true_range.stet too.
pub type Positive = Size where it >= 1
pub type ScoreLimit = u8 where 1 <= it <= 100  // Nobody goes out for a score of 0.

pub type Road = open | closed

// No sky is dark while the sun is up.
pub type SunLimit = Degrees where -90 <= it <= 0

pub data Limits { min_score: ScoreLimit, max_sun: SunLimit, max_glow: Percent }

pub type ExtraMinutes = Int where 1 <= it <= 180

// The bus may leave at `depart` or later. `extra_minutes` is the most that's added to a stay.
pub data Tour {
  depart: Time,
  return_by: Time,
  stay_minutes: Positive,
  extra_minutes: ExtraMinutes? = none,
} where depart.minute < return_by.minute, "return_by must be after depart, and before noon"

// Columns and rows count from 1, at the top left. The drive takes as long in each direction.
pub data Stop { name: Name, column: Positive, row: Positive, drive_minutes: Size, road: Road }

// The size of the forecast that the stops were placed on. It's only checked, and plays no part in
// the choosing: see `advice.neither_grid_nor_extra_minutes_changes_the_advice`.
pub data GridSize { columns: Positive, rows: Positive }

// A road between two stops, which are positions in the plan's stops. It serves both ways.
pub data Link { from: Size, to: Size, drive_minutes: Size, road: Road }

pub data TwoStops { min_stay_minutes: Positive, min_gain: ScoreLimit, links: List<Link> }

pub data Plan {
  weights: Weights,
  limits: Limits,
  tour: Tour,
  stops: List<Stop>,
  grid: GridSize? = none,
  two_stops: TwoStops? = none,
}
  where if two_stops is some(rules) {
    every link in rules.links { link.from < stops.size and link.to < stops.size }
  }

pub Tour is Json { null_is_none = false }

pub fn Link.reversed(self) -> Link { Link { ..self, from: @to, to: @from } }

pub fn Plan.has_ends_of(self, link: Link) -> Bool {
  link.from < @stops.size and link.to < @stops.size
}

pub fn Stop.place(self) -> Place { Place { column: @column, row: @row } }

// The forecast has to have been read with the stop among its requested places.
pub fn Stop.is_on(self, forecast: Forecast) -> Bool { forecast.places.has(@place()) }

// Where the stop's readings are among each hour's cells.
pub fn Stop.cell_index(self, forecast: Forecast) -> Size {
  require @is_on(forecast)
  claim forecast.places.get(@place()) == result

  forecast.places.get(@place()) else panic("the stop is on the grid")
}
