// What the operator decides: her weights, her limits, the tour's times, her stops and their links.
import json { Json }
import unicode
import ./bad_plan { BadPlan }
import ./forecast { Degrees, Forecast, Place }
import ./night { Time }
import ./score { Percent, Weights }

pub type Positive = Size where it >= 1
pub type Name = Text where not as_seen(it).is_empty(), "can't be blank"
pub type Road = open | closed

// No sky is dark while the sun is up, and nobody goes out for a score of 0.
pub type SunLimit = Degrees where -90 <= it <= 0
pub type ScoreLimit = u8 where 1 <= it <= 100

pub data Limits { min_score: ScoreLimit, max_sun: SunLimit, max_glow: Percent }

pub type ExtraMinutes = Int where 1 <= it <= 180

// The bus may leave at `depart` or later. `extra_minutes` is the most that's added to a stay.
pub data Tour {
  depart: Time,
  return_by: Time,
  stay_minutes: Positive,
  extra_minutes: ExtraMinutes? = none,
} where depart.minute < return_by.minute, "return_by must be after depart, and before noon"

// Columns and rows count from 1, at the top left. The drive takes as long in each direction.
pub data Stop { name: Name, column: Positive, row: Positive, drive_minutes: Size, road: Road }

// The size of the forecast that the stops were placed on. It's only checked, and plays no part in
// the choosing: see `advice.neither_grid_nor_extra_minutes_changes_the_advice`.
pub data GridSize { columns: Positive, rows: Positive }

// A road between two stops, which are positions in the plan's stops. It serves both ways.
pub data Link { from: Size, to: Size, drive_minutes: Size, road: Road }

pub data TwoStops { min_stay_minutes: Positive, min_gain: ScoreLimit, links: List<Link> }

pub data Plan {
  weights: Weights,
  limits: Limits,
  tour: Tour,
  stops: List<Stop>,
  grid: GridSize? = none,
  two_stops: TwoStops? = none,
}
  where if two_stops is some(rules) {
    every link in rules.links { link.from < stops.size and link.to < stops.size }
  }

// The plan as it's written, in which links give their stops by name.
data WrittenPlan {
  weights: Weights,
  limits: Limits,
  tour: Tour,
  stops: List<Stop>,
  grid: GridSize? = none,
  two_stops: WrittenTwoStops? = none,
}

data WrittenTwoStops { min_stay_minutes: Positive, min_gain: ScoreLimit, links: List<WrittenLink> }
data WrittenLink { between: [Name; 2], drive_minutes: Size, road: Road }

WrittenPlan is Json { null_is_none = false }
Tour is Json { null_is_none = false }

pub fn read(source: [u8]) -> Plan {
  written = json.decode_strict<WrittenPlan>(source) catch e {
    fail BadPlan.malformed(with_true_range(e, source))
  }

  WrittenPlan { weights, limits, tour, stops, grid, two_stops } = take written

  // A stop that's listed twice could be both choices, or have a road that's both open and closed.
  var positions = Map<Text, Size>()
  for position, stop in stops {
    if positions.get_or_insert(key_of(stop.name), position) != position {
      fail BadPlan.listed_twice(stop.name)
    }
  }

  some(WrittenTwoStops { min_stay_minutes, min_gain, links }) = two_stops
    else return Plan { weights, limits, tour, stops, grid }
  if 2 * min_stay_minutes > tour.stay_minutes { fail BadPlan.min_stay_too_long }

  rules = TwoStops { min_stay_minutes, min_gain, links: find_links(links, stops, positions) }
  Plan { weights, limits, tour, stops, grid, two_stops: rules }
}

// The JSON reader says these of a number that's out of range. They go by the type that it's stored
// in, such as a byte, so they may give a wider range than the field's, or only a part of it.
const stored_ranges: List<Str> = [
  "must be 0 to 255",
  "must be at most 100",
  "must be at least 0, and not too large",
  "is out of range",
]

fn with_true_range(take error: json.Error, source: [u8]) -> json.Error {
  if not stored_ranges.has("{error.reason}") { return error }
  is_negative = error.offset is some(start) and source[start] == '-'
  error.reason = match error.path.split('.').list() {
    ["weights", _] | [_, "max_glow"] => "must be 0 to 100"
    [_, "min_score" | "min_gain"] => "must be 1 to 100"
    [_, "stay_minutes" | "min_stay_minutes" | "column" | "row"] | ["grid", _] => if is_negative {
      "must be at least 1"
    } else {
      "must be at least 1, and not too large"
    }
    else => return error
  }

  error
}

// `positions` has each stop's position, by the key of its name.
fn find_links(written: [WrittenLink], stops: [Stop], positions: Map<Text, Size>) -> List<Link> {
  var links = List<Link>(), pairs = Set<(Size, Size)>()
  for index, link in written {
    [one, other] = link.between
    (start, end) = (positions.get(key_of(one)), positions.get(key_of(other)))
    first = if start is some(at) { stops[at].name } else { one }
    second = if end is some(at) { stops[at].name } else { other }
    from = start else fail BadPlan.bad_link(index, first, second, :unknown_stop(first))
    to = end else fail BadPlan.bad_link(index, first, second, :unknown_stop(second))
    if from == to { fail BadPlan.bad_link(index, first, second, :same_stop) }

    // A pair that's linked twice could have a road that's both open and closed.
    if not pairs.add((min(from, to), max(from, to))) {
      fail BadPlan.bad_link(index, first, second, :already_linked)
    }

    links.push(Link { from, to, drive_minutes: link.drive_minutes, road: link.road })
  }

  links
}

// Names that a reader would take for the same have the same key.
fn key_of(name: Str) -> Text { unicode.name_key(as_seen(name)) }

// The name's words, one space apart, without the characters that can't be seen.
fn as_seen(name: Str) -> Text {
  var seen = ""
  for c in name.chars {
    is_unseen = unicode.is_default_ignorable(c) or c.is_unsafe_to_print()
    if c.is_space() or not is_unseen { seen.push_char(c) }
  }

  unicode.words(seen).join(" ")
}

pub fn Link.reversed(self) -> Link { Link { ..self, from: @to, to: @from } }

pub fn Plan.has_ends_of(self, link: Link) -> Bool {
  link.from < @stops.size and link.to < @stops.size
}

pub fn Stop.place(self) -> Place { Place { column: @column, row: @row } }

// The forecast has to have been read with the stop among its requested places.
pub fn Stop.is_on(self, forecast: Forecast) -> Bool { forecast.places.has(@place()) }

pub fn Plan.check_grid_is_that_of(self, forecast: Forecast) {
  claim succeeds
    == (@grid is none or @grid == GridSize { columns: forecast.columns, rows: forecast.rows })

  some(planned) = @grid else return
  if planned != size_of(forecast) { fail BadPlan.other_grid(planned, size_of(forecast)) }
}

pub fn Plan.check_stops_are_on(self, forecast: Forecast) {
  claim succeeds == every stop in @stops { stop.is_on(forecast) }
  claim if fails BadPlan.outside_the_grid(name, _) {
    any stop in @stops { stop.name == name and not stop.is_on(forecast) }
  }

  for stop in @stops {
    if not stop.is_on(forecast) { fail BadPlan.outside_the_grid(stop.name, size_of(forecast)) }
  }
}

fn size_of(forecast: Forecast) -> GridSize {
  GridSize { columns: forecast.columns, rows: forecast.rows }
}

// Where the stop's readings are among each hour's cells.
pub fn Stop.cell_index(self, forecast: Forecast) -> Size {
  require @is_on(forecast)
  claim forecast.places.get(@place()) == result

  forecast.places.get(@place()) else panic("the stop is on the grid")
}
