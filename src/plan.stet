// What the operator decides: her weights, her limits, the tour's times and her stops.
import json { Json }
import unicode
import ./forecast { Degrees, Forecast, Place }
import ./night { Time }
import ./score { Percent, Weights }

pub type Positive = Size where it >= 1
pub type Name = Text where not as_seen(it).is_empty(), "can't be blank"
pub type Road = open | closed

// No sky is dark while the sun is up, and no trip is worth a score of 0.
pub type SunLimit = Degrees where -90 <= it <= 0
pub type ScoreLimit = u8 where 1 <= it <= 100

pub data Limits { min_score: ScoreLimit, max_sun: SunLimit, max_glow: Percent }

// The bus may leave at `depart` or later.
pub data Tour { depart: Time, return_by: Time, stay_minutes: Positive }
  where depart.minute < return_by.minute, "return_by must be after depart, and before noon"

// Columns and rows count from 1, at the top left. The drive takes as long in each direction.
pub data Stop { name: Name, column: Positive, row: Positive, drive_minutes: Size, road: Road }

pub data Plan { weights: Weights, limits: Limits, tour: Tour, stops: List<Stop> }

pub Plan is Json

pub data BadStop { name: Text, problem: Text }

pub fn read(source: [u8]) -> Plan {
  plan = json.decode_strict<Plan>(source)

  // A stop that's listed twice could be both choices, or have a road that's both open and closed.
  var names = Set<Text>()
  for stop in plan.stops {
    if not names.add(unicode.name_key(as_seen(stop.name))) {
      fail BadStop { name: stop.name, problem: "is listed twice" }
    }
  }

  plan
}

// The name's words, one space apart, without the characters that can't be seen.
fn as_seen(name: Str) -> Text {
  var seen = ""
  for c in name.chars {
    is_unseen = unicode.is_default_ignorable(c) or c.is_unsafe_to_print()
    if c.is_space() or not is_unseen { seen.push_char(c) }
  }

  unicode.words(seen).join(" ")
}

pub fn Stop.place(self) -> Place { Place { column: @column, row: @row } }

// The forecast has to have been read with the stop among its requested places.
pub fn Stop.is_on(self, forecast: Forecast) -> Bool { forecast.places.has(@place()) }

pub fn Plan.check_stops_are_on(self, forecast: Forecast) {
  claim succeeds == every stop in @stops { stop.is_on(forecast) }
  claim if fails BadStop { name, .. } {
    any stop in @stops { stop.name == name and not stop.is_on(forecast) }
  }

  for stop in @stops {
    if not stop.is_on(forecast) {
      problem = "is outside the grid of {forecast.columns} by {forecast.rows} cells"
      fail BadStop { name: stop.name, problem }
    }
  }
}

// Where the stop's readings are among each hour's cells.
pub fn Stop.cell_index(self, forecast: Forecast) -> Size {
  require @is_on(forecast)
  claim forecast.places.get(@place()) == result

  forecast.places.get(@place()) else panic("the stop is on the grid")
}
