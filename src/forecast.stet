// What's kept of a night's forecast, and the light that the sun and the moon add to each hour.
import ./night { Time }
import ./score { Cell, Light, Percent }
import ./tiles { Layout, Side }

pub type Degrees = Decimal(2)

// Above the horizon, or below it if negative.
pub type Height = Degrees where -90 <= it <= 90

// A height is none if it's missing. `lit` is the share of the moon's face that the sun lights.
pub data Heading { start: Time, sun: Height?, moon: Height?, lit: Percent }

// `cells` has the readings at the forecast's places, and `tiles` the map's scores, row by row.
pub data Hour { sun: Height?, moon: Height?, lit: Percent, cells: List<Cell>, tiles: List<Percent> }

// Columns and rows count from 1, at the top left.
pub data Place { column: Side, row: Side }

// hours[n] begins n hours after noon, and is none if the forecast doesn't cover it. `places` has
// those of the requested places that are on the grid, each with its position in an hour's `cells`.
pub data Forecast {
  columns: Side,
  rows: Side,
  layout: Layout,
  places: Map<Place, Size>,
  hours: List<Hour?>,
} where hours.size == night.hours

// Joins the parts of a night, which were read for the same request. Returns none if there are none,
// or their sizes differ, or their hours are out of order.
pub fn joined(take parts: List<Forecast>) -> Forecast? {
  var whole = try parts.pop()
  while parts.pop() is some(earlier) {
    if (earlier.columns, earlier.rows) != (whole.columns, whole.rows) { return none }
    first_later = whole.hours.find_where(slot => slot is not none) else night.hours
    for n, slot in take earlier.hours {
      if slot is none { continue }
      if n >= first_later { return none }
      whole.hours[n] = slot
    }
  }

  whole
}

// These are in hundredths of a degree. Twilight begins at the end of astronomical night, and hides
// the whole aurora from the start of civil twilight.
const twilight_begins = -1800
const twilight_is_full = -600
const moonlight_begins = 0
const moonlight_is_full = 3000

pub fn Heading.light(self) -> Light { light(@sun, @moon, @lit) }

pub fn Hour.light(self) -> Light { light(@sun, @moon, @lit) }

pub fn light(sun: Height?, moon: Height?, lit: Percent) -> Light {
  Light {
    twilight: ramp(sun, twilight_begins, twilight_is_full, 100),
    moon: ramp(moon, moonlight_begins, moonlight_is_full, lit),
  }
}

// Rises evenly from 0 to `most` between two heights, rounding up. A missing height gives `most`.
inline fn ramp(height: Height?, from: Int, to: Int, most: Percent) -> Percent {
  some(degrees) = height else return most
  risen = degrees.units.clamp(from, to) - from
  u8((risen * most).ceil_div(to - from))
}

pub proof fn a_missing_height_is_the_brightest(sun: Height?, moon: Height?, lit: Percent) {
  claim light(none, moon, lit).twilight >= light(sun, moon, lit).twilight
  claim light(sun, none, lit).moon >= light(sun, moon, lit).moon
}

test light {
  -90, -90, 100     => Light { twilight: 0, moon: 0 }
  -18, 0, 100       => Light { twilight: 0, moon: 0 }
  -17.99, 0.01, 100 => Light { twilight: 1, moon: 1 }
  -12, 15, 100      => Light { twilight: 50, moon: 50 }
  -9, 15, 40        => Light { twilight: 75, moon: 20 }
  -6, 30, 100       => Light { twilight: 100, moon: 100 }
  90, 90, 0         => Light { twilight: 100, moon: 0 }
  none, none, 70    => Light { twilight: 100, moon: 70 }
}
