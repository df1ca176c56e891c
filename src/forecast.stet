// What's kept of a night's forecast, and the light that the sun and the moon add to each hour.
import ./grids { Grids }
import ./night { Time }
import ./score { Cell, Light, Percent, Weights }
import ./tiles { Layout, Side }

pub type Degrees = Decimal(2)

// Above the horizon, or below it if negative.
pub type Height = Degrees where -90 <= it <= 90

// A figure is none if it's missing. `lit` is the share of the moon's face that the sun lights.
pub data Heading { start: Time, sun: Height?, moon: Height?, lit: Percent? }

// `cells` has the readings at the forecast's places, and `tiles` the map's scores, row by row.
// Only proofs have the whole `grids`.
pub data Hour {
  sun: Height?,
  moon: Height?,
  lit: Percent?,
  cells: List<Cell>,
  tiles: List<Percent>,
  grids: ProofOnly<Grids>,
}

pub spec fn Hour.has_heading(self, heading: Heading) -> Bool {
  @sun == heading.sun and @moon == heading.moon and @lit == heading.lit
}

// Whether the hour has all of its cells, and its map is made of the plain version's scores.
pub spec fn Hour.is_scored(self, columns: Side, rows: Side, scale: Side, weights: Weights) -> Bool {
  @grids.has_size(columns * rows)
    and tiles.is_map_of(@tiles, @grids.scores(@light(), weights), columns, scale)
}

// Whether `cells` has the readings at these offsets in the grids.
pub spec fn Hour.has_cells_at(self, offsets: [Size]) -> Bool {
  @cells.size == offsets.size
    and every position, offset in offsets { @cells[position] == @grids.cell(offset) }
}

// Columns and rows count from 1, at the top left.
pub data Place { column: Side, row: Side }

pub spec fn Place.is_within(self, columns: Int, rows: Int) -> Bool {
  @column <= columns and @row <= rows
}

// Where the place's readings are in a whole grid, row by row.
pub spec fn Place.offset(self, columns: Int) -> Int { (@row - 1) * columns + @column - 1 }

// The size of every grid. `offsets` has the offset of each requested place that's on it, in order.
pub data Frame { columns: Side, rows: Side, layout: Layout, offsets: List<Size> }

pub spec fn Frame.is_valid(self) -> Bool {
  (every offset in @offsets { offset < @columns * @rows }) and every j in 0..@offsets.size {
    every i in 0..j { @offsets[i] < @offsets[j] }
  }
}

pub spec fn Frame.has(self, place: Place) -> Bool {
  place.is_within(@columns, @rows) and any offset in @offsets { offset == place.offset(@columns) }
}

// All that a Forecast needs of an hour.
pub spec fn Hour.fits(self, frame: Frame, weights: Weights) -> Bool {
  @is_scored(frame.columns, frame.rows, frame.layout.scale, weights)
    and @has_cells_at(frame.offsets)
}

// hours[n] begins n hours after noon, and is none if the forecast doesn't cover it. `places` has
// those of the requested places that are on the grid, each with its position in an hour's `cells`.
pub type Forecast {
  pub readonly columns: Side,
  pub readonly rows: Side,
  pub readonly layout: Layout,
  pub readonly weights: Weights,
  pub readonly places: Map<Place, Size>,
  pub readonly hours: List<Hour?>,
} where hours.size == night.hours
  claim every place, _ in @places { place.is_within(@columns, @rows) }
  claim every slot in @hours {
    if slot is some(hour) {
      hour.is_scored(@columns, @rows, @layout.scale, @weights)
        and hour.has_readings_of(@places, @columns)
    }
  }

// Whether each place has the readings of the cell at its own column and row.
spec fn Hour.has_readings_of(self, places: Map<Place, Size>, columns: Int) -> Bool {
  every place, position in places {
    position < @cells.size and @cells[position] == @grids.cell(place.offset(columns))
  }
}

pub fn Forecast.new(frame: Frame, weights: Weights, take hours: List<Hour?>) -> Forecast {
  require hours.size == night.hours
  proved require frame.is_valid()
  proved require every slot in hours {
    if slot is some(hour) { hour.fits(frame, weights) }
  }

  claim result.columns == frame.columns
    and result.rows == frame.rows
    and result.layout == frame.layout
  claim result.weights == weights and result.hours == hours
  claim every place: Place { result.places.has(place) == frame.has(place) }

  var places = Map<Place, Size>()
  for position, offset in frame.offsets {
    invariant every place: Place {
      if place.is_within(frame.columns, frame.rows)
          and (any at in 0..position { frame.offsets[at] == place.offset(frame.columns) }) {
        places.has(place)
      }
    }

    places[Place { column: offset % frame.columns + 1, row: offset / frame.columns + 1 }] = position
  }

  Forecast {
    columns: frame.columns,
    rows: frame.rows,
    layout: frame.layout,
    weights,
    places,
    hours,
  }
}

// Joins the parts of a night. Returns none if there are none, or they weren't read for the same
// request, or their sizes differ, or their hours are out of order.
pub fn joined(take parts: List<Forecast>) -> Forecast? {
  claim if result is some(whole) {
    parts.size > 0 and whole.is_like(parts[parts.size - 1]) and whole.joins(parts)
  }

  var whole = try parts.pop()
  while parts.pop() is some(earlier) {
    if not earlier.is_like(whole) { return none }
    first_later = whole.hours.find_where(slot => slot is not none) else night.hours
    for n, slot in take earlier.hours {
      if slot is none { continue }
      if n >= first_later { return none }
      whole.hours[n] = slot
    }
  }

  whole
}

// Whether it has the parts' size, and just their hours.
pub spec fn Forecast.joins(self, parts: [Forecast]) -> Bool {
  (every part in parts { part.columns == @columns and part.rows == @rows })
    and every n, slot in @hours {
      (every part in parts { part.hours[n] is none or part.hours[n] == slot })
        and (slot is none or any part in parts { part.hours[n] is not none })
    }
}

pub fn Forecast.is_like(self, other: Forecast) -> Bool {
  (@columns, @rows, @layout, @weights) == (other.columns, other.rows, other.layout, other.weights)
    and @places == other.places
}

// These are in hundredths of a degree. Twilight begins at the end of astronomical night, and hides
// the whole aurora from the start of civil twilight.
const twilight_begins = -1800
const twilight_is_full = -600
const moonlight_begins = 0
const moonlight_is_full = 3000

pub fn Heading.light(self) -> Light { light(@sun, @moon, @lit) }

pub fn Hour.light(self) -> Light { light(@sun, @moon, @lit) }

// Whether a cautious value stands in for a missing figure. A moon that's down needs no `lit`.
pub fn Hour.has_gap_in_light(self) -> Bool {
  (some(_), some(moon)) = (@sun, @moon) else return true
  @lit is none and moon.units > moonlight_begins
}

pub fn light(sun: Height?, moon: Height?, lit: Percent?) -> Light {
  Light {
    twilight: ramp(sun, twilight_begins, twilight_is_full, 100),
    moon: ramp(moon, moonlight_begins, moonlight_is_full, lit else 100),
  }
}

// Rises evenly from 0 to `most` between two heights, rounding up. A missing height gives `most`.
inline fn ramp(height: Height?, from: Int, to: Int, most: Percent) -> Percent {
  some(degrees) = height else return most
  risen = degrees.units.clamp(from, to) - from
  u8((risen * most).ceil_div(to - from))
}

pub proof fn a_missing_height_is_the_brightest(sun: Height?, moon: Height?, lit: Percent?) {
  claim light(none, moon, lit).twilight >= light(sun, moon, lit).twilight
  claim light(sun, none, lit).moon >= light(sun, moon, lit).moon
}

pub proof fn a_missing_share_is_the_brightest(sun: Height?, moon: Height?, lit: Percent?) {
  claim light(sun, moon, none).moon >= light(sun, moon, lit).moon
}

test light {
  -90, -90, 100     => Light { twilight: 0, moon: 0 }
  -18, 0, 100       => Light { twilight: 0, moon: 0 }
  -17.99, 0.01, 100 => Light { twilight: 1, moon: 1 }
  -12, 15, 100      => Light { twilight: 50, moon: 50 }
  -9, 15, 40        => Light { twilight: 75, moon: 20 }
  -6, 30, 100       => Light { twilight: 100, moon: 100 }
  90, 90, 0         => Light { twilight: 100, moon: 0 }
  -18, 15, none     => Light { twilight: 0, moon: 50 }
  none, none, 70    => Light { twilight: 100, moon: 70 }
}
