// Plans and forecasts as the operator writes them.

pub data StopText { name: Text, column: Int, row: Int = 1, drive_minutes: Int, road: Text = "open" }

// The two names, the minutes of driving, and the road.
pub type LinkText = (Text, Text, Int, Text)

pub const hvalfjordur = StopText { name: "Hvalfjörður", column: 1, drive_minutes: 50 }
pub const thingvellir = StopText { name: "Þingvellir", column: 2, drive_minutes: 45 }
pub const kleifarvatn = StopText { name: "Kleifarvatn", column: 3, drive_minutes: 35 }

const twilight_and_low_cloud =
  `{ "twilight": 100, "moon": 0, "low": 100, "middle": 0, "high": 0, "glow": 0, "aurora": 0 }`

// A plan that needn't be valid. A test gives just the fields that set it apart. There's a
// `two_stops`, with `min_stay_minutes` and `min_gain`, only if there are links.
pub data PlanText {
  weights: Text = twilight_and_low_cloud,
  min_score: Int = 30,
  depart: Text = "21:00",
  return_by: Text = "01:30",
  stay_minutes: Int = 90,
  extra_minutes: Int? = none,
  stops: List<StopText> = [hvalfjordur, thingvellir],
  grid: (Int, Int)? = none,
  min_stay_minutes: Int = 30,
  min_gain: Int = 5,
  links: List<LinkText> = [],
}

pub fn PlanText.json(self) -> Text {
  stops = @stops.map(stop => """
    \{
      "name": "{stop.name}", "column": {stop.column}, "row": {stop.row},
      "drive_minutes": {stop.drive_minutes}, "road": "{stop.road}"
    }
    """)
  var plan = """
    \{
      "weights": {@weights},
      "limits": \{ "min_score": {@min_score}, "max_sun": -12, "max_glow": 30 },
      "tour": \{
        "depart": "{@depart}", "return_by": "{@return_by}", "stay_minutes": {@stay_minutes}
      },
      "stops": [{stops.join(", ")}]
    }
    """

  if @extra_minutes is some(minutes) { plan = with_extra_minutes(plan, "{minutes}") }
  if @grid is some((columns, rows)) { plan = with_grid(plan, grid(columns, rows)) }
  if @links.is_empty() { return plan }
  with_two_stops(plan, two_stops(@min_stay_minutes, @min_gain, @links))
}

pub fn grid(columns: Int, rows: Int) -> Text { "\{ \"columns\": {columns}, \"rows\": {rows} }" }

pub fn two_stops(min_stay_minutes: Int, min_gain: Int, links: [LinkText]) -> Text {
  items = links.map(((one, other, drive, road)) => """
    \{ "between": ["{one}", "{other}"], "drive_minutes": {drive}, "road": "{road}" }
    """)
  """
    \{
      "min_stay_minutes": {min_stay_minutes}, "min_gain": {min_gain}, "links": [{items.join(", ")}]
    }
    """
}

// These add an optional field to any plan's JSON. The value is JSON too, and may be a wrong one.
pub fn with_extra_minutes(plan: Str, value: Str) -> Text {
  with_field(plan, "extra_minutes", value, before: "stay_minutes")
}

pub fn with_grid(plan: Str, value: Str) -> Text { with_field(plan, "grid", value, before: "stops") }

pub fn with_two_stops(plan: Str, value: Str) -> Text {
  with_field(plan, "two_stops", value, before: "stops")
}

fn with_field(plan: Str, name: Str, value: Str, before: Str) -> Text {
  next = "\"{before}\":"
  if plan.count(next) != 1 { panic("the plan has that field once") }
  plan.replace(next, "\"{name}\": {value}, {next}")
}

// A dark night with a strong aurora and only low cloud. Each hour is its time and its grid of that
// cloud. `glow` is the all-night grid, and sets the size.
pub fn low_cloud(glow: Str, hours: [(Str, Str)]) -> Text {
  (clear, strong) = (filled_like(glow, 0), filled_like(glow, 100))
  var text = "glow\n{glow}\nmiddle\n{clear}\nhigh\n{clear}\naurora\n{strong}\n"
  for (time, low) in hours { text.add("hour {time} sun -30 moon -5\nlow\n{low}\n") }
  text + "end\n"
}

fn filled_like(rows: Str, reading: Int) -> Text {
  rows.lines().map(row => "{reading} ".repeat(row.words().count())).join("\n")
}

// The clear sky moves from the first of two cells to the second.
pub fn swapping_cloud() -> Text { low_cloud("0 0", [("22:00", "10 80"), ("23:00", "80 10")]) }

pub const every_weight =
  `{ "twilight": 100, "moon": 35, "low": 100, "middle": 80, "high": 35, "glow": 70, "aurora": 100 }`

// There's a stop in each cell of `mixed_sky`.
pub const four_stops = PlanText {
  weights: every_weight,
  return_by: "01:00",
  stops: [
    hvalfjordur,
    thingvellir,
    StopText { name: "Grótta", column: 1, row: 2, drive_minutes: 15 },
    StopText { ..kleifarvatn, column: 2, row: 2 },
  ],
}

// Every hindrance is in these 2 by 2 cells, with all-night grids, grids out of order and gaps.
pub const mixed_sky = """
  glow  # All night.
  0 10
  31 30
  middle
  0 10
  0 0
  high
  20 0
  0 40
  hour 22:00 sun -16.5 moon 15 lit 55
  aurora
  90 80
  100 70
  low
  10 0
  0 5
  hour 23:00 sun -20 moon 6
  low
  0 20
  0 0
  middle
  0 ?
  0 0
  aurora
  80 80
  100 90
  hour 00:00 sun -22 moon -1
  low
  50 0
  0 10
  aurora
  80 80
  100 90
  end

  """
