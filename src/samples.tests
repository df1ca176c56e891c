// Plans and forecasts for tests, as the program keeps them. texts.tests has them as they're
// written.
import ./forecast { Forecast, Frame, Height, Hour, Place }
import ./grids { Grids }
import ./model { Summary, WholeHour, WholeNight }
import ./night { Time }
import ./plan { ExtraMinutes, Limits, Link, Plan, Stop, Tour, TwoStops }
import ./score { Cell, Weights }
import ./survey { Request }
import ./trips { Trip }

pub fn at(clock: Str) -> Time { Time.read(clock) else panic("that isn't a time") }

// The bus has from 20:00 to 02:00, and stays for 90 minutes.
pub fn plan_with(stops: [Stop]) -> Plan {
  Plan {
    weights: Weights { twilight: 0, moon: 0, low: 100, middle: 0, high: 0, glow: 0, aurora: 100 },
    limits: Limits { min_score: 30, max_sun: -12, max_glow: 25 },
    tour: Tour { depart: at("20:00"), return_by: at("02:00"), stay_minutes: 90 },
    stops: copy stops,
  }
}

pub fn stop(column: Size, drive_minutes: Size) -> Stop {
  Stop { name: "Stop {column}", column, row: 1, drive_minutes, road: :open }
}

// Like `plan_with`, but the bus may move on after 20 minutes.
pub fn linked(stops: [Stop], links: [Link], min_gain: u8 = 5) -> Plan {
  Plan {
    ..plan_with(stops),
    two_stops: TwoStops { min_stay_minutes: 20, min_gain, links: copy links },
  }
}

pub fn with_extra(plan: Plan, extra_minutes: ExtraMinutes?) -> Plan {
  Plan { ..plan, tour: Tour { ..plan.tour, extra_minutes } }
}

pub fn link(from: Size, to: Size, drive_minutes: Size) -> Link {
  Link { from, to, drive_minutes, road: :open }
}

// One row of cells, which have these scores under the weights of `plan_with`.
pub fn hour(scores: [u8], sun: Height? = -30, glow: u8 = 0) -> WholeHour? {
  cells = scores.map(aurora => Cell { low: 0, middle: 0, high: 0, glow, aurora })
  WholeHour { sun, moon: -10, lit: 100, cells }
}

// An hour for each of a single cell's scores.
pub fn scoring(scores: [u8]) -> List<WholeHour?> { scores.map(points => hour([points])) }

// Each way for an hour not to be known to be dark enough, however well it scores.
pub fn doubtful_hours() -> List<WholeHour?> {
  [
    hour([100], sun: -11.99),
    hour([100], sun: none),
    hour([100], glow: 26),
    hour([100], glow: score.missing),
    none,
  ]
}

// The first of the hours begins at 20:00. A stop may be in any cell of a small grid, or in the last
// of a large one.
pub fn evening(
  columns: Size,
  hours: [WholeHour?],
  rows: Size = 1,
  most_tiles: Int = 39,
) -> Forecast {
  whole = WholeNight {
    columns,
    rows,
    hours: List.filled_by(24, n => if 8 <= n < 8 + hours.size { hours[n - 8] } else { none }),
  }

  places = if columns * rows <= 100 {
    every_place(columns, rows)
  } else {
    [Place { column: columns, row: rows }]
  }

  forecast_of(whole, Request { weights: plan_with([]).weights, places, most_tiles })
}

pub fn every_place(columns: Size, rows: Size) -> List<Place> {
  List.filled_by(columns * rows, at => Place { column: at % columns + 1, row: at / columns + 1 })
}

pub fn forecast_for(plan: Plan, night: WholeNight) -> Forecast {
  places = plan.stops.map(each_stop => each_stop.place())
  forecast_of(night, Request { weights: plan.weights, places, most_tiles: 1 })
}

// The plain version's summary, as an input for the program's code. No test can read the whole
// grids.
fn forecast_of(night: WholeNight, request: Request) -> Forecast {
  Summary { columns, rows, layout, places, hours } = model.summary(night, request)
  grids: ProofOnly<Grids> = proof_only(Grids {})
  offsets = places.map((place, _) => Size((place.row - 1) * columns + place.column - 1))
  Forecast.new(
    Frame { columns, rows, layout, offsets },
    request.weights,
    hours.map(slot => slot.map(hour => Hour {
      sun: hour.sun,
      moon: hour.moon,
      lit: hour.lit,
      cells: hour.cells,
      tiles: hour.tiles,
      grids,
    })),
  )
}

// The trip as the plain version gives it.
pub fn plain_trip(trip: Trip) -> model.Trip {
  Trip { route, arrive, leave, points } = trip
  model.Trip { first: route.from, second: route.to, arrive, leave, points }
}
