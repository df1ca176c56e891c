// Plans and forecasts for tests.
import ./forecast { Forecast, Height, Hour }
import ./grids { Grids }
import ./night { Time }
import ./plan { Limits, Plan, Stop, Tour }
import ./score { Weights }

pub fn at(clock: Str) -> Time { Time.read(clock) else panic("that isn't a time") }

// The bus has from 20:00 to 02:00, and stays for 90 minutes.
pub fn plan_with(stops: [Stop]) -> Plan {
  Plan {
    weights: Weights { twilight: 0, moon: 0, low: 100, middle: 0, high: 0, glow: 0, aurora: 100 },
    limits: Limits { min_score: 30, max_sun: -12, max_glow: 25 },
    tour: Tour { depart: at("20:00"), return_by: at("02:00"), stay_minutes: 90 },
    stops: copy stops,
  }
}

pub fn stop(column: Size, drive_minutes: Size) -> Stop {
  Stop { name: "Stop {column}", column, row: 1, drive_minutes, road: :open }
}

// One row of cells, which have these scores under the weights of `plan_with`.
pub fn hour(scores: [u8], sun: Height? = -30, glow: u8 = 0) -> Hour? {
  clear = Frozen.of(List.filled(scores.size, u8(0)))
  grids = Grids {
    low: clear,
    middle: clear,
    high: clear,
    glow: Frozen.of(List.filled(scores.size, glow)),
    aurora: Frozen.of(copy scores),
  }

  Hour { sun, moon: -10, lit: 100, grids }
}

// The first of the hours begins at 20:00.
pub fn evening(columns: Size, hours: [Hour?]) -> Forecast {
  Forecast {
    columns,
    rows: 1,
    hours: List.filled_by(24, n => if 8 <= n < 8 + hours.size { hours[n - 8] } else { none }),
  }
}
