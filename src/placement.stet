// Checks that a plan's stops were placed on the grid that the forecast has.
import ./bad_plan { BadPlan }
import ./forecast { Forecast }
import ./plan { GridSize, Plan }

pub fn check_grid(plan: Plan, forecast: Forecast) {
  claim succeeds
    == (plan.grid is none
      or plan.grid == GridSize { columns: forecast.columns, rows: forecast.rows })

  some(planned) = plan.grid else return
  if planned != size_of(forecast) { fail BadPlan.other_grid(planned, size_of(forecast)) }
}

pub fn check_stops(plan: Plan, forecast: Forecast) {
  claim succeeds == every stop in plan.stops { stop.is_on(forecast) }
  claim if fails BadPlan.outside_the_grid(name, _) {
    any stop in plan.stops { stop.name == name and not stop.is_on(forecast) }
  }

  for stop in plan.stops {
    if not stop.is_on(forecast) { fail BadPlan.outside_the_grid(stop.name, size_of(forecast)) }
  }
}

fn size_of(forecast: Forecast) -> GridSize {
  GridSize { columns: forecast.columns, rows: forecast.rows }
}
