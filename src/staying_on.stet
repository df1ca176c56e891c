// Finds how long the bus could stay on at a stop, once the planned watching has ended.
import ./forecast { Forecast }
import ./night { Minute }
import ./plan { Plan, Stop }
import ./visits

// The time to leave, if the planned watching ends at `finish`. That's `finish` itself if not one
// minute can be added. Like the stay, it has to be dark, and the bus has to be back on time.
pub fn until(plan: Plan, forecast: Forecast, stop: Stop, finish: Minute) -> Minute {
  require stop.is_on(forecast)

  some(most) = plan.tour.extra_minutes else return finish
  latest = min(finish + most, plan.tour.return_by.minute - stop.drive_minutes)
  hours = visits.skies(plan, forecast, stop)
  for minute in finish..latest {
    sky = hours[minute / 60]
    if not sky.is_dark or sky.score < plan.limits.min_score { return minute }
  }

  max(finish, latest)
}
