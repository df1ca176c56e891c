// Finds how long the bus could stay on at a stop, once the planned watching has ended.
import ./forecast { Forecast }
import ./night { Minute }
import ./plan { Plan, Stop }
import ./visits { is_dark_at, score_at }

// Whether the bus may spend that minute at the stop, after the planned watching.
spec fn may_add(plan: Plan, forecast: Forecast, stop: Stop, minute: Int) -> Bool {
  score_at(plan, forecast, stop, minute) >= plan.limits.min_score
    and is_dark_at(plan, forecast, stop, minute)
    and minute + 1 + stop.drive_minutes <= plan.tour.return_by.minute
}

// How many minutes in a row may be added from `finish`, up to `most`.
pub spec fn added(plan: Plan, forecast: Forecast, stop: Stop, finish: Int, most: Int) -> Int {
  claim 0 <= result <= max(most, 0)
  claim every minute in finish..finish + result { may_add(plan, forecast, stop, minute) }
  claim result >= most or not may_add(plan, forecast, stop, finish + result)

  if most <= 0 or not may_add(plan, forecast, stop, finish) { return 0 }
  1 + added(plan, forecast, stop, finish + 1, most - 1)
}

// The time to leave, if the planned watching ends at `finish`. That's `finish` itself if not one
// minute can be added. Like the stay, it has to be dark, and the bus has to be back on time.
pub fn until(plan: Plan, forecast: Forecast, stop: Stop, finish: Minute) -> Minute {
  require stop.is_on(forecast)
  claim result == finish + added(plan, forecast, stop, finish, plan.tour.extra_minutes else 0)

  // Staying on never makes the bus late, or keeps it under a poor sky or one that isn't dark.
  claim result == finish or result + stop.drive_minutes <= plan.tour.return_by.minute
  claim every minute in finish..result {
    score_at(plan, forecast, stop, minute) >= plan.limits.min_score
      and is_dark_at(plan, forecast, stop, minute)
  }

  some(most) = plan.tour.extra_minutes else return finish
  latest = min(finish + most, plan.tour.return_by.minute - stop.drive_minutes)
  hours = visits.skies(plan, forecast, stop)
  for minute in finish..latest {
    sky = hours[minute / 60]
    if not sky.is_dark or sky.score < plan.limits.min_score { return minute }
  }

  max(finish, latest)
}
