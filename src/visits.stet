// Finds the best time to visit one stop.
import ./forecast { Forecast, Hour }
import ./night { Minute }
import ./plan { Plan, Stop }
import ./score { Percent }

// `points` adds up the stop's score over each minute of the stay.
pub data Visit { arrive: Minute, points: Int }

// Why a stop allows no visit, or a link no trip.
pub type Obstacle = road_closed | too_far | not_dark

// The best visit that a stop allows, or why it allows none.
pub type Verdict = visit(Visit) | ruled_out(Obstacle)

// A stop's sky in one hour.
pub data Sky { score: Percent, is_dark: Bool, has_gap: Bool }

// Whether the bus may go to the stop, and arrive at that minute.
pub spec fn is_allowed(plan: Plan, forecast: Forecast, stop: Stop, arrive: Int) -> Bool {
  stop.road == :open
    and arrive - stop.drive_minutes >= plan.tour.depart.minute
    and arrive + plan.tour.stay_minutes + stop.drive_minutes <= plan.tour.return_by.minute
    and every minute in arrive..arrive + plan.tour.stay_minutes {
      is_dark_at(plan, forecast, stop, minute)
    }
}

// What a stay that begins at that minute is worth.
pub spec fn worth(plan: Plan, forecast: Forecast, stop: Stop, arrive: Int) -> Int {
  points_until(plan, forecast, stop, arrive + plan.tour.stay_minutes)
    - points_until(plan, forecast, stop, arrive)
}

// The sum of the stop's scores in each minute from noon to `end`.
pub spec fn points_until(plan: Plan, forecast: Forecast, stop: Stop, end: Int) -> Int {
  if end <= 0 { return 0 }
  points_until(plan, forecast, stop, end - 1) + score_at(plan, forecast, stop, end - 1)
}

pub spec fn is_dark_at(plan: Plan, forecast: Forecast, stop: Stop, minute: Int) -> Bool {
  some(some(hour)) = forecast.hours.get(minute / 60) else return false
  some(sun) = hour.sun else return false
  some(glow) = hour.grids.glow.get(offset_of(forecast, stop)) else return false
  sun <= plan.limits.max_sun and glow <= plan.limits.max_glow
}

pub spec fn score_at(plan: Plan, forecast: Forecast, stop: Stop, minute: Int) -> Int {
  some(some(hour)) = forecast.hours.get(minute / 60) else return 0
  score.cell_score(hour.grids.cell(offset_of(forecast, stop)), hour.light(), plan.weights)
}

// Where the stop's own cell is in a whole grid. It's kept apart from `Place.offset`, which it
// checks.
pub spec fn offset_of(forecast: Forecast, stop: Stop) -> Int {
  (stop.row - 1) * forecast.columns + stop.column - 1
}

// Whether a verdict has the best of the allowed visits that begin before `end`, and the earliest if
// several tie, or else there are none.
pub spec fn is_best_before(
  plan: Plan,
  forecast: Forecast,
  stop: Stop,
  verdict: Verdict,
  end: Int,
) -> Bool {
  if verdict is :visit(visit) {
    visit.arrive < end
      and is_allowed(plan, forecast, stop, visit.arrive)
      and visit.points == worth(plan, forecast, stop, visit.arrive)
      and every other in 0..end {
        if is_allowed(plan, forecast, stop, other) {
          worth(plan, forecast, stop, other) <= visit.points - Int(other < visit.arrive)
        }
      }
  } else {
    every arrive in 0..end { not is_allowed(plan, forecast, stop, arrive) }
  }
}

// The stop's sky in each hour of the night.
pub fn skies(plan: Plan, forecast: Forecast, stop: Stop) -> List<Sky> {
  require stop.is_on(forecast)
  claim result.size == night.hours
  claim every minute in 0..60 * night.hours {
    result[minute / 60].score == score_at(plan, forecast, stop, minute)
      and result[minute / 60].is_dark == is_dark_at(plan, forecast, stop, minute)
  }

  at = stop.cell_index(forecast)
  forecast.hours.map(slot => match slot {
    some(hour) => sky(plan, hour, at)
    none => Sky { score: 0, is_dark: false, has_gap: true }
  })
}

fn sky(plan: Plan, hour: Hour, at: Size) -> Sky {
  require at < hour.cells.size

  cell = hour.cells[at]
  is_night = hour.sun is some(sun) and sun <= plan.limits.max_sun
  Sky {
    score: score.cell_score(cell, hour.light(), plan.weights),
    // A missing glow is above every limit.
    is_dark: is_night and cell.glow <= plan.limits.max_glow,
    has_gap: cell.has_gap() or hour.has_gap_in_light(),
  }
}

pub fn best_visit(plan: Plan, forecast: Forecast, stop: Stop) -> Verdict {
  require stop.is_on(forecast)
  claim is_best_before(plan, forecast, stop, result, 60 * night.hours)

  if stop.road is :closed { return :ruled_out(:road_closed) }
  stay = plan.tour.stay_minutes
  first_arrival = plan.tour.depart.minute + stop.drive_minutes
  last_arrival = plan.tour.return_by.minute - stop.drive_minutes - stay
  if first_arrival > last_arrival { return :ruled_out(:too_far) }

  // The arrivals from `from` up to `to` all have stays that begin in one hour and end in another.
  // Each minute's delay swaps the first hour's score for the last's, so the best is at one end.
  hours = skies(plan, forecast, stop)
  proof sums_agree(plan, forecast, stop, hours)
  var best = Verdict.ruled_out(:not_dark), from = first_arrival
  while from <= last_arrival {
    invariant is_best_before(plan, forecast, stop, best, from)

    (first, last) = (from / 60, (from + stay - 1) / 60)
    to = min(min(60 * first + 60, 60 * last + 61 - stay), last_arrival + 1)
    is_dark = hours[first..last + 1].all(hour => hour.is_dark)
    prove every other in from..to { is_allowed(plan, forecast, stop, other) == is_dark } by {
      darkness_goes_by_hours(plan, forecast, stop, hours, other, other + stay)
    }

    if is_dark {
      arrive = if hours[last].score > hours[first].score { to - 1 } else { from }
      points = points_between(hours, arrive, arrive + stay)
      prove every other in from..to {
        worth(plan, forecast, stop, other) <= points - Int(other < arrive)
      } by {
        delay_follows_the_scores(hours, stay, min(other, arrive), max(other, arrive))
      }

      if not (best is :visit(visit) and visit.points >= points) {
        best = :visit(Visit { arrive, points })
      }
    }

    from = to
  }

  best
}

// The sum of the scores in each minute from `start` up to `end`.
pub fn points_between(hours: [Sky], start: Int, end: Int) -> Int {
  require 0 <= start <= end <= 60 * hours.size
  claim result == sum_until(hours, end) - sum_until(hours, start)

  var points = 0, minute = start
  while minute < end {
    next = min(minute / 60 * 60 + 60, end)
    proof an_hour_is_even(hours, minute, next)
    points += (next - minute) * hours[minute / 60].score
    minute = next
  }

  points
}

// Like `points_until`, but from the stop's skies.
pub spec fn sum_until(hours: [Sky], end: Int) -> Int {
  if end <= 0 or end > 60 * hours.size { return 0 }
  sum_until(hours, end - 1) + hours[(end - 1) / 60].score
}

pub proof fn sums_agree(plan: Plan, forecast: Forecast, stop: Stop, hours: [Sky]) {
  require every minute in 0..60 * hours.size {
    hours[minute / 60].score == score_at(plan, forecast, stop, minute)
  }

  claim every end in 0..=60 * hours.size {
    sum_until(hours, end) == points_until(plan, forecast, stop, end)
  }
}

pub proof fn an_hour_is_even(hours: [Sky], start: Int, end: Int) {
  require 0 <= start < 60 * hours.size, start <= end <= start / 60 * 60 + 60
  claim sum_until(hours, end) - sum_until(hours, start) == (end - start) * hours[start / 60].score
  decreases end - start

  if start < end { an_hour_is_even(hours, start, end - 1) }
}

// Of two stays that begin in one hour and end in another, the later is better just if that is.
proof fn delay_follows_the_scores(hours: [Sky], stay: Int, early: Int, late: Int) {
  require stay >= 1, 0 <= early <= late, late + stay <= 60 * hours.size
  require early / 60 == late / 60, (early + stay - 1) / 60 == (late + stay - 1) / 60
  claim if early < late {
    (sum_until(hours, late + stay) - sum_until(hours, late)
        > sum_until(hours, early + stay) - sum_until(hours, early))
      == (hours[(early + stay - 1) / 60].score > hours[early / 60].score)
  }

  decreases late - early

  if early < late { delay_follows_the_scores(hours, stay, early, late - 1) }
}

proof fn darkness_goes_by_hours(
  plan: Plan,
  forecast: Forecast,
  stop: Stop,
  hours: [Sky],
  start: Int,
  end: Int,
) {
  require 0 <= start < end <= 60 * hours.size
  require every minute in 0..60 * hours.size {
    hours[minute / 60].is_dark == is_dark_at(plan, forecast, stop, minute)
  }

  claim hours[start / 60..(end - 1) / 60 + 1].all(hour => hour.is_dark)
    == every minute in start..end { is_dark_at(plan, forecast, stop, minute) }

  prove every n in start / 60..=(end - 1) / 60 {
    hours[n].is_dark == is_dark_at(plan, forecast, stop, max(60 * n, start))
  }
}
