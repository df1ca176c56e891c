// Finds the best two-stop trip along one link. A "trip" always has two stops, and a "move" is its
// leaving the first for the second. Going to just one stop is a "visit".
import ./forecast { Forecast }
import ./night { Minute }
import ./plan { Link, Plan, Positive, Stop, TwoStops }
import ./visits { Obstacle, Sky, is_dark_at, points_between, points_until, score_at, sum_until }

// `route` is the link in the direction that it's driven. `arrive` and `leave` are the times at the
// first stop, and `points` adds up the score over each minute of both stays.
pub data Trip { route: Link, arrive: Minute, leave: Minute, points: Int }

// The best trip that a link allows, or why it allows none.
pub type Verdict = trip(Trip) | ruled_out(Obstacle)

// Whether the bus may follow the route, arriving at its first stop and leaving it at these minutes.
pub spec fn is_allowed(
  plan: Plan,
  forecast: Forecast,
  route: Link,
  arrive: Int,
  leave: Int,
) -> Bool {
  some(rules) = plan.two_stops else return false
  some(first) = plan.stops.get(route.from) else return false
  some(second) = plan.stops.get(route.to) else return false
  resume = leave + route.drive_minutes
  finish = resume + plan.tour.stay_minutes - (leave - arrive)
  is_open(plan, route)
    and arrive - first.drive_minutes >= plan.tour.depart.minute
    and finish + second.drive_minutes <= plan.tour.return_by.minute
    and leave - arrive >= rules.min_stay_minutes
    and finish - resume >= rules.min_stay_minutes
    and (every minute in arrive..leave { is_dark_at(plan, forecast, first, minute) })
    and every minute in resume..finish { is_dark_at(plan, forecast, second, minute) }
}

spec fn is_open(plan: Plan, route: Link) -> Bool {
  some(first) = plan.stops.get(route.from) else return false
  some(second) = plan.stops.get(route.to) else return false
  first.road == :open and route.road == :open and second.road == :open
}

// The sum of the scores in each minute that's watched.
pub spec fn worth(plan: Plan, forecast: Forecast, route: Link, arrive: Int, leave: Int) -> Int {
  some(first) = plan.stops.get(route.from) else return 0
  some(second) = plan.stops.get(route.to) else return 0
  resume = leave + route.drive_minutes
  finish = resume + plan.tour.stay_minutes - (leave - arrive)
  points_until(plan, forecast, first, leave)
    - points_until(plan, forecast, first, arrive)
    + points_until(plan, forecast, second, finish)
    - points_until(plan, forecast, second, resume)
}

// The minutes of driving to the route's first stop, and of all three drives.
pub spec fn drive_out(plan: Plan, route: Link) -> Int {
  plan.stops.get(route.from)?.drive_minutes else 0
}

pub spec fn drive_in_all(plan: Plan, route: Link) -> Int {
  drive_out(plan, route) + route.drive_minutes + (plan.stops.get(route.to)?.drive_minutes else 0)
}

pub spec fn follows(route: Link, link: Link) -> Bool {
  (route.drive_minutes, route.road) == (link.drive_minutes, link.road)
    and ((route.from, route.to) == (link.from, link.to)
      or (route.from, route.to) == (link.to, link.from))
}

// Whether the trip is allowed, and has its true points.
pub spec fn Trip.is_possible(self, plan: Plan, forecast: Forecast) -> Bool {
  is_allowed(plan, forecast, @route, @arrive, @leave)
    and @points == worth(plan, forecast, @route, @arrive, @leave)
}

// Whether a verdict has the best of the link's allowed trips in either direction, or else there are
// none. A tie goes to the earliest departure, then the direction as listed, and then the earliest
// move.
pub spec fn is_best_along(plan: Plan, forecast: Forecast, link: Link, verdict: Verdict) -> Bool {
  (if verdict is :trip(trip) {
    follows(trip.route, link) and trip.is_possible(plan, forecast)
  })
    and every route: Link, arrive: Int, leave: Int {
      if follows(route, link) and is_allowed(plan, forecast, route, arrive, leave) {
        verdict is :trip(trip)
          and (
            -trip.points,
            trip.arrive - drive_out(plan, trip.route),
            Int(trip.route != link),
            trip.leave,
          )
            <= (
              -worth(plan, forecast, route, arrive, leave),
              arrive - drive_out(plan, route),
              Int(route != link),
              leave,
            )
      }
    }
}

// From the depot to one end, along the link, and home from the other end.
pub fn driving_minutes(plan: Plan, link: Link) -> Int {
  require plan.has_ends_of(link)

  plan.stops[link.from].drive_minutes + link.drive_minutes + plan.stops[link.to].drive_minutes
}

pub fn Trip.depart(self, plan: Plan) -> Int {
  require plan.has_ends_of(@route)

  @arrive - plan.stops[@route.from].drive_minutes
}

pub fn best_trip(plan: Plan, forecast: Forecast, rules: TwoStops, link: Link) -> Verdict {
  proved require plan.two_stops == rules
  require plan.has_ends_of(link)
  require plan.stops[link.from].is_on(forecast), plan.stops[link.to].is_on(forecast)
  claim is_best_along(plan, forecast, link, result)
  claim (result is :ruled_out(:road_closed)) == not is_open(plan, link)
  claim (result is :ruled_out(:too_far))
    == (is_open(plan, link)
      and plan.tour.depart.minute + drive_in_all(plan, link) + plan.tour.stay_minutes
        > plan.tour.return_by.minute)

  roads = [plan.stops[link.from].road, link.road, plan.stops[link.to].road]
  if roads.has(:closed) { return :ruled_out(:road_closed) }
  away = driving_minutes(plan, link) + plan.tour.stay_minutes
  if plan.tour.depart.minute + away > plan.tour.return_by.minute { return :ruled_out(:too_far) }

  listed = best_one_way(plan, forecast, rules, link)
  opposite = best_one_way(plan, forecast, rules, link.reversed())
  match (listed, opposite) {
    (some(one), some(other)) => :trip(if rank(plan, other) > rank(plan, one) { other } else { one })
    (some(only), none) | (none, some(only)) => :trip(only)
    (none, none) => :ruled_out(:not_dark)
  }
}

fn rank(plan: Plan, trip: Trip) -> (Int, Int) { (trip.points, -trip.depart(plan)) }

// Whether it's the best of the allowed trips in the route's own direction that arrive before `end`,
// and the earliest if several tie, or else there are none.
spec fn is_best_before(plan: Plan, forecast: Forecast, route: Link, best: Trip?, end: Int) -> Bool {
  (if best is some(trip) {
    trip.route == route and trip.arrive < end and trip.is_possible(plan, forecast)
  })
    and every arrive: Int, leave: Int {
      if arrive < end and is_allowed(plan, forecast, route, arrive, leave) {
        best is some(trip)
          and (-trip.points, trip.arrive, trip.leave)
            <= (-worth(plan, forecast, route, arrive, leave), arrive, leave)
      }
    }
}

fn best_one_way(plan: Plan, forecast: Forecast, rules: TwoStops, route: Link) -> Trip? {
  proved require plan.two_stops == rules and is_open(plan, route)
  require plan.has_ends_of(route)
  require plan.stops[route.from].is_on(forecast), plan.stops[route.to].is_on(forecast)
  claim is_best_before(plan, forecast, route, result, 60 * night.hours)

  (first, second) = (plan.stops[route.from], plan.stops[route.to])
  stays = Stays {
    first: visits.skies(plan, forecast, first),
    second: visits.skies(plan, forecast, second),
    total: plan.tour.stay_minutes,
    least: rules.min_stay_minutes,
    drive: route.drive_minutes,
  }

  first_arrival = plan.tour.depart.minute + first.drive_minutes
  last_arrival = plan.tour.return_by.minute - second.drive_minutes - stays.drive - stays.total
  var best: Trip? = none
  for arrive in first_arrival..last_arrival + 1 {
    invariant is_best_before(plan, forecast, route, best, arrive)

    proof stays_agree(plan, forecast, route, stays, arrive)
    Move { leave, points } = stays.best_move(arrive) else continue
    if not (best is some(leader) and leader.points >= points) {
      best = Trip { route, arrive, leave, points }
    }
  }

  best
}

// Each stop's sky in each hour, and the minutes of both stays, of the shortest stay and of the
// drive.
data Stays { first: List<Sky>, second: List<Sky>, total: Size, least: Positive, drive: Size }
  where first.size == night.hours and second.size == night.hours

// When to leave the first stop, and the points of the whole trip if the bus does.
data Move { leave: Minute, points: Int }

spec fn Stays.fits_in_the_night(self, arrive: Int) -> Bool {
  0 <= arrive and arrive + @total + @drive < 60 * night.hours
}

// These are like `is_allowed` and `worth`, but from the stops' skies.
spec fn Stays.allows(self, arrive: Int, leave: Int) -> Bool {
  arrive + @least <= leave <= arrive + @total - @least
    and is_dark_between(@first, arrive, leave)
    and is_dark_between(@second, leave + @drive, arrive + @total + @drive)
}

spec fn Stays.worth(self, arrive: Int, leave: Int) -> Int {
  sum_until(@first, leave)
    - sum_until(@first, arrive)
    + sum_until(@second, arrive + @total + @drive)
    - sum_until(@second, leave + @drive)
}

spec fn is_dark_between(hours: [Sky], start: Int, end: Int) -> Bool {
  every minute in start..end { is_dark_in(hours, minute) }
}

spec fn is_dark_in(hours: [Sky], minute: Int) -> Bool {
  0 <= minute < 60 * hours.size and hours[minute / 60].is_dark
}

// The best time to leave the first stop, and the earliest if several tie.
fn Stays.best_move(self, arrive: Int) -> Move? {
  proved require @fits_in_the_night(arrive)
  claim if result is some(best) {
    @allows(arrive, best.leave) and best.points == @worth(arrive, best.leave)
  }

  claim every other: Int {
    if @allows(arrive, other) {
      result is some(best) and @worth(arrive, other) <= best.points - Int(other < best.leave)
    }
  }

  end = arrive + @total + @drive
  earliest = max(arrive + @least, dark_since(@second, arrive + @drive, end) - @drive)
  latest = min(arrive + @total - @least, dark_until(@first, arrive, arrive + @total))

  // So darkness needs no more thought.
  prove every other: Int { @allows(arrive, other) == (earliest <= other <= latest) }
  if earliest > latest { return none }

  var leave = earliest
  var points = points_between(@first, arrive, leave) + points_between(@second, leave + @drive, end)
  var best = Move { leave, points }

  // Each minute's delay swaps a minute at the second stop for one at the first. That gains or loses
  // the same until the hour changes at either, so the best move is at such a change, or at one end.
  while leave < latest {
    invariant earliest <= best.leave <= leave <= latest
    invariant points == @worth(arrive, leave) and best.points == @worth(arrive, best.leave)
    invariant every other in earliest..=leave {
      @worth(arrive, other) <= best.points - Int(other < best.leave)
    }

    resume = leave + @drive
    delay = min(min(60 - leave % 60, 60 - resume % 60), latest - leave)
    proof delay_is_even(self, arrive, leave, delay)
    points += delay * (Int(@first[leave / 60].score) - @second[resume / 60].score)
    leave += delay
    if points > best.points { best = Move { leave, points } }
  }

  best
}

// The latest that a stay from `start` can end, up to `end`, and be dark throughout.
fn dark_until(hours: [Sky], start: Int, end: Int) -> Int {
  require 0 <= start <= end <= 60 * hours.size
  claim start <= result <= end and is_dark_between(hours, start, result)
  claim result == end or not is_dark_in(hours, result)

  var minute = start
  while minute < end and hours[minute / 60].is_dark { minute = min(minute / 60 * 60 + 60, end) }
  minute
}

// The earliest that a stay until `end` can begin, back to `start`, and be dark throughout.
fn dark_since(hours: [Sky], start: Int, end: Int) -> Int {
  require 0 <= start <= end <= 60 * hours.size
  claim start <= result <= end and is_dark_between(hours, result, end)
  claim result == start or not is_dark_in(hours, result - 1)

  var minute = end
  while minute > start and hours[(minute - 1) / 60].is_dark {
    minute = max((minute - 1) / 60 * 60, start)
  }

  minute
}

// While neither stop's hour changes, each minute's delay gains or loses the same.
proof fn delay_is_even(stays: Stays, arrive: Int, leave: Int, delay: Int) {
  require delay >= 0, leave >= 0, leave + stays.drive < 60 * night.hours
  require leave % 60 + delay <= 60, (leave + stays.drive) % 60 + delay <= 60

  spec gain = Int(stays.first[leave / 60].score) - stays.second[(leave + stays.drive) / 60].score
  claim stays.worth(arrive, leave + delay) == stays.worth(arrive, leave) + delay * gain
  claim every other in leave..leave + delay {
    if gain > 0 {
      stays.worth(arrive, other) < stays.worth(arrive, leave + delay)
    } else {
      stays.worth(arrive, other) <= stays.worth(arrive, leave)
    }
  }

  decreases delay

  if delay > 0 { delay_is_even(stays, arrive, leave, delay - 1) }
}

spec fn is_sky_of(hours: [Sky], plan: Plan, forecast: Forecast, stop: Stop) -> Bool {
  every minute in 0..60 * hours.size {
    hours[minute / 60].score == score_at(plan, forecast, stop, minute)
      and hours[minute / 60].is_dark == is_dark_at(plan, forecast, stop, minute)
  }
}

proof fn stays_agree(plan: Plan, forecast: Forecast, route: Link, stays: Stays, arrive: Int) {
  require plan.has_ends_of(route), is_open(plan, route)
  require is_sky_of(stays.first, plan, forecast, plan.stops[route.from])
  require is_sky_of(stays.second, plan, forecast, plan.stops[route.to])
  require plan.two_stops is some(rules) and stays.least == rules.min_stay_minutes
  require stays.total == plan.tour.stay_minutes, stays.drive == route.drive_minutes
  require arrive - drive_out(plan, route) >= plan.tour.depart.minute
  require arrive - drive_out(plan, route) + drive_in_all(plan, route) + stays.total
    <= plan.tour.return_by.minute
  claim every leave: Int {
    stays.allows(arrive, leave) == is_allowed(plan, forecast, route, arrive, leave)
  }

  claim every leave: Int {
    if stays.allows(arrive, leave) {
      stays.worth(arrive, leave) == worth(plan, forecast, route, arrive, leave)
    }
  }

  visits.sums_agree(plan, forecast, plan.stops[route.from], stays.first)
  visits.sums_agree(plan, forecast, plan.stops[route.to], stays.second)
}
