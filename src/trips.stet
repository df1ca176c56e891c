// Finds the best two-stop trip along one link.
import ./forecast { Forecast }
import ./night { Minute }
import ./plan { Link, Plan, TwoStops }
import ./visits { Sky, points_between }

// `route` is the link in the direction that it's driven. `arrive` and `leave` are the times at the
// first stop, and `points` adds up the score over each minute of both stays.
pub data Trip { route: Link, arrive: Minute, leave: Minute, points: Int }

// The best trip that a link allows, or why it allows none.
pub type Verdict = trip(Trip) | road_closed | too_far | not_dark

// From the depot to one end, along the link, and home from the other end.
pub fn driving_minutes(plan: Plan, link: Link) -> Int {
  require plan.has_ends_of(link)

  plan.stops[link.from].drive_minutes + link.drive_minutes + plan.stops[link.to].drive_minutes
}

pub fn Trip.depart(self, plan: Plan) -> Int {
  require plan.has_ends_of(@route)

  @arrive - plan.stops[@route.from].drive_minutes
}

// A tie goes to the earlier departure, then to the direction as listed, and then to the earlier
// move.
pub fn best_trip(plan: Plan, forecast: Forecast, rules: TwoStops, link: Link) -> Verdict {
  require plan.has_ends_of(link)
  require plan.stops[link.from].is_on(forecast), plan.stops[link.to].is_on(forecast)

  roads = [plan.stops[link.from].road, link.road, plan.stops[link.to].road]
  if roads.has(:closed) { return :road_closed }
  away = driving_minutes(plan, link) + plan.tour.stay_minutes
  if plan.tour.depart.minute + away > plan.tour.return_by.minute { return :too_far }

  listed = best_one_way(plan, forecast, rules, link)
  opposite = best_one_way(plan, forecast, rules, link.reversed())
  match (listed, opposite) {
    (some(one), some(other)) => :trip(if rank(plan, other) > rank(plan, one) { other } else { one })
    (some(only), none) | (none, some(only)) => :trip(only)
    (none, none) => :not_dark
  }
}

fn rank(plan: Plan, trip: Trip) -> (Int, Int) { (trip.points, -trip.depart(plan)) }

// The best trip in the route's own direction, and the earliest if several tie.
fn best_one_way(plan: Plan, forecast: Forecast, rules: TwoStops, route: Link) -> Trip? {
  (first, second) = (plan.stops[route.from], plan.stops[route.to])
  stays = Stays {
    first: visits.skies(plan, forecast, first),
    second: visits.skies(plan, forecast, second),
    total: plan.tour.stay_minutes,
    least: rules.min_stay_minutes,
    drive: route.drive_minutes,
  }

  first_arrival = plan.tour.depart.minute + first.drive_minutes
  last_arrival = plan.tour.return_by.minute - second.drive_minutes - stays.drive - stays.total
  var best: Trip? = none
  for arrive in first_arrival..last_arrival + 1 {
    Move { leave, points } = stays.best_move(arrive) else continue
    if not (best is some(leader) and leader.points >= points) {
      best = Trip { route, arrive, leave, points }
    }
  }

  best
}

// Each stop's sky in each hour, and the minutes of both stays, of the shortest stay and of the
// drive.
data Stays { first: List<Sky>, second: List<Sky>, total: Size, least: Size, drive: Size }

data Move { leave: Minute, points: Int }

// The best time to leave the first stop, and the earliest if several tie.
fn Stays.best_move(self, arrive: Int) -> Move? {
  end = arrive + @total + @drive
  earliest = max(arrive + @least, dark_since(@second, arrive + @drive, end) - @drive)
  latest = min(arrive + @total - @least, dark_until(@first, arrive, arrive + @total))
  if earliest > latest { return none }

  var leave = earliest
  var points = points_between(@first, arrive, leave) + points_between(@second, leave + @drive, end)
  var best = Move { leave, points }

  // Each minute's delay swaps a minute at the second stop for one at the first. That gains or loses
  // the same until the hour changes at either, so the best move is at such a change, or at one end.
  while leave < latest {
    resume = leave + @drive
    delay = min(min(60 - leave % 60, 60 - resume % 60), latest - leave)
    points += delay * (Int(@first[leave / 60].score) - @second[resume / 60].score)
    leave += delay
    if points > best.points { best = Move { leave, points } }
  }

  best
}

// The latest that a stay from `start` can end, up to `end`, and be dark throughout.
fn dark_until(hours: [Sky], start: Int, end: Int) -> Int {
  var minute = start
  while minute < end and hours[minute / 60].is_dark { minute = min(minute / 60 * 60 + 60, end) }
  minute
}

// The earliest that a stay until `end` can begin, back to `start`, and be dark throughout.
fn dark_since(hours: [Sky], start: Int, end: Int) -> Int {
  var minute = end
  while minute > start and hours[(minute - 1) / 60].is_dark {
    minute = max((minute - 1) / 60 * 60, start)
  }

  minute
}
