// Chooses the first and second stops and any two-stop trip, or advises canceling.
import ./forecast { Forecast }
import ./plan { Link, Plan, TwoStops }
import ./trips { Trip }
import ./visits { Verdict, Visit }

// `stop` is a position in the plan's stops.
pub data Choice { stop: Size, visit: Visit }

// `link` is a position in the plan's links.
pub data Offer { link: Size, trip: Trip }

// There's a verdict for each stop, and for each link. With no first choice and no offer, the advice
// is to cancel.
pub data Advice {
  verdicts: List<Verdict>,
  first: Choice?,
  second: Choice?,
  link_verdicts: List<trips.Verdict>,
  offer: Offer?,
}

pub fn advise(plan: Plan, forecast: Forecast) -> Advice {
  require every stop in plan.stops { stop.is_on(forecast) }
  claim result.verdicts.size == plan.stops.size
  claim is_best(plan, forecast, result.first, none)
  claim is_best(plan, forecast, result.second, result.first?.stop)
  claim if result.first is none { result.second is none }
  claim wins_its_ties(plan, forecast, result.first, none)
  claim wins_its_ties(plan, forecast, result.second, result.first?.stop)
  claim is_harmless_visit(plan, forecast, result.first)
    and is_harmless_visit(plan, forecast, result.second)
  claim judges_each_link(plan, forecast, result.link_verdicts)
  claim if result.offer is some(offer) {
    is_best_trip(plan, forecast, offer)
      and deserves_an_offer(plan, offer.trip.points, result.first)
      and is_harmless_trip(plan, forecast, offer.trip)
  }

  claim if result.offer is none { no_trip_deserves_an_offer(plan, forecast, result.first) }

  verdicts = plan.stops.map(stop => visits.best_visit(plan, forecast, stop))
  first = best_choice(plan, verdicts, none)
  second = best_choice(plan, verdicts, first?.stop)
  some(rules) = plan.two_stops
    else return Advice { verdicts, first, second, link_verdicts: [], offer: none }
  link_verdicts = rules.links.map(link => trips.best_trip(plan, forecast, rules, link))
  var offer = best_of_links(plan, link_verdicts)
  if offer is some(best) and not is_worth_offering(plan, rules, best.trip, first) { offer = none }
  Advice { verdicts, first, second, link_verdicts, offer }
}

// With other links, or with no `two_stops` at all, the choices are the same.
pub proof fn links_never_change_the_choices(plan: Plan, other: Plan, forecast: Forecast) {
  require (plan.weights, plan.limits, plan.tour) == (other.weights, other.limits, other.tour)
  require plan.stops == other.stops, every stop in plan.stops { stop.is_on(forecast) }
  claim advise(plan, forecast).first == advise(other, forecast).first
  claim advise(plan, forecast).second == advise(other, forecast).second

  prove every stop in plan.stops {
    every arrive: Int {
      visits.is_allowed(plan, forecast, stop, arrive)
          == visits.is_allowed(other, forecast, stop, arrive)
        and if visits.is_allowed(plan, forecast, stop, arrive) {
          visits.worth(plan, forecast, stop, arrive) == visits.worth(other, forecast, stop, arrive)
        }
    }
  }
}

// With another `extra_minutes` or `grid`, or with none, the choices and the offer are the same.
pub proof fn neither_grid_nor_extra_minutes_changes_the_advice(
  plan: Plan,
  other: Plan,
  forecast: Forecast,
) {
  require (plan.weights, plan.limits, plan.stops) == (other.weights, other.limits, other.stops)
  require plan.two_stops == other.two_stops
  require (plan.tour.depart, plan.tour.return_by, plan.tour.stay_minutes)
    == (other.tour.depart, other.tour.return_by, other.tour.stay_minutes)
  require every stop in plan.stops { stop.is_on(forecast) }
  claim advise(plan, forecast).first == advise(other, forecast).first
  claim advise(plan, forecast).second == advise(other, forecast).second
  claim advise(plan, forecast).offer == advise(other, forecast).offer
}

// Whether the choice is an allowed visit that reaches the minimum score, and no allowed visit is
// worth more. If there's no choice, none may reach the minimum. The stop `taken` is left out.
spec fn is_best(plan: Plan, forecast: Forecast, choice: Choice?, taken: Size?) -> Bool {
  needed = plan.limits.min_score * plan.tour.stay_minutes
  some(Choice { stop, visit }) = choice else return none_beats(plan, forecast, needed - 1, taken)
  stop < plan.stops.size
    and stop != taken
    and visits.is_allowed(plan, forecast, plan.stops[stop], visit.arrive)
    and visit.points == visits.worth(plan, forecast, plan.stops[stop], visit.arrive)
    and visit.points >= needed
    and none_beats(plan, forecast, visit.points, taken)
}

spec fn none_beats(plan: Plan, forecast: Forecast, points: Int, taken: Size?) -> Bool {
  every index, stop in plan.stops {
    every arrive: Int {
      if index != taken and visits.is_allowed(plan, forecast, stop, arrive) {
        visits.worth(plan, forecast, stop, arrive) <= points
      }
    }
  }
}

// Of the allowed visits that are worth as much, the choice has the shortest drive, then the stop
// that's listed first, and then the earliest time.
spec fn wins_its_ties(plan: Plan, forecast: Forecast, choice: Choice?, taken: Size?) -> Bool {
  some(Choice { stop, visit }) = choice else return true
  some(chosen) = plan.stops.get(stop) else return false
  every index, other in plan.stops {
    every arrive: Int {
      if index != taken
          and visits.is_allowed(plan, forecast, other, arrive)
          and visits.worth(plan, forecast, other, arrive) == visit.points {
        (chosen.drive_minutes, stop, visit.arrive) <= (other.drive_minutes, index, arrive)
      }
    }
  }
}

// Whatever the operator's limits are, the road isn't closed, the bus isn't late, the sun isn't up,
// and there's something to see.
spec fn is_harmless_visit(plan: Plan, forecast: Forecast, choice: Choice?) -> Bool {
  some(Choice { stop: index, visit }) = choice else return true
  some(stop) = plan.stops.get(index) else return false
  leaving = visit.arrive + plan.tour.stay_minutes
  stop.road != :closed
    and leaving + stop.drive_minutes <= plan.tour.return_by.minute
    and visit.points > 0
    and every minute in visit.arrive..leaving { is_after_sunset(forecast, minute) }
}

pub spec fn judges_each_link(plan: Plan, forecast: Forecast, verdicts: [trips.Verdict]) -> Bool {
  some(rules) = plan.two_stops else return verdicts.size == 0
  verdicts.size == rules.links.size and every index, link in rules.links {
    trips.is_best_along(plan, forecast, link, verdicts[index])
  }
}

// Whether the offer is an allowed trip along its link, and no allowed trip along any link comes
// before it.
spec fn is_best_trip(plan: Plan, forecast: Forecast, offer: Offer) -> Bool {
  some(rules) = plan.two_stops else return false
  some(chosen) = rules.links.get(offer.link) else return false
  trip = offer.trip
  trips.follows(trip.route, chosen)
    and trip.is_possible(plan, forecast)
    and every index, link in rules.links {
      every route: Link, arrive: Int, leave: Int {
        if trips.follows(route, link) and trips.is_allowed(plan, forecast, route, arrive, leave) {
          order(plan, forecast, offer.link, chosen, trip.route, trip.arrive, trip.leave)
            <= order(plan, forecast, index, link, route, arrive, leave)
        }
      }
    }
}

// The most points come first, and then the least driving in all, the link that's listed first, the
// earliest departure, the direction as listed and the earliest move.
spec fn order(
  plan: Plan,
  forecast: Forecast,
  index: Int,
  link: Link,
  route: Link,
  arrive: Int,
  leave: Int,
) -> (Int, Int, Int, Int, Int, Int) {
  (
    -trips.worth(plan, forecast, route, arrive, leave),
    trips.drive_in_all(plan, route),
    index,
    arrive - trips.drive_out(plan, route),
    Int(route != link),
    leave,
  )
}

// Whether the trip's printed score reaches the minimum, and gains enough on any first choice's.
spec fn deserves_an_offer(plan: Plan, points: Int, first: Choice?) -> Bool {
  some(rules) = plan.two_stops else return false
  stay = plan.tour.stay_minutes
  points / stay >= plan.limits.min_score
    and if first is some(choice) { points / stay - choice.visit.points / stay >= rules.min_gain }
}

spec fn no_trip_deserves_an_offer(plan: Plan, forecast: Forecast, first: Choice?) -> Bool {
  some(rules) = plan.two_stops else return true
  every link in rules.links {
    every route: Link, arrive: Int, leave: Int {
      if trips.follows(route, link) and trips.is_allowed(plan, forecast, route, arrive, leave) {
        not deserves_an_offer(plan, trips.worth(plan, forecast, route, arrive, leave), first)
      }
    }
  }
}

// Whatever the operator's limits are, the bus moves along a road that she listed, no road is
// closed, the bus isn't late, the sun isn't up while we watch, and there's something to see.
spec fn is_harmless_trip(plan: Plan, forecast: Forecast, trip: Trip) -> Bool {
  some(rules) = plan.two_stops else return false
  some(first) = plan.stops.get(trip.route.from) else return false
  some(second) = plan.stops.get(trip.route.to) else return false
  drive = trip.route.drive_minutes
  finish = trip.arrive + plan.tour.stay_minutes + drive
  (any link in rules.links { trips.follows(trip.route, link) and link.road != :closed })
    and first.road != :closed
    and second.road != :closed
    and finish + second.drive_minutes <= plan.tour.return_by.minute
    and trip.points > 0
    and every minute in trip.arrive..finish {
      trip.leave <= minute < trip.leave + drive or is_after_sunset(forecast, minute)
    }
}

spec fn is_after_sunset(forecast: Forecast, minute: Int) -> Bool {
  forecast.hours.get(minute / 60) is some(some(hour)) and hour.sun is some(sun) and sun <= 0
}

// A tie goes to the shorter drive, and then to the stop that's listed first.
fn best_choice(plan: Plan, verdicts: [Verdict], taken: Size?) -> Choice? {
  require verdicts.size == plan.stops.size
  claim leads(plan, verdicts, verdicts.size, result, taken)

  var best: Choice? = none
  for stop, verdict in verdicts {
    :visit(visit) = verdict else continue
    if stop == taken or not is_good_enough(plan, visit.points) { continue }
    choice = Choice { stop, visit }
    if best is some(leader) and rank(plan, leader) >= rank(plan, choice) { continue }
    best = choice
  }

  best
}

// Whether `best` is the best of the first `count` verdicts that are good enough.
spec fn leads(plan: Plan, verdicts: [Verdict], count: Int, best: Choice?, taken: Size?) -> Bool {
  require 0 <= count <= verdicts.size == plan.stops.size

  needed = plan.limits.min_score * plan.tour.stay_minutes
  most = if best is some(choice) { choice.visit.points } else { needed - 1 }
  is_eligible = if best is some(Choice { stop, visit }) {
    stop < count and stop != taken and verdicts[stop] == :visit(visit) and most >= needed
  } else {
    true
  }

  is_eligible and every stop in 0..count {
    if stop != taken and verdicts[stop] is :visit(visit) {
      visit.points <= most
        and if best is some(choice) and visit.points == most {
          (plan.stops[choice.stop].drive_minutes, choice.stop)
            <= (plan.stops[stop].drive_minutes, stop)
        }
    }
  }
}

fn rank(plan: Plan, choice: Choice) -> (Int, Int) {
  (choice.visit.points, -plan.stops[choice.stop].drive_minutes)
}

// A tie goes to the least driving in all, and then to the link that's listed first.
fn best_of_links(plan: Plan, verdicts: [trips.Verdict]) -> Offer? {
  require every verdict in verdicts {
    if verdict is :trip(trip) { plan.has_ends_of(trip.route) }
  }

  claim leads_the_links(plan, verdicts, verdicts.size, result)

  var best: Offer? = none
  for link, verdict in verdicts {
    :trip(trip) = verdict else continue
    if best is some(leader) and trip_rank(plan, leader.trip) >= trip_rank(plan, trip) { continue }
    best = Offer { link, trip }
  }

  best
}

// Whether `best` is the best of the trips in the first `count` verdicts.
spec fn leads_the_links(plan: Plan, verdicts: [trips.Verdict], count: Int, best: Offer?) -> Bool {
  require 0 <= count <= verdicts.size

  (if best is some(Offer { link, trip }) { link < count and verdicts[link] == :trip(trip) })
    and every index in 0..count {
      if verdicts[index] is :trip(other) {
        best is some(Offer { link, trip })
          and (-trip.points, trips.drive_in_all(plan, trip.route), link)
            <= (-other.points, trips.drive_in_all(plan, other.route), index)
      }
    }
}

fn trip_rank(plan: Plan, trip: Trip) -> (Int, Int) {
  (trip.points, -trips.driving_minutes(plan, trip.route))
}

// The gain is between the scores as they're printed.
fn is_worth_offering(plan: Plan, rules: TwoStops, trip: Trip, first: Choice?) -> Bool {
  if not is_good_enough(plan, trip.points) { return false }
  some(choice) = first else return true
  average_score(plan, trip.points) >= average_score(plan, choice.visit.points) + rules.min_gain
}

pub fn is_good_enough(plan: Plan, points: Int) -> Bool {
  average_score(plan, points) >= plan.limits.min_score
}

// Rounds down, so a visit or a trip never seems to reach a minimum that it misses.
pub fn average_score(plan: Plan, points: Int) -> Int { points / plan.tour.stay_minutes }
