// Puts the advice in words. They're proved to be those that proofs/wording.stet specifies.
import ./advice { Advice, Choice }
import ./forecast { Forecast }
import ./names { as_in_table }
import ./night { Minute, clock }
import ./plan { Link, Plan, Stop }
import ./proofs/wording
import ./staying_on
import ./trips { Trip }

pub fn decision(plan: Plan, forecast: Forecast, advised: Advice) -> Text {
  proved require wording.visit_keeps_to_the_tour(plan, advised.first)
    and wording.visit_keeps_to_the_tour(plan, advised.second)
  proved require if advised.offer is some(offer) {
    wording.trip_keeps_to_the_tour(plan, offer.trip)
  }

  claim wording.says(result, plan, forecast, advised)

  minimum = plan.limits.min_score
  if advised.first is none and advised.offer is none {
    return "CANCEL: no stop is open, dark and near enough with a score of {minimum} or more.\n"
  }

  first = if advised.first is some(choice) {
    visit_itinerary(plan, forecast, choice)
  } else {
    "none, as no single stop will do.\n"
  }

  second = if advised.second is some(choice) {
    visit_itinerary(plan, forecast, choice)
  } else {
    "none, as no other stop will do.\n"
  }

  two_stops = if advised.offer is some(offer) {
    "Two stops:     {trip_itinerary(plan, forecast, offer.trip)}"
  } else if plan.two_stops is not none {
    "Two stops:     none, as no move is worth making.\n"
  } else {
    ""
  }

  "GO\nFirst choice:  {first}Second choice: {second}{two_stops}"
}

fn visit_itinerary(plan: Plan, forecast: Forecast, choice: Choice) -> Text {
  proved require wording.visit_keeps_to_the_tour(plan, choice)
  claim result == wording.visit_text(plan, forecast, choice)

  stop = plan.stops[choice.stop]
  arrive = choice.visit.arrive
  leave = arrive + plan.tour.stay_minutes
  "{as_in_table(stop.name)}, score {advice.average_score(plan, choice.visit.points)}\n"
    + "  Depart at {clock(arrive - stop.drive_minutes)}, "
    + "watch from {clock(arrive)} to {clock(leave)}, "
    + "and be back at {clock(leave + stop.drive_minutes)}.\n"
    + stay_on_line(plan, forecast, stop, leave)
}

fn trip_itinerary(plan: Plan, forecast: Forecast, trip: Trip) -> Text {
  proved require wording.trip_keeps_to_the_tour(plan, trip)
  claim result == wording.trip_text(plan, forecast, trip)

  Trip { route, arrive, leave, points } = trip
  second = plan.stops[route.to]
  finish = arrive + plan.tour.stay_minutes + route.drive_minutes
  "{stop_names(plan, route)}, score {advice.average_score(plan, points)}\n"
    + "  Depart at {clock(trip.depart(plan))}, and watch from {clock(arrive)} to {clock(leave)}.\n"
    + "  Drive on, watch from {clock(leave + route.drive_minutes)} to {clock(finish)}, "
    + "and be back at {clock(finish + second.drive_minutes)}.\n"
    + stay_on_line(plan, forecast, second, finish)
}

// `finish` is when the planned watching ends, at this stop.
fn stay_on_line(plan: Plan, forecast: Forecast, stop: Stop, finish: Minute) -> Text {
  claim result == wording.stay_on_text(plan, forecast, stop, finish)

  if plan.tour.extra_minutes is none { return "" }
  leave = staying_on.until(plan, forecast, stop, finish)
  if leave == finish { return "  Don't stay on.\n" }
  "  If it's lively, stay on until {clock(leave)}, "
    + "and be back at {clock(leave + stop.drive_minutes)}.\n"
}

pub fn stop_names(plan: Plan, route: Link) -> Text {
  first = as_in_table(plan.stops[route.from].name)
  "{first}, then {as_in_table(plan.stops[route.to].name)}"
}
