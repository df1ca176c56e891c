// What the advice has to say, which report.stet is proved against. The words look like a copy of
// that code's, but keep them apart, so that one slip can't change both.
import ../advice { Advice, Choice }
import ../forecast { Forecast }
import ../names { as_in_table }
import ../night { clock_face }
import ../plan { Plan, Stop }
import ../staying_on
import ../trips { Trip }

// Whether the text is the advice in words.
pub spec fn says(text: [u8], plan: Plan, forecast: Forecast, advised: Advice) -> Bool {
  if advised.first is none and advised.offer is none { return text == cancel_text(plan) }
  first = if advised.first is some(choice) {
    visit_text(plan, forecast, choice)
  } else {
    "none, as no single stop will do.\n".bytes
  }

  second = if advised.second is some(choice) {
    visit_text(plan, forecast, choice)
  } else {
    "none, as no other stop will do.\n".bytes
  }

  two_stops = if advised.offer is some(offer) {
    "Two stops:     ".bytes + trip_text(plan, forecast, offer.trip)
  } else if plan.two_stops is not none {
    "Two stops:     none, as no move is worth making.\n".bytes
  } else {
    "".bytes
  }

  text == "GO\nFirst choice:  ".bytes + first + "Second choice: ".bytes + second + two_stops
}

spec fn cancel_text(plan: Plan) -> [u8] {
  "CANCEL: no stop is open, dark and near enough with a score of ".bytes
    + signed_decimal(plan.limits.min_score)
    + " or more.\n".bytes
}

pub spec fn visit_text(plan: Plan, forecast: Forecast, choice: Choice) -> [u8] {
  some(stop) = plan.stops.get(choice.stop) else return []
  times = visit_timetable(plan, stop, choice.visit.arrive)
  as_in_table(stop.name).bytes
    + ", score ".bytes
    + signed_decimal(choice.visit.points / plan.tour.stay_minutes)
    + "\n  Depart at ".bytes
    + clock_face(times.depart)
    + ", watch from ".bytes
    + clock_face(times.arrive)
    + " to ".bytes
    + clock_face(times.leave)
    + ", and be back at ".bytes
    + clock_face(times.back)
    + ".\n".bytes
    + stay_on_text(plan, forecast, stop, times.leave)
}

// The four times that are printed for a choice, in minutes since noon.
spec data VisitTimetable { depart: Int, arrive: Int, leave: Int, back: Int }

spec fn visit_timetable(plan: Plan, stop: Stop, arrive: Int) -> VisitTimetable {
  leave = arrive + plan.tour.stay_minutes
  VisitTimetable {
    depart: arrive - stop.drive_minutes,
    arrive,
    leave,
    back: leave + stop.drive_minutes,
  }
}

// A driver who follows the printed times has long enough for each drive, and is back on time.
pub spec fn visit_keeps_to_the_tour(plan: Plan, choice: Choice?) -> Bool {
  some(Choice { stop: index, visit }) = choice else return true
  some(stop) = plan.stops.get(index) else return false
  times = visit_timetable(plan, stop, visit.arrive)
  plan.tour.depart.minute <= times.depart
    and times.depart + stop.drive_minutes <= times.arrive < times.leave
    and times.leave + stop.drive_minutes <= times.back <= plan.tour.return_by.minute
}

pub spec fn trip_text(plan: Plan, forecast: Forecast, trip: Trip) -> [u8] {
  some(first) = plan.stops.get(trip.route.from) else return []
  some(second) = plan.stops.get(trip.route.to) else return []
  times = trip_timetable(plan, first, second, trip)
  as_in_table(first.name).bytes
    + ", then ".bytes
    + as_in_table(second.name).bytes
    + ", score ".bytes
    + signed_decimal(trip.points / plan.tour.stay_minutes)
    + "\n  Depart at ".bytes
    + clock_face(times.depart)
    + ", and watch from ".bytes
    + clock_face(times.arrive)
    + " to ".bytes
    + clock_face(times.leave)
    + ".\n  Drive on, watch from ".bytes
    + clock_face(times.resume)
    + " to ".bytes
    + clock_face(times.finish)
    + ", and be back at ".bytes
    + clock_face(times.back)
    + ".\n".bytes
    + stay_on_text(plan, forecast, second, times.finish)
}

// The six times that are printed for a two-stop trip, in minutes since noon.
spec data TripTimetable {
  depart: Int,
  arrive: Int,
  leave: Int,
  resume: Int,
  finish: Int,
  back: Int,
}

spec fn trip_timetable(plan: Plan, first: Stop, second: Stop, trip: Trip) -> TripTimetable {
  finish = trip.arrive + plan.tour.stay_minutes + trip.route.drive_minutes
  TripTimetable {
    depart: trip.arrive - first.drive_minutes,
    arrive: trip.arrive,
    leave: trip.leave,
    resume: trip.leave + trip.route.drive_minutes,
    finish,
    back: finish + second.drive_minutes,
  }
}

// A driver who follows the printed times has just long enough for each of the three drives, watches
// for the whole stay, and is back on time.
pub spec fn trip_keeps_to_the_tour(plan: Plan, trip: Trip) -> Bool {
  some(first) = plan.stops.get(trip.route.from) else return false
  some(second) = plan.stops.get(trip.route.to) else return false
  times = trip_timetable(plan, first, second, trip)
  plan.tour.depart.minute <= times.depart
    and times.depart + first.drive_minutes == times.arrive < times.leave
    and times.leave + trip.route.drive_minutes == times.resume < times.finish
    and times.finish + second.drive_minutes == times.back <= plan.tour.return_by.minute
    and times.leave - times.arrive + times.finish - times.resume == plan.tour.stay_minutes
}

pub spec fn stay_on_text(plan: Plan, forecast: Forecast, stop: Stop, finish: Int) -> [u8] {
  some(most) = plan.tour.extra_minutes else return []
  added = staying_on.added(plan, forecast, stop, finish, most)
  if added == 0 { return "  Don't stay on.\n".bytes }
  "  If it's lively, stay on until ".bytes
    + clock_face(finish + added)
    + ", and be back at ".bytes
    + clock_face(finish + added + stop.drive_minutes)
    + ".\n".bytes
}
