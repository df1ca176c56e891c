// Puts the advice in words, and the reasons for it in tables.
import unicode
import ./advice { Advice, Choice }
import ./forecast { Forecast }
import ./night { Minute, clock, clock_face }
import ./plan { Link, Plan, Stop }
import ./staying_on
import ./trips { Trip }
import ./visits { Obstacle, Sky, Verdict }

pub fn decision(plan: Plan, forecast: Forecast, advised: Advice) -> Text {
  proved require visit_keeps_to_the_tour(plan, advised.first)
    and visit_keeps_to_the_tour(plan, advised.second)
  proved require if advised.offer is some(offer) { trip_keeps_to_the_tour(plan, offer.trip) }
  claim says(result, plan, forecast, advised)

  minimum = plan.limits.min_score
  if advised.first is none and advised.offer is none {
    return "CANCEL: no stop is open, dark and near enough with a score of {minimum} or more.\n"
  }

  first = if advised.first is some(choice) {
    visit_itinerary(plan, forecast, choice)
  } else {
    "none, as no single stop will do.\n"
  }

  second = if advised.second is some(choice) {
    visit_itinerary(plan, forecast, choice)
  } else {
    "none, as no other stop will do.\n"
  }

  two_stops = if advised.offer is some(offer) {
    "Two stops:     {trip_itinerary(plan, forecast, offer.trip)}"
  } else if plan.two_stops is not none {
    "Two stops:     none, as no move is worth making.\n"
  } else {
    ""
  }

  "GO\nFirst choice:  {first}Second choice: {second}{two_stops}"
}

// Whether the text is the advice in words.
pub spec fn says(text: [u8], plan: Plan, forecast: Forecast, advised: Advice) -> Bool {
  if advised.first is none and advised.offer is none { return text == cancel_text(plan) }
  first = if advised.first is some(choice) {
    visit_text(plan, forecast, choice)
  } else {
    "none, as no single stop will do.\n".bytes
  }

  second = if advised.second is some(choice) {
    visit_text(plan, forecast, choice)
  } else {
    "none, as no other stop will do.\n".bytes
  }

  two_stops = if advised.offer is some(offer) {
    "Two stops:     ".bytes + trip_text(plan, forecast, offer.trip)
  } else if plan.two_stops is not none {
    "Two stops:     none, as no move is worth making.\n".bytes
  } else {
    "".bytes
  }

  text == "GO\nFirst choice:  ".bytes + first + "Second choice: ".bytes + second + two_stops
}

spec fn cancel_text(plan: Plan) -> [u8] {
  "CANCEL: no stop is open, dark and near enough with a score of ".bytes
    + signed_decimal(plan.limits.min_score)
    + " or more.\n".bytes
}

spec fn visit_text(plan: Plan, forecast: Forecast, choice: Choice) -> [u8] {
  some(stop) = plan.stops.get(choice.stop) else return []
  times = visit_timetable(plan, stop, choice.visit.arrive)
  as_in_table(stop.name).bytes
    + ", score ".bytes
    + signed_decimal(choice.visit.points / plan.tour.stay_minutes)
    + "\n  Depart at ".bytes
    + clock_face(times.depart)
    + ", watch from ".bytes
    + clock_face(times.arrive)
    + " to ".bytes
    + clock_face(times.leave)
    + ", and be back at ".bytes
    + clock_face(times.back)
    + ".\n".bytes
    + stay_on_text(plan, forecast, stop, times.leave)
}

// The four times that are printed for a choice, in minutes since noon.
spec data VisitTimetable { depart: Int, arrive: Int, leave: Int, back: Int }

spec fn visit_timetable(plan: Plan, stop: Stop, arrive: Int) -> VisitTimetable {
  leave = arrive + plan.tour.stay_minutes
  VisitTimetable {
    depart: arrive - stop.drive_minutes,
    arrive,
    leave,
    back: leave + stop.drive_minutes,
  }
}

// A driver who follows the printed times has long enough for each drive, and is back on time.
spec fn visit_keeps_to_the_tour(plan: Plan, choice: Choice?) -> Bool {
  some(Choice { stop: index, visit }) = choice else return true
  some(stop) = plan.stops.get(index) else return false
  times = visit_timetable(plan, stop, visit.arrive)
  plan.tour.depart.minute <= times.depart
    and times.depart + stop.drive_minutes <= times.arrive < times.leave
    and times.leave + stop.drive_minutes <= times.back <= plan.tour.return_by.minute
}

fn visit_itinerary(plan: Plan, forecast: Forecast, choice: Choice) -> Text {
  proved require visit_keeps_to_the_tour(plan, choice)
  claim result == visit_text(plan, forecast, choice)

  stop = plan.stops[choice.stop]
  arrive = choice.visit.arrive
  leave = arrive + plan.tour.stay_minutes
  "{as_in_table(stop.name)}, score {advice.average_score(plan, choice.visit.points)}\n"
    + "  Depart at {clock(arrive - stop.drive_minutes)}, "
    + "watch from {clock(arrive)} to {clock(leave)}, "
    + "and be back at {clock(leave + stop.drive_minutes)}.\n"
    + stay_on_line(plan, forecast, stop, leave)
}

spec fn trip_text(plan: Plan, forecast: Forecast, trip: Trip) -> [u8] {
  some(first) = plan.stops.get(trip.route.from) else return []
  some(second) = plan.stops.get(trip.route.to) else return []
  times = trip_timetable(plan, first, second, trip)
  as_in_table(first.name).bytes
    + ", then ".bytes
    + as_in_table(second.name).bytes
    + ", score ".bytes
    + signed_decimal(trip.points / plan.tour.stay_minutes)
    + "\n  Depart at ".bytes
    + clock_face(times.depart)
    + ", and watch from ".bytes
    + clock_face(times.arrive)
    + " to ".bytes
    + clock_face(times.leave)
    + ".\n  Drive on, watch from ".bytes
    + clock_face(times.resume)
    + " to ".bytes
    + clock_face(times.finish)
    + ", and be back at ".bytes
    + clock_face(times.back)
    + ".\n".bytes
    + stay_on_text(plan, forecast, second, times.finish)
}

// The six times that are printed for a two-stop trip, in minutes since noon.
spec data TripTimetable {
  depart: Int,
  arrive: Int,
  leave: Int,
  resume: Int,
  finish: Int,
  back: Int,
}

spec fn trip_timetable(plan: Plan, first: Stop, second: Stop, trip: Trip) -> TripTimetable {
  finish = trip.arrive + plan.tour.stay_minutes + trip.route.drive_minutes
  TripTimetable {
    depart: trip.arrive - first.drive_minutes,
    arrive: trip.arrive,
    leave: trip.leave,
    resume: trip.leave + trip.route.drive_minutes,
    finish,
    back: finish + second.drive_minutes,
  }
}

// A driver who follows the printed times has just long enough for each of the three drives, watches
// for the whole stay, and is back on time.
spec fn trip_keeps_to_the_tour(plan: Plan, trip: Trip) -> Bool {
  some(first) = plan.stops.get(trip.route.from) else return false
  some(second) = plan.stops.get(trip.route.to) else return false
  times = trip_timetable(plan, first, second, trip)
  plan.tour.depart.minute <= times.depart
    and times.depart + first.drive_minutes == times.arrive < times.leave
    and times.leave + trip.route.drive_minutes == times.resume < times.finish
    and times.finish + second.drive_minutes == times.back <= plan.tour.return_by.minute
    and times.leave - times.arrive + times.finish - times.resume == plan.tour.stay_minutes
}

fn trip_itinerary(plan: Plan, forecast: Forecast, trip: Trip) -> Text {
  proved require trip_keeps_to_the_tour(plan, trip)
  claim result == trip_text(plan, forecast, trip)

  Trip { route, arrive, leave, points } = trip
  second = plan.stops[route.to]
  finish = arrive + plan.tour.stay_minutes + route.drive_minutes
  "{stop_names(plan, route)}, score {advice.average_score(plan, points)}\n"
    + "  Depart at {clock(trip.depart(plan))}, and watch from {clock(arrive)} to {clock(leave)}.\n"
    + "  Drive on, watch from {clock(leave + route.drive_minutes)} to {clock(finish)}, "
    + "and be back at {clock(finish + second.drive_minutes)}.\n"
    + stay_on_line(plan, forecast, second, finish)
}

spec fn stay_on_text(plan: Plan, forecast: Forecast, stop: Stop, finish: Int) -> [u8] {
  some(most) = plan.tour.extra_minutes else return []
  added = staying_on.added(plan, forecast, stop, finish, most)
  if added == 0 { return "  Don't stay on.\n".bytes }
  "  If it's lively, stay on until ".bytes
    + clock_face(finish + added)
    + ", and be back at ".bytes
    + clock_face(finish + added + stop.drive_minutes)
    + ".\n".bytes
}

// `finish` is when the planned watching ends, at this stop.
fn stay_on_line(plan: Plan, forecast: Forecast, stop: Stop, finish: Minute) -> Text {
  claim result == stay_on_text(plan, forecast, stop, finish)

  if plan.tour.extra_minutes is none { return "" }
  leave = staying_on.until(plan, forecast, stop, finish)
  if leave == finish { return "  Don't stay on.\n" }
  "  If it's lively, stay on until {clock(leave)}, "
    + "and be back at {clock(leave + stop.drive_minutes)}.\n"
}

fn stop_names(plan: Plan, route: Link) -> Text {
  first = as_in_table(plan.stops[route.from].name)
  "{first}, then {as_in_table(plan.stops[route.to].name)}"
}

// A table leaves out direction marks that can't be seen, and replaces what could break a line.
fn as_in_table(name: Str) -> Text { unicode.format_table([[name]], []).trim_suffix("\n") }

// Each stop's score in each hour that the forecast or the tour covers, and its verdict.
pub fn stop_table(plan: Plan, forecast: Forecast, advised: Advice) -> Text {
  var hours = List<Int>()
  for n, slot in forecast.hours {
    is_on_tour = plan.tour.depart.minute < 60 * (n + 1) and 60 * n < plan.tour.return_by.minute
    if slot is not none or is_on_tour { hours.push(n) }
  }

  // Only the names need a general table. The rest of each line is lined up here, which is quicker.
  titles = hours.map(n => clock(60 * n))
  skies = plan.stops.map(stop => visits.skies(plan, forecast, stop))
  widths = hours
    .map(n => skies.map(hourly => sky_width(hourly[n])).max() else 0)
    .map(widest => max(widest, title_width))

  var heading = ""
  for column, title in titles { heading.add("{title.pad_start(widths[column])}  ") }
  var rows: List<List<Text>> = [["Stop", heading + "Best visit"]]
  for index, stop in plan.stops {
    var line = ""
    for column, n in hours { add_sky(edit line, skies[index][n], widths[column]) }
    line.add(verdict_text(plan, advised.verdicts[index]))
    rows.push([stop.name, line])
  }

  unicode.format_table(rows, [])
    + "( ) not known to be dark enough   * a cautious value stands in for a missing forecast\n"
}

const title_width = "00:00".size

fn sky_width(sky: Sky) -> Int {
  digits = 1 + Int(sky.score >= 10) + Int(sky.score >= 100)
  digits + if sky.is_dark { 2 } else { 3 }
}

// The spaces after the number keep the digits in line, and the last two part the columns.
fn add_sky(edit line: Text, sky: Sky, width: Int) {
  for _ in sky_width(sky)..width { line.push(' ') }
  if sky.is_dark { line.add("{sky.score} ") } else { line.add("({sky.score})") }
  line.add(if sky.has_gap { "*  " } else { "   " })
}

table obstacle_text(obstacle: Obstacle) -> Str {
  :road_closed => "road closed"
  :too_far     => "too far to be back on time"
  :not_dark    => "not dark for long enough"
}

fn verdict_text(plan: Plan, verdict: Verdict) -> Text {
  match verdict {
    :ruled_out(obstacle) => obstacle_text(obstacle)
    :visit(visit) => summary(plan, visit.points, visit.arrive)
  }
}

fn summary(plan: Plan, points: Int, arrive: Minute) -> Text {
  text = "{advice.average_score(plan, points)} from {clock(arrive)}"
  if advice.is_good_enough(plan, points) { text } else { "{text}, too low" }
}

// A line for each link with its verdict, and then a blank one. It's empty if there are no links.
pub fn link_lines(plan: Plan, advised: Advice) -> Text {
  some(rules) = plan.two_stops else return ""
  var lines = ""
  for index, link in rules.links {
    lines.add(match advised.link_verdicts[index] {
      :ruled_out(obstacle) => "{stop_names(plan, link)}: {obstacle_text(obstacle)}\n"
      :trip(trip) => "{stop_names(plan, trip.route)}: {summary(plan, trip.points, trip.arrive)}\n"
    })
  }

  if lines.is_empty() { lines } else { lines + "\n" }
}
