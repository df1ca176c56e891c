// Gives the reasons for the advice: the table of stops, and a line for each link. What they print
// is only tested.
import unicode
import ./advice { Advice }
import ./forecast { Forecast }
import ./night { Minute, clock }
import ./plan { Plan }
import ./report { stop_names }
import ./visits { Obstacle, Sky, Verdict }

// Each stop's score in each hour that the forecast or the tour covers, and its verdict.
pub fn stop_table(plan: Plan, forecast: Forecast, advised: Advice) -> Text {
  var hours = List<Int>()
  for n, slot in forecast.hours {
    is_on_tour = plan.tour.depart.minute < 60 * (n + 1) and 60 * n < plan.tour.return_by.minute
    if slot is not none or is_on_tour { hours.push(n) }
  }

  // Only the names need a general table. The rest of each line is lined up here, which is quicker.
  titles = hours.map(n => clock(60 * n))
  skies = plan.stops.map(stop => visits.skies(plan, forecast, stop))
  widths = hours
    .map(n => skies.map(hourly => sky_width(hourly[n])).max() else 0)
    .map(widest => max(widest, title_width))

  var heading = ""
  for column, title in titles { heading.add("{title.pad_start(widths[column])}  ") }
  var rows: List<List<Text>> = [["Stop", heading + "Best visit"]]
  for index, stop in plan.stops {
    var line = ""
    for column, n in hours { add_sky(edit line, skies[index][n], widths[column]) }
    line.add(verdict_text(plan, advised.verdicts[index]))

    // `names.as_in_table` relies on nothing but `format_table` cleaning the name.
    rows.push([stop.name, line])
  }

  unicode.format_table(rows, [])
    + "( ) not known to be dark enough   * a cautious value stands in for a missing forecast\n"
}

const title_width = "00:00".size

fn sky_width(sky: Sky) -> Int {
  digits = 1 + Int(sky.score >= 10) + Int(sky.score >= 100)
  digits + if sky.is_dark { 2 } else { 3 }
}

// The spaces after the number keep the digits in line, and the last two part the columns.
fn add_sky(edit line: Text, sky: Sky, width: Int) {
  for _ in sky_width(sky)..width { line.push(' ') }
  if sky.is_dark { line.add("{sky.score} ") } else { line.add("({sky.score})") }
  line.add(if sky.has_gap { "*  " } else { "   " })
}

table obstacle_text(obstacle: Obstacle) -> Str {
  :road_closed => "road closed"
  :too_far     => "too far to be back on time"
  :not_dark    => "not dark for long enough"
}

fn verdict_text(plan: Plan, verdict: Verdict) -> Text {
  match verdict {
    :ruled_out(obstacle) => obstacle_text(obstacle)
    :visit(visit) => summary(plan, visit.points, visit.arrive)
  }
}

fn summary(plan: Plan, points: Int, arrive: Minute) -> Text {
  text = "{advice.average_score(plan, points)} from {clock(arrive)}"
  if advice.is_good_enough(plan, points) { text } else { "{text}, too low" }
}

// A line for each link with its verdict, and then a blank one. It's empty if there are no links.
pub fn link_lines(plan: Plan, advised: Advice) -> Text {
  some(rules) = plan.two_stops else return ""
  var lines = ""
  for index, link in rules.links {
    lines.add(match advised.link_verdicts[index] {
      :ruled_out(obstacle) => "{stop_names(plan, link)}: {obstacle_text(obstacle)}\n"
      :trip(trip) => "{stop_names(plan, trip.route)}: {summary(plan, trip.points, trip.arrive)}\n"
    })
  }

  if lines.is_empty() { lines } else { lines + "\n" }
}
