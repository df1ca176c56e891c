// Puts the advice in words, and the reasons for it in tables.
import printf
import unicode { Align }
import ./advice { Advice, Choice }
import ./forecast { Forecast }
import ./night { clock }
import ./plan { Plan }
import ./visits { Sky, Verdict }

pub fn decision(plan: Plan, advised: Advice) -> Text {
  minimum = plan.limits.min_score
  first = advised.first
    else return "CANCEL: no stop is open, dark and near enough with a score of {minimum} or more.\n"
  second = if advised.second is some(choice) {
    itinerary(plan, choice)
  } else {
    "none, as no other stop will do.\n"
  }

  "GO\nFirst choice:  {itinerary(plan, first)}Second choice: {second}"
}

fn itinerary(plan: Plan, choice: Choice) -> Text {
  stop = plan.stops[choice.stop]
  arrive = choice.visit.arrive
  leave = arrive + plan.tour.stay_minutes
  "{printf.replace_control_chars(stop.name)}, score {advice.average_score(plan, choice.visit)}\n"
    + "  Depart at {clock(arrive - stop.drive_minutes)}, "
    + "watch from {clock(arrive)} to {clock(leave)}, "
    + "and be back at {clock(leave + stop.drive_minutes)}.\n"
}

// Each stop's score in each hour that the forecast or the tour covers, and its verdict.
pub fn stop_table(plan: Plan, forecast: Forecast, advised: Advice) -> Text {
  var hours = List<Int>()
  for n, slot in forecast.hours {
    is_on_tour = plan.tour.depart.minute < 60 * (n + 1) and 60 * n < plan.tour.return_by.minute
    if slot is not none or is_on_tour { hours.push(n) }
  }

  var rows: List<List<Text>> = [row_of("Stop", hours.map(n => clock(60 * n)), "Best visit")]
  for index, stop in plan.stops {
    skies = visits.skies(plan, forecast, stop)
    cells = hours.map(n => sky_text(skies[n]))
    rows.push(row_of(stop.name, cells, verdict_text(plan, advised.verdicts[index])))
  }

  alignments = [Align.left] + hours.map(_ => Align.right)
  unicode.format_table(rows, alignments)
    + "( ) not known to be dark enough   * a cautious value stands in for a missing forecast\n"
}

fn row_of(name: Str, cells: [Text], verdict: Str) -> List<Text> {
  var row: List<Text> = [name]
  row.extend(cells)
  row.push(verdict)
  row
}

// The spaces keep the digits in line.
fn sky_text(sky: Sky) -> Text {
  points = if sky.is_dark { "{sky.score} " } else { "({sky.score})" }
  points + if sky.has_gap { "*" } else { " " }
}

fn verdict_text(plan: Plan, verdict: Verdict) -> Text {
  match verdict {
    :road_closed => "road closed"
    :too_far => "too far to be back on time"
    :not_dark => "not dark for long enough"
    :visit(visit) => {
      summary = "{advice.average_score(plan, visit)} from {clock(visit.arrive)}"
      if advice.is_good_enough(plan, visit) { summary } else { "{summary}, too low" }
    }
  }
}
