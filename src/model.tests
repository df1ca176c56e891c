// The plain version that tests compare the program with. It uses the program's types, but calls
// none of its code, so that one slip can't change both.
import ./forecast { Forecast, Height, Place }
import ./plan { Plan, Stop }
import ./score { Cell, Light, Percent, Weights }
import ./survey { Request }
import ./tiles { Layout }

// A forecast with every cell of every hour, row by row.
pub data WholeHour { sun: Height?, moon: Height?, lit: Percent?, cells: List<Cell> }
pub data WholeNight { columns: Size, rows: Size, hours: List<WholeHour?> }

// All that the program keeps of a forecast, in a form that can be compared.
pub data Summary {
  columns: Size,
  rows: Size,
  layout: Layout,
  places: Map<Place, Size>,
  hours: List<HourSummary?>,
}

pub data HourSummary {
  sun: Height?,
  moon: Height?,
  lit: Percent?,
  cells: List<Cell>,
  tiles: List<Percent>,
}

pub fn kept(forecast: Forecast) -> Summary {
  hours = forecast.hours.map(slot => slot.map(hour => HourSummary {
    sun: hour.sun,
    moon: hour.moon,
    lit: hour.lit,
    cells: hour.cells,
    tiles: hour.tiles,
  }))

  Summary {
    columns: forecast.columns,
    rows: forecast.rows,
    layout: forecast.layout,
    places: forecast.places,
    hours,
  }
}

// What the program should keep of a forecast.
pub fn summary(night: WholeNight, request: Request) -> Summary {
  var scale = 1
  while max(night.columns, night.rows).ceil_div(scale) > request.most_tiles { scale += 1 }
  layout = Layout {
    scale,
    columns: night.columns.ceil_div(scale),
    rows: night.rows.ceil_div(scale),
  }

  var places = Map<Place, Size>(), offsets = List<Int>()
  for at in 0..night.columns * night.rows {
    place = Place { column: at % night.columns + 1, row: at / night.columns + 1 }
    if request.places.has(place) {
      places[place] = offsets.size
      offsets.push(at)
    }
  }

  hours = night.hours.map(slot => slot.map(hour => {
    light = light_of(hour)
    scores = hour.cells.map(cell => score_of(cell, light, request.weights))
    HourSummary {
      sun: hour.sun,
      moon: hour.moon,
      lit: hour.lit,
      cells: offsets.map(at => hour.cells[at]),
      tiles: averages(scores, night.columns, scale),
    }
  }))

  Summary { columns: night.columns, rows: night.rows, layout, places, hours }
}

pub fn averages(scores: [Int], columns: Int, scale: Int) -> List<Percent> {
  rows = scores.size / columns
  across = columns.ceil_div(scale)
  List.filled_by(across * rows.ceil_div(scale), tile => {
    (left, top) = (tile % across * scale, tile / across * scale)
    (right, bottom) = (min(left + scale, columns), min(top + scale, rows))
    var total = 0
    for row in top..bottom {
      for column in left..right { total += scores[row * columns + column] }
    }

    u8(total / ((right - left) * (bottom - top)))
  })
}

pub fn score_of(cell: Cell, light: Light, weights: Weights) -> Int {
  hindrances = [
    (weights.twilight, light.twilight),
    (weights.moon, light.moon),
    (weights.low, cell.low),
    (weights.middle, cell.middle),
    (weights.high, cell.high),
    (weights.glow, cell.glow),
    (weights.aurora, if cell.aurora <= 100 { 100 - cell.aurora } else { 100 }),
  ]

  var points = 100
  for (weight, amount) in hindrances {
    lost = nearest_hundreds(Int(weight) * min(Int(amount), 100))
    points = nearest_hundreds(points * (100 - lost))
  }

  points
}

fn nearest_hundreds(n: Int) -> Int { n / 100 + Int(n % 100 >= 50) }

// A stop's position, the minute of arrival, and the sum of the stay's scores in each minute.
pub type Visit = (Int, Int, Int)

// Tries every stop at every minute, and returns the best two at different stops.
pub fn choices(plan: Plan, night: WholeNight) -> List<Visit> {
  var visits = List<Visit>()
  for index, stop in plan.stops {
    if stop.road != :open { continue }
    for depart in plan.tour.depart.minute..plan.tour.return_by.minute {
      if depart + 2 * stop.drive_minutes + plan.tour.stay_minutes > plan.tour.return_by.minute {
        break
      }

      arrive = depart + stop.drive_minutes
      points = points_of_stay(plan, night, stop, arrive, plan.tour.stay_minutes) else continue
      if points >= Int(plan.limits.min_score) * plan.tour.stay_minutes {
        visits.push((index, arrive, points))
      }
    }
  }

  visits.sort_by(visit => (-visit.2, plan.stops[visit.0].drive_minutes, visit.0, visit.1))
  first = visits.first() else return []
  second = visits.first_where(visit => visit.0 != first.0) else return [first]
  [first, second]
}

// The stops' positions, the minutes of arriving at the first and of leaving it, and the sum of the
// scores in each minute that's watched.
pub data Trip { first: Int, second: Int, arrive: Int, leave: Int, points: Int }

pub fn offer(plan: Plan, night: WholeNight) -> Trip? {
  rules = try plan.two_stops
  best = try best_trip(plan, night, List.filled_by(rules.links.size, index => index))
  stay = plan.tour.stay_minutes
  if best.points / stay < plan.limits.min_score { return none }
  if choices(plan, night).first() is some(first)
      and best.points / stay - first.2 / stay < rules.min_gain {
    return none
  }

  best
}

// Tries the links at these positions in both directions, with every start and every split.
pub fn best_trip(plan: Plan, night: WholeNight, links: [Int]) -> Trip? {
  rules = try plan.two_stops
  (stay, least) = (plan.tour.stay_minutes, rules.min_stay_minutes)
  var found = List<(List<Int>, Trip)>()
  for index in links {
    link = rules.links[index]
    for direction, (first, second) in [(link.from, link.to), (link.to, link.from)] {
      (a, b) = (plan.stops[first], plan.stops[second])
      if a.road != :open or link.road != :open or b.road != :open { continue }
      driving = a.drive_minutes + link.drive_minutes + b.drive_minutes
      (at_a, at_b) = (scores_by_minute(plan, night, a), scores_by_minute(plan, night, b))
      for depart in plan.tour.depart.minute..plan.tour.return_by.minute {
        if depart + driving + stay > plan.tour.return_by.minute { break }
        for first_stay in least..stay - least + 1 {
          arrive = depart + a.drive_minutes
          leave = arrive + first_stay
          before = total(at_a[arrive..leave]) else continue
          after = total(at_b[leave + link.drive_minutes..][..stay - first_stay]) else continue
          points = before + after
          found.push(
            (
              [-points, driving, index, depart, direction, leave],
              Trip { first, second, arrive, leave, points },
            )
          )
        }
      }
    }
  }

  found.min_by(entry => entry.0[..])?.1
}

// Tries every length of staying on from `finish`, and returns the longest that breaks no rule.
pub fn added_minutes(plan: Plan, night: WholeNight, stop: Stop, finish: Int) -> Int {
  scores = scores_by_minute(plan, night, stop)
  for added in reverse 1..(plan.tour.extra_minutes else 0) + 1 {
    if finish + added + stop.drive_minutes <= plan.tour.return_by.minute
        and scores[finish..finish + added].all(
          slot => slot is some(n) and n >= plan.limits.min_score
        ) {
      return added
    }
  }

  0
}

// A minute has none if it isn't dark enough.
fn scores_by_minute(plan: Plan, night: WholeNight, stop: Stop) -> List<Int?> {
  List.filled_by(24 * 60, minute => points_of_stay(plan, night, stop, minute, 1))
}

fn total(scores: [Int?]) -> Int? {
  var points = 0
  for score in scores { points += try score }
  points
}

// Returns none if any of the stay isn't dark enough.
fn points_of_stay(plan: Plan, night: WholeNight, stop: Stop, arrive: Int, stay: Int) -> Int? {
  at = (stop.row - 1) * night.columns + (stop.column - 1)
  var points = 0
  for n, slot in night.hours {
    minutes = min(arrive + stay, 60 * n + 60) - max(arrive, 60 * n)
    if minutes <= 0 { continue }
    hour = try slot
    cell = hour.cells[at]
    if (try hour.sun) > plan.limits.max_sun or cell.glow > plan.limits.max_glow { return none }
    points += minutes * score_of(cell, light_of(hour), plan.weights)
  }

  points
}

fn light_of(hour: WholeHour) -> Light {
  sun = hour.sun?.units else 9000
  moon = hour.moon?.units else 9000
  lit = hour.lit else 100
  var twilight: u8 = 0, moonlight: u8 = 0
  while twilight < 100 and -1800 + 12 * Int(twilight) < sun { twilight += 1 }
  while moonlight < lit and 3000 * Int(moonlight) < moon * Int(lit) { moonlight += 1 }
  Light { twilight, moon: moonlight }
}
