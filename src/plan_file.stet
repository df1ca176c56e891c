// Reads a plan's JSON, and finds each link's stops by name. README.md describes the format.
import json { Json }
import ./bad_plan { BadPlan }
import ./names { Name, key_of }
import ./plan { GridSize, Limits, Link, Plan, Positive, Road, ScoreLimit, Stop, Tour, TwoStops }
import ./score { Weights }
import ./true_range

// The plan as it's written, in which links give their stops by name.
data WrittenPlan {
  weights: Weights,
  limits: Limits,
  tour: Tour,
  stops: List<Stop>,
  grid: GridSize? = none,
  two_stops: WrittenTwoStops? = none,
}

data WrittenTwoStops { min_stay_minutes: Positive, min_gain: ScoreLimit, links: List<WrittenLink> }
data WrittenLink { between: [Name; 2], drive_minutes: Size, road: Road }

WrittenPlan is Json { null_is_none = false }

pub fn read(source: [u8]) -> Plan {
  written = json.decode_strict<WrittenPlan>(source) catch e {
    fail BadPlan.malformed(true_range.reworded(e, source))
  }

  WrittenPlan { weights, limits, tour, stops, grid, two_stops } = take written

  // A stop that's listed twice could be both choices, or have a road that's both open and closed.
  var positions = Map<Text, Size>()
  for position, stop in stops {
    if positions.get_or_insert(key_of(stop.name), position) != position {
      fail BadPlan.listed_twice(stop.name)
    }
  }

  some(WrittenTwoStops { min_stay_minutes, min_gain, links }) = two_stops
    else return Plan { weights, limits, tour, stops, grid }
  if 2 * min_stay_minutes > tour.stay_minutes { fail BadPlan.min_stay_too_long }

  rules = TwoStops { min_stay_minutes, min_gain, links: find_links(links, stops, positions) }
  Plan { weights, limits, tour, stops, grid, two_stops: rules }
}

// `positions` has each stop's position, by the key of its name.
fn find_links(written: [WrittenLink], stops: [Stop], positions: Map<Text, Size>) -> List<Link> {
  var links = List<Link>(), pairs = Set<(Size, Size)>()
  for index, link in written {
    [one, other] = link.between
    (start, end) = (positions.get(key_of(one)), positions.get(key_of(other)))
    first = if start is some(at) { stops[at].name } else { one }
    second = if end is some(at) { stops[at].name } else { other }
    from = start else fail BadPlan.bad_link(index, first, second, :unknown_stop(first))
    to = end else fail BadPlan.bad_link(index, first, second, :unknown_stop(second))
    if from == to { fail BadPlan.bad_link(index, first, second, :same_stop) }

    // A pair that's linked twice could have a road that's both open and closed.
    if not pairs.add((min(from, to), max(from, to))) {
      fail BadPlan.bad_link(index, first, second, :already_linked)
    }

    links.push(Link { from, to, drive_minutes: link.drive_minutes, road: link.road })
  }

  links
}
