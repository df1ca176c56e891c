import random
import ./generated
import ./model { WholeHour }
import ./plan { Stop }
import ./samples { at, evening, hour, link, linked, stop }

// The first stop is 10 minutes from the depot, and the second is 20.
fn verdict(
  route: Link,
  hours: [WholeHour?],
  stops: [Stop] = [stop(1, 10), stop(2, 20)],
) -> Verdict {
  plan = linked(stops, [route])
  best_trip(plan, evening(2, hours), plan.two_stops else panic("it has links"), route)
}

fn trip(route: Link, arrive: Str, leave: Str, points: Int) -> Verdict {
  :trip(Trip { route, arrive: at(arrive).minute, leave: at(leave).minute, points })
}

test "the bus follows the clear sky, whichever way the link is listed" {
  hours = [hour([0, 0]), hour([90, 10]), hour([20, 60]), hour([0, 0])]
  expect verdict(each(link(0, 1, 25), link(1, 0, 25)), hours)
    == trip(link(0, 1, 25), "21:00", "22:00", 60 * 90 + 30 * 60)
}

test "each stay has its minimum, however poor the stop is" {
  expect verdict(link(0, 1, 0), List.filled(6, hour([90, 0])))
    == trip(link(0, 1, 0), "20:10", "21:20", 70 * 90)
}

test "on an even night, the bus goes at once, as listed, and moves as soon as it may" {
  even = List.filled(6, hour([50, 50]))
  expect verdict(link(0, 1, 5), even) == trip(link(0, 1, 5), "20:10", "20:30", 90 * 50)
  expect verdict(link(1, 0, 5), even) == trip(link(1, 0, 5), "20:20", "20:40", 90 * 50)
}

test "the earlier departure comes before the direction as listed" {
  // Either way, the bus arrives as it gets dark, so it sets out sooner for the farther stop.
  hours = [none, hour([50, 50]), hour([50, 50])]
  expect verdict(link(0, 1, 5), hours) == trip(link(1, 0, 5), "21:00", "21:20", 90 * 50)
}

test "the drive needs neither darkness nor a forecast, but the bus never waits" {
  doubtful = each(hour([100, 100], sun: -11.99), hour([100, 100], glow: 26), none)
  hours = [none, hour([50, 0]), doubtful, hour([0, 80])]
  expect verdict(link(0, 1, 60), hours) == trip(link(0, 1, 60), "21:30", "22:00", 30 * 50 + 60 * 80)
  expect verdict(link(0, 1, 59), hours) == :ruled_out(:not_dark)
}

test "a link may be just short enough" {
  even = List.filled(6, hour([50, 50]))
  expect verdict(link(0, 1, 240), even) == trip(link(0, 1, 240), "20:10", "20:30", 90 * 50)
  expect verdict(link(0, 1, each(241, 1 << 56)), even) == :ruled_out(:too_far)
}

test "any closed road is named before the distance and the dark" {
  closed = each(0..3)
  var stops = [stop(1, 10), stop(2, 20)], route = link(0, 1, each(5, 500))
  if closed < 2 { stops[closed].road = :closed } else { route.road = :closed }
  expect verdict(route, each([], List.filled(6, hour([100, 100]))), stops)
    == :ruled_out(:road_closed)
}

expect verdict(link(0, 1, 500), []) == :ruled_out(:too_far)

test "a link's best trip matches a search of both ways, every start and every split" (seed: u32) {
  var rng = random.new(seed)
  (plan, tonight) = generated.linked_night(edit rng)
  rules = plan.two_stops else panic("it has links")
  forecast = samples.forecast_for(plan, tonight)
  for index, listed in rules.links {
    found = match best_trip(plan, forecast, rules, listed) {
      :trip(best) => some(samples.plain_trip(best))
      else => none
    }

    expect found == model.best_trip(plan, tonight, [index])
  }
}
