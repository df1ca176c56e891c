import random
import ./generated
import ./model
import ./plan { Link, Stop }
import ./samples { evening, hour, link, linked, plan_with, stop }
import ./score { Weights }

// The positions of the chosen stops, when the row of cells has these scores all night.
fn chosen(stops: [Stop], scores: [u8]) -> (Size?, Size?) {
  advice = advise(plan_with(stops), evening(scores.size, List.filled(6, hour(scores))))
  (advice.first?.stop, advice.second?.stop)
}

test "the two best stops are chosen, in order" {
  expect chosen([stop(1, 10), stop(2, 20), stop(3, 30)], [40, 50, 60]) == (2, 1)
}

test "a tie goes to the shorter drive, and then to the first in the list" {
  expect chosen([stop(1, 30), stop(2, 20), stop(3, 20)], [50, 50, 50]) == (1, 2)
}

test "a stop that's closed or too far is passed over" {
  stops = [Stop { ..stop(1, 10), road: :closed }, stop(2, 200), stop(3, 30)]
  expect chosen(stops, [100, 100, 40]) == (2, none)
}

test "each choice has to reach the minimum score" {
  expect chosen([stop(1, 10), stop(2, 10)], [29, 30]) == (1, none)
  expect chosen([stop(1, 10), stop(2, 10)], [29, 29]) == (none, none)
}

test "with no stops, the tour is canceled" { expect chosen([], [100]) == (none, none) }

test "the advice matches a search of every stop and minute" (seed: u32, weights: Weights) {
  var rng = random.new(seed)
  (plan, tonight) = generated.unlinked_night(edit rng, weights)
  advice = advise(plan, samples.forecast_for(plan, tonight))
  found = [advice.first, advice.second].filter_map(
    slot => slot.map(choice => (Int(choice.stop), Int(choice.visit.arrive), choice.visit.points))
  )
  expect found == model.choices(plan, tonight)
}

// The position of the link that's offered, when the first cell has `early` until 22:00, and the
// others have `late` from then on. The best single stop has that for an hour, and a trip for all 90
// minutes.
fn offered(links: [Link], early: u8, late: u8, min_gain: u8 = 5) -> Size? {
  plan = linked([stop(1, 10), stop(2, 10), stop(3, 10), stop(4, 5)], links, min_gain)
  hours = [hour([0; 4]), hour([early, 0, 0, 0]), hour([0, late, late, late])]
  advise(plan, evening(4, hours)).offer?.link
}

test "the gain is between the printed scores" {
  // The first choice averages 52.67, and the trip 78 1/3.
  expect offered([link(0, 1, 0)], 79, 77, min_gain: 26) == 0
  expect offered([link(0, 1, 0)], 79, 77, min_gain: 27) is none
}

test "with no first choice, a trip only has to reach the minimum score" {
  expect offered([link(0, 1, 0)], 30, 30, min_gain: 100) == 0
  expect offered([link(0, 1, 0)], 30, 29, min_gain: 1) is none
}

test "a tie goes to the least driving in all, and then to the first link" {
  expect offered([link(0, 1, 10), link(0, 2, 9)], 90, 90) == 1
  expect offered([link(0, 1, 10), link(0, 3, 14)], 90, 90) == 1
  expect offered([link(0, 1, 10), link(0, 3, 15)], 90, 90) == 0
}

test "trips are compared before they're rounded" {
  plan = linked([stop(1, 10), stop(2, 10), stop(3, 10)], [link(0, 1, 0), link(0, 2, 5)])
  tonight = evening(3, [none, hour([90, 0, 0]), hour([0, 60, 61])])
  expect advise(plan, tonight).offer.map(offer => (offer.link, offer.trip.points / 90)) == (1, 80)
}

test "the offer matches a search of every link, and the choices are as without links" (seed: u32) {
  var rng = random.new(seed)
  (plan, tonight) = generated.linked_night(edit rng)
  forecast = samples.forecast_for(plan, tonight)
  advice = advise(plan, forecast)
  expect advice.offer.map(offer => samples.plain_trip(offer.trip)) == model.offer(plan, tonight)

  unlinked = advise(Plan { ..plan, two_stops: none }, forecast)
  expect (advice.first, advice.second) == (unlinked.first, unlinked.second)
}
