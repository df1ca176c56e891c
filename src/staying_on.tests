import random
import ./generated
import ./model { WholeHour }
import ./night { clock }
import ./plan { ExtraMinutes }
import ./samples { at, doubtful_hours, evening, hour, plan_with, scoring, stop, with_extra }

// The first of the hours begins at 20:00. The minimum score is 30, and the bus is due at 02:00.
fn leaves_at(finish: Str, most: ExtraMinutes?, hours: [WholeHour?], drive: Size = 20) -> Text {
  plan = with_extra(plan_with([]), most)
  clock(until(plan, evening(1, hours), stop(1, drive), at(finish).minute))
}

test "under a good sky, it lasts for extra_minutes" {
  expect leaves_at("20:30", 1, scoring([50; 6])) == "20:31"
  expect leaves_at("20:30", 180, scoring([50; 6])) == "23:30"
  expect leaves_at("20:30", none, scoring([50; 6])) == "20:30"
}

test "each hour has to reach the minimum itself, and a better one after it doesn't count" {
  expect leaves_at("20:30", 180, scoring([100, 30, 29, 100])) == "22:00"
}

test "the first added minute goes by its own hour" {
  expect leaves_at("21:00", 30, scoring([100, 29])) == "21:00"
  expect leaves_at("21:00", 30, scoring([29, 100])) == "21:30"
  expect leaves_at("20:59", 30, scoring([29, 100])) == "20:59"
}

test "an hour that's left out, or may not be dark, ends it whatever it scores" {
  doubtful = each(doubtful_hours())
  expect leaves_at("20:30", 180, [hour([100]), doubtful, hour([100])]) == "21:00"
}

test "the sun and the glow may be just at their limits" {
  expect leaves_at("20:30", 90, [hour([50], sun: -12), hour([50], glow: 25)]) == "22:00"
}

test "it ends in time for the drive home" {
  expect leaves_at(each("23:00", "01:39", "01:40"), 180, scoring([100; 9])) == "01:40"
  expect leaves_at("01:00", 180, scoring([100; 9]), drive: 0) == "02:00"
}

test "it doesn't run past the end of the night" {
  var plan = with_extra(plan_with([]), 180)
  plan.tour.return_by = at("11:59")
  tonight = evening(1, scoring([100; 16]))
  expect clock(until(plan, tonight, stop(1, 0), at(each("11:00", "11:59")).minute)) == "11:59"
}

test "it matches the plain version, at any stop and time of the tour" (seed: u32) {
  var rng = random.new(seed)
  (linked, tonight) = generated.linked_night(edit rng)
  plan = with_extra(linked, 1 + rng.below(180))
  forecast = samples.forecast_for(plan, tonight)
  for each_stop in plan.stops {
    for finish in plan.tour.depart.minute..=plan.tour.return_by.minute by 7 {
      expect until(plan, forecast, each_stop, finish) - finish
        == model.added_minutes(plan, tonight, each_stop, finish)
    }
  }
}
