import ./model { WholeHour }
import ./samples { at, doubtful_hours, evening, hour, plan_with, scoring, stop }

fn verdict(drive_minutes: Size, hours: [WholeHour?]) -> Verdict {
  best_visit(plan_with([]), evening(1, hours), stop(1, drive_minutes))
}

fn visit(clock: Str, points: Int) -> Verdict { :visit(Visit { arrive: at(clock).minute, points }) }

test "the stay covers the best hour and the better of its neighbors" {
  expect verdict(20, scoring([10, 10, 50, 80, 20, 10])) == visit("22:30", 30 * 50 + 60 * 80)
}

test "on an even night, the bus goes at once" {
  expect verdict(20, scoring([50; 6])) == visit("20:20", 90 * 50)
}

test "the bus leaves the best sky to be back on time" {
  expect verdict(20, scoring([0, 0, 0, 0, 10, 90, 100])) == visit("00:10", 50 * 10 + 40 * 90)
}

test "a stop may be just near enough" {
  expect verdict(135, scoring([50; 6])) == visit("22:15", 90 * 50)
  expect verdict(each(136, 1 << 56), scoring([50; 6])) == :ruled_out(:too_far)
}

test "a closed road rules out a perfect sky" {
  closed = Stop { ..stop(1, 20), road: :closed }
  expect best_visit(plan_with([]), evening(1, scoring([100; 6])), closed)
    == :ruled_out(:road_closed)
}

test "the sun and the glow may be just at their limits" {
  expect verdict(0, [hour([50], sun: -12), hour([50], glow: 25)]) == visit("20:00", 90 * 50)
}

test "no minute of a stay is in an hour that may not be dark" {
  doubtful = each(doubtful_hours())
  expect verdict(0, [hour([100]), doubtful, hour([100])]) == :ruled_out(:not_dark)
  expect verdict(0, [hour([100]), doubtful, hour([40]), hour([40])]) == visit("22:00", 90 * 40)
}
