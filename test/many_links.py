#!/usr/bin/env python3
# Runs the built program, $PROGRAM, on 300 stops and 1,000 links, with a 16-hour tour and a 180-minute
# stay. It has a second, and every link's line and the offer have to match a plain version.
import itertools
import json
import os
import random
import re
import resource
import subprocess

STOPS, LINKS, STAY, MIN_STAY, MIN_SCORE, EXTRA = 300, 1000, 180, 1, 80, 180
HOURS = range(5, 21)  # Counted from noon, as the minutes are.
DEPART, RETURN_BY = 60 * HOURS.start, 60 * HOURS.stop
NOT_DARK = -(10**6)  # A minute that isn't dark outweighs any stay's points.
rng = random.Random(1)


def clock_of(minute):
    return f"{(minute // 60 + 12) % 24:02}:{minute % 60:02}"


def running_total(stop):
    minutes = (scores[m // 60][stop] if m // 60 in HOURS else NOT_DARK for m in range(24 * 60))
    return [0, *itertools.accumulate(minutes)]


def trips_along(index):
    """The best split of every start in both directions, as tuples that sort the best first."""
    one, other, drive = links[index]
    driving = drives[one] + drive + drives[other]
    for direction, (first, second) in enumerate([(one, other), (other, one)]):
        # A trip's points are one amount that depends on the move, and one that depends on the start.
        by_move = [a - b for a, b in zip(totals[first], totals[second][drive:])]
        for depart in range(DEPART, RETURN_BY - driving - STAY + 1):
            arrive = depart + drives[first]
            moves = by_move[arrive + MIN_STAY : arrive + STAY - MIN_STAY + 1]
            most = max(moves)
            points = most + totals[second][arrive + STAY + drive] - totals[first][arrive]
            if points >= 0:
                leave = arrive + MIN_STAY + moves.index(most)
                yield -points, driving, index, depart, direction, leave, first, second


def stay_on_line(stop, finish):
    minutes = range(finish, min(finish + EXTRA, RETURN_BY - drives[stop]))
    leave = finish + len(list(itertools.takewhile(lambda m: scores[m // 60][stop] >= MIN_SCORE, minutes)))
    if leave == finish:
        return "  Don't stay on."
    return f"  If it's lively, stay on until {clock_of(leave)}, and be back at {clock_of(leave + drives[stop])}."


scores = {
    hour: [NOT_DARK if rng.randrange(50) == 0 else rng.randrange(101) for _ in range(STOPS)]
    for hour in HOURS
}
totals = [running_total(stop) for stop in range(STOPS)]
drives = [rng.randrange(20) for _ in range(STOPS)]
pairs = rng.sample(list(itertools.combinations(range(STOPS), 2)), LINKS)
links = [(*rng.sample(pair, 2), rng.randrange(40)) for pair in pairs]

with open("forecast.txt", "w") as file:
    for hour in HOURS:
        file.write(f"hour {clock_of(60 * hour)} sun -30 moon -5\n")
        file.write("aurora\n" + " ".join(str(max(score, 0)) for score in scores[hour]) + "\n")
        file.write("glow\n" + " ".join("31" if score == NOT_DARK else "30" for score in scores[hour]) + "\n")
    file.write("end\n")

plan = dict(
    weights=dict(twilight=0, moon=0, low=0, middle=0, high=0, glow=0, aurora=100),
    limits=dict(min_score=MIN_SCORE, max_sun=-12, max_glow=30),
    tour=dict(depart=clock_of(DEPART), return_by=clock_of(RETURN_BY), stay_minutes=STAY),
    stops=[
        dict(name=f"Stop {n}", column=n + 1, row=1, drive_minutes=drive, road="open")
        for n, drive in enumerate(drives)
    ],
    two_stops=dict(
        min_stay_minutes=MIN_STAY,
        min_gain=1,
        links=[
            dict(between=[f"Stop {one}", f"Stop {other}"], drive_minutes=drive, road="open")
            for one, other, drive in links
        ],
    ),
)
with open("plan.json", "w") as file:
    json.dump(plan, file)

command = [os.environ["PROGRAM"], "plan.json", "forecast.txt"]
output = subprocess.run(command, check=True, capture_output=True, encoding="utf-8").stdout

# The processor's time, since other tests may be running too.
usage = resource.getrusage(resource.RUSAGE_CHILDREN)
print(f"{LINKS} links: {usage.ru_utime + usage.ru_stime:.2f} s")
assert usage.ru_utime + usage.ru_stime < 1

*_, reasons, advice = output.split("\n\n")
best = [min(trips_along(index)) for index in range(LINKS)]
assert len(reasons.splitlines()) == LINKS
for line, (points, _, _, depart, _, _, first, second) in zip(reasons.splitlines(), best):
    score = -points // STAY
    expected = f"Stop {first}, then Stop {second}: {score} from {clock_of(depart + drives[first])}"
    assert line == expected + (", too low" if score < MIN_SCORE else ""), (line, expected)

points, driving, index, depart, _, leave, first, second = min(best)
back = depart + driving + STAY
assert advice.endswith(
    f"\nTwo stops:     Stop {first}, then Stop {second}, score {-points // STAY}\n"
    f"  Depart at {clock_of(depart)}, "
    f"and watch from {clock_of(depart + drives[first])} to {clock_of(leave)}.\n"
    f"  Drive on, watch from {clock_of(leave + links[index][2])} to {clock_of(back - drives[second])}, "
    f"and be back at {clock_of(back)}.\n"
), advice

# With the most extra_minutes, the only change is a line after each choice and the offer.
plan["tour"]["extra_minutes"] = EXTRA
with open("plan.json", "w") as file:
    json.dump(plan, file)

expected = []
for line in output.splitlines():
    expected.append(line)
    if named := re.search(r"Stop (\d+), score", line):
        stop = int(named[1])
    if times := re.search(r"to (\d\d):(\d\d), and be back", line):
        expected.append(stay_on_line(stop, (int(times[1]) + 12) % 24 * 60 + int(times[2])))
longer = subprocess.run(command, check=True, capture_output=True, encoding="utf-8").stdout
assert longer.splitlines() == expected, longer[-700:]
assert longer.count("stay on") == 3
