#!/usr/bin/env python3
# Runs the built program, $PROGRAM, on all of Iceland in 750 m cells, and compares every score from
# the real vector instructions, and the advice, with a plain version that's written from README.md.
import json
import math
import os
import random
import subprocess
import time
from fractions import Fraction

COLUMNS, ROWS = 701, 500
LAYERS = ["low", "middle", "high", "glow", "aurora"]
WEIGHTS = dict(twilight=90, moon=35, low=85, middle=60, high=25, glow=45, aurora=70)
HOURS = [(f"{(18 + n) % 24:02}:00", -7 - 3 * n, 40 - 5 * n) for n in range(12)]
LIT = 63
MISSING = 101

rng = random.Random(1)
to_reading = bytes(byte % (MISSING + 1) for byte in range(256))
words = [str(n) for n in range(MISSING)] + ["?"]


def nearest(hundredths):
    return (hundredths + 50) // 100


def hindered(points, name, amount):
    return nearest(points * (100 - nearest(WEIGHTS[name] * amount)))


def amount_of(name, reading):
    if reading == MISSING:
        return 100
    return 100 - reading if name == "aurora" else reading


def plain_scores(sun, moon, grids):
    twilight = math.ceil(100 * min(max(Fraction(sun + 18, 12), 0), 1))
    moonlight = math.ceil(LIT * min(max(Fraction(moon, 30), 0), 1))
    scores = [hindered(hindered(100, "twilight", twilight), "moon", moonlight)] * (COLUMNS * ROWS)
    for name in LAYERS:
        left = [
            [hindered(points, name, amount_of(name, reading)) for reading in range(MISSING + 1)]
            for points in range(101)
        ]
        scores = [left[points][reading] for points, reading in zip(scores, grids[name])]
    return scores


def rows_of(cells):
    return (cells[at : at + COLUMNS] for at in range(0, len(cells), COLUMNS))


def minute_of(clock):
    return (int(clock[:2]) + 12) % 24 * 60 + int(clock[3:])


def clock_of(minute):
    return f"{(minute // 60 + 12) % 24:02}:{minute % 60:02}"


def plain_visits(stops, limits, tour):
    """Each stop's best visit in words, with the best stop first."""
    stay, best = tour["stay_minutes"], []
    for index, stop in enumerate(stops):
        cell, drive = (stop["row"] - 1) * COLUMNS + stop["column"] - 1, stop["drive_minutes"]
        scores = [None] * (24 * 60)  # For each minute that's dark enough.
        for clock, sun, _ in HOURS:
            if sun <= limits["max_sun"] and glows[clock][cell] <= limits["max_glow"]:
                scores[minute_of(clock) : minute_of(clock) + 60] = [expected[clock][cell]] * 60
        first, last = minute_of(tour["depart"]) + drive, minute_of(tour["return_by"]) - drive - stay
        stays = ((scores[arrive : arrive + stay], arrive) for arrive in range(first, last + 1))
        visits = [(-sum(each), drive, index, arrive) for each, arrive in stays if None not in each]
        if visits and -min(visits)[0] >= limits["min_score"] * stay:
            best.append(min(visits))
    return [
        f"{stops[index]['name']}, score {-points // stay}\n  Depart at {clock_of(arrive - drive)}, "
        f"watch from {clock_of(arrive)} to {clock_of(arrive + stay)}, "
        f"and be back at {clock_of(arrive + stay + drive)}.\n"
        for points, drive, index, arrive in sorted(best)
    ]


def run(*options):
    start = time.monotonic()
    command = [os.environ["PROGRAM"], "plan.json", "forecast.txt", *options]
    output = subprocess.run(command, check=True, capture_output=True, encoding="utf-8").stdout
    print(f"{' '.join(command[1:])}: {time.monotonic() - start:.2f} s")
    return output


expected, glows = {}, {}
with open("forecast.txt", "w") as file:
    for clock, sun, moon in HOURS:
        grids = {name: rng.randbytes(COLUMNS * ROWS).translate(to_reading) for name in LAYERS}
        file.write(f"hour {clock} sun {sun} moon {moon} lit {LIT}\n")
        for name in LAYERS:
            file.write(f"{name}\n")
            file.writelines(" ".join([words[n] for n in row]) + "\n" for row in rows_of(grids[name]))
        expected[clock], glows[clock] = plain_scores(sun, moon, grids), grids["glow"]
    file.write("end\n")

stops = [
    dict(name=f"Stop {n}", column=1 + n % COLUMNS, row=1 + n % ROWS, drive_minutes=n % 200, road="open")
    for n in range(1000)
]
with open("plan.json", "w") as file:
    limits = dict(min_score=20, max_sun=-12, max_glow=50)
    tour = dict(depart="19:00", return_by="04:00", stay_minutes=90)
    json.dump(dict(weights=WEIGHTS, limits=limits, tour=tour, stops=stops), file)

printed = {}
for section in run("--scores").split("hour ")[1:]:
    clock, *scores = section.split()
    printed[clock] = list(map(int, scores))
assert printed == expected, "the scores differ from the plain version's"

advice = run()
assert advice.count("┌") == len(HOURS) and "\nGO\nFirst choice:  Stop " in advice
first, second, *_ = plain_visits(stops, limits, tour)
assert advice.endswith(f"\nGO\nFirst choice:  {first}Second choice: {second}"), advice[-300:]

# Every stop's line in the table has its own cell's scores.
table = [line.replace("*", "").split() for line in advice.splitlines() if line.startswith("Stop ")][1:]
assert len(table) == len(stops)
for stop, words in zip(stops, table):
    cell = (stop["row"] - 1) * COLUMNS + stop["column"] - 1
    scores = [int(word.strip("()")) for word in words[2 : 2 + len(HOURS)]]
    assert scores == [expected[clock][cell] for clock, _, _ in HOURS], stop["name"]

# The file is read in parts, on every core. A pipe and a single core have to give the same advice.
with open("forecast.txt", "rb") as file:
    text = file.read()
from_stdin = [os.environ["PROGRAM"], "plan.json", "-"]
assert subprocess.run(from_stdin, input=text, capture_output=True).stdout.decode() == advice
with open("forecast.txt", "rb") as file:
    one_core = dict(os.environ, STET_CORES="1")
    outcome = subprocess.run(from_stdin, stdin=file, env=one_core, capture_output=True)
    assert outcome.stdout.decode() == advice

# A mistake in the last part is named with its line, and no scores come before it.
with open("forecast.txt", "wb") as file:
    file.write(text.replace(b"\nend\n", b" 101\nend\n"))
command = [os.environ["PROGRAM"], "plan.json", "forecast.txt", "--scores"]
outcome = subprocess.run(command, capture_output=True, encoding="utf-8")
line = text.count(b"\n") - 1
assert (outcome.returncode, outcome.stdout) == (2, "")
assert outcome.stderr.startswith(f"aurora: forecast, line {line}: 101 isn't a whole number")
