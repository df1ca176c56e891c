#!/usr/bin/env python3
# Times programs on a long midwinter night over all of Iceland: 20 runs for the advice, each with
# other weights, and 4 with --scores. It also checks that they all print the same.
#
#     bench/midwinter.py FOLDER PROGRAM...
#
# The first run writes the night's files into FOLDER, which takes about half a minute.
import hashlib
import json
import math
import os
import random
import statistics
import subprocess
import sys
import time

COLUMNS, ROWS, HOURS, STOPS, PLANS, SCORE_RUNS, ROUNDS = 1000, 700, 16, 300, 20, 4, 5
WORDS = [str(n) for n in range(101)]
rng = random.Random(1)


def write_grid(file, name, middle, swing):
    """Three smooth waves, which are cut off at 0 and 100 to leave clear and overcast patches."""

    def wave(size):
        length, phase = rng.uniform(20, 120), rng.uniform(0, 7)
        return [math.sin(at / length + phase) for at in range(size)]

    across = list(zip(wave(COLUMNS), wave(COLUMNS), wave(COLUMNS)))
    file.write(f"{name}\n")
    for down in zip(wave(ROWS), wave(ROWS), wave(ROWS)):
        p, q, r = (swing * height for height in down)
        readings = [int(middle + p * a + q * b + r * c) for a, b, c in across]
        row = ["0" if n < 0 else "100" if n > 100 else WORDS[n] for n in readings]
        for _ in range(rng.randrange(2 * COLUMNS // 500 + 1)):
            row[rng.randrange(COLUMNS)] = "?"
        file.write(" ".join(row) + "\n")


def write_night():
    stops = [
        dict(
            name=f"Stop {n}",
            column=rng.randint(1, COLUMNS),
            row=rng.randint(1, ROWS),
            drive_minutes=rng.randint(10, 170),
            road="closed" if n % 10 == 0 else "open",
        )
        for n in range(STOPS)
    ]
    for n in range(PLANS):
        names = ["twilight", "moon", "low", "middle", "high", "glow", "aurora"]
        plan = dict(
            weights={name: rng.randint(20, 100) for name in names},
            limits=dict(min_score=30, max_sun=-12, max_glow=30),
            tour=dict(depart="18:00", return_by="06:00", stay_minutes=90),
            stops=stops,
        )
        with open(f"plan{n}.json", "w") as file:
            json.dump(plan, file, indent=1)

    with open("forecast.txt", "w") as file:
        write_grid(file, "glow", 5, 20)
        for n in range(HOURS):
            sun = -8 - 40 * math.sin(math.pi * n / (HOURS - 1))
            file.write(f"hour {(17 + n) % 24:02}:00 sun {sun:.1f} moon {30 - 4 * n} lit 60\n")
            for name in ["low", "middle", "high"]:
                write_grid(file, name, rng.uniform(10, 50), 50)
            write_grid(file, "aurora", rng.uniform(40, 70), 25)
        file.write("end\n")


def run(program, *arguments):
    """Returns the milliseconds that one run took, and a digest of what it printed."""
    with open("out.txt", "wb") as out:
        start = time.perf_counter()
        subprocess.run([program, *arguments], stdout=out, check=True)
        took = 1000 * (time.perf_counter() - start)
    with open("out.txt", "rb") as out:
        return took, hashlib.sha1(out.read()).digest()


programs = [os.path.abspath(program) for program in sys.argv[2:]]
os.makedirs(sys.argv[1], exist_ok=True)
os.chdir(sys.argv[1])
if not os.path.exists("forecast.txt"):
    write_night()

load = [(f"plan{n}.json", "forecast.txt") for n in range(PLANS)]
load += [(f"plan{n}.json", "forecast.txt", "--scores") for n in range(SCORE_RUNS)]
times = {(program, each): [] for program in programs for each in load}
for each in load * ROUNDS:
    printed = set()
    for program in programs:
        took, digest = run(program, *each)
        times[program, each].append(took)
        printed.add(digest)
    assert len(printed) <= 1, "the programs' outputs differ"

for program in programs:
    medians = [statistics.median(times[program, each]) for each in load]
    advice, scores = statistics.mean(medians[:PLANS]), statistics.mean(medians[PLANS:])
    print(f"{program}: {sum(medians):.0f} ms, {advice:.1f} for advice, {scores:.1f} for --scores")
