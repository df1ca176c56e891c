# Reviews

## 2027-01-07, at e60dfb0
**No bug found.**

### What I tried
All of it was on the built program.
- **4,000 random nights, against a brute-force version of my own:** the advice, two-stop offers, staying on, the table, the links' lines, the maps and `--scores`. They had ties, gaps, left-out hours, grids in any order, and tours at both ends of the night. All matched, though only about 60 had an offer.
- **700 forecasts, mostly over 2 MB, read from a file and from a pipe.** Half were faulty, with a grid or an hour repeated, lost, swapped or of the wrong size, or a stray `end`. Both ways gave the same output or the same error.
- **About 130 odd plans and forecasts:** the edges of the limits, `extra_minutes` of every JSON type, huge numbers, names that look alike, other encodings and line endings, and one forecast twice or inside another. None panicked or was misread.
- **Files:** the example cut short at every byte, links, named and slow pipes, a full disk, the program's own output, and a forecast that's renamed over or written over while it's read.
- **Size:** the 126 MB night takes 18 ms, or 0.4 s with 100,000 stops. All 44,850 links among 300 stops take 7 s, with an 8-hour stay.

### For the owner to decide
1. **A forecast that's half written over gives advice from two forecasts, with no warning.** README.md names this gap. Take example/forecast.txt, and a new one with every `low` reading at 100, which gives CANCEL. Write the new one over the old without emptying the file first, and pause before `hour 23:00`. The program says GO, Hvalfjörður, score 83, and exits with 0. On the 126 MB night, a write that began just before the run gave a mixture 15 times out of 15. A download that empties the file first, or that begins once the file is being read, was always refused. Is "download to another name, and then rename it" enough, or should a forecast carry a checksum?
2. **Staying on can run into dawn.** You settled that an hour is dark by its own sun alone, but that was before staying on. With `max_sun` at -12, and the sun at -14 for 05:00 and -7.5 for 06:00, a stay that ends at 05:00 gets "stay on until 06:00". If those are the heights on the hour, the sun passes -12° at about 05:18. README.md asks for each hour's highest sun, which avoids it. Does your forecast give that?
3. **"Don't stay on." can appear under a sky that scores 100,** when the bus is due home, and it doesn't say why. That follows from the first open question in NOTES.md. Should the line give the reason?

### A blemish
A name with an invisible direction mark, as can come with text that's pasted from a web page, is clean in the table but not in the advice. `"Hvalfjörður\u200e"` gives `First choice:  Hvalfjörður�, score 83`. The advice itself is right.

## 2027-01-07, at a7c2114
**One bug found, which few runs would meet.** This review looked where the one above didn't.

### The bug: on some kinds of standard input, a forecast that changes while it's read gives advice
**Input.** Take example/plan.json, and two forecasts of 1,000 by 700 cells, with every reading padded to three columns (56 MB each). Each begins with all-night `aurora`, `glow`, `middle` and `high` grids, the last three all 0. Then come the hours from 16:00 to 07:00, each with `sun -30 moon -5` and its own `low` grid.
- The old one has `aurora` at 100 and `low` at 100. Alone, it gives CANCEL.
- The new one has `aurora` at 0 and `low` at 0. Alone, it gives CANCEL too.

Put the old one in live.txt, and run either of these. For the first, both files have a line with the date on top, which the script takes off.

    { read day; tmp/main example/plan.json -; } < live.txt
    tmp/main example/plan.json - <> live.txt

Once the program has read 4 MB (`rchar` in /proc/PID/io), write the new forecast over live.txt in place, in one write. Or stop the program there, `cp` the new one over live.txt, and let it go on.

**The right answer** is a refusal, with exit code 2. NOTES.md says "A forecast file whose size or time changes while it's read is an error", and README.md excepts only a write that had already begun. A plain `- < live.txt` was refused all 30 times.

**What it did.** It printed GO and `First choice:  Grótta, score 100`, and exited with 0, though both forecasts say to cancel. For each kind of input, that happened 20 times out of 20 with the write in place, and 10 out of 10 with the pause. A `cp` with no pause was always refused, for a short row. Naming the file avoids it.

### What I tried
All of it was on the built program. The first two were compared with a brute-force version of my own, and all matched.
- **6,000 nights that were made to favor two stops:** 3,060 had an offer, and 407 of those had no first choice. I compared the advice, staying on, the links' lines and the maps with their marks.
- **210 forecasts of odd shapes, on 1, 2, 3, 7 and 64 cores,** from 1 by 30,000 cells to 70,000 by 2, and 166 of them over 2 MB. They had tabs, leading zeros, Windows line endings, and comments that look like `hour` lines or are 150 KB long. I compared `--scores` too, and also ran 42 of them under valgrind, which has no AVX-512.
- **Ways to run it:** a terminal, a socket, non-blocking input and output, a byte at a time, closed streams, stopping and resuming, a limit on the output's size, a file name that isn't UTF-8, and odd options.
- **Names and numbers:** wide letters, escapes and line breaks in names, and drives and stays of 2^56 minutes.
- **Slow cases:** nights of 150 MB or more in one row, in one column, with leading zeros or with a comment on every row each take under a second. 1,000 links with `min_stay_minutes` at 1 take 0.18 s.

### For the owner to decide
1. **If the forecast's grid changes, the stops silently get other places' weather.** Only a stop that's outside the grid is refused. With each cell of example/forecast.txt split into four, and the same plan, Grótta goes from `not dark for long enough` to `54 from 22:00`, and the first choice leaves 30 minutes earlier. Should the plan give the grid's size?
2. **The advice doesn't say when it rests on missing forecasts.** Only the table's `*` does. With every `aurora` grid taken out of the example, it's the usual CANCEL, as for a cloudy night. With the `aurora` weight at 60 as well, it's GO, Hvalfjörður, score 37, with no aurora forecast at all. Both follow your rule on cautious values. Should the advice have a line about it?

### A blemish
A grid with commas between its numbers is rightly refused, but the message quotes the whole row, which is 3 KB for 1,000 cells.
