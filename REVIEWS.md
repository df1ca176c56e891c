# Reviews

## 2027-01-07, at e60dfb0
**No bug found.**

### What I tried
All of it was on the built program.
- **4,000 random nights, against a brute-force version of my own:** the advice, two-stop offers, staying on, the table, the links' lines, the maps and `--scores`. They had ties, gaps, left-out hours, grids in any order, and tours at both ends of the night. All matched, though only about 60 had an offer.
- **700 forecasts, mostly over 2 MB, read from a file and from a pipe.** Half were faulty, with a grid or an hour repeated, lost, swapped or of the wrong size, or a stray `end`. Both ways gave the same output or the same error.
- **About 130 odd plans and forecasts:** the edges of the limits, `extra_minutes` of every JSON type, huge numbers, names that look alike, other encodings and line endings, and one forecast twice or inside another. None panicked or was misread.
- **Files:** the example cut short at every byte, links, named and slow pipes, a full disk, the program's own output, and a forecast that's renamed over or written over while it's read.
- **Size:** the 126 MB night takes 18 ms, or 0.4 s with 100,000 stops. All 44,850 links among 300 stops take 7 s, with an 8-hour stay.

### For the owner to decide
1. **A forecast that's half written over gives advice from two forecasts, with no warning.** README.md names this gap. Take example/forecast.txt, and a new one with every `low` reading at 100, which gives CANCEL. Write the new one over the old without emptying the file first, and pause before `hour 23:00`. The program says GO, Hvalfjörður, score 83, and exits with 0. On the 126 MB night, a write that began just before the run gave a mixture 15 times out of 15. A download that empties the file first, or that begins once the file is being read, was always refused. Is "download to another name, and then rename it" enough, or should a forecast carry a checksum?
2. **Staying on can run into dawn.** You settled that an hour is dark by its own sun alone, but that was before staying on. With `max_sun` at -12, and the sun at -14 for 05:00 and -7.5 for 06:00, a stay that ends at 05:00 gets "stay on until 06:00". If those are the heights on the hour, the sun passes -12° at about 05:18. README.md asks for each hour's highest sun, which avoids it. Does your forecast give that?
3. **"Don't stay on." can appear under a sky that scores 100,** when the bus is due home, and it doesn't say why. That follows from the first open question in NOTES.md. Should the line give the reason?

### A blemish
A name with an invisible direction mark, as can come with text that's pasted from a web page, is clean in the table but not in the advice. `"Hvalfjörður\u200e"` gives `First choice:  Hvalfjörður�, score 83`. The advice itself is right.
