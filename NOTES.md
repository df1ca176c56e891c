# Notes

## Open questions
SPEC.md leaves these open. Each has the answer that the program gives today.
- **How cautious is a cautious value?** It's the worst possible one: full cloud, full glow, no aurora, broad daylight, and a high, full moon. So one missing layer can cancel a trip.
- **May an all-night grid stand in for cloud or aurora?** Yes, as for glow, and the table has no `*` for it. So if the night has a clear `low` grid, and an hour loses its own overcast one, CANCEL can turn into GO. The alternative is to allow only `glow` for all night, or to refuse a layer that's given both ways.
- **Does "dark enough" cover town glow as well as the sun?** Yes, and the plan has a limit for each. The moon only lowers the score.
- **When do an hour's figures apply?** For the 60 minutes from its start, with no blending. So with the sun at -14° at 05:00 and -7.5° at 06:00, a stay until 06:00 passes a limit of -12°, unless the operator gives each hour's highest sun. The alternative is to test the next hour's sun as well, which would rule out the forecast's last hour.
- **Is it tonight's forecast?** The file has no date, so yesterday's is accepted. The alternative is a date in both the plan and the forecast.
- **Does the bus visit both choices?** No. Each is a trip of its own, from the depot to one stop and back.

## Rules that must always hold
1. More cloud never improves a score, and never turns CANCEL into GO.
2. A missing forecast never scores better than a real one would, and never turns CANCEL into GO.
3. The whole-number scores match a plain version exactly.
4. We're never sent to a stop that isn't dark enough, or whose road isn't open.
5. The bus is always back on time.
6. The first choice is the best visit that we could make, and the second is the best at another stop.
7. We're told to cancel only if no visit is both possible and good enough.

## Other rules
- Of equally good times, the earliest is chosen. Of equally good stops, it's the one with the shorter drive, and then the one that's listed first. Averages are compared before they're rounded.
- The bus leaves just in time to arrive, and may be back at exactly `return_by`.
- No stay touches an hour that the forecast leaves out, or whose sun height or glow at that stop is missing, whatever the weights and limits are.
- A `?` in an hour's own grid stays missing, even if an all-night grid has that cell.
- A stop that's listed twice, or is outside the grid, is an error. `--scores` doesn't use the stops, so it accepts one that's outside.
- Two names are the same if they differ only in capitals, in how wide their spaces are, in spaces at either end, in characters that can't be seen, or in how an accent was typed. Accents count, so Vík isn't Vik. A name with nothing to see is an error.
- A forecast file whose size or time changes while it's read is an error. One that's replaced by a rename is read as it was when it was opened.
- A plan with no stops gives CANCEL. A forecast with no hours or no grids is an error.
- The table's `*` marks a missing `lit` only if the moon is above the horizon.
- A grid that's too large for `--width`, across or down, is drawn as averages of square blocks. The advice always uses the stop's own cell.
