# Notes

## Open questions
None.

## Rules that must always hold
1. More cloud never improves a score, and never turns CANCEL into GO.
2. A missing forecast never scores better than a real one would, and never turns CANCEL into GO.
3. The whole-number scores match a plain version exactly.
4. We're never sent to a stop that isn't dark enough, or whose road isn't open.
5. The bus is always back on time.
6. The first choice is the best visit that we could make, and the second is the best at another stop.
7. We're told to cancel only if no visit, and no two-stop trip, is both possible and good enough.
8. A two-stop trip uses only listed, open roads, watches only in the dark, and is back on time.
9. No allowed two-stop trip beats the one offered, and links never change the first or second choice.
10. More cloud, or a missing forecast, never improves a trip's score or turns CANCEL into GO.
11. Staying on never changes which stops and trips are advised, or their scores and planned times.
12. We're never told to stay on under a sky that scores less than `min_score`, into an hour that isn't dark enough, or so long that the bus is late.
13. With `grid`, we never get advice from a forecast of another size.
14. A `grid` that matches changes nothing that's printed.

## Other rules
- A cautious value is the worst possible one: full cloud, full glow, no aurora, broad daylight, and a high, full moon. So one missing layer can cancel a trip.
- An all-night grid of any layer is the operator's forecast, and never a gap. The table has no `*` for it.
- "Dark enough" covers the sun and the town glow. The moon only lowers the score.
- An hour is dark or not by its own sun alone, whatever the next hour's is. The operator supplies each hour's highest sun.
- The forecast has no date, so yesterday's is accepted. It has no checksum either, as the operator downloads it and then renames it.
- The first and second choices are each a trip of their own, from the depot to one stop and back.
- Of equally good times, the earliest is chosen. Of equally good stops, it's the one with the shorter drive, and then the one that's listed first. Averages are compared before they're rounded.
- The bus leaves just in time to arrive, and may be back at exactly `return_by`.
- No stay touches an hour that the forecast leaves out, or whose sun height or glow at that stop is missing, whatever the weights and limits are.
- A `?` in an hour's own grid stays missing, even if an all-night grid has that cell.
- A stop that's listed twice, or is outside the grid, is an error. `--scores` doesn't use the stops, so it accepts one that's outside.
- A whole number that's out of range, by however much, is told `must be 0 to 100` for a weight or `max_glow`, `must be 1 to 100` for `min_score` or `min_gain`, and `must be at least 1` for a stay's minutes and any column or row. Above 2^56, the last adds "and not too large".
- `grid` needs both its fields, as whole numbers from 1. Anything else, `null` included, is an error, even with `--scores`.
- A forecast of another size than `grid` is reported after any mistake in the forecast itself, and before a stop that's outside.
- Two names are the same if they differ only in capitals, in how wide their spaces are, in spaces at either end, in characters that can't be seen, or in how an accent was typed. Accents count, so Vík isn't Vik. A name with nothing to see is an error.
- The advice and the links' lines print a name as the table does. Invisible direction marks are left out, and a control character or a direction override becomes �.
- A forecast file whose size or time changes while it's read is an error, however it's put on standard input. One that's replaced by a rename is read as it was when it was opened.
- A forecast's line that begins with a letter from A to Z, and isn't an hour, a grid's name or `end`, is an error at its own line, before its grid's height is judged.
- A plan with no stops gives CANCEL. A forecast with no hours or no grids is an error.
- Only the table's `*` shows a missing forecast. The advice doesn't say when it rests on one.
- The table's `*` marks a missing `lit` only if the moon is above the horizon.
- A grid that's too large for `--width`, across or down, is drawn as averages of square blocks. The advice always uses the stop's own cell.

### Two stops
- A link serves both ways, and names its stops as a reader sees them, by the rule above. They're printed as in `stops`. A link to an unknown stop, from a stop to itself, or between a pair that's already linked either way is an error, even with `--scores`.
- A trip goes from the depot to one end of a link, along it, and home by the second stop's own drive, and never waits. Its stays add up to `stay_minutes`, and each is at least `min_stay_minutes`. The drive between them needs neither darkness nor a forecast.
- Of equally good trips, the one with the least driving in all is best, and then the link that's listed first, the earliest departure, the direction as listed and the earliest move. Averages are compared before they're rounded.
- The best trip is offered if its score reaches `min_score`, and is at least `min_gain` above the printed score of any first choice. An offer is GO even with no first choice.
- `"two_stops": null` is an error. To do without, leave it out.
- Each link has a line with its best trip, or else with the first that applies of `road closed`, `too far to be back on time` and `not dark for long enough`.
- A tile of a map shows the first two of 1, 2, A and B that it holds, ahead of o and x.

### Staying on
- `extra_minutes` is a whole number from 1 to 180. Anything else, `null` included, is an error, even with `--scores`.
- With it, each choice and any offer has a line that says how long we could stay on, at the stop where its planned watching ends.
- Minutes are added one by one, up to `extra_minutes`. It ends at the first whose own hour scores under `min_score`, is left out or isn't dark enough, or that would make the bus late. It may be back at exactly `return_by`.
- The line doesn't say which of those ended it.
