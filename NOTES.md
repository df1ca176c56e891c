# Notes

## Rules that must always hold
1. Neither more cloud nor a missing forecast ever improves the score of a cell, a visit or a two-stop trip, or turns CANCEL into GO.
2. The whole-number scores match a plain version exactly.
3. On a visit, on a two-stop trip and when staying on, the bus uses only listed, open roads, watches only where it's known to be dark enough, and is back on time.
4. The first choice is the best visit that we could make, the second is the best at another stop, and no allowed two-stop trip beats the one offered.
5. We're told to cancel only if no visit, and no two-stop trip, is both possible and good enough.
6. We're never told to stay on under a sky that scores less than `min_score`.
7. With `grid`, we never get advice from a forecast of another size.
8. Each optional field does only its own job. `two_stops` never changes the choices, `extra_minutes` never changes the choices or the offer, and a `grid` that matches changes nothing that's printed.

## Other rules

### The plan
- An optional field may be left out, but `null` is an error. So is a `grid` without both of its fields.
- A stop that's listed twice is an error. So is a link to an unknown stop, from a stop to itself, or between a pair that's already linked either way.
- `--scores` refuses a bad plan too, but it accepts a stop that's outside the grid, which is otherwise an error.
- A forecast of another size than `grid` is reported after any mistake in the forecast itself, and before a stop that's outside.
- A whole number that's out of range, by however much, is told `must be 0 to 100` for a weight or `max_glow`, `must be 1 to 100` for `min_score` or `min_gain`, and `must be at least 1` for a stay's minutes and any column or row. Above 2^56, the last adds "and not too large". A number that overflows in any other field, such as a 20-digit `drive_minutes`, is told only `is out of range`.
- Two names, in `stops` or in a link, are the same if they differ only in capitals, in how wide their spaces are, in spaces at either end, in characters that can't be seen, or in how an accent was typed. Accents count, so Vík isn't Vik. A name with nothing to see is an error.

### The forecast
- The cautious values are full cloud, full glow, no aurora, broad daylight, and a high, full moon. So one missing layer can cancel the tour.
- A `?` in an hour's own grid stays missing, even if an all-night grid has that cell.
- The forecast has no date, so yesterday's is accepted.
- A forecast with no hours or no grids is an error.
- A line that begins with a letter from A to Z, and isn't an hour, a grid's name or `end`, is an error at its own line, before its grid's height is judged. One that begins with any other letter, such as Þ, is refused as a bad row.
- A file that's replaced by a rename while it's read is read as it was when it was opened. One that changes so that the mixture is malformed is refused for that mistake, and not for the change.

### The advice
- The bus leaves just in time to arrive, and may be back at exactly `return_by`, even after staying on.
- A plan with no stops gives CANCEL.
- A name is printed as it's spelled in `stops`, and alike in the table, the links' lines and the advice. Invisible direction marks are left out, and a control character or a direction override becomes �.

### The maps and the table
- A tile of a map shows the first two of 1, 2, A and B that it holds, ahead of o and x.
- The table has no `*` for an all-night grid, or for a missing `lit` unless the moon is above the horizon.
- A link that has no trip is given the first that applies of `road closed`, `too far to be back on time` and `not dark for long enough`.
