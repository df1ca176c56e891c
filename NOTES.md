# Notes

## Open questions
SPEC.md leaves these open. Each has the answer that the program gives today.
- **How cautious is a cautious value?** It's the worst possible one: full cloud, full glow, no aurora, broad daylight, and a high, full moon. So one missing layer can cancel a trip.
- **Does "dark enough" cover town glow as well as the sun?** Yes, and the plan has a limit for each. The moon only lowers the score.
- **When do an hour's figures apply?** For the 60 minutes from its start, with no blending. Near dusk and dawn, the operator should give the sun's highest point in that hour.
- **Does the bus visit both choices?** No. Each is a trip of its own, from the depot to one stop and back.

## Rules that must always hold
1. More cloud never improves a score.
2. A missing forecast never scores better than a real one would.
3. The whole-number scores match a plain version exactly.
4. We're never sent to a stop that isn't dark enough, or whose road isn't open.
5. The bus is always back on time.
6. The first choice is the best visit that we could make, and the second is the best at another stop.
7. We're told to cancel only if no visit is both possible and good enough.
