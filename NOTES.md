# Notes

## Open questions
- **What happens when a rework loop fills up?** Every machine in the loop is then blocked by the next, and the spec doesn't say how that ends. We assume that they all pass their parts on at the same moment, as operators would, and the report says how often. A conveyor that can't do that would stop.
- **What makes a station the bottleneck?** We take the one whose speeding up adds the most output, which isn't always the slowest or the busiest.

## Rules that must always hold
1. A buffer never holds more parts than it has slots.
2. A blocked machine keeps its finished part, and starts nothing else, until the part has somewhere to go.
3. Assembly begins only when every required part is present, and uses exactly those parts.
4. No part appears or vanishes: each one is shipped, scrapped, built into another or still on the line.
5. A station's working, starved, blocked, changeover and broken time add up to the whole shift.
6. A gain that's no larger than the trial noise is reported as inconclusive.
7. The same line, options and seed give the same report.
