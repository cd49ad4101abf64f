# Notes

## Open questions
None.

## Rules that must always hold
1. A buffer never holds more parts than it has slots.
2. A blocked machine keeps its finished part, and starts nothing else, until the part has somewhere to go.
3. Assembly begins only when every required part is present, and uses exactly those parts.
4. No part appears or vanishes: each one is shipped, scrapped, built into another or still on the line.
5. A station's working, starved, blocked, changeover and broken time add up to the whole shift.
6. A gain that's no larger than the trial noise is reported as inconclusive.
7. The same line, options and seed give the same report.
8. A station is never named as the bottleneck when its gain plus its noise is below another's gain.
9. A report always has a warning if a station was blocked for a whole shift, or a stop is rare.
10. The advice adds whole modules, never takes a buffer past its `max`, and never costs more than the budget.
11. The gain, cost and payback are those of the very slots in the table.
12. No payback is promised for a gain that's within the noise, or beside a warning that today's line or the advised one hasn't settled, or that the advised one jams.
13. `max`, `cost`, `module` and `margin` change only the advice on slots.
14. The report never advises a warm-up that a file may not give. It leaves out that warning's "Try" sentence instead.

## Other rules
These are the rules that neither SPEC.md nor README.md gives.

### The file and the options
- Times go from 0.001s to 100,000h, counts, slots and money up to a billion, and shifts from 2 to a million. A buffer with no `max` always has room, even past a billion slots.
- A line is refused if a buffer has no station on one side, a station can never get its parts, or its good parts can never ship. A buffer also has to hold what one cycle takes from it, unless that's a single part.
- A `cost` on a buffer that's at its `max` still gives the line costs. The first buffer that has room and no cost is then the mistake, even if that room is less than a module.
- `--budget` is refused even beside `--slots 0`, and on a line with no buffers.

### The simulation
- Shifts are independent. Each follows its own warm-up from an empty line, which lasts a random time between `warmup` and twice that.
- Cycle times are lognormal. Times between breakdowns and repair times are exponential. A changeover's time is fixed.
- A machine breaks down only while it's working, and finishes the same part after the repair.
- A changeover begins once the next batch's first parts are in the machine, so it never overlaps starving. A run begins at a random point in a batch. Rework in place doesn't count toward a batch.
- Scrap and rework together can't exceed 100%, and a reworked part can fail again. One that's sent back to an assembly's buffer counts as one of its components, and gets new ones for the rest.
- A free slot goes to the machine that has been blocked longest, and a part to the one that has been starved longest. Ties go to the earlier station in the file.
- The order of the stations also sets each one's random draws. No order takes more than about twice as long as flow order.
- The limit of 8 ways around a full loop is on the ways to each buffer, each of which spares a different mix of the shared parts that are short.

### Noise and the bottleneck
- A gain's noise allows for a deviation of at least half a part a shift, since only whole parts are counted. The output's noise doesn't, so a steady station that makes 23.04 parts a shift can show 23.00 ± 0.00.
- With no clear gain, the bottleneck's rivals come only from the stations that weren't left out. The noise of its lead still allows for all the line's stations.

### Warnings
- Warnings come in this order: a jam, swaps, a short warm-up, filling up, a change after a longer warm-up, blocked stations, starved stations and a rare stop. A jam in any one shift is enough, and `warmup 0s` silences only the three about the warm-up.
- Blocked and starved stations are found by today's exact times, and listed in file order, with the number of shifts for each blocked one.
- Filling up is checked for today's line, with the bottleneck's speed-up and with the advised slots. If it's within the trial noise it gets no warning, so few shifts can miss it.
- The warning of a short warm-up says what would do. A warm-up of 100,000h has no longer one to be checked against.
- A stop's spacing is the `every` time for breakdowns, and the batch times the cycle for changeovers. Its expected count is the station's working time in all of today's measured shifts, divided by that spacing. It can be rare only if that count is above 0, and its mean length is at least a thousandth of its spacing.
- Ties for the rarest stop go to the earlier station, and then to breakdowns. The warning advises the shifts run, times 40, divided by the count and rounded up, unless that's over a million.

### The advice on slots
- `--slots` goes by output, and not by how many slots are used, and it places modules even where they gain nothing. More than 12 slots are placed in about 12 portions, each rounded up to whole modules.
- An assembly's buffers are tried together in up to six sizes, both evenly and in proportion to the parts that a cycle takes. A buffer in which no module fits is left out.
- The 100 placements under `--budget` include the empty one. Of two that ship and cost the same, the advice is the one with more slots in the earlier buffer.
- When slots are left over, the report says "There's room for only" if every buffer is then at its `max`, and otherwise "Whole modules use only".
- With nothing to advise under `--slots`, the section says that no whole module fits if every module is too large, or if only buffers with larger ones have room for a module. Otherwise it says "No buffer has room for another slot.", or else "No buffer has room for a whole module."
- With nothing to advise under `--budget`, it gives the first reason that applies: no buffer has room for a slot, none has room for a module, no slot fits the budget, no whole module fits the budget, or no placement that was tried adds any output.
- The payback uses the total gain as it's printed. Of the output's warnings, only the three about the warm-up withhold it.
