# Notes

## Open questions
None.

## Rules that must always hold
1. A buffer never holds more parts than it has slots.
2. A blocked machine keeps its finished part, and starts nothing else, until the part has somewhere to go.
3. Assembly begins only when every required part is present, and uses exactly those parts.
4. No part appears or vanishes: each one is shipped, scrapped, built into another or still on the line.
5. A station's working, starved, blocked, changeover and broken time add up to the whole shift.
6. A gain that's no larger than the trial noise is reported as inconclusive.
7. The same line, options and seed give the same report.
8. A station is never named as the bottleneck when its gain plus its noise is below another's gain.
9. A report always has a warning if a station was blocked for a whole shift, or a stop is rare.
10. The advice never takes a buffer past its `max`, and never costs more than the budget.
11. No payback is promised for a gain that's within the noise.
12. `max`, `cost`, `module` and `margin` change only the advice on slots.
13. Each buffer's advised slots are a whole number of its modules.
14. The gain, cost and payback are those of the very slots in the table.
15. `module 1` gives the same report as no `module`.
16. No payback is promised beside a warning that today's line or the advised one hasn't settled, or that the advised one jams.
17. The report never advises a warm-up that a file may not give.

## Other rules
- Cycle times are lognormal. Times between breakdowns and repair times are exponential. A changeover's time is fixed.
- A machine breaks down only while it's working, and finishes the same part after the repair.
- A changeover begins once the next batch's first parts are in the machine, so it never overlaps starving. A run begins at a random point in a batch. Rework in place doesn't count toward a batch.
- Scrap and rework are both shares of all of a station's cycles, so together they can't exceed 100%. A reworked part can fail again.
- A part that's sent back to an assembly's buffer counts as one of its components, and gets new ones for the rest.
- A free slot goes to the machine that has been blocked longest, and a part to the one that has been starved longest. Ties go to the earlier station in the file. When a full loop swaps parts, its machines go ahead of any others.
- An assembly takes all its parts at once. A buffer has to be able to hold what one cycle takes from it, unless that's a single part.
- Shifts are independent. Each follows its own warm-up from an empty line, which lasts a random time between `warmup` and twice that.
- A line is refused if a buffer has no station on one side, a station can never get its parts, or its good parts can never ship.
- The report warns if the whole line jams for good, in any shift. It then lists no blocked or starved stations. Otherwise it lists them in file order, by today's exact times, with the number of shifts for each blocked one. Those warnings come after the others, blocked before starved, and only a rare stop's comes later.
- If the line jams in any measured shift with the advised slots, that's the first warning in their section, even with `warmup 0s`.
- The report warns if parts were still piling up after the warm-up. It checks that for today's line, with the bottleneck's speed-up, and with the advised slots, but not with the other speed-ups. Piling up that's within the trial noise gets no warning, so few shifts can miss it.
- The report warns if the output changes after a longer warm-up, just after the place for the warning about piling up. It checks today's line and the advised one, and not the speed-ups. A warm-up of 100,000h has no longer one, and so never gets this warning.
- The report warns if the warm-up is under five times a station's cycle, mean repair and changeover put together, and says what would do. A warm-up of `0s` is taken as meant, and gets no warnings about its length.
- A warning's "Try" sentence is left out if it would ask for a warm-up over 100,000h. That includes "Try a `warmup` longer than 100000h."
- A stop's spacing is the `every` time for breakdowns, and the batch times the cycle for changeovers. Its expected count is the station's working time in all of today's measured shifts, divided by that spacing. It's rare if that count is above 0 and under 30, and its mean length is at least a thousandth of its spacing.
- The report warns of the rare stop with the lowest count, even with `warmup 0s`. Ties go to the earlier station, and then to breakdowns. It advises the shifts run, times 40, divided by the count and rounded up, unless that's over a million.
- Where a full loop's assemblies are short of a shared part, the limit of 8 ways is on the ways to each buffer, each of which spares a different mix of parts.
- Stations may be listed in any order, and none takes more than about twice as long as flow order. The order still breaks ties and sets each station's random draws.
- With no clear gain, the bottleneck's rivals come only from the stations that weren't left out. The noise of its lead still allows for all the line's stations.
- `--slots` places modules until no buffer can take another, even where they gain nothing, and ignores costs in choosing. It goes by output, and not by how many slots are used. More than 12 slots are placed in about 12 portions, each rounded up to whole modules.
- Under both options, the search also tries adding to all the buffers that an assembly takes from, for each assembly. It tries up to six sizes, both evenly and in proportion to the parts that a cycle takes, and leaves out a buffer in which no module fits.
- When slots are left over, the report says "There's room for only" if every buffer is then at its `max`, and otherwise "Whole modules use only".
- A buffer with no `max` always has room, even past a billion slots.
- If any buffer has a cost, even one at its `max`, the line has costs. The first buffer that has room and no cost is then reported as the mistake, even if that room is less than a module.
- `--budget` is refused beside any `--slots`, even `--slots 0`, and on a line with no buffers.
- If at most 100 placements of whole modules fit `--budget`, counting the empty one, the advice is the one that ships most in the search's shifts. Ties go to the cheaper, and then to more slots in the earlier buffer. With more, it never ships less there than buying all that fits in any one buffer.
- Under `--budget`, taking one module from any buffer in the advice lowers the output in the search's shifts. A billion to spend, at 1 a slot, takes only a few times as long as `--slots 1000000000`.
- With nothing to advise under `--slots`, the section says that no whole module fits if every module is too large, or if only buffers with larger ones have room for a module. Otherwise it says "No buffer has room for another slot.", or else "No buffer has room for a whole module."
- With nothing to advise under `--budget`, it gives the first reason that applies: no buffer has room for a slot, none has room for a module, no slot fits the budget, "No whole module fits the budget.", or no placement that was tried adds any output.
- The payback is cost ÷ (margin × the printed total gain), rounded up, and its range uses that gain plus and minus its noise. It needs a margin, a clear total gain, no warning in its own section, and none of the output's three about the warm-up. Other warnings don't withhold it, and nor does filling up after `warmup 0s`, which gets no warning.
- A gain's noise allows for a deviation of at least half a part a shift, since only whole parts are counted. The output's noise doesn't, so a steady station that makes 23.04 parts a shift can show 23.00 ± 0.00.
- Times go from 0.001s to 100,000h, counts, slots and money up to a billion, and shifts from 2 to a million.
