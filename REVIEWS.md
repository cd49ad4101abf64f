# Reviews

## 2027-01-07, at 85709f7

Two bugs, worst first, and then some known gaps for the owner to decide.

### Bug 1: a slow-filling assembly gets the wrong output and bottleneck, with no warning

```
buffer caps 900
station Mould
  starts
  cycle 1m
  gives caps
station Pack
  takes 900 caps
  cycle 5m
  ships
```

**Right answer.** Mould makes 480 caps a shift and never waits, so the line ships 480 ÷ 900 = 0.53 a shift, and Mould is the bottleneck. With `warmup 2000h` and `--shifts 2000`, the program agrees: 0.54 ± 0.03, and a clear gain for Mould. A warning that the warm-up is too short would also do. The default 8h meets README.md's advice of five times any cycle.

**What it did.** With no options, it prints `0.94 ± 0.07 parts a shift` and a rating of 0.94. It says `Bottleneck: Pack`, which works 1% of the time, and calls a quicker Mould a `clear loss` of 0.18 ± 0.17. There's no warning. Seeds 1 to 10 all give 0.84 or more, and five of them name Pack. `--shifts 200` gives 0.88 ± 0.05, and Pack again. With 1000 for 900, it prints 0.96 ± 0.06 for a true 0.48.

### Bug 2: the search misses an assembly's two buffers, and a larger budget finds less

```
buffer built 2 cost 100
buffer tested 2 cost 100
buffer washed 2 cost 100
buffer labelled 2 cost 100
buffer left 0 cost 100
buffer right 0 cost 100
station Left
  starts
  cycle 60s
  gives left
station Right
  starts
  cycle 60s
  gives right
station Join
  takes left
  takes right
  cycle 30s
  changeover every 5 parts for 2.5m
  gives built
station Test
  takes built
  cycle 20s
  gives tested
station Wash
  takes tested
  cycle 20s
  gives washed
station Label
  takes washed
  cycle 20s
  gives labelled
station Pack
  takes labelled
  cycle 20s
  ships
```

**Right answer.** Two slots in each of `left` and `right` take the output from 342.78 to 480.00, which is 40% more, for 400. One in each adds 57.22. README.md allows that a better placement may exist, but here the user is told that slots add nothing, on the kind of line that SPEC.md is about.

**What it did.**
- With no options, it puts all 5 slots in `built`, for +0.00 ± 0.15, and says that more `--shifts` would lower the noise. `--shifts 2000` gives the same advice.
- With the `left` and `right` lines moved to the top of the file, it finds +137.22.
- `--budget 200`, `300` and `600` each find +57.22, for a cost of 200. `--budget 400`, `500` and `599` say `No placement that was tried adds any output.`

With `variation 5%` on every station, `--slots 5` finds the right buffers.

### For the owner to decide

README.md or NOTES.md names each of these, so they aren't counted as bugs. The first two use this line:

```
margin 10
buffer left 2 cost 10
buffer right 2 cost 10
station Cut
  starts
  cycle 1m
  rework 10% to right
  gives left
station Turn
  starts
  cycle 1m
  gives right
station Join
  takes left
  takes right
  cycle 50s
  ships
```

1. **Should slots that only put off a jam get a payback?** `--budget 1200` advises 119 slots, which add 20.14 ± 12.18 a shift and pay for themselves "in 6 shifts". With them the line still jams for good in all 50 shifts, and with `warmup 40h` they add nothing. The report warns that today's line jams, but not that the advised one does.
2. **Should a branch that jams during a shift get a warning?** Make the rework 1%, and add `warmup 0s` and a separate station that `starts` and `ships`. Cut and Turn are then blocked for 61% of the time, by a jam, and there's no warning.
3. **Should `warmup 0s` get a payback for slots that only fill up once?** Take a 1m station that ships, and sends 20% to a 20m repair station through 0 slots. With `cost 10` and `margin 10`, 50 slots add 199.72 a shift and pay for themselves in 1 shift. With the default warm-up they add 0.50 ± 8.68. The first holds only if the buffer is emptied between shifts.
4. **Should the cost include rows that are inconclusive?** On examples/gearbox.line with `cost 100` on each buffer, `--budget 10000` spends 2,700 of its 9,300 on `gears`, for +0.94 ± 1.29.

### Also tried, with no bug found
- 2,563 random lines with assemblies, rework loops, `max`, `cost` and `module`, under both options, up to a billion. None panicked. All advice kept to its modules, each `max` and the budget, and `--slots` left no place for another module. Each cost and payback matched a sum by hand, and each clear gain matched a run with those slots written into the file.
- Those lines with a warm-up of 150h. One output with no warning was far off, on a line that jams too seldom for 50 shifts to meet it.
- Odd numbers and units, decimal commas, CR and CR LF, a byte-order mark, odd spaces and names, an empty file, a folder, the same line twice, a report as input, and a full disk.
- An assembly that's starved by a machine beside it, which gets its warning. A loop through nine parallel assemblies ran the same in two orders, so it didn't show the limit of 8 ways.
- 50 stations took 30 s, and 90 s with modules and `--budget 10000`.
