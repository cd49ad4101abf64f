# Reviews

## 2027-01-07, at 85709f7

Two bugs, worst first, and then some known gaps for the owner to decide.

### Bug 1: a slow-filling assembly gets the wrong output and bottleneck, with no warning

```
buffer caps 900
station Mould
  starts
  cycle 1m
  gives caps
station Pack
  takes 900 caps
  cycle 5m
  ships
```

**Right answer.** Mould makes 480 caps a shift and never waits, so the line ships 480 ÷ 900 = 0.53 a shift, and Mould is the bottleneck. With `warmup 2000h` and `--shifts 2000`, the program agrees: 0.54 ± 0.03, and a clear gain for Mould. A warning that the warm-up is too short would also do. The default 8h meets README.md's advice of five times any cycle.

**What it did.** With no options, it prints `0.94 ± 0.07 parts a shift` and a rating of 0.94. It says `Bottleneck: Pack`, which works 1% of the time, and calls a quicker Mould a `clear loss` of 0.18 ± 0.17. There's no warning. Seeds 1 to 10 all give 0.84 or more, and five of them name Pack. `--shifts 200` gives 0.88 ± 0.05, and Pack again. With 1000 for 900, it prints 0.96 ± 0.06 for a true 0.48.

### Bug 2: the search misses an assembly's two buffers, and a larger budget finds less

```
buffer built 2 cost 100
buffer tested 2 cost 100
buffer washed 2 cost 100
buffer labelled 2 cost 100
buffer left 0 cost 100
buffer right 0 cost 100
station Left
  starts
  cycle 60s
  gives left
station Right
  starts
  cycle 60s
  gives right
station Join
  takes left
  takes right
  cycle 30s
  changeover every 5 parts for 2.5m
  gives built
station Test
  takes built
  cycle 20s
  gives tested
station Wash
  takes tested
  cycle 20s
  gives washed
station Label
  takes washed
  cycle 20s
  gives labelled
station Pack
  takes labelled
  cycle 20s
  ships
```

**Right answer.** Two slots in each of `left` and `right` take the output from 342.78 to 480.00, which is 40% more, for 400. One in each adds 57.22. README.md allows that a better placement may exist, but here the user is told that slots add nothing, on the kind of line that SPEC.md is about.

**What it did.**
- With no options, it puts all 5 slots in `built`, for +0.00 ± 0.15, and says that more `--shifts` would lower the noise. `--shifts 2000` gives the same advice.
- With the `left` and `right` lines moved to the top of the file, it finds +137.22.
- `--budget 200`, `300` and `600` each find +57.22, for a cost of 200. `--budget 400`, `500` and `599` say `No placement that was tried adds any output.`

With `variation 5%` on every station, `--slots 5` finds the right buffers.

### For the owner to decide

README.md or NOTES.md names each of these, so they aren't counted as bugs. The first two use this line:

```
margin 10
buffer left 2 cost 10
buffer right 2 cost 10
station Cut
  starts
  cycle 1m
  rework 10% to right
  gives left
station Turn
  starts
  cycle 1m
  gives right
station Join
  takes left
  takes right
  cycle 50s
  ships
```

1. **Should slots that only put off a jam get a payback?** `--budget 1200` advises 119 slots, which add 20.14 ± 12.18 a shift and pay for themselves "in 6 shifts". With them the line still jams for good in all 50 shifts, and with `warmup 40h` they add nothing. The report warns that today's line jams, but not that the advised one does.
2. **Should a branch that jams during a shift get a warning?** Make the rework 1%, and add `warmup 0s` and a separate station that `starts` and `ships`. Cut and Turn are then blocked for 61% of the time, by a jam, and there's no warning.
3. **Should `warmup 0s` get a payback for slots that only fill up once?** Take a 1m station that ships, and sends 20% to a 20m repair station through 0 slots. With `cost 10` and `margin 10`, 50 slots add 199.72 a shift and pay for themselves in 1 shift. With the default warm-up they add 0.50 ± 8.68. The first holds only if the buffer is emptied between shifts.
4. **Should the cost include rows that are inconclusive?** On examples/gearbox.line with `cost 100` on each buffer, `--budget 10000` spends 2,700 of its 9,300 on `gears`, for +0.94 ± 1.29.

### Also tried, with no bug found
- 2,563 random lines with assemblies, rework loops, `max`, `cost` and `module`, under both options, up to a billion. None panicked. All advice kept to its modules, each `max` and the budget, and `--slots` left no place for another module. Each cost and payback matched a sum by hand, and each clear gain matched a run with those slots written into the file.
- Those lines with a warm-up of 150h. One output with no warning was far off, on a line that jams too seldom for 50 shifts to meet it.
- Odd numbers and units, decimal commas, CR and CR LF, a byte-order mark, odd spaces and names, an empty file, a folder, the same line twice, a report as input, and a full disk.
- An assembly that's starved by a machine beside it, which gets its warning. A loop through nine parallel assemblies ran the same in two orders, so it didn't show the limit of 8 ways.
- 50 stations took 30 s, and 90 s with modules and `--budget 10000`.

## 2027-01-07, second review, at a6b9a6a

The code hasn't changed since the review above, so its bugs still stand. Here are two more, worst first.

### Bug 3: an overloaded repair bench gives 30% too much output, and a payback for slots that add nothing

```
margin 10
buffer parts 20 cost 100
buffer repairs 10 cost 100
station Make
  starts
  cycle 55s
  breaks every 1h for 5m
  gives parts
station Test
  takes parts
  cycle 58s
  rework 1.5% to repairs
  ships
station Repair
  takes repairs
  cycle 90m
  ships
```

**Right answer.** Repair finishes at most 5.33 parts a shift, and gets 1.5% of all parts. So the line can't keep up more than 5.33 ÷ 1.5% = 356 a shift, however many slots it has, and Repair is the bottleneck. With `warmup 400h` and `--shifts 1000`, the program agrees: 359.09 ± 6.57, with Repair named and no gain from a quicker Make. With 15 slots in `repairs`, that run gives 354.27 ± 6.66. A warning that the warm-up is too short would also do. The default 8h meets README.md's advice of five times any cycle.

**What it did.** With `--seed 3`, there's no warning anywhere. It prints `470.40 ± 11.25 parts a shift` and `Bottleneck: Make`, and says that 5 slots in `repairs` are a clear gain, and that `It pays for itself in 5 shifts`. Its own account shows the parts on the line rising from 636 to 849.
- Seeds 1 to 40 all give 454 or more. Thirty have no warning at all, and of those, 22 name Make and 12 promise a payback.
- Seed 1 warns under the output, but still says that those slots pay for themselves in 4 shifts.
- `--shifts 200` warns in all three sections, and gives no payback.

NOTES.md says that "few shifts can miss" piling up. This counts as a bug because it's the default number of shifts, on three seeds in four, and the error is ten times the printed noise. Unlike bug 1, it needs no assembly or large count.

### Bug 4: listing the stations out of flow order turns 22 seconds into 10 minutes

This prints a straight line of 50 stations, with no rework, from the shipping end back:

```python
for i in range(1, 50): print(f'buffer b{i} 2')
for i in range(50, 0, -1):
  print(f'station S{i}', f'takes b{i-1}' if i > 1 else 'starts', 'cycle 60s' if i == 50 else 'cycle 50s',
        'variation 10%', f'gives b{i}' if i < 50 else 'ships', sep='\n')
```

**Right answer.** The same time in any order, since it's the same line. README.md asks for no order, and says that 50 stations take "a minute or two" on four cores. An engineer could well list them by name or asset number.

**What it did.** With no options, on four cores, it took 9 min 38 s. The outputs agreed within their noise in every order.

| Stations | In flow order | Shuffled | Reversed |
|-|-|-|-|
| 10 | 0.7 s | 1.9 s | 3.7 s |
| 20 | 2.8 s | 17 s | 33 s |
| 30 | 6.5 s | 77 s | 116 s |
| 50 | 22 s | not run | 578 s |

### For the owner to decide

This follows README.md's definition of the bottleneck, so it isn't counted as a bug.

5. **Should machines in parallel be judged together?** A 50s feeder supplies twelve mills (`cycle 12m`, `variation 10%`), which supply a 50s packer (`breaks every 1h for 8m`), through buffers of 10. The mills work 96% of the time and are never starved. The report names the packer, whose speed-up adds 6 a shift, and with `--shifts 2000` it names no rival. Cutting all the mills' times by 10% adds about 41, but the table only shows about 3 for each.

### Also tried, with no bug found
- 2,017 random straight lines with `cost`, `max` and `module`, where at most 100 placements fit the budget. Each placement was written into the file and run on the search's shifts. The advice was always the best one, with ties broken as NOTES.md says.
- A lone station with scrap, rework, breakdowns and changeovers together: 258.44 ± 0.06, where theory gives 258.46.
- A rare breakdown, which got its warning. With about the shifts that it advised, the warning went, and the noise covered the true output.
- examples/gearbox.line cut short at every byte, which was refused unless only the last newline was lost. Through a link, through a pipe and on one core, it gave the same report.
- Options that are out of range, missing a value or in conflict, and the largest seed.
- A million 5-minute shifts of two stations took 4 s and 670 MB. Five bottling stations at about 0.1s a part took 58 s. A rework loop around 20 stations in flow order took 4 s.
