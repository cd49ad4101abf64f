# bottleneck

A production line often ships less than its slowest machine's rating. This command shows a manufacturing engineer why, and what would help.

You describe the stations and the buffers between them in a text file, and it simulates many shifts. It then shows how much of each station's time is spent working, starved, blocked, changing over and broken. It names the bottleneck, and finds where a few extra buffer slots add the most output, or how best to spend a budget on them.

## Running it

Build it with `stet build -o tmp/bottleneck`, and give it a file that describes a line. [examples/gearbox.line](examples/gearbox.line) has six stations, with an assembly and a repair loop.

```
$ tmp/bottleneck examples/gearbox.line
Output over 50 shifts of 8h, with seed 1 (± is the trial noise, at 95% confidence)
  503.16 ± 7.13 parts a shift.
  That's 84% of the line's rating, which is 600.00 with no variation, stops, scrap or rework.

Where the time goes
  Station   Working  Starved  Blocked  Changeover  Broken
  Cast        71.5%     0.0%    21.0%        0.0%    7.5%
  Mill        80.7%     5.4%     3.0%        6.9%    4.0%
  Hob         60.2%     0.0%    38.4%        0.0%    1.4%
  Assemble    84.1%    15.9%     0.0%        0.0%    0.0%
  Test        63.7%    36.3%     0.0%        0.0%    0.0%
  Repair      13.1%    86.9%     0.0%        0.0%    0.0%

Where the parts go, in all the shifts together
  Station     Good  Scrapped  Reworked
  Cast      25,253       481         0
  Mill      25,259         0         0
  Hob       50,499       490         0
  Assemble  25,265         0         0
  Test      25,158         0     1,042
  Repair       939       104         0

    On the line as shifts began     562
  + Started from raw material    76,726
  - Built into another part      50,520
  - Scrapped                      1,075
  - Shipped                      25,158
  = On the line as shifts ended     535

Bottleneck: Mill
  Speeding up Mill adds the most output.
  Its lead is inconclusive over: Assemble.

  With 10% less time at  Gain a shift   Noise
  Cast                          +3.80  ± 1.83  clear gain
  Mill                         +14.60  ± 3.45  clear gain
  Hob                           +0.28  ± 0.61  inconclusive
  Assemble                     +12.82  ± 3.05  clear gain
  Test                          +0.14  ± 0.23  inconclusive
  Repair                        +0.04  ± 0.20  inconclusive

Where to put 5 extra slots
  The best placement found adds 16.84 ± 3.05 parts a shift.

  Buffer    Slots now  Add  Gain a shift   Noise
  castings          2   +2         +6.62  ± 2.03  clear gain
  housings          2   +3        +10.54  ± 2.34  clear gain

  A buffer's gain is with the other slots in place.
```

So Mill holds this line back the most, though these shifts can't tell it apart from Assemble. Five more slots, on the two sides of Mill, would add about 17 gearboxes a shift.

### Spending a budget

If the file gives each buffer's `cost` for a slot, `--budget` finds the best slots for the money. If it also gives the `margin` on a part, the report says how soon they pay for themselves. [examples/brackets.line](examples/brackets.line) has both, and this is the last section of its report.

```
$ tmp/bottleneck examples/brackets.line --budget 2000 | tail -n 10
Where to spend 2,000
  The best placement found adds 50.94 ± 4.09 parts a shift.
  It costs 1,900.
  It pays for itself in 25 shifts (24 to 28 within the noise).

  Buffer  Slots now  Add   Cost  Gain a shift   Noise
  blanks          1   +2    300        +10.06  ± 1.95  clear gain
  frames          1   +4  1,600        +41.74  ± 2.99  clear gain

  A buffer's gain is with the other slots in place.
```

### Options

| Option | Meaning | Default |
|-|-|-|
| `--slots N` | the most extra buffer slots to place; 0 skips the search | 5 |
| `--budget N` | the most to spend on slots, from 1 to a billion. It needs a line with costs, and can't be used with `--slots` | |
| `--shifts N` | shifts in each trial; four times as many halve the noise | 50 |
| `--seed N` | the same seed gives the same report | 1 |

A file named `-` is standard input. The exit code is 1 for a mistake in the line, 2 for a bad option or an unreadable file, and 3 if the report couldn't be written. On four cores, the gearbox example takes about a second, and a line of 50 stations a minute or two, in whatever order they're listed.

## Describing a line

In this line, an assembly joins one frame and four bolts.

```
shift 8h
buffer frames 2
buffer bolts 8

station Weld
  starts
  cycle 50s
  breaks every 90m for 6m
  gives frames

station Bolt feeder
  starts
  cycle 10s
  gives bolts

station Assemble
  takes frames
  takes 4 bolts
  cycle 48s
  variation 20%
  rework 3%
  ships
```

Times are in `s`, `m` or `h`. A comment begins with `# `.

| Line | Meaning |
|-|-|
| `shift 8h` | the length of a shift, 8 hours by default |
| `warmup 8h` | the least time that the line runs before each shift is measured, one shift by default. Make it at least five times any station's cycle, repair and changeover put together, or `0s` to start each shift empty |
| `margin 12.50` | what one more shipped part earns, from 0.01 to a billion. It's only needed for the payback |
| `buffer NAME 4` | a buffer and its slots. With 0, parts are handed straight over |
| `buffer NAME 4 max 6 cost 900` | the same, with the most slots that it may have in all, and the whole-number price of each extra one. Both are optional, in either order. If any buffer has a cost, each one that isn't at its `max` needs one |
| `buffer NAME 2 module 4` | extra slots come only in modules of 4, so the advice adds 4, 8, 12 and so on. It's a whole number from 1 to a billion, 1 by default, and goes in any order with `max` and `cost`. The present slots needn't be a multiple of it. `cost` is still the price of one slot, and the report still counts slots |
| `station NAME` | one machine, which the lines below describe. For machines in parallel, give several stations the same buffers |
| `starts` or `takes [4] BUFFER` | it uses raw material, which never runs out, or parts from a buffer. An assembly has several `takes` |
| `gives BUFFER` or `ships` | where its good parts go |
| `cycle 42s` | its mean time for a part |
| `variation 10%` | the standard deviation of that time, 0% by default |
| `breaks every 90m for 6m` | its mean working time between breakdowns, and its mean repair time |
| `changeover every 200 parts for 10m` | a stop before each batch |
| `scrap 2%` | the share of its cycles whose part is thrown away |
| `rework 5% [to BUFFER]` | the share whose part it does again, or sends to that buffer |

## Reading the report

- **Output** is the parts shipped in a shift. The rating beside it is what the line would ship with no variation, breakdowns, changeovers, scrap or rework. On a simple line, the slowest machine sets it. A line whose reworked parts ship by another route can beat it.
- **A line that hasn't settled** gets a warning if its buffers were still filling up, or if the warm-up is short beside a station's cycle and stops. Today's line and the one with the advised slots are also run for the same shifts with ten times the warm-up, or 100,000h if that's less. If the output then differs either way at 99.9% confidence, the report says to try that warm-up. The printed figures always come from the file's own, and `warmup 0s` gets none of these warnings.
- **A dead branch** gets a warning, which lists the stations that were blocked from start to end of any shift, or starved from start to end of every shift. The output and the bottleneck are then those of what still ran. If the whole line jammed, the report says that instead. It also says so if the line jams with the advised slots.
- **The bottleneck** is the station that adds the most output when its times are cut by 10%. If that gain is inconclusive, the report says so. If no station clearly adds any, as when stations tie, those whose gain plus noise is below the largest gain are left out, and it's the one of the rest that waits least.
- **Extra slots** are placed by trying many placements on one set of shifts, and the gain is then measured on another. The search also tries adding to all the buffers that an assembly takes from, together. It's the best placement found, and a better one may exist. `--slots` ignores costs, and places whole modules until no buffer can take another. If that leaves some slots over, the report says how many it used.
- **A budget** goes to the placement of whole modules that ships most in the search's shifts. If at most 100 placements fit, all are tried, and ties go to the cheaper. With more, it's the best found by weighing gains against prices. Money that adds nothing there is left over.
- **The payback** is the cost divided by the margin times the total gain, rounded up, and its range allows for that gain's noise. It's given only for a clear gain, and not beside a warning about the slots, or one that today's line hasn't settled.
- **Noise** is a 95% confidence interval, widened so that it holds for all the gains in a table together. A gain that's no larger is **inconclusive**. The noise can't allow for a breakdown or changeover that the shifts seldom meet. The report warns of the rarest one that's expected under 30 times, unless it's too short to matter, and says how many shifts would do.

## Limits

- **A full loop swaps.** When each machine in a rework loop is blocked by the next, they all pass their parts on at once, as operators would, and the report says how often. A conveyor that can't do that would stop, unless another machine drains the loop.
- **A swap needs all its side parts at once.** Two assemblies in a loop that share a buffer too small for both will jam it, unless the loop can go through another machine.
- **At most 8 ways around a full loop are tried.** A loop that could only move by a ninth way waits, and may be reported as jammed.
- **An assembly reserves nothing while it waits.** One that takes 2 from a buffer can starve for good beside a machine that takes them one at a time.
- **The check with a longer warm-up can miss, and can rarely warn by chance.** It misses a change that's within its noise, and a line that takes still longer to settle. It warns of a settled line about once in a thousand checks.
- **The bottleneck's speed-up isn't checked for jams,** or with the longer warm-up.
- **Machines in parallel are judged one at a time.** A packer whose speed-up adds 6 parts a shift can be named over twelve mills that add nearly 40 together.
- **Too few shifts can still name the wrong station** as the bottleneck. If its gain or its lead is inconclusive, run more.
- **Other buffers that only help together may be missed.** The search tries each assembly's buffers together, but not, for instance, those of two assemblies that hold each other up.
- **A large budget can buy slots that were only lucky** in the search's shifts. Their rows then usually say inconclusive.
- **With `warmup 0s`, a gain and its payback may hold only if the buffers are emptied between shifts.**
- **A billion to spend takes up to about four times as long as a billion `--slots`.** If every buffer has a `max`, it can be about seven times, since `--slots` then fills them with no search.
- **A branch that jams late in a shift may get no warning.**

## What's proved and what's tested

The program's accounting and its rules for advice are proved. How well it models time and chance, and how good its advice is, are only tested.

The proofs are about runs that finish, so they don't show that a run never panics or stalls. They start from the line as it was read, and end at the figures and words that are worked out. Reading the file, and printing each figure and warning in its place, are only tested.

In these tables, each row has a rule that's proved, and beside it any part of that job that isn't.

### The line

| Proved | Only tested |
|-|-|
| A buffer never holds more parts than the line gives it slots, and its size never changes during a run. | |
| A blocked machine keeps its part, and takes no new one, until its turn comes. Each part taken from a buffer frees the first machine waiting on it, and nothing else frees any. In a swap, the loop's machines go first, and the others keep their order. | A full loop swaps whenever it can, up to the limit of 8 ways. |
| A station can take parts exactly when it's free and every part that it needs is present. It takes exactly those, and so do the stations in a swap. | Each station starts as soon as it can. |
| The parts on the line at the start, plus those started, equal those shipped, scrapped, built into others and still on the line. | |
| In each shift and in the totals, the parts scrapped are the sum of the stations' scrap, and the parts shipped are the good parts of the stations that ship. | The other stations' good counts, and the rework counts, are right. |
| In each shift, a station's five times add up to the shift's length. Its five percentages add up to 100. | Things happen at the right times, each time goes to the right activity, and the percentages match the times. |
| The output gets some warning if a stop is rare, or a station was blocked for a whole shift or starved for the whole of every shift. | It's the right warning, with the right stations and numbers. |

### Gains and the bottleneck

| Proved | Only tested |
|-|-|
| In the tables and the advice, a change is called inconclusive exactly when it's no larger than its noise, and a gain exactly when output rises by more. In the tables, any other is called a loss. | The sentence about the bottleneck agrees with its table. |
| A gain's noise allows for all the gains in its table, and for their total if slots go in several buffers. | The formulas for a gain and its noise are right, and false alarms are as rare as they should be. |
| Each station's gain compares today's line with that station's speed-up, on the same shifts. | A speed-up cuts the station's times by 10%. |
| If any speed-up is a clear gain, the bottleneck is the station with the largest gain. In every case, its gain plus its noise reaches every other station's gain. | With no clear gain, it's the one of those that waits least. |

### The advice on slots

| Proved | Only tested |
|-|-|
| Each buffer gets a whole number of its modules, and never goes past its `max`. | |
| `--slots N` places at most N, and stops only when another module in any buffer would pass N or that buffer's `max`. | The placement is a good one. |
| Under `--budget`, the advice costs no more than the budget. A file with costs is refused if a buffer with room has none. | When at most 100 placements fit, the very best is found, and ties are broken as described. |
| In its own shifts, the budget's search finds a placement that ships no less than spending all that it can on any one buffer, and that would ship less with one module fewer anywhere. | That search gets the whole budget, and its placement is the one advised. |
| The advice's gain and cost are those of the very slots that it lists. The gain is measured on shifts that the search never saw. | |
| A payback is given only if there are costs, a margin and a total gain above its noise. For a given cost and gain, its three numbers are the fewest shifts that earn the cost, at that gain and at each end of its noise. | It uses the advice's cost and gain. |
| No payback is given if the line jams in any measured shift with the advised slots, or if today's line or the advised one was found not to have settled. Filling up after `warmup 0s` doesn't count. | A line that hasn't settled is nearly always found. |

### The rest

The compiler checks that a run can't use the clock or the system's random numbers. That a seed repeats its report is only tested.

Two rules are checked as the program runs:
- A swap goes ahead only if it leaves none of the loop's machines holding its old part.
- Only a machine that's loaded and isn't blocked finishes a part, and a station's time never runs backward.

The tests compare the program with slower, plainer ways to get the same answers:
- The timing is compared with a tick-by-tick model on generated lines, and with results from theory.
- Swaps are compared with a search of every ring on generated lines. The searches that are skipped for speed must change no swap.
- The advice is compared with every placement on small lines, and with slots added to all of an assembly's buffers on generated ones.

They also cover the spread of the random draws, the rating, the other warnings, and the reasons that are given for leaving slots over or advising none. They check that any advised warm-up is one that a file may give, that the stations' order doesn't set the run time, and how many trials a large budget takes.

`stet prove --thorough` checks the proofs. `stet test --thorough --scripts` runs the tests, and the examples on this page.
