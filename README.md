# bottleneck

Simulates a production line over many seeded shifts. It shows how much of each station's time is spent working, starved, blocked, changing over and broken, names the bottleneck, and finds where a few extra buffer slots add the most output, or how best to spend a budget on them.

    stet build -o tmp/bottleneck
    tmp/bottleneck examples/gearbox.line
    tmp/bottleneck examples/gearbox.line --slots 10 --shifts 200 --seed 7

| Option | Meaning | Default |
|-|-|-|
| `--slots N` | the most extra buffer slots to place; 0 skips the search | 5 |
| `--budget N` | the most to spend on slots, from 1 to a billion. It needs a line with costs, and can't be used with `--slots` | |
| `--shifts N` | shifts in each trial; four times as many halve the noise | 50 |
| `--seed N` | the same seed gives the same report | 1 |

A file named `-` is standard input. The exit code is 1 for a mistake in the line, 2 for a bad option or an unreadable file, and 3 if the report couldn't be written. On four cores, the example takes about a second, and a line of 50 stations a minute or two, in whatever order they're listed.

## Describing a line

```
shift 8h
buffer frames 2
buffer bolts 8

station Weld
  starts
  cycle 50s
  breaks every 90m for 6m
  gives frames

station Bolt feeder
  starts
  cycle 10s
  gives bolts

station Assemble
  takes frames
  takes 4 bolts
  cycle 48s
  variation 20%
  rework 3%
  ships
```

Times are in `s`, `m` or `h`. A comment begins with `# `. [examples/gearbox.line](examples/gearbox.line) has a repair loop.

| Line | Meaning |
|-|-|
| `shift 8h` | the length of a shift, 8 hours by default |
| `warmup 8h` | the least time that the line runs before each shift is measured, one shift by default. Make it at least five times any station's cycle, repair and changeover put together, or `0s` to start each shift empty |
| `margin 12.50` | what one more shipped part earns, from 0.01 to a billion. It's only needed for the payback |
| `buffer NAME 4` | a buffer and its slots. With 0, parts are handed straight over |
| `buffer NAME 4 max 6 cost 900` | the same, with the most slots that it may have in all, and the whole-number price of each extra one. Both are optional, in either order. If any buffer has a cost, each one that isn't at its `max` needs one |
| `buffer NAME 2 module 4` | extra slots come only in modules of 4, so the advice adds 4, 8, 12 and so on. It's a whole number from 1 to a billion, 1 by default, and goes in any order with `max` and `cost`. The present slots needn't be a multiple of it. `cost` is still the price of one slot, and the report still counts slots |
| `station NAME` | one machine, which the lines below describe. For machines in parallel, give several stations the same buffers |
| `starts` or `takes [4] BUFFER` | it uses raw material, which never runs out, or parts from a buffer. An assembly has several `takes` |
| `gives BUFFER` or `ships` | where its good parts go |
| `cycle 42s` | its mean time for a part |
| `variation 10%` | the standard deviation of that time, 0% by default |
| `breaks every 90m for 6m` | its mean working time between breakdowns, and its mean repair time |
| `changeover every 200 parts for 10m` | a stop before each batch |
| `scrap 2%` | the share of its cycles whose part is thrown away |
| `rework 5% [to BUFFER]` | the share whose part it does again, or sends to that buffer |

## Reading the report

- **Output** is the parts shipped in a shift. The rating beside it is what the line would ship with no variation, breakdowns, changeovers, scrap or rework. On a simple line, the slowest machine sets it. A line whose reworked parts ship by another route can beat it.
- **A line that hasn't settled** gets a warning if its buffers were still filling up, or if the warm-up is short beside a station's cycle and stops. Today's line and the one with the advised slots are also run for the same shifts with ten times the warm-up, or 100,000h if that's less. If the output then differs either way at 99.9% confidence, the report says to try that warm-up. The printed figures always come from the file's own, and `warmup 0s` gets none of these warnings.
- **A dead branch** gets a warning, which lists the stations that were blocked from start to end of any shift, or starved from start to end of every shift. The output and the bottleneck are then those of what still ran. If the whole line jammed, the report says that instead. It also says so if the line jams with the advised slots.
- **The bottleneck** is the station that adds the most output when its times are cut by 10%. If that gain is inconclusive, the report says so. If no station clearly adds any, as when stations tie, those whose gain plus noise is below the largest gain are left out, and it's the one of the rest that waits least.
- **Extra slots** are placed by trying many placements on one set of shifts, and the gain is then measured on another. The search also tries adding to all the buffers that an assembly takes from, together. It's the best placement found, and a better one may exist. `--slots` ignores costs, and places whole modules until no buffer can take another. If that leaves some slots over, the report says how many it used.
- **A budget** goes to the placement of whole modules that ships most in the search's shifts. If at most 100 placements fit, all are tried, and ties go to the cheaper. With more, it's the best found by weighing gains against prices. Money that adds nothing there is left over.
- **The payback** is the cost divided by the margin times the total gain, rounded up, and its range allows for that gain's noise. It's given only for a clear gain, and not beside a warning about the slots, or one that today's line hasn't settled.
- **Noise** is a 95% confidence interval, widened so that it holds for all the gains in a table together. A gain that's no larger is **inconclusive**. The noise can't allow for a breakdown or changeover that the shifts seldom meet. The report warns of the rarest one that's expected under 30 times, unless it's too short to matter, and says how many shifts would do.

## Limits

- **A full loop swaps.** When each machine in a rework loop is blocked by the next, they all pass their parts on at once, as operators would, and the report says how often. A conveyor that can't do that would stop, unless another machine drains the loop.
- **A swap needs all its side parts at once.** Two assemblies in a loop that share a buffer too small for both will jam it, unless the loop can go through another machine.
- **At most 8 ways around a full loop are tried.** A loop that could only move by a ninth way waits, and may be reported as jammed.
- **An assembly reserves nothing while it waits.** One that takes 2 from a buffer can starve for good beside a machine that takes them one at a time.
- **The check with a longer warm-up can miss, and can rarely warn by chance.** It misses a change that's within its noise, and a line that takes still longer to settle. It warns of a settled line about once in a thousand checks.
- **Too few shifts can still name the wrong station** as the bottleneck. If its gain or its lead is inconclusive, run more.
- **Other buffers that only help together may be missed.** The search tries each assembly's buffers together, but not, for instance, those of two assemblies that hold each other up.
- **A large budget can buy slots that were only lucky** in the search's shifts. Their rows then usually say inconclusive.
- **A billion to spend takes up to about four times as long as a billion `--slots`.** If every buffer has a `max`, it can be about seven times, since `--slots` then fills them with no search.
- **A branch that jams late in a shift may get no warning.**

## What's proved and what's tested

The proofs are about runs that finish. They don't show that a run never panics or stalls. They also start from the line as it was read, and end at the figures and words that are worked out. Reading the file, and printing each figure and warning in its place, are only tested.

Proved about the line:
- A buffer never holds more parts than the line gives it slots, and its size never changes during a run.
- A blocked machine keeps its part, and takes no new one, until its turn comes. Each part taken from a buffer frees the first machine waiting on that buffer, and nothing else frees any. When a full loop swaps parts, its machines go first, and the others keep their order.
- A station can take parts exactly when it's free and every part that it needs is present, and it takes exactly those. So do the stations of a loop that swaps. That each starts as soon as it can is only tested.
- The parts on the line at the start, plus those started, equal those shipped, scrapped, built into others and still in buffers and machines.
- In each shift and in the totals, the parts scrapped are the sum of the stations' scrap, and the parts shipped are the good parts of the stations that ship. The other stations' good counts, and the rework counts, are only tested.
- In each shift, a station's five times add up to the shift's length. Its five percentages add up to 100.
- The output gets some warning if a stop is rare, or a station was blocked for a whole shift or starved for the whole of every shift. That it's the right warning, with the right stations and numbers, is only tested.

Proved about gains and the bottleneck:
- In the tables and the advice on slots, a change in output is called inconclusive exactly when it's no larger than its noise, and a gain exactly when output rises by more. In the tables, any other is called a loss. The sentence about the bottleneck is only tested.
- A gain's noise allows for all the gains in its table, and for their total if slots go in several buffers. The formulas for a gain and its noise are only tested.
- Each station's gain compares today's line with that station's speed-up, on the same shifts. That a speed-up cuts its times by 10% is only tested.
- If any speed-up is a clear gain, the bottleneck is the station with the largest gain. In every case, its gain plus its noise reaches every other station's gain. Which station is named when no gain is clear is otherwise only tested.

Proved about the advice on slots:
- Each buffer gets a whole number of its modules, and never goes past its `max`.
- `--slots N` places at most N, and stops only when another module in any buffer would pass N or that buffer's `max`.
- Under `--budget`, the advice costs no more than the budget. A file with costs is refused if a buffer with room has none.
- The budget's search finds a placement that ships no less than spending all that it can on any one buffer, and that would ship less with one module fewer anywhere. Both hold in the search's own shifts. That this search gets the whole budget, and that its placement is the one advised, are only tested.
- The advice's gain and cost are those of the very slots that it lists. The gain is measured on shifts that the search never saw.
- A payback is given only if there are costs, a margin and a total gain above its noise. For a given cost and gain, its three numbers are the fewest shifts that earn the cost, at that gain and at each end of its noise. That it uses the advice's cost and gain is only tested.
- No payback is given if the line jams in any measured shift with the advised slots, or if today's line or the advised one was found not to have settled. Filling up after `warmup 0s` doesn't count. Finding that a line hasn't settled is only tested.

The compiler also checks that a run can't use the clock or the system's random numbers.

Checked as it runs:
- A swap goes ahead only if it leaves none of the loop's machines holding its old part.
- Only a machine that's loaded and isn't blocked finishes a part, and a station's time never runs backward.

Only tested:
- When things happen, and which of the five activities gets the time. These are compared with a tick-by-tick model on generated lines, and with results from theory.
- That a full loop swaps whenever it can, which is compared with a search of every ring on generated lines. The tool's own search has the limit of 8 ways.
- That the order of the stations doesn't set the run time, and that the searches that are skipped for speed change no swap.
- How the random draws are spread, the size of the noise and the rate of false alarms.
- That the warm-up is long enough for the figures to hold, or else nearly always gets a warning, and that any warm-up that's advised is one that a file may give.
- How good the placement is, which is compared with every placement on small lines, and with slots added to all of an assembly's buffers on generated ones. That includes finding the very best, and breaking ties, when at most 100 placements fit a budget.
- How many trials a large budget takes, and which reason is given when slots are left over or there's nothing to advise.
- Turning times into percentages, the rating, the other warnings, and that a seed repeats its report.
