import ./advice { Addition }
import ./baseline { StationSummary }
import ./helpers { opening_lines, read_line, spending }
import ./ledger { Ledger }
import ./line { Breakdowns }
import ./shift { Tally }
import ./signs { Subject }

const clear_gain = Estimate { mean: 3.01, noise: 3 }
const within_noise = Estimate { mean: -2, noise: 2 }
const clear_loss = Estimate { mean: -1.51, noise: 1.5 }

const ten_shifts = Trials { seed: 1, shifts: 10 }
const largest_cost: Text = "It costs 1,000,000,000,000,000,000."
const small_cost: Text = "It costs 3."

fn three_stations() -> Line {
  read_line("""
    buffer blanks 1, buffer frames 2, buffer rejects 3
    station Cut, starts, gives blanks, cycle 1m
    station Weld, takes blanks, gives frames, cycle 1m
    station Paint, takes frames, ships, cycle 1m
    """)
}

fn priced_line() -> Line {
  var line = Line { ..three_stations(), margin: 0.01 }
  for edit buffer in line.buffers { buffer.cost = 1_000_000_000 }
  line
}

// One station, with figures that differ, so that none can be printed in another's place.
fn made_up_baseline() -> Baseline {
  var ledger = Ledger(7)
  for _ in 0..20 { ledger.start() }
  for _ in 0..11 { ledger.ship() }
  for _ in 0..2 { ledger.scrap() }
  ledger.join(6)

  tally = Tally { good: 11, scrapped: 2, reworked: 3 }
  stations = List.filled(3, spending([(:working, 8 * hour)]))
  Baseline {
    shifts: List.filled(10, Shift { ledger, stations, swaps: 0, is_jammed: false }),
    output: Estimate { mean: 45, noise: 1.5 },
    rating: Estimate { mean: 60, noise: 0 },
    stations: [StationSummary { shares: [40, 30, 15.5, 10, 4.5], tally }],
    ledger,
  }
}

// The same, but each shift ends with as many parts on the line as it began with.
fn settled_baseline() -> Baseline {
  var baseline = made_up_baseline()
  for edit shift in baseline.shifts { shift.ledger = Ledger(7) }
  baseline
}

fn one_slot() -> Advice {
  additions: List<Addition> = [Addition { buffer: 1, slots: 1, gain: clear_gain }]
  Advice { additions, gain: clear_gain, cost: 3 }
}

fn billion_slots(total_gain: Estimate) -> Advice {
  additions: List<Addition> = [Addition { buffer: 1, slots: 1_000_000_000, gain: clear_gain }]
  Advice { additions, gain: total_gain, cost: 1_000_000_000 * 1_000_000_000 }
}

// The signs that made-up shifts show. They have no real run to compare with a longer warm-up's, so
// the caller says how that check came out.
fn signs_in(subject: Subject, line: Line, shifts: [Shift], changes: Bool = false) -> Signs {
  Signs { ..signs.find(subject, line, ten_shifts, shifts), changes_with_warmup: changes }
}

// The same advice, if the line piles parts up with its slots. It also jams in the first few shifts.
fn while_filling(line: Line, advice: Advice, jams: Size = 0, changes: Bool = false) -> Advice {
  var shifts = made_up_baseline().shifts
  for at in 0..jams { shifts[at].is_jammed = true }
  Advice { ..advice, signs: signs_in(:with_slots, line, shifts, changes) }
}

// The warnings after the first section's figures, for a line whose Cut breaks down rarely.
fn warnings_for(take baseline: Baseline, changes: Bool = false) -> List<Text> {
  var line = three_stations()
  line.stations[0].breakdowns = Breakdowns { uptime: 100 * hour, repair: hour }
  baseline.signs = signs_in(:today, line, baseline.shifts, changes)
  opening_lines(output(line, ten_shifts, baseline))[2..]
}

// The sentences between the advice's conclusion and its table, when it uses all of its budget.
fn sentences_after_conclusion(line: Line, baseline: Baseline, advice: Advice) -> List<Text> {
  budget = Budget.slots(advice.additions.sum(addition => addition.slots))
  opening_lines(slots(line, baseline, budget, advice))[1..]
}

// The tables, and the sentences that go with them.

test "each time and count is printed under its own name" {
  expect time(three_stations(), made_up_baseline()) == """
    Where the time goes
      Station  Working  Starved  Blocked  Changeover  Broken
      Cut        40.0%    30.0%    15.5%       10.0%    4.5%

    """
  expect parts(three_stations(), made_up_baseline()) == """
    Where the parts go, in all the shifts together
      Station  Good  Scrapped  Reworked
      Cut        11         2         3

        On the line as shifts began   7
      + Started from raw material    20
      - Built into another part       5
      - Scrapped                      2
      - Shipped                      11
      = On the line as shifts ended   9

    """
}

test "each station's row has its own gain and verdict, and a close lead is inconclusive" {
  gains: List<Estimate> = [within_noise, clear_gain, clear_loss]
  finding = Finding { station: 1, evidence: :speedup, rivals: [0], gains }
  expect limit(three_stations(), finding) == """
    Bottleneck: Weld
      Speeding up Weld adds the most output.
      Its lead is inconclusive over: Cut.

      With 10% less time at  Gain a shift   Noise
      Cut                           -2.00  ± 2.00  inconclusive
      Weld                          +3.01  ± 3.00  clear gain
      Paint                         -1.51  ± 1.50  clear loss

    """
}

test "a largest gain that's within its noise isn't said to be certain" {
  gains: List<Estimate> = [Estimate { mean: 40, noise: 40 }, clear_gain, clear_loss]
  finding = Finding { station: 0, evidence: :unclear_speedup, rivals: [], gains }
  expect limit(three_stations(), finding).lines()[..3] == [
    "Bottleneck: Cut",
    "  Speeding up Cut seems to add the most output, but that gain is inconclusive.",
    "  More --shifts would lower the noise.",
  ]
}

test "a station that's only the busiest isn't said to add output" {
  finding = Finding {
    station: 2,
    evidence: :busy_time,
    rivals: [],
    gains: List.filled(3, within_noise),
  }

  expect limit(three_stations(), finding).lines()[1..3] == [
    "  Speeding up one station showed no clear gain.",
    "  Of those that might add the most, Paint is starved or blocked the least.",
  ]
}

test "each buffer's row has its own gain and verdict, and the total decides the advice" {
  additions: List<Addition> = [
    Addition { buffer: 0, slots: 4, gain: clear_loss },
    Addition { buffer: 2, slots: 5, gain: clear_gain },
  ]
  advice = Advice { additions, gain: within_noise }
  expect slots(three_stations(), settled_baseline(), :slots(9), advice) == """
    Where to put 9 extra slots
      Inconclusive: the best placement found changes output by -2.00 a shift, within the noise of ± 2.00.
      More --shifts would lower the noise.

      Buffer   Slots now  Add  Gain a shift   Noise
      blanks           1   +4         -1.51  ± 1.50  clear loss
      rejects          3   +5         +3.01  ± 3.00  clear gain

      A buffer's gain is with the other slots in place.

    """
}

// The warnings.

test "every jam and swap is counted, and a line with no warm-up is expected to fill" {
  var baseline = made_up_baseline()
  baseline.shifts[0].is_jammed = true
  baseline.shifts[1].swaps = 4
  baseline.shifts[2].swaps = 1
  expect warmup.is_still_filling(baseline.shifts)

  line = Line { ..three_stations(), warmup: 0 }
  baseline.signs = signs_in(:today, line, baseline.shifts)
  expect output(line, ten_shifts, baseline) == """
    Output over 10 shifts of 8h, with seed 1 (± is the trial noise, at 95% confidence)
      45.00 ± 1.50 parts a shift.
      That's 75% of the line's rating, which is 60.00 with no variation, stops, scrap or rework.
      Warning: the line jammed for good in 1 shift, with every station starved or blocked.
      Warning: a loop filled up 5 times in these shifts, and its machines had to swap parts.
      A line that can't do that would have waited, and might have stopped for good.

    """
}

test "waiting stations are listed between filling up and a rare stop, unless the whole line jammed" {
  var baseline = made_up_baseline()
  for edit shift in baseline.shifts { shift.stations[2] = spending([(:starved, 8 * hour)]) }
  baseline.shifts[0].stations[0] = spending([(:blocked, 8 * hour)])
  for at in 1..4 {
    baseline.shifts[at].stations[1] = spending([(:blocked, 8 * hour)])
  }

  filling: Text = "Warning: the buffers were still filling up after the warm-up. "
    + "Try a `warmup` longer than 8h."
  rare: Text = "Warning: these shifts meet too few of Cut's breakdowns, so the noise may be too "
    + "small. Try `--shifts 556`."
  expect warnings_for(baseline) == [
    filling,
    "Warning: blocked from start to end of a shift: Cut (1 shift), Weld (3 shifts).",
    "Warning: starved from start to end of every shift: Paint.",
    rare,
  ]

  baseline.shifts[9].is_jammed = true
  expect warnings_for(baseline) == [
    "Warning: the line jammed for good in 1 shift, with every station starved or blocked.",
    filling,
    rare,
  ]
}

test "a station that works for a microsecond of a shift hasn't waited from start to end" {
  var baseline = made_up_baseline()
  for edit shift in baseline.shifts { shift.stations[2] = spending([(:starved, 8 * hour)]) }
  baseline.shifts[5].stations[1] = spending([(:blocked, 8 * hour - 1), (:working, 1)])
  baseline.shifts[5].stations[2] = spending([(:starved, 8 * hour - 1), (:working, 1)])
  expect not warnings_for(baseline).any(row => row.contains("from start to end"))
}

test "the warning that the output changes comes just after the one about filling up" {
  filling = "the buffers were still filling up after the warm-up. Try a `warmup` longer than 8h."
  changing =
    "the output changes after a longer warm-up, so the figures may be off. " + "Try `warmup 80h`."
  var baseline = made_up_baseline()
  baseline.shifts[0].stations[0] = spending([(:blocked, 8 * hour)])
  expect warnings_for(baseline, changes: true)[..3] == [
    "Warning: {filling}",
    "Warning: {changing}",
    "Warning: blocked from start to end of a shift: Cut (1 shift).",
  ]

  advice = while_filling(priced_line(), one_slot(), changes: true)
  expect sentences_after_conclusion(priced_line(), settled_baseline(), advice)
    == [small_cost, "Warning: with these slots, {filling}", "Warning: with these slots, {changing}"]
}

test "a longer warm-up is advised up to the very limit, and past it only the warning is left" {
  (cycle, length, short_advice, filling_advice) = each(
    (20_000 * hour, 99_999 * hour, " Try `warmup 100000h`.", " Try a `warmup` longer than 99999h."),
    (20_000 * hour + 1, max_time, "", ""),
  )
  var line = Line { ..three_stations(), warmup: length }
  line.stations[0].cycle = cycle
  expect warmup_warnings(line, signs_in(:today, line, made_up_baseline().shifts), "").lines() == [
    "Warning: the warm-up is too short for Cut's cycle or stops, so the figures may be off."
      + short_advice,
    "Warning: the buffers were still filling up after the warm-up." + filling_advice,
  ]
}

// The payback.

test "the longest payback is given exactly" {
  expect sentences_after_conclusion(priced_line(), settled_baseline(), billion_slots(clear_gain))
    == [
      largest_cost,
      "It pays for itself in 33,222,591,362,126,245,848 shifts "
        + "(16,638,935,108,153,078,203 to 10,000,000,000,000,000,000,000 within the noise).",
    ]
}

test "a payback needs costs, a margin and a clear total gain" {
  (line, gain, expected) = each<(Line, Estimate, List<Text>)>(
    (Line { ..three_stations(), margin: 1 }, clear_gain, []),
    (Line { ..priced_line(), margin: none }, clear_gain, [largest_cost]),
    (priced_line(), clear_loss, [largest_cost]),
    (
      priced_line(),
      Estimate { mean: 3, noise: 3 },
      ["More --shifts would lower the noise.", largest_cost],
    ),
  )
  expect sentences_after_conclusion(line, settled_baseline(), billion_slots(gain)) == expected
}

test "a warning takes the payback's place, but a line with no warm-up gets no warning" {
  (line, advice) = (priced_line(), billion_slots(clear_gain))
  expect sentences_after_conclusion(line, settled_baseline(), while_filling(line, advice)) == [
    largest_cost,
    "Warning: with these slots, the buffers were still filling up after the warm-up. "
      + "Try a `warmup` longer than 8h.",
  ]

  cold = Line { ..line, warmup: 0 }
  expect sentences_after_conclusion(cold, settled_baseline(), while_filling(cold, advice))
    == sentences_after_conclusion(line, settled_baseline(), advice)
}

test "of the output's warnings, just those about the warm-up withhold the payback" {
  (is_short, is_filling, changes) = (each(false, true), each(false, true), each(false, true))
  line = Line { ..priced_line(), warmup: if is_short { minute } else { 8 * hour } }
  var baseline = if is_filling { made_up_baseline() } else { settled_baseline() }
  baseline.shifts[0].is_jammed = each(false, true)
  baseline.shifts[1].swaps = each(0, 1)
  baseline.shifts[2].stations[0] = spending([(:blocked, 8 * hour)])
  baseline.signs = signs_in(:today, line, baseline.shifts, changes)

  payback: Text = "It pays for itself in 100 shifts (50 to 30,000 within the noise)."
  expect sentences_after_conclusion(line, baseline, one_slot())
    == if is_short or is_filling or changes { [small_cost] } else { [small_cost, payback] }
}

test "a jam is the slots' first warning, and withholds the payback even with no warm-up" {
  jam: Text = "Warning: with these slots, the line jammed for good in 1 shift, "
    + "with every station starved or blocked."
  advice = while_filling(priced_line(), one_slot(), jams: 1)
  sentences = sentences_after_conclusion(priced_line(), settled_baseline(), advice)
  expect sentences.size == 3 and sentences[..2] == [small_cost, jam]
  expect sentences[2].contains("still filling up")

  cold = Line { ..priced_line(), warmup: 0 }
  expect sentences_after_conclusion(
    cold,
    settled_baseline(),
    while_filling(cold, one_slot(), jams: 1),
  ) == [small_cost, jam]
}
