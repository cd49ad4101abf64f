// Works out how many shifts extra slots take to earn what they cost.
import ./advice { Advice }
import ./line { Line, Margin }
import ./noise { Estimate }
import ./signs { Signs, shows_unsettled }

// These count shifts. The dearest slots, at the least margin and gain, take more than an Int holds.
pub data Payback { expected: i128, soonest: i128, latest: i128 }

// A margin is counted in hundredths, and so is a gain.
const units_in_one = 100 * 100

// The cost is earned after this many shifts, and not after one fewer. `gain` is in hundredths.
spec fn is_first_to_cover(shifts: Int, cost: Int, margin: Margin, gain: Int) -> Bool {
  (shifts - 1) * (margin.units * gain) < cost * 10_000 <= shifts * (margin.units * gain)
}

// `today` has the signs of today's line.
pub fn for_advice(line: Line, today: Signs, advice: Advice) -> Payback? {
  // Nobody is told that slots pay for themselves when their gain could be chance, or may not last.
  claim (result is not none)
    == (line.has_costs()
      and line.margin is not none
      and advice.gain.mean > advice.gain.noise
      and not shows_unsettled(today)
      and not shows_unsettled(advice.signs)
      and advice.signs.jams == 0)

  if not line.has_costs() or signs.withhold_payback(today, advice.signs) { return none }
  estimate(advice.cost, try line.margin, advice.gain)
}

fn estimate(cost: Int, margin: Margin, gain: Estimate) -> Payback? {
  // No payback is promised for a loss, or for a gain that could be chance.
  claim (result is not none) == (gain.mean > gain.noise)

  claim if result is some(found) {
    is_first_to_cover(found.expected, cost, margin, gain.mean.units)
      and is_first_to_cover(found.soonest, cost, margin, gain.mean.units + gain.noise.units)
      and is_first_to_cover(found.latest, cost, margin, gain.mean.units - gain.noise.units)
  }

  if gain.verdict() is not :gain { return none }
  Payback {
    expected: shifts_to_earn(cost, margin, gain.mean.units),
    soonest: shifts_to_earn(cost, margin, gain.mean.units + gain.noise.units),
    latest: shifts_to_earn(cost, margin, gain.mean.units - gain.noise.units),
  }
}

fn shifts_to_earn(cost: Int, margin: Margin, gain: Int) -> i128 {
  require gain >= 1

  (i128(cost) * units_in_one).div_round(i128(margin.units) * gain, :ceiling)
    else panic("each shift earns something")
}

test "the payback is rounded up, unless it's exact" {
  gain = Estimate { mean: 24, noise: 3.97 }
  expect estimate(3000, 12.5, gain) == Payback { expected: 10, soonest: 9, latest: 12 }
  expect estimate(3001, 12.5, gain)?.expected == 11

  // In floats, 21 / (0.35 * 6) is just over 10.
  expect estimate(21, 0.35, Estimate { mean: 6, noise: 1 })?.expected == 10
}

test "only a clear gain has a payback" {
  expect estimate(1, 1, Estimate { mean: each(-4, -3, 0, 3), noise: 3 }) is none
  expect estimate(1, 1, Estimate { mean: 3.01, noise: 3 })?.latest == 100
}
