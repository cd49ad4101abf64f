// What chance decides for one station in one shift. Times are in microseconds.
//
// Each kind of draw has a generator of its own. So in a given shift, a station's tenth cycle and
// third breakdown are the same whatever else changes on the line, and trials can be compared shift
// by shift with much less noise.
import random
import ./line { Breakdowns, Changeover, Line, Percent, Station }

pub type Quality = good | scrap | rework

pub type Dice {
  cycles: random.Rng,
  breakdowns: random.Rng,
  quality: random.Rng,
  batches: random.Rng,
  // The standard deviation of the logarithm of the cycle time.
  log_deviation: F64,
}

const all_parts: Percent = 100

// All that chance decides in one shift.
pub data Luck { warmup: Int, dice: List<Dice> }

pub fn for_shift(line: Line, seed: u64, shift_number: Int) -> Luck {
  claim line.warmup <= result.warmup <= 2 * line.warmup

  var seeds = random.stream(seed, shift_number)

  // The warm-up runs up to twice its length. A steady line would otherwise begin every shift at the
  // same point in its cycles, and one part that just made it or just missed would look like a gain.
  warmup = line.warmup + seeds.below(line.warmup + 1)

  var all_dice = List<Dice>()
  for station in line.stations {
    variation = F64(station.variation.units) / F64(all_parts.units)
    all_dice.push(Dice {
      cycles: random.new(seeds.next()),
      breakdowns: random.new(seeds.next()),
      quality: random.new(seeds.next()),
      batches: random.new(seeds.next()),
      log_deviation: (1.0 + variation * variation).ln().sqrt(),
    })
  }

  Luck { warmup, dice: all_dice }
}

// Cycle times are lognormal, so they're never negative and have a tail of slow ones.
pub fn Dice.cycle(edit self, station: Station) -> Int {
  if station.variation == 0 { return station.cycle }

  exponent = @log_deviation * (@cycles.normal() - @log_deviation / 2.0)
  scaled(station.cycle, exponent.exp())
}

pub fn Dice.uptime(edit self, breakdowns: Breakdowns) -> Int {
  exponential(edit @breakdowns, breakdowns.uptime)
}

pub fn Dice.repair(edit self, breakdowns: Breakdowns) -> Int {
  exponential(edit @breakdowns, breakdowns.repair)
}

// A run begins at any point in a batch. Otherwise the changeovers would fall at the same times in
// every shift, and one that comes less than once a shift might never be seen.
pub fn Dice.parts_before_first_changeover(edit self, changeover: Changeover) -> Int {
  @batches.below(changeover.batch)
}

pub fn Dice.inspect(edit self, station: Station) -> Quality {
  // A rate of 0% means never, and one of 100% means always.
  claim if result is :scrap { station.scrap > 0 }
  claim if result is :rework { station.rework > 0 }
  claim if result is :good { station.scrap.units + station.rework.units < all_parts.units }

  roll = @quality.below(all_parts.units)
  if roll < station.scrap.units { return :scrap }
  if roll < station.scrap.units + station.rework.units { :rework } else { :good }
}

fn exponential(edit rng: random.Rng, mean: Int) -> Int { scaled(mean, -(1.0 - rng.float()).ln()) }

// The result is at least one microsecond, so that the clock always moves on.
fn scaled(time: Int, factor: F64) -> Int {
  rounded = (F64(time) * factor).round().to_int() else panic("no draw is 25,000 times its mean")
  max(rounded, 1)
}
