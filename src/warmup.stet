// The checks of whether a warm-up was too short for a line to settle. signs.stet applies them.
import ./line { Line, Station, Time, max_time }
import ./noise
import ./shift { Shift }
import ./trials { Trials }

// Judging a sign as one of 50 comparisons takes 99.9% confidence, so a false warning is rare.
const comparisons = 50

// Tells whether parts were still piling up during the shifts.
pub fn is_still_filling(shifts: [Shift]) -> Bool {
  opening = shifts.map(shift => shift.ledger.opening)
  closing = shifts.map(shift => shift.ledger.closing)
  noise.gain(opening, closing, comparisons).verdict() is :gain
}

// The warm-up that a line's own is checked against.
pub fn longer(line: Line) -> Time { min(10 * line.warmup, max_time) }

// Tells whether the same shifts ship more or less after the longer warm-up. `outputs` is what they
// ship after the line's own.
pub fn changes_output(line: Line, trials: Trials, outputs: [Int]) -> Bool {
  if longer(line) == line.warmup { return false }
  later = trials.outputs(Line { ..line, warmup: longer(line) })
  noise.gain(outputs, later, comparisons).verdict() is not :inconclusive
}

// Every run begins with its machines empty and in order. That shows in the output until a station's
// longest job could have been done a few times. After this many, it's about 1% or less.
const jobs_to_settle = 5

// The warm-up that a line needs, and the station that makes it that long.
pub data Shortfall { station: Size, needed: Int }

// Returns none if the warm-up is long enough for every station's cycle and stops.
pub fn shortfall(line: Line) -> Shortfall? {
  station = try line.stations.find_max_by(each => longest_job(each))
  needed = jobs_to_settle * longest_job(line.stations[station])
  if needed > line.warmup { Shortfall { station, needed } } else { none }
}

// The mean time for a part that meets both a changeover and a breakdown.
fn longest_job(station: Station) -> Int {
  station.cycle + (station.changeover?.time else 0) + (station.breakdowns?.repair else 0)
}
