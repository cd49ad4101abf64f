// Looks for signs that a warm-up was too short for a line to settle.
import ./line { Line, Station }
import ./noise
import ./shift { Shift }

// Tells whether parts were still piling up during the shifts.
pub fn is_still_filling(shifts: [Shift]) -> Bool {
  opening = shifts.map(shift => shift.ledger.opening)
  closing = shifts.map(shift => shift.ledger.closing)

  // Judging it as one of many comparisons makes a false warning rare.
  noise.gain(opening, closing, 50).verdict() is :gain
}

// Every run begins with its machines empty and in order. That shows in the output until a station's
// longest job could have been done a few times. After this many, it's about 1% or less.
const jobs_to_settle = 5

// The warm-up that a line needs, and the station that makes it that long.
pub data Shortfall { station: Size, needed: Int }

// Returns none if the warm-up is long enough for every station's cycle and stops.
pub fn shortfall(line: Line) -> Shortfall? {
  station = try line.stations.find_max_by(each => longest_job(each))
  needed = jobs_to_settle * longest_job(line.stations[station])
  if needed > line.warmup { Shortfall { station, needed } } else { none }
}

// The mean time for a part that meets both a changeover and a breakdown.
fn longest_job(station: Station) -> Int {
  station.cycle + (station.changeover?.time else 0) + (station.breakdowns?.repair else 0)
}
