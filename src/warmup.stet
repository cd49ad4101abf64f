// Looks for signs that a warm-up was too short for a line to settle.
import ./noise
import ./shift { Shift }

// Tells whether parts were still piling up during the shifts.
pub fn is_still_filling(shifts: [Shift]) -> Bool {
  opening = shifts.map(shift => shift.ledger.opening)
  closing = shifts.map(shift => shift.ledger.closing)

  // Judging it as one of many comparisons makes a false warning rare.
  noise.gain(opening, closing, 50).verdict() is :gain
}
