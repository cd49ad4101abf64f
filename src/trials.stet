// Runs a line for many shifts. Two lines that get the same Trials meet the same luck.
import parallel
import ./line { Line }
import ./shift { Shift }

// Noise can't be measured from fewer than two.
pub type ShiftCount = Int where 2 <= it <= 1_000_000

pub data Trials { seed: u64, shifts: ShiftCount, first_shift: Int = 0 }

pub fn Trials.run(self, line: Line) -> List<Shift> {
  claim result.size == @shifts
  claim every at, found in result { found == shift.run(line, @seed, @first_shift + at) }
  claim every found in result { shift.agrees_with_ledger(line, found) }

  parallel.filled_by(@shifts, at => shift.run(line, @seed, @first_shift + at))
}

// Returns the number of parts that each shift ships.
pub fn Trials.outputs(self, line: Line) -> List<Int> {
  // These are the shifts that `run` gives, so the two can be compared in pairs.
  claim result.size == @shifts
  claim every at, shipped in result {
    shipped == shift.run(line, @seed, @first_shift + at).ledger.shipped
  }

  parallel.filled_by(@shifts, at => shift.run(line, @seed, @first_shift + at).ledger.shipped)
}
