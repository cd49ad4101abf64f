// Runs a line for many shifts. Two lines that get the same Trials meet the same luck.
import parallel
import ./line { Line }
import ./shift { Shift }

// Noise can't be measured from fewer than two.
pub type ShiftCount = Int where 2 <= it <= 1_000_000

pub data Trials { seed: u64, shifts: ShiftCount, first_shift: Int = 0 }

pub fn Trials.run(self, line: Line) -> List<Shift> {
  parallel.filled_by(@shifts, at => shift.run(line, @seed, @first_shift + at))
}

// Returns the number of parts that each shift ships.
pub fn Trials.outputs(self, line: Line) -> List<Int> {
  parallel.filled_by(@shifts, at => shift.run(line, @seed, @first_shift + at).ledger.shipped)
}
