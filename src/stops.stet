// Looks for a stop that the shifts meet too seldom for their noise to allow for it.
import ./line { Line, Station }
import ./shift { Shift }
import ./timesheet { Activity }
import ./trials { ShiftCount }

// A stop that's expected fewer times than this is rare.
const enough_stops = 30

// More than enough are advised, so that the longer run isn't warned of again by chance.
const advised_stops = 40

// A stop that's shorter than its spacing by more than this factor costs too little to matter.
const negligible_factor = 1000

pub type Kind = breakdowns | changeovers  // The report prints these names.

// Its expected count is `working / spacing`, which is kept as a fraction so that ties are exact.
pub data Stop {
  station: Size,
  kind: Kind,
  length: Int,    // its mean
  spacing: i128,  // the working time from one to the next
  working: i128,  // the station's, in all the shifts
}

spec fn time_worked(shifts: [Shift], station: Int) -> Int {
  shifts.sum(shift => shift.stations.get(station)?.timesheet.spent[Int(Activity.working)] else 0)
}

spec fn counts_as_rare(working: Int, spacing: Int, length: Int) -> Bool {
  working > 0 and working < 30 * spacing and 1000 * length >= spacing
}

spec fn stops_rarely(station: Station, working: Int) -> Bool {
  (station.breakdowns is some(given) and counts_as_rare(working, given.uptime, given.repair))
    or (station.changeover is some(given)
      and counts_as_rare(working, given.batch * station.cycle, given.time))
}

pub spec fn has_rare_stop(line: Line, shifts: [Shift]) -> Bool {
  any at, station in line.stations { stops_rarely(station, time_worked(shifts, at)) }
}

// Returns the rare stop with the lowest count. Ties go to the earlier station, then to breakdowns.
pub fn rarest(line: Line, shifts: [Shift]) -> Stop? {
  claim (result is not none) == has_rare_stop(line, shifts)

  var found: Stop? = none
  for at, station in line.stations {
    working = shifts.sum(shift => i128(shift.stations[at].timesheet.time_spent(:working)))
    if station.breakdowns is some(breakdowns) {
      (length, spacing) = (breakdowns.repair, breakdowns.uptime)
      keep_if_rarer(edit found, Stop { station: at, kind: :breakdowns, length, spacing, working })
    }

    if station.changeover is some(changeover) {
      (length, spacing) = (changeover.time, i128(changeover.batch) * station.cycle)
      keep_if_rarer(edit found, Stop { station: at, kind: :changeovers, length, spacing, working })
    }
  }

  found
}

fn keep_if_rarer(edit found: Stop?, stop: Stop) {
  if not stop.is_rare() { return }
  if found is some(earlier) and not stop.has_lower_count_than(earlier) { return }
  found = stop
}

// Returns none if that's more shifts than can be run.
pub fn Stop.shifts_advised(self, shifts_run: ShiftCount) -> ShiftCount? {
  ShiftCount.of(try @spacing.mul_div(shifts_run * advised_stops, @working, :up))
}

fn Stop.is_rare(self) -> Bool {
  0 < @working < enough_stops * @spacing and @spacing <= negligible_factor * @length
}

// The products fit if both stops are rare, since that keeps their times within 30,000 lengths.
fn Stop.has_lower_count_than(self, other: Stop) -> Bool {
  @working * other.spacing < other.working * @spacing
}
