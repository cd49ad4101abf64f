// Measures the line as it is today.
import ./ledger { Ledger }
import ./line { Line, Station }
import ./noise { Estimate }
import ./shift { Shift, Tally, agrees_with_ledger, shipped_by }
import ./signs { Signs }
import ./timesheet { Activity }
import ./trials { Trials }

pub type Share = Decimal(1)  // in percent

pub data StationSummary {
  shares: List<Share>,  // for each Activity
  tally: Tally,
}

// Counts are totals over all the shifts.
pub data Baseline {
  shifts: List<Shift>,
  output: Estimate,
  rating: Estimate,  // the output if nothing went wrong
  stations: List<StationSummary>,
  ledger: Ledger,
  signs: Signs = Signs {},
}

spec fn is_total(ledger: Ledger, shifts: [Shift]) -> Bool {
  ledger.opening == shifts.sum(shift => shift.ledger.opening)
    and ledger.started == shifts.sum(shift => shift.ledger.started)
    and ledger.shipped == shifts.sum(shift => shift.ledger.shipped)
    and ledger.scrapped == shifts.sum(shift => shift.ledger.scrapped)
    and ledger.joined == shifts.sum(shift => shift.ledger.joined)
    and ledger.closing == shifts.sum(shift => shift.ledger.closing)
}

pub fn measure(line: Line, trials: Trials) -> Baseline {
  claim result.shifts == trials.run(line) and result.stations.size == line.stations.size
  claim result.signs == signs.find(:today, line, trials, result.shifts)
  claim is_total(result.ledger, result.shifts)
  claim every station in result.stations { station.shares.sum() == 100 }

  // The report's two tables of parts agree.
  claim result.ledger.scrapped
    == range_list(0, line.stations.size).sum(at => result.stations[at].tally.scrapped)
  claim result.ledger.shipped == range_list(0, line.stations.size)
    .sum(at => shipped_by(line.stations[at], result.stations[at].tally))

  shifts = trials.run(line)
  outputs = shifts.map(shift => shift.ledger.shipped)
  var ledger = Ledger(0)
  for shift in shifts { ledger = ledger.plus(shift.ledger) }

  // Each shift agrees with its own ledger, so the totals agree.
  proof totals_agree(line, shifts)

  Baseline {
    shifts,
    output: noise.average(outputs),
    rating: noise.average(trials.outputs(without_losses(line))),
    stations: List.filled_by(line.stations.size, station => summarize(shifts, station)),
    ledger,
    signs: signs.find(:today, line, trials, shifts),
  }
}

spec fn total_good(shifts: [Shift], station: Int) -> Int {
  shifts.sum(shift => shift.stations.get(station)?.tally.good else 0)
}

spec fn total_scrapped(shifts: [Shift], station: Int) -> Int {
  shifts.sum(shift => shift.stations.get(station)?.tally.scrapped else 0)
}

// Adding up by shift gives the same as adding up by station.
proof fn totals_agree(line: Line, shifts: [Shift]) {
  require every shift in shifts { agrees_with_ledger(line, shift) }
  claim shifts.sum(shift => shift.ledger.scrapped)
    == range_list(0, line.stations.size).sum(at => total_scrapped(shifts, at))
  claim shifts.sum(shift => shift.ledger.shipped)
    == range_list(0, line.stations.size)
      .sum(at => if line.stations[at].gives_to is none { total_good(shifts, at) } else { 0 })

  if shifts.size > 0 { totals_agree(line, shifts[..shifts.size - 1]) }
}

pub fn Baseline.outputs(self) -> List<Int> { @shifts.map(shift => shift.ledger.shipped) }

// Counts the shifts in which a station did only this, from start to end.
pub fn Baseline.whole_shifts(self, line: Line, station: Size, activity: Activity) -> Int {
  @shifts.count(shift => shift.stations[station].timesheet.time_spent(activity) == line.shift)
}

fn without_losses(line: Line) -> Line {
  stations = line.stations.map(station => Station {
    name: station.name,
    cycle: station.cycle,
    needs: station.needs,
    gives_to: station.gives_to,
  })

  Line { ..line, stations }
}

fn summarize(shifts: [Shift], station: Size) -> StationSummary {
  proved require every shift in shifts { station < shift.stations.size }
  claim result.tally.good == total_good(shifts, station)
  claim result.tally.scrapped == total_scrapped(shifts, station)

  tally = Tally {
    good: shifts.sum(shift => shift.stations[station].tally.good),
    scrapped: shifts.sum(shift => shift.stations[station].tally.scrapped),
    reworked: shifts.sum(shift => shift.stations[station].tally.reworked),
  }

  times = Activity.all.map(activity => mean_time(shifts, station, activity))
  StationSummary { shares: shares_of(times), tally }
}

fn mean_time(shifts: [Shift], station: Size, activity: Activity) -> Int {
  total = shifts.sum(shift => i128(shift.stations[station].timesheet.time_spent(activity)))
  Int(total / shifts.size)
}

fn shares_of(times: [Int]) -> List<Share> {
  // Rounding never makes a station's time add up to more or less than the shift.
  claim result.sum() == 100

  Share(100).split_by_weights(times) else panic("a shift takes some time")
}
