// Measures the line as it is today.
import ./ledger { Ledger }
import ./line { Line, Station }
import ./noise { Estimate }
import ./shift { Shift, Tally }
import ./timesheet { Activity }
import ./trials { Trials }

pub type Share = Decimal(1)  // in percent

pub data StationSummary {
  shares: List<Share>,  // for each Activity
  tally: Tally,
}

// Counts are totals over all the shifts.
pub data Baseline {
  shifts: List<Shift>,
  output: Estimate,
  rating: Estimate,  // the output if nothing went wrong, which the slowest machine sets
  stations: List<StationSummary>,
  ledger: Ledger,
}

pub fn measure(line: Line, trials: Trials) -> Baseline {
  shifts = trials.run(line)
  var ledger = Ledger(0)
  for shift in shifts { ledger = ledger.plus(shift.ledger) }

  Baseline {
    shifts,
    output: noise.average(shifts.map(shift => shift.ledger.shipped)),
    rating: noise.average(trials.outputs(without_losses(line))),
    stations: List.filled_by(line.stations.size, station => summarize(shifts, station)),
    ledger,
  }
}

pub fn Baseline.outputs(self) -> List<Int> { @shifts.map(shift => shift.ledger.shipped) }

// Tells whether parts were still piling up during the shifts, as they do after too short a warm-up.
pub fn Baseline.is_still_filling(self) -> Bool {
  opening = @shifts.map(shift => shift.ledger.opening)
  closing = @shifts.map(shift => shift.ledger.closing)

  // Judging it as one of many comparisons makes a false warning rare.
  noise.gain(opening, closing, 50).verdict() is :gain
}

fn without_losses(line: Line) -> Line {
  stations = line.stations.map(station => Station {
    name: station.name,
    cycle: station.cycle,
    needs: station.needs,
    gives_to: station.gives_to,
  })

  Line { ..line, stations }
}

fn summarize(shifts: [Shift], station: Size) -> StationSummary {
  tally = Tally {
    good: shifts.sum(shift => shift.stations[station].tally.good),
    scrapped: shifts.sum(shift => shift.stations[station].tally.scrapped),
    reworked: shifts.sum(shift => shift.stations[station].tally.reworked),
  }

  times = Activity.all.map(activity => mean_time(shifts, station, activity))
  StationSummary { shares: shares_of(times), tally }
}

fn mean_time(shifts: [Shift], station: Size, activity: Activity) -> Int {
  total = shifts.sum(shift => i128(shift.stations[station].timesheet.time_spent(activity)))
  Int(total / shifts.size)
}

fn shares_of(times: [Int]) -> List<Share> {
  // Rounding never makes a station's time add up to more or less than the shift.
  claim result.sum() == 100

  Share(100).split_by_weights(times) else panic("a shift takes some time")
}
