// Finds the station that limits the line, by trying each one a little quicker. Being busy isn't
// enough: a slow spare machine beside a fast one is always busy, and hardly matters.
import ./baseline { Baseline }
import ./line { Breakdowns, Changeover, Line, PositiveTime, Station }
import ./noise { Estimate }
import ./shift { Shift }
import ./signs { Signs }
import ./trials { Trials }

pub const speedup_percent = 10

pub type Evidence =
  | speedup          // Its speed-up adds the most, and that's a clear gain.
  | unclear_speedup  // Its speed-up adds the most, but only smaller gains are clear.
  | busy_time        // No speed-up clearly helps, and it's the busiest that might add the most.

pub data Finding {
  station: Size,
  evidence: Evidence,
  rivals: List<Size>,       // the stations that the trials couldn't tell apart from it
  gains: List<Estimate>,    // what speeding up each station adds
  signs: Signs = Signs {},  // with its speed-up
}

pub fn find(line: Line, trials: Trials, baseline: Baseline) -> Finding {
  // Each gain is that station's own, and its noise allows for all the stations' gains.
  claim result.gains.size == line.stations.size
  claim every at, gain in result.gains {
    gain == noise.gain(
      baseline.outputs(),
      trials.outputs(with_quicker_station(line, at)),
      line.stations.size,
    )
  }

  // Nobody is told that a speed-up helps when its gain could be chance, or that none helps when one
  // clearly does.
  claim match result.evidence {
    :speedup => result.gains.get(result.station) is some(gain) and gain.mean > gain.noise
    :unclear_speedup =>
      result.gains.get(result.station) is some(gain) and 0 < gain.mean <= gain.noise
    :busy_time => every gain in result.gains { gain.mean <= gain.noise }
  }

  // Nobody is pointed to a station's speed-up when the table shows that another's adds more.
  claim if result.evidence is not :busy_time {
    result.gains.get(result.station) is some(named)
      and every other in result.gains { other.mean <= named.mean }
  }

  // However it's chosen, a station isn't named if the table rules out that it adds the most.
  claim result.gains.get(result.station) is some(named)
    and every other in result.gains { other.mean <= named.mean + named.noise }

  count = line.stations.size
  before = baseline.outputs()
  outputs = List.filled_by(count, at => trials.outputs(with_quicker_station(line, at)))
  gains = List.filled_by(count, at => noise.gain(before, outputs[at], count))
  best = gains.find_max_by(gain => gain.mean.units) else panic("a line has a station")

  if gains.any(gain => gain.verdict() is :gain) {
    evidence: Evidence = if gains[best].verdict() is :gain { :speedup } else { :unclear_speedup }
    quicker = with_quicker_station(line, best)
    return Finding {
      station: best,
      evidence,
      rivals: close_to(outputs, best),
      gains,
      signs: signs.find(:with_speedup, quicker, trials, trials.run(quicker)),
    }
  }

  contenders = List
    .filled_by(count, at => Size(at))
    .filter(at => gains[at].mean + gains[at].noise >= gains[best].mean)
  busy = List.filled_by(count, at => baseline.shifts.map(shift => busy_share(shift, at, line)))
  busiest = contenders.max_by(at => busy[at].sum()) else panic("the largest gain is a contender's")
  rivals = close_to(busy, busiest).filter(at => contenders.has(at))
  Finding { station: busiest, evidence: :busy_time, rivals, gains }
}

// Returns the other stations that the best one doesn't clearly beat. `scores` has each station's
// score in each shift.
fn close_to(scores: [List<Int>], best: Size) -> List<Size> {
  // A lead that's no larger than its noise is inconclusive.
  claim every at, shifts in scores {
    if noise.gain(shifts, scores[best], scores.size) returns lead {
      result.has(at) == (at != best and lead.mean <= lead.noise)
    }
  }

  var found = List<Size>()
  for at, shifts in scores {
    invariant every rival in found { rival < at and rival != best }

    lead = noise.gain(shifts, scores[best], scores.size)
    if at != best and lead.verdict() is not :gain { found.push(at) }
  }

  found
}

// The part of a shift in which a station was neither starved nor blocked, in ten-thousandths.
fn busy_share(shift: Shift, station: Size, line: Line) -> Int {
  timesheet = shift.stations[station].timesheet
  waiting = timesheet.time_spent(:starved) + timesheet.time_spent(:blocked)
  (line.shift - waiting) * 10_000 / line.shift
}

// All of the station's times shrink together, so it breaks down on the same parts as before.
fn with_quicker_station(line: Line, at: Size) -> Line {
  station = line.stations[at]
  var changed = copy line
  changed.stations[at] = Station {
    ..station,
    cycle: shorter(station.cycle),
    breakdowns: station.breakdowns.map(each => Breakdowns {
      uptime: shorter(each.uptime),
      repair: shorter(each.repair),
    }),
    changeover: station.changeover.map(each => Changeover { ..each, time: shorter(each.time) }),
  }

  changed
}

fn shorter(time: PositiveTime) -> PositiveTime { time - time * speedup_percent / 100 }
