// Whatever the report says without a warning has to hold in the long run.
import ./advice
import ./baseline
import ./bottleneck
import ./helpers { read_line }
import ./line { Line, hour }
import ./noise { Estimate }
import ./placement { with_extra_slots }
import ./report
import ./trials { Trials }

const usual_trials = Trials { seed: 1, shifts: 50 }

// Good parts leave by Pack and the others by Repair, so a buffer that's filling adds to the output.
fn line_with_two_exits(slots: Int, pack_minutes: Int) -> Line {
  read_line("""
    buffer passed {slots}, buffer repairs 2
    station Test, starts, gives passed, cycle 5m, rework 50% to repairs
    station Repair, takes repairs, ships, cycle 2m
    station Pack, takes passed, ships, cycle {pack_minutes}m
    """)
}

fn long_run_outputs(line: Line) -> List<Int> {
  usual_trials.outputs(Line { ..line, warmup: 500 * hour })
}

fn expect_lasting(gain: Estimate, line: Line, changed: Line) {
  lasting = noise.gain(long_run_outputs(line), long_run_outputs(changed), 1)
  expect (gain.mean.units - lasting.mean.units).abs() <= gain.noise.units + lasting.noise.units
}

test "the gain from extra slots lasts, or comes with a warning" {
  line = line_with_two_exits(each(0, 3), each(6, 10, 15, 30))
  found = advice.advise(line, usual_trials, baseline.measure(line, usual_trials), each(2, 40, 400))
  if report.slots(line, found).contains("Warning") { return }

  var extra = List.filled(2, Size(0))
  for addition in found.additions { extra[addition.buffer] = addition.slots }
  expect_lasting(found.gain, line, with_extra_slots(line, extra))
}

test "the gain from a quicker bottleneck lasts, or comes with a warning" {
  line = line_with_two_exits(each(2, 20, 80, 200), each(6, 9, 10, 11, 15))
  today = baseline.measure(line, usual_trials)
  found = bottleneck.find(line, usual_trials, today)
  text = report.output(line, usual_trials, today) + report.limit(line, found)
  if text.contains("Warning") { return }

  var quicker = copy line
  quicker.stations[found.station].cycle = line.stations[found.station].cycle * 9 / 10
  expect_lasting(found.gains[found.station], line, quicker)
}
