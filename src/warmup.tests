// Whatever the report says without a warning has to hold in the long run.
import ./advice
import ./baseline
import ./bottleneck
import ./helpers { as_floats, read_line }
import ./line { hour }
import ./noise { Estimate }
import ./placement { with_extra_slots }
import ./report
import ./trials { Trials }

const usual_trials = Trials { seed: 1, shifts: 50 }

// A wrong figure is excused only by the warning that gives its cause.
const still_filling = "the buffers were still filling up after the warm-up"
const short_warmup = "Warning: the warm-up is too short"
const output_changes = "the output changes after a longer warm-up"

// Good parts leave by Pack and the others by Repair, so a buffer that's filling adds to the output.
fn line_with_two_exits(slots: Int, pack_minutes: Int) -> Line {
  read_line("""
    buffer passed {slots}, buffer repairs 2
    station Test, starts, gives passed, cycle 5m, rework 50% to repairs
    station Repair, takes repairs, ships, cycle 2m
    station Pack, takes passed, ships, cycle {pack_minutes}m
    """)
}

fn long_run_outputs(line: Line) -> List<Int> {
  usual_trials.outputs(Line { ..line, warmup: 500 * hour })
}

fn expect_lasting(gain: Estimate, line: Line, changed: Line) {
  lasting = noise.gain(long_run_outputs(line), long_run_outputs(changed), 1)
  expect (gain.mean.units - lasting.mean.units).abs() <= gain.noise.units + lasting.noise.units
}

test "the gain from extra slots lasts, or comes with a warning" {
  line = line_with_two_exits(each(0, 3), each(6, 10, 15, 30))
  budget = advice.Budget.slots(each(2, 40, 400))
  today = baseline.measure(line, usual_trials)
  found = advice.advise(line, usual_trials, today, budget) else panic("there's room")
  if report.slots(line, today, budget, found).contains(still_filling) { return }

  var extra = List.filled(2, Size(0))
  for addition in found.additions { extra[addition.buffer] = addition.slots }
  expect_lasting(found.gain, line, with_extra_slots(line, extra))
}

test "the gain from a quicker bottleneck lasts, or comes with a warning" {
  line = line_with_two_exits(each(2, 20, 80, 200), each(6, 9, 10, 11, 15))
  today = baseline.measure(line, usual_trials)
  found = bottleneck.find(line, usual_trials, today)
  text = report.output(line, usual_trials, today) + report.limit(line, found)
  if text.contains(still_filling) { return }

  var quicker = copy line
  quicker.stations[found.station].cycle = line.stations[found.station].cycle * 9 / 10
  expect_lasting(found.gains[found.station], line, quicker)
}

// A station by itself never waits, so its output follows from its mean time for a part.
test "a lone station's output is what theory says, or comes with a warning" {
  set_time_limit(120s)
  cycle = each(10, 87, 96, 30 * 60)
  (uptime, repair) = each((600, 0), (600, 96), (6000, 8 * 60), (6000, 24 * 60))
  (batch, changeover) = each((1, 0), (1, 96), (100, 96), (300, 16 * 60))
  var text = "warmup {each(8, 40, 150)}h, station A, starts, ships, cycle {cycle}m"
  if repair > 0 { text += ", breaks every {uptime}m for {repair}m" }
  if changeover > 0 { text += ", changeover every {batch} parts for {changeover}m" }

  line = read_line(text)
  many_shifts = Trials { seed: 1, shifts: 1000 }
  today = baseline.measure(line, many_shifts)
  if report.output(line, many_shifts, today).contains(short_warmup) { return }

  minutes = F64(cycle) * (1.0 + F64(repair) / F64(uptime)) + F64(changeover) / F64(batch)
  expected = 480.0 / minutes
  (mean, margin) = as_floats(today.output)

  // This allows for the noise of all these cases together, and for a bias of 1%.
  expect (mean - expected).abs() <= 2.0 * margin + expected / 100.0
}

// Repair gets 1.5% of the parts. If it can't keep up, it sets the pace once `repairs` is
// full.
fn line_with_bench(slots: Int, repair_minutes: Int) -> Line {
  read_line("""
    buffer repairs {slots}
    station Test, starts, ships, cycle 1m, rework 1.5% to repairs
    station Repair, takes repairs, ships, cycle {repair_minutes}m
    """)
}

// Pack ships nothing until Mould has made a whole box of caps, at 160 a shift.
fn line_with_boxes(caps: Int) -> Line {
  read_line("""
    buffer caps {caps}, station Mould, starts, gives caps, cycle 3m
    station Pack, takes {caps} caps, ships, cycle 5m
    """)
}

// The check can miss a small error, so this allows three times the noise.
fn is_near_or_warned(line: Line, seed: Size, truth: F64) -> Bool {
  trials = Trials { seed: u64(seed), shifts: 50 }
  today = baseline.measure(line, trials)
  text = report.output(line, trials, today)
  (mean, margin) = as_floats(today.output)
  text.contains(still_filling)
    or text.contains(output_changes)
    or (mean - truth).abs() <= 3.0 * margin + truth / 100.0
}

test "the output with a repair bench is near what theory says, or comes with a warning" {
  minutes = each(20, 90, 96)
  truth = min(480.0, 480.0 / F64(minutes) / 0.015)
  expect is_near_or_warned(line_with_bench(each(2, 8, 10, 14, 30), minutes), each(1, 2, 3), truth)
}

// A shift ships one box or none, so the noise now and then hides even a large change.
test "the output of a large assembly is nearly always near theory, or comes with a warning" {
  caps = each(10, 100, 250, 300, 330, 400, 600)
  line = line_with_boxes(caps)
  expect List
      .filled_by(20, seed => is_near_or_warned(line, seed, 160.0 / F64(caps)))
      .count(is_fine => not is_fine)
    <= 1
}

// The rule, worked out from the printed tables: Student's t is 3.5004 for 50 shifts at 99.9%.
fn differs_after_ten_warmups(line: Line) -> Bool {
  before = usual_trials.outputs(line)
  after = usual_trials.outputs(Line { ..line, warmup: 10 * line.warmup })
  changes = List.filled_by(50, at => F64(after[at] - before[at]))
  mean = changes.sum() / 50.0
  deviation = (changes.sum(change => (change - mean).powi(2)) / 49.0).sqrt()
  mean.abs() > 3.5004 * max(deviation, 0.5) / 50.0.sqrt()
}

test "today's line and the advised one are warned of exactly when ten warm-ups change the output" {
  design = each(
    line_with_bench(each(0, 3, 6, 9), each(20, 70, 90)),
    line_with_boxes(each(100, 300, 400, 1000)),
  )
  line = Line { ..design, warmup: each(0, 2, 8) * hour }
  today = baseline.measure(line, usual_trials)
  expect report.output(line, usual_trials, today).contains(output_changes)
    == differs_after_ten_warmups(line)

  found = advice.advise(line, usual_trials, today, :slots(4)) else panic("there's room")
  expect report.slots(line, today, :slots(4), found).contains(output_changes)
    == differs_after_ten_warmups(with_extra_slots(line, [4]))
}

test "the longer warm-up is ten times the line's own, up to the most that a file may give" {
  lengths = ["0s", "0.001s", "8h", "10000h", "10000.001h", "100000h"]
  expect lengths.map(length => longer(read_line("warmup {length}")))
    == [0, 10_000, 80 * hour, max_time, max_time, max_time]
}

test "chance alone seldom makes a settled line's output change with the warm-up" {
  line = read_line("""
    shift 30m, warmup 1h, buffer a 2
    station A, starts, gives a, cycle 1m, variation 100%
    station B, takes a, ships, cycle 1m, variation 100%
    """)
  studies = List.filled_by(300, seed => Trials { seed: u64(seed), shifts: 10 })

  // At plain 95% confidence, about 15 of these would be warned of.
  expect studies.count(trials => changes_output(line, trials, trials.outputs(line))) <= 2
}

test "the station with the longest cycle and stops sets the warm-up that's needed" {
  times = each(
    "cycle 3h",
    "cycle 1m, breaks every 1m for 179m",
    "cycle 1h, breaks every 9h for 1h, changeover every 9 parts for 1h",
  )
  line = read_line("""
    buffer a 1, station A, starts, gives a, cycle 2h, breaks every 900h for 59m
    station B, takes a, ships, {times}
    """)
  expect shortfall(line) == Shortfall { station: 1, needed: 15 * hour }
  expect shortfall(Line { ..line, warmup: 15 * hour - 1 }) is not none
  expect shortfall(Line { ..line, warmup: 15 * hour }) is none
}
