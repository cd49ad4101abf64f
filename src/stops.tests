import ./baseline
import ./helpers { as_floats, read_line, spending }
import ./ledger { Ledger }
import ./line { hour, max_time }
import ./report
import ./trials { Trials }

// A station by itself never waits, so its output follows from the time that its stops take. Its
// cycle is short enough for the thousandth below to cover the counting of whole parts.
test "however seldom a station stops, the noise covers its true output or comes with a warning" {
  (hours_apart, minutes_lost) = (each(2, 10, 50, 200, 1000), each(5, 90))
  stop = each("breaks every {hours_apart}h", "changeover every {12 * hours_apart} parts")
  line = read_line("warmup 10h, station A, starts, ships, cycle 5m, {stop} for {minutes_lost}m")
  truth = 96.0 / (1.0 + F64(minutes_lost) / F64(60 * hours_apart))

  var misses = 0
  for seed in 0..100 {
    trials = Trials { seed: u64(seed), shifts: 50 }
    today = baseline.measure(line, trials)
    if report.output(line, trials, today).contains("the noise may be too small") { continue }

    // A stop that costs under a thousandth of the output needs no warning.
    (mean, margin) = as_floats(today.output)
    if (mean - truth).abs() > margin + truth / 1000.0 { misses += 1 }
  }

  // A 95% interval misses about 5 times in 100. More than 15 would be chance once in 25,000.
  expect misses <= 15
}

// A shift in which each station works for its own time, and is then broken for an hour.
fn shift_of(working: [Int]) -> Shift {
  stations = working.map(time => spending([(:working, time), (:broken, hour)]))
  Shift { ledger: Ledger(0), stations, swaps: 0, is_jammed: false }
}

// Each station has a cycle of an hour, its own stops, and its own working time.
fn rarest_among(stations: [(Str, Int)]) -> (Size, Kind)? {
  var text = ""
  for at, (stops, _) in stations { text += "station S{at}, starts, ships, cycle 1h, {stops}\n" }
  shift = shift_of(stations.map(((_, working)) => working))
  rarest(read_line(text), [shift]).map(stop => (stop.station, stop.kind))
}

test "a stop is rare if its count is above 0 and under 30, and it lasts a thousandth of its spacing" {
  stop = each("breaks every 1000h", "changeover every 1000 parts")
  expect rarest_among([("{stop} for 1h", each(1, 30_000 * hour - 1))]) is not none
  expect rarest_among([("{stop} for 1h", each(0, 30_000 * hour))]) is none
  expect rarest_among([("{stop} for 3599.999s", hour)]) is none
}

test "the lowest count is the rarest, and ties go to the earlier station and then to breakdowns" {
  (breaks, changes) = ("breaks every 9h for 1h", "changeover every 9 parts for 1h")
  expect rarest_among([(breaks, hour), (breaks, hour - 1), (breaks, hour)]) == (1, :breakdowns)
  expect rarest_among([(changes, hour), ("breaks every 27h for 1h", 3 * hour)]) == (0, :changeovers)
  expect rarest_among([("{changes}, {breaks}", hour)]) == (0, :breakdowns)
  expect rarest_among([("{changes}, breaks every 8h for 1h", hour)]) == (0, :changeovers)

  // A lower count doesn't hide a rare stop if it's 0, or if its own stop is too short to matter.
  expect rarest_among([(breaks, 0), ("breaks every 9h for 1s", 1), (breaks, hour)])
    == (2, :breakdowns)
}

test "counts are compared exactly at the largest times" {
  station = "starts, ships, cycle 100000h, changeover every 1000 parts for 100000h"
  line = read_line("""
    station A, {station}
    station B, {station}
    station C, starts, ships, cycle 100000h, changeover every 1000000000 parts for 100000h
    """)
  var shifts = List.filled(29_999, shift_of([max_time, max_time, max_time]))
  expect rarest(line, shifts)?.station == 0
  shifts[0] = shift_of([max_time, max_time - 1, max_time])
  expect rarest(line, shifts)?.station == 1
}

test "the advice is enough shifts for 40 stops, rounded up, unless that's over a million" {
  (uptime, advice) = each(
    ("1000h", " Try `--shifts 40000`."),
    ("1000.001h", " Try `--shifts 40001`."),
    ("25000h", " Try `--shifts 1000000`."),
    ("25000.001h", ""),
  )
  line = read_line("""
    shift 1h, warmup 0s, station Kiln, starts, ships, cycle 1m, breaks every {uptime} for 100h
    """)
  trials = Trials { seed: 1, shifts: each(2, 7) }
  expect report.output(line, trials, baseline.measure(line, trials))
    .ends_with("too few of Kiln's breakdowns, so the noise may be too small.{advice}\n")
}
