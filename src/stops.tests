import ./baseline
import ./helpers { read_line }
import ./report
import ./trials { Trials }

// A station by itself never waits, so its output follows from the time that its stops take. Its
// cycle is short enough for the thousandth below to cover the counting of whole parts.
test "however seldom a station stops, the noise covers its true output or comes with a warning" {
  (hours_apart, minutes_lost) = (each(2, 10, 50, 200, 1000), each(5, 90))
  stop = each("breaks every {hours_apart}h", "changeover every {12 * hours_apart} parts")
  line = read_line("warmup 10h, station A, starts, ships, cycle 5m, {stop} for {minutes_lost}m")
  truth = 96.0 / (1.0 + F64(minutes_lost) / F64(60 * hours_apart))

  var misses = 0
  for seed in 0..100 {
    trials = Trials { seed: u64(seed), shifts: 50 }
    today = baseline.measure(line, trials)
    if report.output(line, trials, today).contains("the noise may be too small") { continue }

    // A stop that costs under a thousandth of the output needs no warning.
    (mean, margin) = (F64(today.output.mean.units) / 100.0, F64(today.output.noise.units) / 100.0)
    if (mean - truth).abs() > margin + truth / 1000.0 { misses += 1 }
  }

  // A 95% interval misses about 5 times in 100. More than 15 would be chance once in 25,000.
  expect misses <= 15
}
