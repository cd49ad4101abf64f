import ./helpers { read_line }

const ten_shifts = Trials { seed: 1, shifts: 10 }

test "the rating leaves out every loss, and counts finished assemblies" {
  line = read_line("""
    buffer pins 6, station Pins, starts, cycle 20s, breaks every 1h for 10m, scrap 5%, gives pins
    station Join, takes 3 pins, cycle 40s, variation 20%, rework 9%, ships
    """)
  baseline = measure(line, ten_shifts)
  expect baseline.rating == Estimate { mean: 480, noise: 0 }
  expect 370 < baseline.output.mean < 400
}

test "shares add up to 100% even when they don't round well" {
  expect shares_of([1, 1, 0, 1, 0]) == [33.4, 33.3, 0, 33.3, 0]
}

test "a buffer that hasn't filled by the end of the warm-up is noticed" {
  stations = "station A, starts, cycle 30s, gives a, station B, takes a, cycle 60s, ships"
  expect measure(read_line("buffer a 5000, {stations}"), ten_shifts).signs.is_still_filling
  expect not measure(read_line("buffer a 50, {stations}"), ten_shifts).signs.is_still_filling
}

test "each station's figures are its own, over all the shifts" {
  line = read_line("""
    shift 1h, buffer a 1
    station A, starts, gives a, cycle 50s, variation 60%, scrap 5%, rework 20%
    station B, takes a, ships, cycle 40s, breaks every 20m for 9m, scrap 30%, rework 9%
    changeover every 25 parts for 3m
    """)
  baseline = measure(line, ten_shifts)
  for at, station in baseline.stations {
    results = baseline.shifts.map(shift => shift.stations[at])
    expect station.tally.reworked == results.sum(each => each.tally.reworked)
    for activity in Activity.all {
      // A share's unit is a thousandth of the time, and it's rounded one way or the other.
      exact =
        F64(results.sum(each => each.timesheet.time_spent(activity))) / F64(line.shift) * 100.0
      expect (F64(station.shares[Int(activity)].units) - exact).abs() < 1.0
    }
  }
}

test "the rating leaves out changeovers" {
  line = read_line("station A, starts, ships, cycle 1m, changeover every 10 parts for 5m")
  baseline = measure(line, ten_shifts)
  expect baseline.rating.mean == 480 and baseline.output.mean == 320
}

test "chance alone seldom makes a settled line look as if it's still filling" {
  line = read_line("""
    shift 10m, warmup 1h, buffer a 4
    station A, starts, gives a, cycle 1m, variation 100%
    station B, takes a, ships, cycle 1m, variation 100%
    """)
  studies = List.filled_by(300, seed => measure(line, Trials { seed: u64(seed), shifts: 10 }))

  // At plain 95% confidence, about 7 of these would be warned of.
  expect studies.count(baseline => baseline.signs.is_still_filling) <= 1
}
