import ./line { minute, second }

const draws = 40_000

fn dice_for(station: Station, shift_number: Int = 0) -> Dice {
  for_shift(
    Line { shift: minute, warmup: 0, stations: [station], buffers: [] },
    1,
    shift_number,
  ).dice[0]
}

// Expects this mean and standard deviation, each to within 3%.
fn expect_spread(values: [Int], mean: Int, deviation: Int) {
  count = F64(values.size)
  found_mean = F64(values.sum()) / count
  found_deviation = (values.sum(value => (F64(value) - found_mean).powi(2)) / count).sqrt()
  expect (found_mean / F64(mean) - 1.0).abs() < 0.03
  expect (found_deviation / F64(deviation) - 1.0).abs() < 0.03
}

test "cycle times have the mean and the variation that were asked for" {
  station = Station { name: "A", cycle: 40 * second, variation: 50 }
  var dice = dice_for(station)
  expect_spread(List.filled_by(draws, _ => dice.cycle(station)), 40 * second, 20 * second)
}

test "uptimes and repairs are exponential" {
  breakdowns = Breakdowns { uptime: 60 * minute, repair: 5 * minute }
  var dice = dice_for(Station { name: "A", cycle: second, breakdowns })
  expect_spread(List.filled_by(draws, _ => dice.uptime(breakdowns)), 60 * minute, 60 * minute)
  expect_spread(List.filled_by(draws, _ => dice.repair(breakdowns)), 5 * minute, 5 * minute)
}

test "scrap and rework are both shares of all the parts" {
  station = Station { name: "A", cycle: second, scrap: 20, rework: 30 }
  var dice = dice_for(station)
  results = List.filled_by(draws, _ => dice.inspect(station))
  expect 7700 < results.count(quality => quality is :scrap) < 8300
  expect 11_700 < results.count(quality => quality is :rework) < 12_300
}

test "a station's cycles depend on the shift, and not on its other draws" {
  station = Station { name: "A", cycle: second, variation: 20, scrap: 5 }
  var plain = dice_for(station), busy = dice_for(station), later = dice_for(station, 1)
  _ = busy.inspect(station)
  _ = busy.uptime(Breakdowns { uptime: minute, repair: minute })

  cycle = plain.cycle(station)
  expect busy.cycle(station) == cycle
  expect later.cycle(station) != cycle
}

test "no two stations, shifts or kinds of draw share their luck" {
  station = Station { name: "A", cycle: second }
  line = Line { shift: minute, warmup: 0, stations: [station, station], buffers: [] }
  var seen = Set<u64>()
  for shift_number in 0..50 {
    for dice in for_shift(line, 1, shift_number).dice {
      var generators = [dice.cycles, dice.breakdowns, dice.quality, dice.batches]
      for edit generator in generators { seen.add(generator.next()) }
    }
  }

  expect seen.size == 50 * 2 * 4
}

test "a run begins at any point in a batch" {
  changeover = Changeover { batch: 4, time: minute }
  var dice = dice_for(Station { name: "A", cycle: second, changeover })
  starts = List.filled_by(draws, _ => dice.parts_before_first_changeover(changeover))
  for parts in 0..4 { expect 9700 < starts.count(each => each == parts) < 10_300 }
}
