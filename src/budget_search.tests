import ./helpers { read_line, row_of }

const two_shifts = Trials { seed: 1, shifts: 2 }
const short_shifts = "shift 30m, warmup 10m"

const steady = "cycle 60s"
const unsteady = "cycle 60s, variation 60%"

// Short shifts of these give many ties, and often less output for one more slot.
const erratic = "cycle 60s, variation 90%, breaks every 10m for 5m"

fn total_price(line: Line, extra: [Size]) -> Int {
  [0, 1, 2].sum(at => if extra[at] == 0 {
    0
  } else {
    extra[at] * (line.buffers[at].cost else 9999)
  })
}

fn is_allowed(line: Line, budget: Int, extra: [Size]) -> Bool {
  total_price(line, extra) <= budget
    and [0, 1, 2].all(at => extra[at] <= (line.buffers[at].max_slots else budget))
    and [0, 1, 2].all(at => extra[at] % line.buffers[at].module == 0)
}

fn shipped(line: Line, trials: Trials, extra: [Size]) -> Int {
  var changed = copy line
  for at in 0..3 { changed.buffers[at].slots = extra[at] }
  trials.run(changed).sum(shift => shift.ledger.shipped)
}

// Every placement that a small budget allows, with more slots in the earlier buffers first.
fn allowed_placements(line: Line, budget: Int) -> List<List<Size>> {
  var found = List<List<Size>>()
  for first in reverse 0..=budget {
    for second in reverse 0..=budget - first {
      for third in reverse 0..=budget - first - second {
        if is_allowed(line, budget, [first, second, third]) { found.push([first, second, third]) }
      }
    }
  }

  found
}

fn best_of_all(line: Line, trials: Trials, budget: Int) -> List<Size> {
  allowed_placements(line, budget)
    .sorted_by(extra => (-shipped(line, trials, extra), total_price(line, extra)))[0]
}

test "with at most 100 placements, the advice is the best, then the cheapest, then the earliest" {
  (settings, budget) = each(
    (["cost 1", "cost 1", "cost 1"], 2),
    (["cost 2", "cost 3 max 1", "cost 1"], 7),
    (["max 0", "cost 5", "max 0 cost 1"], 12),
    (["cost 1 max 3", "cost 1 max 4", "cost 1 max 4"], 11),
    (["cost 1 module 4", "cost 2 module 3 max 8", "cost 1 module 5"], 19),
    (["cost 1 module 2", "cost 1 module 4 max 3", "cost 1 module 1000000000"], 7),
  )
  line = row_of(short_shifts, [erratic, erratic, erratic, erratic], settings)
  for seed in 0..15 {
    trials = Trials { seed: u64(seed), shifts: 2 }
    expect run(line, trials, budget) == best_of_all(line, trials, budget)
  }
}

test "placements are listed if there are 100, counting the empty one, but not 101" {
  stations = [steady, steady, steady, steady]
  line = row_of(short_shifts, stations, ["cost 1 max 3", "cost 1 max 4", "cost 1 max 4"])
  expect every_placement(line, 11)?.sorted() == allowed_placements(line, 11).sorted()

  one_buffer = row_of(short_shifts, stations, ["max 0", "cost 2", "max 0"])
  expect every_placement(one_buffer, 199)?.size == 100
  expect every_placement(one_buffer, 200) is none
}

test "only placements of whole modules count toward the 100" {
  stations = [steady, steady, steady, steady]
  line = row_of(short_shifts, stations, [
    "cost 1 module 2 max 7",
    "cost 1 module 3 max 14",
    "cost 1 module 9",
  ])
  expect every_placement(line, 40)?.sorted() == allowed_placements(line, 40).sorted()

  one_buffer = row_of(short_shifts, stations, ["max 0", "cost 2 module 5", "max 0"])
  expect every_placement(one_buffer, 999)?.size == 100
  expect every_placement(one_buffer, 1000) is none
}

test "with more placements, the advice fits, beats any one buffer, and has no module to spare" {
  settings = each(
    ["cost 1", "cost 1", "cost 1"],
    ["cost 3 max 2", "cost 7", "cost 1 max 50"],
    ["cost 1", "max 0", "cost 25"],
    ["cost 1 module 4", "cost 2 module 3 max 20", "cost 1 module 2"],
    ["cost 1 module 1000000000", "cost 1", "cost 3 module 7 max 30"],
  )
  line = row_of(short_shifts, [erratic, erratic, erratic, erratic], settings)
  budget = each(60, 1000, 1_000_000_000)
  expect every_placement(line, budget) is none
  for seed in 0..15 {
    trials = Trials { seed: u64(seed), shifts: 2 }
    extra = run(line, trials, budget)
    expect is_allowed(line, budget, extra)

    total = shipped(line, trials, extra)
    for at, buffer in line.buffers {
      most = min(budget / (buffer.cost else 1), buffer.max_slots else budget)
      expect total >= shipped(line, trials, plus([0, 0, 0], at, most - most % buffer.module))
      if extra[at] > 0 {
        expect shipped(line, trials, plus(extra, at, -buffer.module)) < total
      }
    }
  }
}

test "nothing is bought for a steady line, whatever the budget" {
  line = row_of(short_shifts, [steady, steady, steady, steady], ["cost 2", "cost 2", "cost 2"])
  expect run(line, two_shifts, each(1, 4, 1_000_000_000)) == [0, 0, 0]
}

test "with more placements, it comes within 1% of the best of them all" {
  set_time_limit(120s)
  (settings, budget) = each(
    (["cost 1", "cost 1", "cost 1"], 9),
    (["cost 1", "cost 12", "cost 2"], 30),
    (["cost 9", "cost 1", "cost 14"], 45),
    (["cost 2 max 3", "cost 20", "cost 1"], 44),
    (["cost 1 module 2", "cost 3 module 4", "cost 1 module 3"], 35),
  )
  stations = [unsteady, "cycle 45s, breaks every 20m for 4m", each(steady, unsteady), unsteady]
  line = row_of("shift 2h, warmup 10m", stations, settings)
  trials = Trials { seed: 1, shifts: 4 }
  expect every_placement(line, budget) is none
  expect shipped(line, trials, run(line, trials, budget)) * 100
    >= shipped(line, trials, best_of_all(line, trials, budget)) * 99
}

// Fit needs both parts, and both feeders stop for the same long changeover after each batch.
test "slots that only help together are bought together" {
  feeder = "starts, cycle 1s, changeover every 10 parts for 9m"
  line = read_line("""
    shift 2h, warmup 1h, buffer a 0 cost 1, buffer b 0 cost 1
    station A, gives a, {feeder}
    station B, gives b, {feeder}
    station Fit, takes a, takes b, ships, cycle 1m
    """)
  extra = run(line, two_shifts, each(20, 1_000_000_000))
  expect output(line, two_shifts, extra) == 2 * 120
}

// With more than one buffer, --slots takes at least 13 trials for each.
test "a billion to spend takes under 40 trials for each buffer" {
  station = each(steady, unsteady, erratic)
  setting = each("cost 1", "cost 1 module 7")
  line = row_of(
    "shift 8h, warmup 10m",
    [station, station, station, station],
    [setting, setting, setting],
  )
  for seed in 0..10 {
    var search = Search(line, Trials { seed: u64(seed), shifts: 2 }, 1_000_000_000, :as_floats)
    explore(edit search)
    expect search.scores.size < 40 * 3
  }
}

// Here --slots has nothing to search, so it's very quick. Buying a step at a time would take 190
// trials by itself.
test "a budget that fills all the room takes only a few trials for each buffer" {
  room = each("max 1", "max 3 module 2")
  var text = "shift 2h, warmup 1h"
  for at in 0..20 {
    text += ", station S{at}, {unsteady}, " + if at == 0 { "starts" } else { "takes b{at - 1}" }
    text += if at == 19 { ", ships" } else { ", gives b{at}, buffer b{at} 0 {room} cost 1" }
  }

  line = read_line(text)
  var search = Search(line, Trials { seed: 1, shifts: 10 }, 1_000_000_000, :as_floats)
  explore(edit search)
  expect search.scores.size < 4 * 19
}
