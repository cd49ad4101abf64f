import ./helpers { row_of }
import ./placement { plus, with_extra_slots }

const few_shifts = Trials { seed: 1, shifts: 6 }
const long_shifts = "shift 4h, warmup 1h"

const quick = "cycle 5s"
const unsteady = "cycle 60s, variation 60%"

test "slots go between the two stations that hold each other up" {
  expect run(row_of(long_shifts, [quick, unsteady, unsteady, quick]), few_shifts, 3) == [0, 3, 0]
  expect run(row_of(long_shifts, [quick, quick, unsteady, unsteady]), few_shifts, 3)[0] == 0
}

test "slots are shared out along a balanced line" {
  expect run(row_of(long_shifts, [unsteady, unsteady, unsteady, unsteady]), few_shifts, 3)
    == [1, 1, 1]
}

test "it comes within 1% of the best of all placements" {
  line = row_of(long_shifts, [
    unsteady,
    "cycle 45s, breaks every 20m for 4m",
    each(quick, unsteady),
    unsteady,
  ])
  output = few_shifts.outputs(with_extra_slots(line, run(line, few_shifts, 5))).sum()
  for first in 0..=5 {
    for second in 0..=5 - first {
      other = with_extra_slots(line, [first, second, 5 - first - second])
      expect output * 100 >= few_shifts.outputs(other).sum() * 99
    }
  }
}

test "a budget of any size is placed in full" {
  budget = each(1, 2, 13, 1_000_000_000)
  line = row_of(long_shifts, [quick, unsteady, unsteady, unsteady])
  expect run(line, few_shifts, budget).sum() == budget
}

// Short, noisy shifts give the search many false summits to get past.
test "no simple placement beats the search, and nor does moving one slot" {
  station = "cycle 60s, variation 90%, breaks every 10m for 5m"
  line = row_of("shift 20m, warmup 10m", [station, station, station, station])
  budget = each(3, 6, 12)
  for seed in 0..40 {
    two_shifts = Trials { seed: u64(seed), shifts: 2 }
    best = run(line, two_shifts, budget)

    var others: List<List<Size>> = [List.filled(3, budget / 3)]
    for to in 0..3 {
      others.push(List.filled_by(3, at => if at == to { budget } else { 0 }))
      for from in 0..3 {
        if best[from] > 0 { others.push(plus(plus(best, from, -1), to, 1)) }
      }
    }

    output = two_shifts.outputs(with_extra_slots(line, best)).sum()
    expect others.all(other => two_shifts.outputs(with_extra_slots(line, other)).sum() <= output)
  }
}

fn with_rooms(take line: Line, rooms: [Size?]) -> Line {
  for at, edit buffer in line.buffers {
    buffer.max_slots = rooms[at].map(room => buffer.slots + room)
  }

  line
}

test "slots go elsewhere once the best buffer is at its max" {
  line = row_of(long_shifts, [quick, unsteady, unsteady, unsteady])
  expect run(with_rooms(line, [none, 1, none]), few_shifts, 4) == [0, 1, 3]
  expect run(with_rooms(line, [none, 0, 0]), few_shifts, 4) == [4, 0, 0]
}

test "a buffer with room for less than a portion still gets its slots" {
  line = with_rooms(row_of(long_shifts, [quick, unsteady, unsteady, unsteady]), [none, 2, none])
  expect run(line, few_shifts, each(60, 1_000_000_000))[1] == 2
}

test "the budget is placed within each max, or else all the room is filled" {
  rooms: List<Size> = [each(0, 1, 30), each(0, 2), each(0, 7)]
  line = with_rooms(
    row_of(long_shifts, [unsteady, unsteady, unsteady, unsteady]),
    rooms.map(room => some(room)),
  )
  budget = each(1, 3, 9, 29, 1_000_000_000)
  extra = run(line, few_shifts, budget)
  expect extra.sum() == min(budget, rooms.sum())
  expect every at, slots in extra { slots <= rooms[at] }
}

test "costs don't change where slots go" {
  line = row_of(long_shifts, [quick, unsteady, unsteady, unsteady])
  var priced = copy line
  for at, edit buffer in priced.buffers {
    buffer.cost = if at == 0 { 1 } else { 1_000_000 }
  }

  expect run(priced, few_shifts, 4) == run(line, few_shifts, 4)
}

fn with_modules(take line: Line, modules: [Size]) -> Line {
  for at, edit buffer in line.buffers { buffer.module = modules[at] }
  line
}

// Tells whether these are whole modules that fit, and no buffer could take another.
fn is_finished(line: Line, budget: Int, extra: [Size]) -> Bool {
  extra.sum() <= budget and [0, 1, 2].all(at => {
    buffer = line.buffers[at]
    left = min(budget - extra.sum(), (buffer.max_slots else budget) - extra[at])
    extra[at] % buffer.module == 0 and 0 <= left < buffer.module
  })
}

test "whole modules are placed until no buffer can take another" {
  modules: List<Size> = [each(1, 4), each(3, 5), each(2, 1_000_000_000)]
  rooms: List<Size?> = [each<Size?>(none, 3, 9), each<Size?>(none, 7), none]
  row = row_of("shift 20m, warmup 0s", [unsteady, unsteady, unsteady, unsteady])
  line = with_modules(with_rooms(row, rooms), modules)
  budget = each(1, 3, 5, 13, 29, 1_000_000_000)
  expect is_finished(line, budget, run(line, few_shifts, budget))
}

test "a module goes where it helps, even if others would use more of the slots" {
  line = with_modules(row_of(long_shifts, [quick, unsteady, unsteady, quick]), [5, 3, 5])
  expect run(line, few_shifts, 5) == [0, 3, 0]
}

// Single slots can add the most at first, but soon leave too few for a module.
test "with modules of several sizes, it comes within 1% of the best of all placements" {
  stations =
    row_of(long_shifts, [unsteady, unsteady, "cycle 50s, breaks every 30m for 5m", unsteady])
  modules: List<Size> = each([1, 5, 6], [3, 8, 1], [6, 1, 4])
  line = with_modules(stations, modules)
  budget = each(7, 10, 13)
  output = few_shifts.outputs(with_extra_slots(line, run(line, few_shifts, budget))).sum()
  for first in 0..=budget {
    for second in 0..=budget - first {
      for third in 0..=budget - first - second {
        other: List<Size> = [first, second, third]
        if not is_finished(line, budget, other) { continue }
        expect output * 100 >= few_shifts.outputs(with_extra_slots(line, other)).sum() * 99
      }
    }
  }
}
