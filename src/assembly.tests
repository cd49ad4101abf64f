import ./helpers { read_line }

// The steps for an assembly of three parts, whose buffers have these settings and no slots yet.
fn steps_for(settings: [Str], left: Size, count: Int = 1) -> List<List<Size>> {
  line = read_line("""
    buffer a 0 {settings[0]}, buffer b 0 {settings[1]}, buffer c 0 {settings[2]}
    station A, starts, gives a, cycle 1m
    station B, starts, gives b, cycle 1m
    station C, starts, gives c, cycle 1m
    station Join, takes {count} a, takes b, takes c, ships, cycle 1m
    """)
  prices = line.buffers.map(buffer => Int(buffer.cost else 1))
  steps(line, Purse { extra: [0, 0, 0], left, prices })
}

test "all of an assembly's buffers get slots, up to the most that fit" {
  expect steps_for(["", "", ""], 10) == [[1, 1, 1], [2, 2, 2], [3, 3, 3]]
  expect steps_for(["", "", ""], 2) == []
  expect steps_for(["cost 1", "cost 2", "cost 7"], 29) == [[1, 1, 1], [2, 2, 2]]
}

test "each buffer keeps to its modules and its max" {
  expect steps_for(["module 3", "max 1", ""], 6) == [[3, 1, 1], [3, 1, 2]]
}

test "a buffer that can't take a module doesn't hold up the others" {
  expect steps_for([each("max 0", "module 5", "module 2 max 1"), "", ""], 4)
    == [[0, 1, 1], [0, 2, 2]]
  expect steps_for(["cost 5", "cost 1", "cost 1"], 4) == [[0, 1, 1], [0, 2, 2]]
  expect steps_for(["max 0", "max 0", ""], 4) == []
}

test "an assembly that takes several of a part is tried in proportion, and evenly" {
  expect steps_for(["", "", ""], 6, count: 4)
    == [[1, 1, 1], [2, 1, 1], [3, 1, 1], [4, 1, 1], [2, 2, 2]]
}

test "the largest counts, prices and budget don't overflow" {
  dear = "cost 300000000"
  expect steps_for([dear, dear, dear], 1_000_000_000, count: 1_000_000_000) == [[1, 1, 1]]
  expect steps_for(["", "", ""], 1_000_000_000, count: 1_000_000_000).has([999_999_998, 1, 1])
}
