import ./helpers { read_line }

fn unsteady_line() -> Line {
  read_line("shift 1h, station A, starts, ships, cycle 10s, variation 90%, scrap 30%")
}

test "trials that begin later run the later shifts, and none of the earlier ones" {
  line = unsteady_line()
  all = Trials { seed: 1, shifts: 8 }.outputs(line)
  later = Trials { seed: 1, shifts: 4, first_shift: 4 }
  expect all[..4] != all[4..]
  expect later.outputs(line) == all[4..]
  expect later.run(line).map(found => found.ledger.shipped) == all[4..]
}

test "the next seed doesn't run the same shifts in other places" {
  line = unsteady_line()
  first = Trials { seed: 1, shifts: 4 }.run(line)
  expect Trials { seed: 2, shifts: 4 }.run(line).all(found => not first.has(found))
}
