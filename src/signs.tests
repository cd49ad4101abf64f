import ./helpers { read_line }
import ./ledger { Ledger }
import ./line { minute }

// These made-up shifts have every sign. They jam, they pile parts up, and they ship nothing, unlike
// the real line after a longer warm-up.
fn found_for(subject: Subject, length: Str) -> Signs {
  line = read_line("shift 1h, warmup {length}, station A, starts, ships, cycle 1m")
  var ledger = Ledger(0)
  for _ in 0..9 { ledger.start() }

  shifts = List.filled(10, Shift { ledger, stations: [], swaps: 0, is_jammed: true })
  find(subject, line, Trials { seed: 1, shifts: 10 }, shifts)
}

const too_short = Shortfall { station: 0, needed: 5 * minute }

test "each line is checked for its own signs" {
  advised = Signs { jams: 10, is_still_filling: true, changes_with_warmup: true }
  expect found_for(:with_slots, "1m") == advised
  expect found_for(:today, "1m") == Signs { ..advised, short_warmup: too_short }
  expect found_for(:with_speedup, "1m") == Signs { is_still_filling: true }
}

test "with no warm-up, only jams count" {
  expect found_for(each(:today, :with_slots), "0s") == Signs { jams: 10 }
  expect found_for(:with_speedup, "0s") == Signs {}
}
