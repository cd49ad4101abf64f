import ./helpers { read_line }

// A feeds B, which feeds C. Each text has that station's own settings.
fn find_among(a: Str, b: Str, c: Str, more: Str = "") -> Finding {
  line = read_line("""
    shift 4h, buffer ab 10, buffer bc 10
    station A, starts, gives ab, {a}
    station B, takes ab, gives bc, {b}
    station C, takes bc, ships, {c}
    {more}
    """)
  twenty_shifts = Trials { seed: 1, shifts: 20 }
  find(line, twenty_shifts, baseline.measure(line, twenty_shifts))
}

fn Finding.outcome(self) -> (Int, Evidence, List<Size>) { (@station, @evidence, @rivals) }

test "on a steady line, it's the slowest station, and no other gains anything" {
  finding = find_among("cycle 60s", "cycle 100s", "cycle 80s")
  expect finding.outcome() == (1, :speedup, [])
  expect finding.gains.map(gain => gain.mean) == [0, 16, 0]
}

test "the quickest station can be the bottleneck, through its losses" {
  loss = each("changeover every 5 parts for 10m", "breaks every 2m for 5m", "rework 75%")
  finding = find_among("cycle 60s", "cycle 70s", "cycle 30s, {loss}")
  expect finding.outcome() == (2, :speedup, [])
}

test "scrap further down puts more load on the stations before it" {
  expect find_among("cycle 60s", "cycle 30s, scrap 50%", "cycle 80s").station == 0
}

test "a slow spare machine that's always busy isn't named" {
  spare = "station Spare, starts, cycle 2h, gives ab"
  expect find_among("cycle 30s", "cycle 60s, variation 30%", "cycle 30s", spare).station == 1
}

test "stations that tie are named together, and no speed-up is claimed to help" {
  finding = find_among("cycle 60s", "cycle 30s", "cycle 60s")
  expect finding.outcome() == (0, :busy_time, [2])
  expect finding.gains.all(gain => gain.verdict() is :inconclusive)
}

test "twin machines share the blame" {
  finding =
    find_among("cycle 9s", "cycle 60s", "cycle 9s", "station D, takes ab, gives bc, cycle 60s")
  expect finding.evidence == :speedup
  expect (finding.rivals + [finding.station]).sorted() == [1, 3]
}
