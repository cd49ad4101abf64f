import ./helpers { read_line }

// A feeds B, which feeds C. Each text has that station's own settings.
fn find_among(a: Str, b: Str, c: Str, more: Str = "") -> Finding {
  line = read_line("""
    shift 4h, buffer ab 10, buffer bc 10
    station A, starts, gives ab, {a}
    station B, takes ab, gives bc, {b}
    station C, takes bc, ships, {c}
    {more}
    """)
  twenty_shifts = Trials { seed: 1, shifts: 20 }
  find(line, twenty_shifts, baseline.measure(line, twenty_shifts))
}

fn Finding.outcome(self) -> (Int, Evidence, List<Size>) { (@station, @evidence, @rivals) }

test "on a steady line, it's the slowest station, and no other gains anything" {
  finding = find_among("cycle 60s", "cycle 100s", "cycle 80s")
  expect finding.outcome() == (1, :speedup, [])
  expect finding.gains.map(gain => gain.mean) == [0, 16, 0]
}

test "the quickest station can be the bottleneck, through its losses" {
  loss = each("changeover every 5 parts for 10m", "breaks every 2m for 5m", "rework 75%")
  finding = find_among("cycle 60s", "cycle 70s", "cycle 30s, {loss}")
  expect finding.outcome() == (2, :speedup, [])
}

test "scrap further down puts more load on the stations before it" {
  expect find_among("cycle 60s", "cycle 30s, scrap 50%", "cycle 80s").station == 0
}

test "a slow spare machine that's always busy isn't named" {
  spare = "station Spare, starts, cycle 2h, gives ab"
  expect find_among("cycle 30s", "cycle 60s, variation 30%", "cycle 30s", spare).station == 1
}

test "stations that tie are named together, and no speed-up is claimed to help" {
  finding = find_among("cycle 60s", "cycle 30s", "cycle 60s")
  expect finding.outcome() == (0, :busy_time, [2])
  expect finding.gains.all(gain => gain.verdict() is :inconclusive)
}

test "twin machines share the blame" {
  finding =
    find_among("cycle 9s", "cycle 60s", "cycle 9s", "station D, takes ab, gives bc, cycle 60s")
  expect finding.evidence == :speedup
  expect (finding.rivals + [finding.station]).sorted() == [1, 3]
}

test "of several stations that clearly help, the one that helps most is named" {
  slowest = each(0, 1, 2)
  cycles = List.filled_by(3, at => if at == slowest { "61s" } else { "60s" })
  [a, b, c] = cycles.map(cycle => "cycle {cycle}, variation 90%") else panic("there are three")
  finding = find_among(a, b, c)
  expect finding.gains.count(gain => gain.verdict() is :gain) >= 2
  expect finding.gains.all(gain => gain.mean <= finding.gains[finding.station].mean)
}

test "where no speed-up helps, a station that's broken or changing over counts as busy" {
  loss = each("changeover every 1 part for 2m", "breaks every 10s for 40s")
  finding = find_among("cycle 60s", "cycle 30s, {loss}", "cycle 60s, scrap 100%")
  expect finding.outcome() == (1, :busy_time, [])
}

test "a quicker station has all its times cut by a tenth, and nothing else changes" {
  others = "buffer a 1, station A, starts, gives a, cycle 9s, station B, takes a, ships, scrap 2%"
  slow = "cycle 50s, breaks every 100m for 10m, changeover every 7 parts for 20m"
  quick = "cycle 45s, breaks every 90m for 9m, changeover every 7 parts for 18m"
  expect with_quicker_station(read_line("{others}, {slow}"), 1) == read_line("{others}, {quick}")
}

// Press makes 36 parts for each one that Spare does, but its long repairs make its gain noisy.
test "a small, steady gain doesn't outrank a large, noisy one" {
  line = read_line("""
    buffer a 2
    station Press, starts, gives a, cycle 30s, breaks every 3h for 2h
    station Spare, starts, gives a, cycle 30m
    station Pack, takes a, ships, cycle 10s
    """)
  fifty_shifts = Trials { seed: 11, shifts: 50 }
  finding = find(line, fifty_shifts, baseline.measure(line, fifty_shifts))
  expect finding.gains.map(gain => gain.verdict()) == [:inconclusive, :gain, :inconclusive]
  expect finding.gains.map(gain => gain.mean) == [41.74, 1.76, 0.02]
  expect finding.outcome() == (0, :unclear_speedup, [1, 2])
}

// Few shifts and long repairs leave most gains unclear, and Spare is nearly always the busiest.
test "with no clear gain, the busiest and its rivals come from those that might add the most" {
  line = read_line("""
    shift 4h, buffer a 2, buffer b 2
    station Spare, starts, gives b, cycle 2h
    station Cut, starts, gives a, cycle 5m, variation 30%
    station Press, takes a, gives b, cycle 3m, breaks every 2h for 1h
    station Pack, takes b, ships, cycle 4m, variation 30%
    """)
  var spare_left_out = 0, spare_named = 0
  for seed in 0..200 {
    trials = Trials { seed: u64(seed), shifts: 6 }
    today = baseline.measure(line, trials)
    finding = find(line, trials, today)
    if finding.evidence is not :busy_time { continue }

    is_left_out =
      finding.gains.map(gain => finding.gains.any(other => gain.mean + gain.noise < other.mean))
    expect not is_left_out[finding.station]

    busy = List.filled_by(4, at => today.shifts.map(shift => busy_share(shift, at, line)))
    for at, shares in busy {
      // A lead's noise allows for all four stations, however many are left out.
      lead = noise.gain(shares, busy[finding.station], 4)
      expect is_left_out[at] or lead.mean >= 0
      expect finding.rivals.has(at)
        == (at != finding.station and not is_left_out[at] and lead.mean <= lead.noise)
    }

    spare_left_out += Int(is_left_out[0])
    spare_named += Int(finding.station == 0)
  }

  expect spare_left_out > 0 and spare_named > 0
}
