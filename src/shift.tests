import random
import ./floor { Need }
import ./helpers { read_line }
import ./layout
import ./line { Breakdowns, Changeover, NamedBuffer, PositiveTime, hour, minute, second }

// A line with a one-hour warm-up.
fn line_of(slots: [Size], stations: [Station], shift: PositiveTime = hour) -> Line {
  buffers = slots.map(size => NamedBuffer { name: "buffer", slots: size })
  Line { shift, warmup: hour, stations, buffers }
}

fn machine(seconds: Int, from: [Size], to: Size?) -> Station {
  needs = from.map(buffer => Need { buffer, count: 1 })
  Station { name: "machine", cycle: seconds * second, needs, gives_to: to }
}

// Working, starved, blocked, changeover and broken.
fn Shift.minutes(self, station: Size) -> List<F64> {
  Activity.all.map(each => F64(@stations[station].timesheet.time_spent(each)) / F64(minute))
}

fn expect_near(found: Int, expected: F64) { expect (F64(found) / expected - 1.0).abs() < 0.02 }

test "the slowest machine blocks those before it, and starves those after it" {
  stations = [machine(30, [], 0), machine(60, [0], 1), machine(15, [1], none)]
  shift = run(line_of([each(0, 3), each(0, 3)], stations), 1, 0)
  expect shift.ledger.shipped == 60 and not shift.is_jammed
  expect shift.minutes(0) == [30.0, 0.0, 30.0, 0.0, 0.0]
  expect shift.minutes(1) == [60.0, 0.0, 0.0, 0.0, 0.0]
  expect shift.minutes(2) == [15.0, 45.0, 0.0, 0.0, 0.0]
}

test "with no warm-up, the shift begins with an empty line" {
  line = Line { ..line_of([2], [machine(30, [], 0), machine(60, [0], none)]), warmup: 0 }
  ledger = run(line, 1, 0).ledger
  expect (ledger.opening, ledger.started, ledger.shipped, ledger.closing) == (0, 63, 59, 4)
}

test "an assembly goes at the pace of its scarcest part" {
  needs: List<Need> = [Need { buffer: 0, count: 1 }, Need { buffer: 1, count: 4 }]
  assembler = Station { ..machine(30, [], none), needs }
  shift = run(line_of([1, 8], [machine(10, [], 0), machine(15, [], 1), assembler]), 1, 0)
  expect (shift.ledger.shipped, shift.ledger.joined) == (60, 240)
  expect shift.minutes(0) == [10.0, 0.0, 50.0, 0.0, 0.0]
  expect shift.minutes(2) == [30.0, 30.0, 0.0, 0.0, 0.0]
}

test "machines that share a buffer take turns" {
  twin = machine(20, [0], none)
  shift = run(line_of([1], [machine(60, [], 0), twin, twin]), 1, 0)
  expect shift.stations.map(station => station.tally.good) == [60, 30, 30]
}

test "a changeover comes once in each batch" {
  changeover = Changeover { batch: 10, time: 5 * minute }
  shift = run(line_of([], [Station { ..machine(60, [], none), changeover }]), 1, each(0..5))
  expect shift.ledger.shipped == 40
  expect shift.minutes(0) == [40.0, 0.0, 0.0, 20.0, 0.0]
}

// With no buffer, either machine's breakdown stops both: Buzacott's 1 / (1 + 5/45 + 5/45). A huge
// buffer leaves each machine its own 90%.
test "breakdowns cost what theory says, with no buffer and with a huge one" {
  breakdowns = Breakdowns { uptime: 45 * minute, repair: 5 * minute }
  press = Station { ..machine(20, [], 0), breakdowns }
  lathe = Station { ..machine(20, [0], none), breakdowns }
  expect_near(run(line_of([0], [press, lathe], 500 * hour), 1, 0).ledger.shipped, 90_000.0 * 9 / 11)
  expect_near(run(line_of([9999], [press, lathe], 500 * hour), 1, 0).ledger.shipped, 81_000.0)
}

test "rework in place takes another cycle, which may go wrong too" {
  station = Station { ..machine(10, [], none), scrap: 20, rework: 30 }
  shift = run(line_of([], [station], 100 * hour), 1, 0)
  expect_near(shift.ledger.shipped, 18_000.0)
  expect_near(shift.ledger.started, 36_000.0 * 0.7)
  expect shift.stations[0].tally.scrapped == shift.ledger.scrapped
}

test "a line that can never move again is jammed" {
  // The assembler needs a reject for every good part, and the good parts fill their buffer first.
  sorter = Station { ..machine(10, [], 0), rework: 1, rework_to: 1 }
  shift = run(line_of([1, 1], [sorter, machine(10, [0, 1], none)]), 1, 0)
  expect shift.is_jammed and shift.ledger.shipped == 0
  expect shift.minutes(0) == [0.0, 0.0, 60.0, 0.0, 0.0]
}

test "a full rework loop keeps moving, and its parts are tested again" {
  tester = Station { ..machine(10, [0], none), rework: 25, rework_to: 1 }
  stations = [machine(1, [], 0), tester, machine(8, [1], 0)]
  shift = run(line_of([each(0, 2), each(0, 2)], stations, 100 * hour), 1, 0)
  expect shift.swaps > 0 and not shift.is_jammed

  // The repairer is quicker than the tester, so the tester never waits.
  expect shift.minutes(1)[0] == 6000.0
  expect_near(shift.ledger.shipped, 27_000.0)
  expect_near(shift.stations[2].tally.good, 9000.0)
}

test "a station can send rework to its own full buffer" {
  tester = Station { ..machine(10, [0], none), rework: 50, rework_to: 0 }
  shift = run(line_of([each(0, 2)], [machine(1, [], 0), tester], 100 * hour), 1, 0)
  expect_near(shift.ledger.shipped, 18_000.0)
}

test "on a steady line, the parts that straddle a shift's ends average out" {
  // This takes a warm-up of many cycles. One of 22.5 cycles leaves a bias of 0.01 parts a shift.
  line = Line { ..line_of([], [machine(24 * 60, [], none)]), warmup: 9 * hour }
  expect_near(List.filled_by(1000, number => run(line, 1, number).ledger.shipped).sum(), 2500.0)
}

// Only one seal is ever at hand, so a ring can't have both Fit and Seal in it.
const sealing_loop = """
  buffer a 0, buffer b 0, buffer c 0, buffer seals 0
  station Cut, starts, gives a, cycle 10s
  station Seals, starts, gives seals, cycle 10s
  station Fit, takes a, takes seals, gives b, cycle 10s
  station Seal, takes b, takes seals, gives c, cycle 10s
  station Glue, takes b, gives c, cycle 10s
  station Test, takes c, ships, cycle 1m, rework 50% to a
  """

test "a full loop goes around a machine that's short of a shared part" {
  shift = run(read_line(sealing_loop), 1, 0)
  expect not shift.is_jammed
  expect shift.minutes(5) == [480.0, 0.0, 0.0, 0.0, 0.0]
}

test "a full loop saves a shared part for the assembly that it can't go around" {
  line = read_line("""
    buffer a 0, buffer b 0, buffer c 0, buffer seals 0
    station Cut, starts, gives a, cycle 10s
    station Seals, starts, gives seals, cycle 10s
    station Seal, takes a, takes seals, gives b, cycle 10s
    station Glue, takes a, gives b, cycle 10s
    station Fit, takes b, takes seals, gives c, cycle 10s
    station Test, takes c, ships, cycle 1m, rework 50% to a
    """)
  expect run(line, 1, 0).minutes(5) == [480.0, 0.0, 0.0, 0.0, 0.0]
}

test "a full loop jams if every way around it is short of a shared part" {
  expect run(read_line(sealing_loop.replace("Glue,", "Glue, takes seals,")), 1, 0).is_jammed
}

// A row of stations with others beside it, in any order. Each may send rework to any buffer, and
// may also need parts from the last one, which has a feeder of its own. Times are a few ticks long.
fn tangled_line(edit rng: random.Rng) -> Line {
  side = 4
  slots = List.filled_by(side + 1, _ => Size(rng.below(3)))
  var stations: List<Station> = [machine(1, [], 0), machine(1, [], side)]
  for at in 0..side + rng.below(4) {
    from = if at < side { at } else { rng.below(side) }
    var station = machine(1, [from], if from + 1 < side { from + 1 } else { none })
    if at == 1 or rng.below(2) == 0 {
      station.needs.push(Need { buffer: side, count: 1 + rng.below(max(slots[side], 1)) })
    }

    if rng.below(2) == 0 {
      station = Station { ..station, rework: 40, rework_to: rng.below(side + 1) }
    }

    stations.push(station)
  }

  for edit station in stations { station.cycle = 1 + rng.below(5) }
  rng.shuffle(edit stations)
  line_of(slots, stations)
}

// Tries every way to close this chain of stations into a ring, in which each is blocked on a buffer
// that the next takes from, and there are parts enough for them all.
fn can_close_ring(floor: Floor, chain: [Size]) -> Bool {
  last = chain[chain.size - 1]
  outlet = floor.buffers.find_where(buffer => buffer.blocked.has(last)) else return false
  var left = floor.buffers.map(buffer => buffer.present())
  for station in chain {
    for need in floor.machines[station].needs { left[need.buffer] -= need.count }
  }

  if left.any(parts => parts < 0) { return false }
  for next, taker in floor.machines {
    if not taker.needs.any(need => need.buffer == outlet) { continue }
    if next == chain[0] or (not chain.has(next) and can_close_ring(floor, chain + [next])) {
      return true
    }
  }

  false
}

// Each station is charged for what it's really doing, and none waits when it could move.
fn Simulation.expect_settled(self) {
  for at, state in @states {
    is_blocked = @floor.buffers.any(buffer => buffer.blocked.has(at))
    is_loaded = @floor.machines[at].is_loaded
    expect (state.timesheet.activity is :blocked) == is_blocked
    expect (state.timesheet.activity is :working | :changing_over | :broken) == is_loaded
    expect @timers.unordered().count(turn => turn.station == at) == Int(is_loaded)
    expect is_loaded or is_blocked or not @floor.has_parts_for(at)
    expect not can_close_ring(@floor, [at])
  }
}

test "among tangled loops and assemblies, nothing waits when it could move" (seed: u64) {
  var rng = random.new(seed)
  for _ in 0..10 {
    line = tangled_line(edit rng)
    expect layout.check(line) succeeds

    var simulation = Simulation(line, dice.for_shift(line, seed, 0))
    for tick in 1..=100 {
      simulation.run_until(tick)
      simulation.start_stations()
      simulation.expect_settled()
    }
  }
}

test "skipping searches never changes which ring moves next" (seed: u64) {
  var rng = random.new(seed)
  for _ in 0..10 {
    line = tangled_line(edit rng)
    var simulation = Simulation(line, dice.for_shift(line, seed, 0))
    for tick in 1..=100 {
      simulation.run_until(tick)
      loop {
        simulation.start_free_stations()
        ring = simulation.rings.next(simulation.floor, simulation.neighbors)
        expect ring == rings.plain_next_ring(simulation.floor, simulation.neighbors)
        simulation.swap_ring(ring else break)
      }
    }
  }
}
