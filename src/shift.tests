import ./floor { Need }
import ./line { Breakdowns, Changeover, NamedBuffer, PositiveTime, hour, minute, second }

// A line with a one-hour warm-up.
fn line_of(slots: [Size], stations: [Station], shift: PositiveTime = hour) -> Line {
  buffers = slots.map(size => NamedBuffer { name: "buffer", slots: size })
  Line { shift, warmup: hour, stations, buffers }
}

fn machine(seconds: Int, from: [Size], to: Size?) -> Station {
  needs = from.map(buffer => Need { buffer, count: 1 })
  Station { name: "machine", cycle: seconds * second, needs, gives_to: to }
}

// Working, starved, blocked, changeover and broken.
fn Shift.minutes(self, station: Size) -> List<F64> {
  Activity.all.map(each => F64(@stations[station].timesheet.time_spent(each)) / F64(minute))
}

fn expect_near(found: Int, expected: F64) { expect (F64(found) / expected - 1.0).abs() < 0.02 }

test "the slowest machine blocks those before it, and starves those after it" {
  stations = [machine(30, [], 0), machine(60, [0], 1), machine(15, [1], none)]
  shift = run(line_of([each(0, 3), each(0, 3)], stations), 1, 0)
  expect shift.ledger.shipped == 60 and not shift.is_jammed
  expect shift.minutes(0) == [30.0, 0.0, 30.0, 0.0, 0.0]
  expect shift.minutes(1) == [60.0, 0.0, 0.0, 0.0, 0.0]
  expect shift.minutes(2) == [15.0, 45.0, 0.0, 0.0, 0.0]
}

test "with no warm-up, the shift begins with an empty line" {
  line = Line { ..line_of([2], [machine(30, [], 0), machine(60, [0], none)]), warmup: 0 }
  ledger = run(line, 1, 0).ledger
  expect (ledger.opening, ledger.started, ledger.shipped, ledger.closing) == (0, 63, 59, 4)
}

test "an assembly goes at the pace of its scarcest part" {
  needs: List<Need> = [Need { buffer: 0, count: 1 }, Need { buffer: 1, count: 4 }]
  assembler = Station { ..machine(30, [], none), needs }
  shift = run(line_of([1, 8], [machine(10, [], 0), machine(15, [], 1), assembler]), 1, 0)
  expect (shift.ledger.shipped, shift.ledger.joined) == (60, 240)
  expect shift.minutes(0) == [10.0, 0.0, 50.0, 0.0, 0.0]
  expect shift.minutes(2) == [30.0, 30.0, 0.0, 0.0, 0.0]
}

test "machines that share a buffer take turns" {
  twin = machine(20, [0], none)
  shift = run(line_of([1], [machine(60, [], 0), twin, twin]), 1, 0)
  expect shift.stations.map(station => station.tally.good) == [60, 30, 30]
}

test "a changeover comes once in each batch" {
  changeover = Changeover { batch: 10, time: 5 * minute }
  shift = run(line_of([], [Station { ..machine(60, [], none), changeover }]), 1, each(0..5))
  expect shift.ledger.shipped == 40
  expect shift.minutes(0) == [40.0, 0.0, 0.0, 20.0, 0.0]
}

// With no buffer, either machine's breakdown stops both: Buzacott's 1 / (1 + 5/45 + 5/45). A huge
// buffer leaves each machine its own 90%.
test "breakdowns cost what theory says, with no buffer and with a huge one" {
  breakdowns = Breakdowns { uptime: 45 * minute, repair: 5 * minute }
  press = Station { ..machine(20, [], 0), breakdowns }
  lathe = Station { ..machine(20, [0], none), breakdowns }
  expect_near(run(line_of([0], [press, lathe], 500 * hour), 1, 0).ledger.shipped, 90_000.0 * 9 / 11)
  expect_near(run(line_of([9999], [press, lathe], 500 * hour), 1, 0).ledger.shipped, 81_000.0)
}

test "rework in place takes another cycle, which may go wrong too" {
  station = Station { ..machine(10, [], none), scrap: 20, rework: 30 }
  shift = run(line_of([], [station], 100 * hour), 1, 0)
  expect_near(shift.ledger.shipped, 18_000.0)
  expect_near(shift.ledger.started, 36_000.0 * 0.7)
  expect shift.stations[0].tally.scrapped == shift.ledger.scrapped
}

test "a line that can never move again is jammed" {
  // The assembler needs a reject for every good part, and the good parts fill their buffer first.
  sorter = Station { ..machine(10, [], 0), rework: 1, rework_to: 1 }
  shift = run(line_of([1, 1], [sorter, machine(10, [0, 1], none)]), 1, 0)
  expect shift.is_jammed and shift.ledger.shipped == 0
  expect shift.minutes(0) == [0.0, 0.0, 60.0, 0.0, 0.0]
}

test "a full rework loop keeps moving, and its parts are tested again" {
  tester = Station { ..machine(10, [0], none), rework: 25, rework_to: 1 }
  stations = [machine(1, [], 0), tester, machine(8, [1], 0)]
  shift = run(line_of([each(0, 2), each(0, 2)], stations, 100 * hour), 1, 0)
  expect shift.gridlocks > 0 and not shift.is_jammed

  // The repairer is quicker than the tester, so the tester never waits.
  expect shift.minutes(1)[0] == 6000.0
  expect_near(shift.ledger.shipped, 27_000.0)
  expect_near(shift.stations[2].tally.good, 9000.0)
}

test "a station can send rework to its own full buffer" {
  tester = Station { ..machine(10, [0], none), rework: 50, rework_to: 0 }
  shift = run(line_of([each(0, 2)], [machine(1, [], 0), tester], 100 * hour), 1, 0)
  expect_near(shift.ledger.shipped, 18_000.0)
}

test "on a steady line, the parts that straddle a shift's ends average out" {
  // This takes a warm-up of many cycles. One of 22.5 cycles leaves a bias of 0.01 parts a shift.
  line = Line { ..line_of([], [machine(24 * 60, [], none)]), warmup: 9 * hour }
  expect_near(List.filled_by(1000, number => run(line, 1, number).ledger.shipped).sum(), 2500.0)
}
