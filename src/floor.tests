const frames = 0
const bolts = 1

const cutter = 0
const feeder = 1
const assembler = 2

// The assembler joins one frame and two bolts.
fn assembly_floor() -> Floor {
  needs: List<Need> = [Need { buffer: frames, count: 1 }, Need { buffer: bolts, count: 2 }]
  Floor([0, 2], [[], [], needs])
}

fn Floor.make(edit self, station: Size, destination: Destination) {
  expect @load(station)
  @finish(station, destination)
}

test "assembly waits for every part, and takes none until then" {
  var floor = assembly_floor()
  floor.make(cutter, :buffer(frames))
  floor.make(feeder, :buffer(bolts))
  expect not floor.load(assembler)
  expect floor.buffers.map(buffer => buffer.present()) == [1, 1]

  floor.make(feeder, :buffer(bolts))
  expect floor.load(assembler)
  expect floor.buffers.map(buffer => buffer.present()) == [0, 0]
}

test "a blocked machine keeps its part until there's room" {
  var floor = assembly_floor()
  for _ in 0..3 { floor.make(feeder, :buffer(bolts)) }
  expect floor.blocked_on(feeder) == bolts
  expect not floor.load(feeder)

  floor.make(cutter, :buffer(frames))
  expect floor.load(assembler)
  expect floor.buffers[bolts].parts == 1
  expect floor.load(feeder)
}

test "the ledger says where each part went" {
  var floor = assembly_floor()
  floor.make(cutter, :scrap)
  floor.make(cutter, :buffer(frames))
  for _ in 0..3 { floor.make(feeder, :buffer(bolts)) }
  floor.make(assembler, :shipping)

  ledger = floor.ledger
  expect (ledger.opening, ledger.started) == (0, 5)
  expect (ledger.shipped, ledger.scrapped, ledger.joined, ledger.closing) == (1, 1, 2, 1)

  floor.restart_ledger()
  expect (floor.ledger.opening, floor.ledger.started, floor.ledger.closing) == (1, 0, 1)
}

const tester = 1
const repairer = 2

// The tester and the repairer each hold a part for the other, and the cutter was waiting first.
fn Floor.fill_loop(edit self) {
  @make(cutter, :buffer(0))
  @make(tester, :buffer(1))
  expect @load(repairer)
  @make(cutter, :buffer(0))
  @make(tester, :buffer(1))
  @make(cutter, :buffer(0))
  @finish(repairer, :buffer(0))
}

fn floor_with_ring() -> Floor {
  var floor = Floor([0, 0], [[], [Need { buffer: 0, count: 1 }], [Need { buffer: 1, count: 1 }]])
  floor.fill_loop()
  floor
}

test "a ring of blocked machines swaps parts, and a machine outside it stays blocked" {
  var floor = floor_with_ring()
  expect not floor.load(tester) and not floor.load(repairer)
  expect floor.swap_parts([tester, repairer])
  expect floor.machines.map(machine => machine.is_loaded) == [false, true, true]
  expect floor.buffers[0].blocked == [cutter] and floor.ledger.closing == 3
}

test "blocked machines that aren't a ring can't get rid of their parts" {
  var floor = floor_with_ring()
  expect not floor.swap_parts([each(cutter, tester, repairer)])
  expect floor.buffers[0].blocked == [cutter, repairer] and floor.buffers[1].blocked == [tester]
}

test "a ring can't include a machine that isn't blocked" {
  var floor = floor_with_ring()
  expect floor.swap_parts([tester, repairer])
  floor.finish(tester, :shipping)
  expect not floor.swap_parts([tester])
  expect floor.buffers[0].blocked == [cutter]
}

const seals = 2
const sealer = 3

test "two assemblies in a ring each need a side part of their own" {
  seal = Need { buffer: seals, count: 1 }
  var floor = Floor(
    [0, 0, 4],
    [[], [Need { buffer: 0, count: 1 }, seal], [Need { buffer: 1, count: 1 }, seal], []],
  )
  for _ in 0..4 { floor.make(sealer, :buffer(seals)) }
  floor.fill_loop()

  before = copy floor
  expect floor.has_parts_for(tester) and floor.has_parts_for(repairer)
  expect not floor.swap_parts([tester, repairer])
  expect floor == before and floor.buffers[seals].parts == 1

  floor.make(sealer, :buffer(seals))
  expect floor.swap_parts([tester, repairer])
  expect floor.buffers[seals].parts == 0
}

test "blocked machines are freed in turn, and only by a part taken from their own buffer" {
  var floor = Floor([0, 0], [[], [], [], [Need { buffer: 0, count: 1 }]])
  floor.make(1, :buffer(0))
  floor.make(0, :buffer(0))
  floor.make(2, :buffer(1))
  floor.make(3, :buffer(1))
  expect floor.buffers[0].blocked == [0] and floor.buffers[1].blocked == [2, 3]
}

test "the machines that a ring goes ahead of keep their order" {
  var floor = Floor([0], [[], [], [], [Need { buffer: 0, count: 1 }]])
  floor.make(0, :buffer(0))
  expect floor.load(3)
  for station in [2, 0, 1] { floor.make(station, :buffer(0)) }
  floor.finish(3, :buffer(0))
  expect floor.swap_parts([3])
  expect floor.buffers[0].blocked == [2, 0, 1]
}
