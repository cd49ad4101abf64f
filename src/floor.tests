const frames = 0
const bolts = 1

const cutter = 0
const feeder = 1
const assembler = 2

// The assembler joins one frame and two bolts.
fn assembly_floor() -> Floor {
  needs: List<Need> = [Need { buffer: frames, count: 1 }, Need { buffer: bolts, count: 2 }]
  Floor([0, 2], [[], [], needs])
}

fn Floor.make(edit self, station: Size, destination: Destination) {
  expect @load(station)
  @finish(station, destination)
}

test "assembly waits for every part, and takes none until then" {
  var floor = assembly_floor()
  floor.make(cutter, :buffer(frames))
  floor.make(feeder, :buffer(bolts))
  expect not floor.load(assembler)
  expect floor.buffers.map(buffer => buffer.present()) == [1, 1]

  floor.make(feeder, :buffer(bolts))
  expect floor.load(assembler)
  expect floor.buffers.map(buffer => buffer.present()) == [0, 0]
}

test "a blocked machine keeps its part until there's room" {
  var floor = assembly_floor()
  for _ in 0..3 { floor.make(feeder, :buffer(bolts)) }
  expect floor.blocked_on(feeder) == bolts
  expect not floor.load(feeder)

  floor.make(cutter, :buffer(frames))
  expect floor.load(assembler)
  expect floor.buffers[bolts].parts == 1
  expect floor.load(feeder)
}

test "the ledger says where each part went" {
  var floor = assembly_floor()
  floor.make(cutter, :scrap)
  floor.make(cutter, :buffer(frames))
  for _ in 0..3 { floor.make(feeder, :buffer(bolts)) }
  floor.make(assembler, :shipping)

  ledger = floor.ledger
  expect (ledger.opening, ledger.started) == (0, 5)
  expect (ledger.shipped, ledger.scrapped, ledger.joined, ledger.closing) == (1, 1, 2, 1)

  floor.restart_ledger()
  expect (floor.ledger.opening, floor.ledger.started, floor.ledger.closing) == (1, 0, 1)
}
