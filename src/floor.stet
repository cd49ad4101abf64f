// Where every part on the line is. Parts move only through this module, which knows nothing of time
// or chance. Stations and buffers are named by their positions in its lists.
import ./buffer { Buffer }
import ./ledger { Ledger }

// The parts that a station takes from one buffer for each part that it makes.
pub data Need { buffer: Size, count: Size }

// A machine with no needs starts from raw material, which never runs out.
pub data Machine {
  needs: List<Need>,
  is_loaded: Bool = false,
  last_outlet: Size? = none,  // the buffer that it last finished a part for
}

pub type Destination = buffer(Size) | shipping | scrap

pub type Floor {
  pub readonly buffers: List<Buffer>,
  pub readonly machines: List<Machine>,
  pub readonly ledger: Ledger,
}
  // The parts that the ledger says are on the line are really there.
  claim @ledger.closing
    == @buffers.sum(buffer => parts_at(buffer)) + @machines.count(machine => machine.is_loaded)
  // A machine can be blocked only on its last outlet, so no other buffer has to be searched.
  claim every at, buffer in @buffers {
    every station in buffer.blocked {
      0 <= station < @machines.size and @machines[station].last_outlet == at
    }
  }
  // Nothing resizes a buffer, or changes which parts a machine needs.
  claim every method { has_same_layout(old self, self) }

spec fn has_same_layout(before: Floor, after: Floor) -> Bool {
  after.buffers.size == before.buffers.size
    and after.machines.size == before.machines.size
    and every at, buffer in before.buffers { after.buffers[at].capacity == buffer.capacity }
    and every at, machine in before.machines { after.machines[at].needs == machine.needs }
}

spec fn parts_at(buffer: Buffer) -> Int { buffer.parts + buffer.blocked.size }

spec fn needed_from(needs: [Need], buffer: Int) -> Int {
  needs.sum(need => if need.buffer == buffer { need.count } else { 0 })
}

spec fn is_free(floor: Floor, station: Size) -> Bool {
  not floor.machines[station].is_loaded
    and every buffer in floor.buffers { not buffer.blocked.has(station) }
}

spec fn has_every_part(floor: Floor, station: Size) -> Bool {
  every need in floor.machines[station].needs {
    floor.buffers.get(need.buffer) is some(buffer) and parts_at(buffer) >= need.count
  }
}

// Each buffer has lost just the parts that these needs name, and kept its size.
spec fn took_exactly(needs: [Need], before: [Buffer], after: [Buffer]) -> Bool {
  after.size == before.size and every at, buffer in before {
    after[at].capacity == buffer.capacity
      and parts_at(after[at]) == parts_at(buffer) - needed_from(needs, at)
  }
}

// All that these stations need for one cycle each.
spec fn needs_of(machines: [Machine], stations: [Size]) -> [Need] {
  stations.flat_map(station => if machines.get(station) is some(machine) {
    machine.needs
  } else {
    []
  })
}

pub fn Floor.new(capacities: [Size], needs: [List<Need>]) -> Floor {
  claim result.buffers.map(buffer => buffer.capacity) == capacities
  claim result.machines.map(machine => machine.needs) == needs
  claim result.ledger == Ledger(0)

  Floor {
    buffers: capacities.map(capacity => Buffer(capacity)),
    machines: needs.map(list => Machine { needs: list }),
    ledger: Ledger(0),
  }
}

pub fn Floor.has_parts_for(self, station: Size) -> Bool {
  @machines[station].needs.all(need => @buffers[need.buffer].present() >= need.count)
}

// Returns the buffer for which the station is holding a finished part.
pub fn Floor.blocked_on(self, station: Size) -> Size? {
  outlet = try @machines[station].last_outlet
  if @buffers[outlet].blocked.has(station) { outlet } else { none }
}

// Puts the parts for its next cycle into a station, if it's free and they're all there.
pub fn Floor.load(edit self, station: Size) -> Bool {
  // A blocked machine starts nothing, and nor does one that lacks a part. Any other starts.
  claim result == (is_free(old self, station) and has_every_part(old self, station))
  claim if not result { identical(self, old self) }
  claim if result {
    took_exactly(@machines[station].needs, old @buffers, @buffers)
  }

  if @machines[station].is_loaded or not @has_parts_for(station) { return false }
  if @blocked_on(station) is not none { return false }

  @take_parts(station)
  true
}

// Frees a ring of blocked stations that are each waiting for the next to make room. They all put
// their parts down and take new ones at the same moment, or else nothing changes.
pub fn Floor.pass_around(edit self, ring: [Size]) -> Bool {
  claim if result {
    every station in ring, buffer in @buffers { not buffer.blocked.has(station) }
  }

  // Together they take exactly their parts, so no part is counted on by two of them.
  claim if result {
    took_exactly(needs_of(old @machines, ring), old @buffers, @buffers)
  }

  claim if not result { identical(self, old self) }

  // This works on a copy, since two assemblies in the ring may be counting on the same side part.
  var moved = copy self
  for station in ring {
    invariant took_exactly([], @buffers, moved.buffers)

    buffer = moved.blocked_on(station) else return false
    moved.buffers[buffer].move_to_front(station)
  }

  for at, station in ring {
    invariant has_same_layout(self, moved)
    invariant took_exactly(needs_of(@machines, ring[..at]), @buffers, moved.buffers)

    if not moved.has_parts_for(station) { return false }
    moved.take_parts(station)
  }

  if ring.any(station => moved.blocked_on(station) is not none) { return false }
  self = moved
  true
}

// Every cycle on new parts begins here.
fn Floor.take_parts(edit self, station: Size) {
  proved require has_every_part(self, station)
  require not @machines[station].is_loaded
  claim took_exactly(@machines[station].needs, old @buffers, @buffers)

  var taken = 0
  for at, need in @machines[station].needs {
    invariant took_exactly(@machines[station].needs[..at], old @buffers, @buffers)

    @buffers[need.buffer].withdraw(need.count)
    taken += need.count
  }

  if @machines[station].needs.is_empty() { @ledger.start() } else { @ledger.join(taken) }
  @machines[station].is_loaded = true
}

// Ends a station's cycle. If the part's buffer is full, the station keeps the part and is blocked.
pub fn Floor.finish(edit self, station: Size, destination: Destination) {
  require @machines[station].is_loaded and @blocked_on(station) is none
  claim @ledger.shipped == old @ledger.shipped + Int(destination is :shipping)
  claim @ledger.scrapped == old @ledger.scrapped + Int(destination is :scrap)
  claim every at, buffer in old @buffers {
    parts_at(@buffers[at]) == parts_at(buffer) + Int(destination is :buffer(to) and to == at)
  }

  @machines[station].is_loaded = false
  match destination {
    :buffer(buffer) => {
      @machines[station].last_outlet = buffer
      @buffers[buffer].offer(station)
    }
    :shipping => @ledger.ship()
    :scrap => @ledger.scrap()
  }
}

// Starts the counts again, from the parts that are on the line now.
pub fn Floor.restart_ledger(edit self) { @ledger = Ledger(@ledger.closing) }
