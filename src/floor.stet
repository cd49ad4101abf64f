// Where every part on the line is. Parts move only through this module, which knows nothing of time
// or chance. Stations and buffers are named by their positions in its lists.
import ./buffer { Buffer }
import ./ledger { Ledger }

// The parts that a station takes from one buffer for each part that it makes.
pub data Need { buffer: Size, count: Size }

// A machine with no needs starts from raw material, which never runs out.
pub data Machine {
  needs: List<Need>,
  is_loaded: Bool = false,
  last_outlet: Size? = none,  // the buffer that it last finished a part for
}

pub type Destination = buffer(Size) | shipping | scrap

pub type Floor {
  pub readonly buffers: List<Buffer>,
  pub readonly machines: List<Machine>,
  pub readonly ledger: Ledger,
}
  // The parts that the ledger says are on the line are really there.
  claim @ledger.closing
    == @buffers.sum(buffer => parts_at(buffer)) + @machines.count(machine => machine.is_loaded)
  // A machine can be blocked only on its last outlet, so no other buffer has to be searched.
  claim every at, buffer in @buffers {
    every station in buffer.blocked {
      0 <= station < @machines.size and @machines[station].last_outlet == at
    }
  }
  // Nothing resizes a buffer, or changes which parts a machine needs.
  claim every method { has_same_layout(old self, self) }
  // A part is shipped or scrapped only when a station finishes it.
  claim every method except [finish, restart_ledger] {
    @ledger.shipped == old @ledger.shipped and @ledger.scrapped == old @ledger.scrapped
  }

spec fn has_same_layout(before: Floor, after: Floor) -> Bool {
  after.buffers.size == before.buffers.size
    and after.machines.size == before.machines.size
    and every at, buffer in before.buffers { after.buffers[at].capacity == buffer.capacity }
    and every at, machine in before.machines { after.machines[at].needs == machine.needs }
}

spec fn parts_at(buffer: Buffer) -> Int { buffer.parts + buffer.blocked.size }

spec fn needed_from(needs: [Need], buffer: Int) -> Int {
  needs.sum(need => if need.buffer == buffer { need.count } else { 0 })
}

spec fn is_free(floor: Floor, station: Size) -> Bool {
  not floor.machines[station].is_loaded
    and every buffer in floor.buffers { not buffer.blocked.has(station) }
}

spec fn has_every_part(floor: Floor, station: Size) -> Bool {
  every need in floor.machines[station].needs {
    floor.buffers.get(need.buffer) is some(buffer) and parts_at(buffer) >= need.count
  }
}

// Each buffer has lost just the parts that these needs name, and kept its size.
spec fn took_exactly(needs: [Need], before: [Buffer], after: [Buffer]) -> Bool {
  after.size == before.size and every at, buffer in before {
    after[at].capacity == buffer.capacity
      and parts_at(after[at]) == parts_at(buffer) - needed_from(needs, at)
  }
}

// What's left of a queue when this many have gone from its front.
spec fn after_first(queue: [Int], count: Int) -> [Int] { queue[max(min(count, queue.size), 0)..] }

// Each part that these needs take frees the machine at the front of its buffer's queue, if there is
// one. The others are still blocked, in the same order.
spec fn freed_in_turn(needs: [Need], before: [Buffer], after: [Buffer]) -> Bool {
  after.size == before.size and every at, buffer in before {
    after[at].blocked == after_first(buffer.blocked, needed_from(needs, at))
  }
}

spec fn is_tail(rest: [Int], queue: [Int]) -> Bool {
  rest == after_first(queue, queue.size - rest.size)
}

// A queue without the machines that are in the ring.
spec fn outside(ring: [Size], queue: [Int]) -> [Int] {
  queue.filter(each => not ring.any(station => station == each))
}

// These stations are now loaded, and no other machine was loaded or emptied.
spec fn loaded_only(stations: [Size], before: [Machine], after: [Machine]) -> Bool {
  after.size == before.size and every at, machine in before {
    after[at].is_loaded == (machine.is_loaded or stations.has(at))
  }
}

// All that these stations need for one cycle each.
spec fn needs_of(machines: [Machine], stations: [Size]) -> [Need] {
  stations.flat_map(station => if machines.get(station) is some(machine) {
    machine.needs
  } else {
    []
  })
}

pub fn Floor.new(capacities: [Size], needs: [List<Need>]) -> Floor {
  claim result.buffers.map(buffer => buffer.capacity) == capacities
  claim result.machines.map(machine => machine.needs) == needs
  claim result.ledger == Ledger(0)

  Floor {
    buffers: capacities.map(capacity => Buffer(capacity)),
    machines: needs.map(list => Machine { needs: list }),
    ledger: Ledger(0),
  }
}

pub fn Floor.has_parts_for(self, station: Size) -> Bool {
  @machines[station].needs.all(need => @buffers[need.buffer].present() >= need.count)
}

// Returns the buffer for which the station is holding a finished part.
pub fn Floor.blocked_on(self, station: Size) -> Size? {
  claim every at, buffer in @buffers { buffer.blocked.has(station) == (result == at) }

  outlet = try @machines[station].last_outlet
  if @buffers[outlet].blocked.has(station) { outlet } else { none }
}

// Puts the parts for its next cycle into a station, if it's free and they're all there.
pub fn Floor.load(edit self, station: Size) -> Bool {
  // A blocked machine starts nothing, and nor does one that lacks a part. Any other starts.
  claim result == (is_free(old self, station) and has_every_part(old self, station))
  claim if not result { identical(self, old self) }
  claim if result {
    took_exactly(@machines[station].needs, old @buffers, @buffers)
  }

  // A blocked machine keeps its part until its turn comes, whichever buffer it's waiting on.
  claim if result {
    freed_in_turn(@machines[station].needs, old @buffers, @buffers)
  }

  claim if result { loaded_only([station], old @machines, @machines) }

  if @machines[station].is_loaded or not @has_parts_for(station) { return false }
  if @blocked_on(station) is not none { return false }

  @take_parts(station)
  true
}

// Frees a ring of blocked stations that are each waiting for the next to make room. They all put
// their parts down and take new ones at the same moment, or else nothing changes.
pub fn Floor.swap_parts(edit self, ring: [Size]) -> Bool {
  claim if result {
    every station in ring, buffer in @buffers { not buffer.blocked.has(station) }
  }

  // Together they take exactly their parts, so no part is counted on by two of them.
  claim if result {
    took_exactly(needs_of(old @machines, ring), old @buffers, @buffers)
  }

  // The ring's own parts go in first. Any room that's left goes to the other machines in turn.
  claim if result {
    every at, buffer in old @buffers {
      @buffers[at].blocked.size
          == max(buffer.blocked.size - needed_from(needs_of(old @machines, ring), at), 0)
        and is_tail(@buffers[at].blocked, outside(ring, buffer.blocked))
    }
  }

  claim if result { loaded_only(ring, old @machines, @machines) }
  claim if not result { identical(self, old self) }

  // This works on a copy, since two assemblies in the ring may be counting on the same side part.
  var moved = copy self
  for station in ring {
    invariant took_exactly([], @buffers, moved.buffers)
    invariant every at, buffer in @buffers {
      outside(ring, moved.buffers[at].blocked) == outside(ring, buffer.blocked)
    }

    buffer = moved.blocked_on(station) else return false
    moved.buffers[buffer].move_to_front(station)
  }

  for at, station in ring {
    invariant has_same_layout(self, moved)
    invariant took_exactly(needs_of(@machines, ring[..at]), @buffers, moved.buffers)
    invariant loaded_only(ring[..at], @machines, moved.machines)
    invariant others_kept_order(ring, @buffers, moved.buffers)

    if not moved.has_parts_for(station) { return false }
    spec queues = moved.buffers
    moved.take_parts(station)
    prove every index, buffer in @buffers {
      is_tail(outside(ring, moved.buffers[index].blocked), outside(ring, buffer.blocked))
    } by {
      leaving_keeps_order(
        ring,
        buffer.blocked,
        queues[index].blocked,
        needed_from(moved.machines[station].needs, index),
      )
    }
  }

  if ring.any(station => moved.blocked_on(station) is not none) { return false }
  self = moved
  true
}

// The machines outside the ring have left each queue only from its front.
spec fn others_kept_order(ring: [Size], before: [Buffer], after: [Buffer]) -> Bool {
  after.size == before.size and every at, buffer in before {
    is_tail(outside(ring, after[at].blocked), outside(ring, buffer.blocked))
  }
}

proof fn leaving_keeps_order(ring: [Size], first: [Int], queue: [Int], count: Int) {
  require is_tail(outside(ring, queue), outside(ring, first))
  claim is_tail(outside(ring, after_first(queue, count)), outside(ring, first))
}

// Every cycle on new parts begins here.
fn Floor.take_parts(edit self, station: Size) {
  proved require has_every_part(self, station)
  require not @machines[station].is_loaded
  claim took_exactly(@machines[station].needs, old @buffers, @buffers)
  claim freed_in_turn(@machines[station].needs, old @buffers, @buffers)
  claim loaded_only([station], old @machines, @machines)

  var taken = 0
  for at, need in @machines[station].needs {
    invariant took_exactly(@machines[station].needs[..at], old @buffers, @buffers)

    @buffers[need.buffer].withdraw(need.count)
    taken += need.count
  }

  if @machines[station].needs.is_empty() { @ledger.start() } else { @ledger.join(taken) }
  @machines[station].is_loaded = true
}

// Ends a station's cycle. If the part's buffer is full, the station keeps the part and is blocked.
pub fn Floor.finish(edit self, station: Size, destination: Destination) {
  require @machines[station].is_loaded and @blocked_on(station) is none
  claim @ledger.shipped == old @ledger.shipped + Int(destination is :shipping)
  claim @ledger.scrapped == old @ledger.scrapped + Int(destination is :scrap)
  claim every at, buffer in old @buffers {
    parts_at(@buffers[at]) == parts_at(buffer) + Int(destination is :buffer(to) and to == at)
  }

  // It frees nobody. It joins the back of a queue if that's for its own buffer, and that's full.
  claim every at, buffer in old @buffers {
    @buffers[at].blocked
      == if destination is :buffer(to) and to == at and buffer.parts == buffer.capacity {
        buffer.blocked + [station]
      } else {
        buffer.blocked
      }
  }

  claim every at, machine in old @machines {
    @machines[at].is_loaded == (machine.is_loaded and at != station)
  }

  @machines[station].is_loaded = false
  match destination {
    :buffer(buffer) => {
      @machines[station].last_outlet = buffer
      @buffers[buffer].offer(station)
    }
    :shipping => @ledger.ship()
    :scrap => @ledger.scrap()
  }
}

// Starts the counts again, from the parts that are on the line now.
pub fn Floor.restart_ledger(edit self) {
  claim @buffers == old @buffers and @machines == old @machines
  claim @ledger == Ledger(old @ledger.closing)

  @ledger = Ledger(@ledger.closing)
}
