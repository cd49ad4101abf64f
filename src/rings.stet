// Finds a ring on the floor. That's some stations, each blocked on a buffer that the next takes
// from, with parts enough for them all to start. They can then swap their parts at once.
//
// The simulation asks at every event, and a search is slow. So there are three stages:
// 1. `suspects` cheaply lists the stations that wait for each other in a circle. Every ring is
//    among them, and usually there are none.
// 2. If they stand just as they did when a search last failed, it would fail again, and is skipped.
// 3. `first_ring` searches from each loop end in turn, and the first ring that it finds moves.
import graph { Graph }
import ./floor { Floor }
import ./line { Line, Neighbors }

// The most ways to one buffer that a search for a ring follows. Where many assemblies share scarce
// parts, the ways can double at each step, and trying them all would stall the run.
const max_ways = 8

// A station's outlet that leads back to it, or to an earlier station in some order of the stations.
// Whatever the order, every loop has at least one.
type LoopEnd { station: Size, buffer: Size }

// All that a search reads of a blocked station. It has one for each of its needs.
type Wait { station: Size, outlet: Size?, parts_present: Int }

pub type RingFinder {
  // For stage 1, the loop ends by the order of the flow. There are usually few.
  watched_ends: List<LoopEnd>,
  // For stage 2, how the suspects stood when a search last found no ring.
  last_stuck: List<Wait> = [],
  // For stage 3, the loop ends by the file's order, which decides the ring that moves first. In a
  // file that runs against the flow, nearly every outlet is one.
  loop_ends: List<LoopEnd>,
}

// All that a search looks at.
type Scene { floor: read Floor, neighbors: [Neighbors] }

// The start of a possible ring. Each station is blocked on a buffer that the next takes from, and
// the last is blocked on `outlet`.
type Chain { stations: List<Size>, outlet: Size }

// How a search ended. If it gave up, at `max_ways`, there may still be a ring.
type Outcome = found(List<Size>) | impossible | gave_up

pub fn RingFinder.new(line: Line, neighbors: [Neighbors]) -> RingFinder {
  loop_ends = find_loop_ends(line, neighbors, (station, next) => next <= station)
  if loop_ends.is_empty() { return RingFinder { watched_ends: [], loop_ends } }
  RingFinder { watched_ends: find_watched_ends(line, neighbors), loop_ends }
}

fn find_loop_ends(
  line: Line,
  neighbors: [Neighbors],
  leads_back: fn(Size, Size) -> Bool,
) -> List<LoopEnd> {
  var ends = List<LoopEnd>()
  for at, station in line.stations {
    for buffer in station.outlets() {
      if neighbors[buffer].takers.any(next => leads_back(at, next)) {
        ends.push(LoopEnd { station: at, buffer })
      }
    }
  }

  ends
}

// Orders the stations as their good parts flow, and leaves out the outlets that are in no loop.
fn find_watched_ends(line: Line, neighbors: [Neighbors]) -> List<LoopEnd> {
  good_parts = Graph.of(line.stations, (edges, station) => {
    if station.gives_to is some(buffer) { edges.add_all(neighbors[buffer].takers) }
  })

  var from_end = List.filled(line.stations.size, 0)
  for place, station in good_parts.postorder(List.filled_by(line.stations.size, at => Int(at))) {
    from_end[station] = place
  }

  all_parts = Graph.of(line.stations, (edges, station) => {
    for buffer in station.outlets() { edges.add_all(neighbors[buffer].takers) }
  })

  loops = all_parts.strongly_connected_components().labels
  find_loop_ends(line, neighbors, (station, next) => {
    from_end[next] >= from_end[station] and loops[next] == loops[station]
  })
}

// Returns the ring that moves next, if there is one.
pub fn RingFinder.next(edit self, floor: Floor, neighbors: [Neighbors]) -> List<Size>? {
  scene = Scene { floor, neighbors }
  suspects = @suspects(scene, ruled_out: [])
  if suspects.is_empty() { return none }

  waits = scene.waits_of(suspects)
  if waits == @last_stuck { return none }

  ring = @first_ring(scene, suspects)
  if ring is none { @last_stuck = waits }
  ring
}

// Returns the stations that might be in a ring, given that those in `ruled_out` aren't. Every ring
// passes through a watched end. So for each such end whose station is blocked on it, this lists the
// stations that it's waiting for, directly or through others. They're suspects if that list comes
// back to the end's own station.
fn RingFinder.suspects(self, scene: Scene, ruled_out: [Size]) -> List<Size> {
  var suspects = List<Size>()
  for end in @watched_ends {
    if not scene.is_held_up_at(end) { continue }
    stations = scene.held_up_after(end.buffer, ruled_out)
    if stations.has(end.station) { suspects.append(stations) }
  }

  suspects
}

// Returns a ring through the first loop end that has one. A station that's shown to be in none may
// clear other suspects too, which saves searching from them.
fn RingFinder.first_ring(self, scene: Scene, take suspects: List<Size>) -> List<Size>? {
  var ruled_out = List<Size>()
  for end in @loop_ends {
    if not suspects.has(end.station) or not scene.is_held_up_at(end) { continue }
    match scene.find_ring(end) {
      :found(ring) => return ring
      :gave_up => {}
      :impossible => {
        ruled_out.push(end.station)
        suspects = @suspects(scene, ruled_out)
      }
    }
  }

  none
}

// Returns the buffer that a station is blocked on, if nothing else keeps it from starting.
fn Scene.only_obstacle(self, station: Size) -> Size? {
  buffer = try @floor.blocked_on(station)
  if @floor.has_parts_for(station) { buffer } else { none }
}

// Tells whether the end's buffer is its station's only obstacle. This is asked at every event, so
// it looks first at that buffer's queue, which is usually empty.
fn Scene.is_held_up_at(self, end: LoopEnd) -> Bool {
  @floor.buffers[end.buffer].blocked.has(end.station) and @floor.has_parts_for(end.station)
}

// Returns the blocked stations that keep this buffer full, and those that they're waiting for.
fn Scene.held_up_after(self, buffer: Size, ruled_out: [Size]) -> List<Size> {
  var found = List<Size>(), outlet = buffer, followed = 0
  loop {
    for taker in @neighbors[outlet].takers {
      if @only_obstacle(taker) is not none and not ruled_out.has(taker) { found.push_unique(taker) }
    }

    if followed == found.size { return found }
    outlet = @only_obstacle(found[followed]) else panic("only blocked stations are found")
    followed += 1
  }
}

fn Scene.waits_of(self, stations: [Size]) -> List<Wait> {
  var waits = List<Wait>()
  for station in stations {
    for need in @floor.machines[station].needs {
      parts_present = @floor.buffers[need.buffer].present()
      waits.push(Wait { station, outlet: @only_obstacle(station), parts_present })
    }
  }

  waits
}

// Finds a ring through this loop end that has parts enough for all its stations. If two assemblies
// in the shortest one are counting on the same part, it looks for another way around.
fn Scene.find_ring(self, end: LoopEnd) -> Outcome {
  var scarce = List<Size>()  // the buffers that a ring has run short of
  loop {
    outcome = @shortest_ring(end, scarce)
    :found(ring) = outcome else return outcome
    scarce.push(@find_shortage(ring) else return outcome)
  }
}

// Searches breadth first for a ring with no buffer in it twice, and no shortage of a scarce part.
fn Scene.shortest_ring(self, end: LoopEnd, scarce: [Size]) -> Outcome {
  var chains: List<Chain> = [Chain { stations: [end.station], outlet: end.buffer }]
  var tried = 0
  while tried < chains.size {
    takers = @neighbors[chains[tried].outlet].takers
    if takers.has(end.station) { return :found(chains[tried].stations) }
    for taker in takers {
      outlet = @only_obstacle(taker) else continue
      if @is_worth_following(chains[tried], taker, outlet, chains, scarce) {
        chains.push(Chain { stations: chains[tried].stations + [taker], outlet })
      }
    }

    tried += 1
  }

  is_cut_short = chains.any(chain => ways_to(chain.outlet, chains) >= max_ways)
  if is_cut_short { :gave_up } else { :impossible }
}

fn ways_to(outlet: Size, chains: [Chain]) -> Int { chains.count(chain => chain.outlet == outlet) }

// Tells whether to extend a chain by `taker`, which is blocked on `outlet`. A second way to the
// same buffer is worth following only if it spares a scarce part.
fn Scene.is_worth_following(
  self,
  chain: Chain,
  taker: Size,
  outlet: Size,
  known: [Chain],
  scarce: [Size],
) -> Bool {
  ways = ways_to(outlet, known)
  if scarce.is_empty() { return ways == 0 }

  longer = chain.stations + [taker]
  if ways >= max_ways or scarce.any(buffer => @is_short(buffer, longer)) { return false }
  known.all(other => {
    other.outlet != outlet
      or scarce.any(buffer => @demand_on(buffer, longer) < @demand_on(buffer, other.stations))
  })
}

// Returns the first buffer that hasn't enough for all of a ring's stations at once. Each has the
// parts that it needs by itself, so that can only be a buffer that several take from.
fn Scene.find_shortage(self, ring: [Size]) -> Size? {
  for buffer, neighbors in @neighbors {
    if neighbors.takers.size > 1 and @is_short(buffer, ring) { return buffer }
  }

  none
}

fn Scene.is_short(self, buffer: Size, stations: [Size]) -> Bool {
  @demand_on(buffer, stations) > @floor.buffers[buffer].present()
}

// The parts that these stations take from a buffer, for one cycle each.
fn Scene.demand_on(self, buffer: Size, stations: [Size]) -> Int {
  var parts = 0
  for station in stations {
    for need in @floor.machines[station].needs {
      if need.buffer == buffer { parts += need.count }
    }
  }

  parts
}
