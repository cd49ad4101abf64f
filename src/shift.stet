// Simulates one shift, after a warm-up that begins with an empty line. This module decides when
// things happen, and the Floor moves the parts. Times are in microseconds from the warm-up's start.
import graph { Graph }
import ./dice { Dice, Luck }
import ./floor { Destination, Floor }
import ./ledger { Ledger }
import ./line { Line, Station }
import ./timesheet { Activity, Timesheet }

// The most ways to one buffer that a search for a ring follows. Where many assemblies share scarce
// parts, the ways can double at each step, and trying them all would stall the run.
const max_ways = 8

// How a station's cycles ended.
pub data Tally { good: Int = 0, scrapped: Int = 0, reworked: Int = 0 }

pub data StationResult { timesheet: Timesheet, tally: Tally }

pub data Shift {
  ledger: Ledger,
  stations: List<StationResult>,
  swaps: Int,       // how often a full loop had to pass all its parts on at once
  is_jammed: Bool,  // No station could ever have moved again.
}

type StationState {
  dice: Dice,
  timesheet: Timesheet,
  tally: Tally = Tally {},
  work_left: Int = 0,
  uptime_left: Int = 0,
  batch_left: Int = 0,
}

// The stations on each side of a buffer.
type Neighbors { feeders: List<Size> = [], takers: List<Size> = [] }

// A station's outlet that leads back to it or to an earlier station. Every loop has at least one.
type LoopEnd { station: Size, buffer: Size }

// How a search for a ring ended. If it gave up, at `max_ways`, there may still be one.
type RingSearch = found(List<Size>) | impossible | gave_up

// All that a search for a ring reads of a blocked station. It has one for each of its needs.
type Wait { station: Size, outlet: Size?, parts_present: Int }

// A station's place in a queue that's ordered by time, and then by position on the line.
type Turn { time: Int, station: Size }

fn is_earlier(a: Turn, b: Turn) -> Bool { (a.time, a.station) < (b.time, b.station) }

type Simulation {
  line: read Line,
  warmup: ProofOnly<Int>,
  neighbors: List<Neighbors>,
  // By the file's order, which decides the ring that moves first. Nearly every outlet can be one.
  loop_ends: List<LoopEnd>,
  // By the order of the flow, so there are few. Only these are checked at every event.
  watched_ends: List<LoopEnd>,
  last_stuck: List<Wait> = [],  // how things stood when a search last found no ring
  floor: Floor,
  states: List<StationState>,
  now: Int = 0,
  swaps: Int = 0,
  // When each busy station's work, repair or changeover ends.
  timers: Heap<Turn> = Heap(),
  // The starved stations that may be able to start now, with when they began to wait.
  hopeful: Heap<Turn> = Heap(),
}
  // The floor's rules are about this line's own slots and parts.
  claim @floor.buffers.size == @line.buffers.size
    and every at, buffer in @line.buffers { @floor.buffers[at].capacity == buffer.slots }
  claim @floor.machines.size == @line.stations.size
    and every at, station in @line.stations { @floor.machines[at].needs == station.needs }
  // Every station has a timesheet, which counts from the end of the warm-up.
  claim @states.size == @line.stations.size
  claim every state in @states { state.timesheet.counts_from == @warmup }
  // The stations and the ledger count the same parts.
  claim @floor.ledger.scrapped == @states.sum(state => state.tally.scrapped)
  claim @floor.ledger.shipped
    == range_list(0, @states.size).sum(at => shipped_by(@line.stations[at], @states[at].tally))

pub spec fn shipped_by(station: Station, tally: Tally) -> Int {
  if station.gives_to is none { tally.good } else { 0 }
}

// The ledger's scrap is the stations' scrap, and its output is the shipping stations' good parts.
pub spec fn agrees_with_ledger(line: Line, shift: Shift) -> Bool {
  shift.stations.size == line.stations.size
    and shift.ledger.scrapped == shift.stations.sum(station => station.tally.scrapped)
    and shift.ledger.shipped == range_list(0, shift.stations.size)
      .sum(at => shipped_by(line.stations[at], shift.stations[at].tally))
}

pub fn run(line: Line, seed: u64, shift_number: Int) -> Shift {
  // Each station's five times add up to the line's shift.
  claim result.stations.size == line.stations.size
  claim every station in result.stations { station.timesheet.spent.sum() == line.shift }
  claim agrees_with_ledger(line, result)

  luck = dice.for_shift(line, seed, shift_number)
  var simulation = Simulation(line, luck)
  simulation.run_until(luck.warmup)
  simulation.restart_counts()
  simulation.run_until(luck.warmup + line.shift)
  simulation.result()
}

fn Simulation.new(line: Line, luck: Luck) -> Simulation {
  claim result.line == line and result.warmup == luck.warmup and result.now == 0

  count = line.stations.size
  neighbors = find_neighbors(line)
  loop_ends = find_loop_ends(line, neighbors, (station, next) => next <= station)
  var simulation = Simulation {
    line,
    warmup: proof_only(luck.warmup),
    neighbors,
    loop_ends,
    watched_ends: if loop_ends.is_empty() { [] } else { find_watched_ends(line, neighbors) },
    floor: Floor(line.buffers.map(buffer => buffer.slots), line.stations.map(each => each.needs)),
    states: List.filled_by(
      count,
      at => StationState(line.stations[at], luck.dice[at], luck.warmup),
    ),
  }

  for station in 0..count { simulation.wake(station) }
  simulation
}

fn StationState.new(station: Station, take dice: Dice, warmup: Int) -> StationState {
  var state = StationState { dice, timesheet: Timesheet(warmup) }
  if station.breakdowns is some(breakdowns) { state.uptime_left = state.dice.uptime(breakdowns) }
  if station.changeover is some(changeover) {
    state.batch_left = state.dice.parts_before_first_changeover(changeover)
  }

  state
}

fn find_neighbors(line: Line) -> List<Neighbors> {
  var neighbors = List.filled(line.buffers.size, Neighbors {})
  for at, station in line.stations {
    for need in station.needs { neighbors[need.buffer].takers.push(at) }
    for buffer in station.outlets() { neighbors[buffer].feeders.push(at) }
  }

  neighbors
}

fn find_loop_ends(
  line: Line,
  neighbors: [Neighbors],
  leads_back: fn(Size, Size) -> Bool,
) -> List<LoopEnd> {
  var ends = List<LoopEnd>()
  for at, station in line.stations {
    for buffer in station.outlets() {
      if neighbors[buffer].takers.any(next => leads_back(at, next)) {
        ends.push(LoopEnd { station: at, buffer })
      }
    }
  }

  ends
}

// Orders the stations as their good parts flow, and leaves out the outlets that are in no loop.
fn find_watched_ends(line: Line, neighbors: [Neighbors]) -> List<LoopEnd> {
  good_parts = Graph.of(line.stations, (edges, station) => {
    if station.gives_to is some(buffer) { edges.add_all(neighbors[buffer].takers) }
  })

  var from_end = List.filled(line.stations.size, 0)
  for place, station in good_parts.postorder(List.filled_by(line.stations.size, at => Int(at))) {
    from_end[station] = place
  }

  all_parts = Graph.of(line.stations, (edges, station) => {
    for buffer in station.outlets() { edges.add_all(neighbors[buffer].takers) }
  })

  loops = all_parts.strongly_connected_components().labels
  find_loop_ends(line, neighbors, (station, next) => {
    from_end[next] >= from_end[station] and loops[next] == loops[station]
  })
}

// What finishes exactly at `end` is included, and what starts then is left for the next period.
fn Simulation.run_until(edit self, end: Int) {
  claim @now == max(old @now, end)

  while @now < end {
    invariant if old @now < end { @now <= end } else { @now == old @now }

    @start_stations()
    @now = if @timers.peek() is some(next) { min(next.time, end) } else { end }
    while @timers.peek() is some(next) and next.time == @now {
      station = next.station
      @timers.pop(is_earlier)
      @end_activity(station)
    }
  }
}

fn Simulation.restart_counts(edit self) {
  @floor.restart_ledger()
  @swaps = 0
  for edit state in @states { state.tally = Tally {} }
}

// Starts every station that can start.
fn Simulation.start_stations(edit self) {
  loop {
    @start_free_stations()
    @swap_ring(@next_ring() else return)
  }
}

// The one that has waited longest has first call on parts.
fn Simulation.start_free_stations(edit self) {
  while @hopeful.pop(is_earlier) is some(turn) {
    if @floor.load(turn.station) {
      @begin_job(turn.station)
      @release_feeders(turn.station)
    }
  }
}

// Frees a ring of stations that block each other.
fn Simulation.swap_ring(edit self, ring: [Size]) {
  if not @floor.swap_parts(ring) { panic("a ring that has its parts can move") }

  for station in ring { @begin_job(station) }
  for station in ring { @release_feeders(station) }
  @swaps += 1
}

// A search is slow, so it's only made if stations wait for each other, and something has changed.
fn Simulation.next_ring(edit self) -> List<Size>? {
  suspects = @ring_suspects([])
  if suspects.is_empty() { return none }

  var waits = List<Wait>()
  for station in suspects {
    for need in @line.stations[station].needs {
      parts_present = @floor.buffers[need.buffer].present()
      waits.push(Wait { station, outlet: @only_obstacle(station), parts_present })
    }
  }

  if waits == @last_stuck { return none }
  ring = @first_ring(suspects)
  if ring is none { @last_stuck = waits }
  ring
}

// Returns a ring through the first loop end that has one.
fn Simulation.first_ring(self, take suspects: List<Size>) -> List<Size>? {
  var ruled_out = List<Size>()
  for end in @loop_ends {
    if not suspects.has(end.station) or @only_obstacle(end.station) != end.buffer { continue }
    match @find_ring(end) {
      :found(ring) => return ring
      :gave_up => {}
      :impossible => {
        ruled_out.push(end.station)
        suspects = @ring_suspects(ruled_out)
      }
    }
  }

  none
}

// Every ring passes through a watched end, whose station then waits for itself and all the others.
fn Simulation.ring_suspects(self, ruled_out: [Size]) -> List<Size> {
  var suspects = List<Size>()
  for end in @watched_ends {
    if @only_obstacle(end.station) != end.buffer { continue }
    stations = @held_up_after(end.buffer, ruled_out)
    if stations.has(end.station) { suspects.append(stations) }
  }

  suspects
}

// Returns the blocked stations that keep this buffer full, and those that they're waiting for.
fn Simulation.held_up_after(self, buffer: Size, ruled_out: [Size]) -> List<Size> {
  var found = List<Size>(), outlet = buffer, followed = 0
  loop {
    for taker in @neighbors[outlet].takers {
      if @only_obstacle(taker) is not none and not ruled_out.has(taker) { found.push_unique(taker) }
    }

    if followed == found.size { return found }
    outlet = @only_obstacle(found[followed]) else panic("only blocked stations are found")
    followed += 1
  }
}

// Returns the buffer that a station is blocked on, if nothing else keeps it from starting.
fn Simulation.only_obstacle(self, station: Size) -> Size? {
  is_held_up = @states[station].timesheet.activity is :blocked and @floor.has_parts_for(station)
  if is_held_up { @floor.blocked_on(station) } else { none }
}

// Finds a ring through this loop end that has parts enough for all its stations. If two assemblies
// in the shortest one are counting on the same part, it looks for another way around.
fn Simulation.find_ring(self, end: LoopEnd) -> RingSearch {
  var scarce = List<Size>()  // the buffers that a ring has run short of
  loop {
    search = @shortest_ring(end, scarce)
    :found(ring) = search else return search
    scarce.push(@find_shortage(ring) else return search)
  }
}

// Searches breadth first for a ring with no buffer in it twice, and no shortage of a scarce part.
fn Simulation.shortest_ring(self, end: LoopEnd, scarce: [Size]) -> RingSearch {
  (first, buffer) = (end.station, end.buffer)
  var chains: List<(List<Size>, Size)> = [([first], buffer)]  // each with the buffer at its end
  var tried = 0
  while tried < chains.size {
    (chain, last_buffer) = copy chains[tried]
    if @neighbors[last_buffer].takers.has(first) { return :found(chain) }
    for taker in @neighbors[last_buffer].takers {
      next_buffer = @only_obstacle(taker) else continue
      if @is_worth_following(chain, taker, next_buffer, chains, scarce) {
        chains.push((chain + [taker], next_buffer))
      }
    }

    tried += 1
  }

  is_cut_short = chains.any(((_, outlet)) => ways_to(outlet, chains) >= max_ways)
  if is_cut_short { :gave_up } else { :impossible }
}

fn ways_to(outlet: Size, chains: [(List<Size>, Size)]) -> Int {
  chains.count(((_, seen)) => seen == outlet)
}

// A second way to the same buffer is worth following only if it spares a scarce part.
fn Simulation.is_worth_following(
  self,
  chain: [Size],
  taker: Size,
  outlet: Size,
  known: [(List<Size>, Size)],
  scarce: [Size],
) -> Bool {
  ways = ways_to(outlet, known)
  if scarce.is_empty() { return ways == 0 }

  longer = chain + [taker]
  if ways >= max_ways or scarce.any(buffer => @is_short(buffer, longer)) { return false }
  known.all(((other, seen)) => {
    seen != outlet or scarce.any(buffer => @demand_on(buffer, longer) < @demand_on(buffer, other))
  })
}

// Returns a buffer that hasn't enough for all these stations at once.
fn Simulation.find_shortage(self, stations: [Size]) -> Size? {
  var left = @floor.buffers.map(buffer => buffer.present())
  for station in stations {
    for need in @line.stations[station].needs { left[need.buffer] -= need.count }
  }

  left.find_where(parts => parts < 0)
}

fn Simulation.is_short(self, buffer: Size, stations: [Size]) -> Bool {
  @demand_on(buffer, stations) > @floor.buffers[buffer].present()
}

// The parts that these stations take from a buffer, for one cycle each.
fn Simulation.demand_on(self, buffer: Size, stations: [Size]) -> Int {
  stations.sum(at => @line.stations[at].needs.sum(need => if need.buffer == buffer {
    need.count
  } else {
    0
  }))
}

// Notes that a station may be able to start.
fn Simulation.wake(edit self, station: Size) {
  timesheet = @states[station].timesheet
  if timesheet.activity is :starved {
    @hopeful.push(Turn { time: timesheet.since, station }, is_earlier)
  }
}

fn Simulation.begin_waiting(edit self, station: Size) {
  activity: Activity = if @floor.blocked_on(station) is none { :starved } else { :blocked }
  @states[station].timesheet.begin(activity, @now)
  @wake(station)
}

// Frees the blocked stations whose parts went into the room that this one has just made.
fn Simulation.release_feeders(edit self, station: Size) {
  for need in @line.stations[station].needs {
    for index in 0..@neighbors[need.buffer].feeders.size {
      feeder = @neighbors[need.buffer].feeders[index]
      if @states[feeder].timesheet.activity is :blocked and @floor.blocked_on(feeder) is none {
        @begin_waiting(feeder)
      }
    }
  }
}

fn Simulation.begin_activity(edit self, station: Size, activity: Activity, duration: Int) {
  @states[station].timesheet.begin(activity, @now)
  @timers.push(Turn { time: @now + duration, station }, is_earlier)
}

// Begins on the parts that a station has just taken, with a changeover if they open a new batch.
fn Simulation.begin_job(edit self, station: Size) {
  edit state = @states[station]
  state.work_left = state.dice.cycle(@line.stations[station])
  if @line.stations[station].changeover is some(changeover) {
    if state.batch_left == 0 {
      state.batch_left = changeover.batch - 1
      return @begin_activity(station, :changing_over, changeover.time)
    }

    state.batch_left -= 1
  }

  @continue_work(station)
}

// Works until the part is done or the machine breaks down. After a repair, the same part goes on.
fn Simulation.continue_work(edit self, station: Size) {
  edit state = @states[station]
  var stretch = state.work_left
  if @line.stations[station].breakdowns is some(breakdowns) {
    if state.uptime_left == 0 {
      repair = state.dice.repair(breakdowns)
      state.uptime_left = state.dice.uptime(breakdowns)
      return @begin_activity(station, :broken, repair)
    }

    stretch = min(stretch, state.uptime_left)
    state.uptime_left -= stretch
  }

  state.work_left -= stretch
  @begin_activity(station, :working, stretch)
}

fn Simulation.end_activity(edit self, station: Size) {
  if @states[station].work_left > 0 { @continue_work(station) } else { @end_cycle(station) }
}

// Counts the part and sends it on in one step, so that the tally always agrees with the ledger.
fn Simulation.end_cycle(edit self, station: Size) {
  design = @line.stations[station]
  edit state = @states[station]
  destination: Destination = match state.dice.inspect(design) {
    :good => {
      state.tally.good += 1
      if design.gives_to is some(buffer) { :buffer(buffer) } else { :shipping }
    }
    :scrap => {
      state.tally.scrapped += 1
      :scrap
    }
    :rework => {
      state.tally.reworked += 1
      buffer = design.rework_to else {
        state.work_left = state.dice.cycle(design)
        return @continue_work(station)
      }

      :buffer(buffer)
    }
  }

  // allow(slow-guard): it only looks through the few machines that are blocked on one buffer.
  @floor.finish(station, destination)
  @begin_waiting(station)
  if destination is :buffer(buffer) {
    for index in 0..@neighbors[buffer].takers.size { @wake(@neighbors[buffer].takers[index]) }
  }
}

// Ends the shift.
fn Simulation.result(edit self) -> Shift {
  claim result.stations.size == @line.stations.size
  claim every station in result.stations { station.timesheet.spent.sum() == @now - @warmup }
  claim agrees_with_ledger(@line, result)

  (ledger, swaps) = (@floor.ledger, @swaps)
  @start_stations()  // If nothing can start now and nothing is under way, the line is jammed.
  for edit state in @states { state.timesheet.close(@now) }

  Shift {
    ledger,
    stations: @states.map(state => StationResult {
      timesheet: state.timesheet,
      tally: state.tally,
    }),
    swaps,
    is_jammed: @timers.is_empty(),
  }
}
