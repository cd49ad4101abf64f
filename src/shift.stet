// Simulates one shift, after a warm-up that begins with an empty line. This module decides when
// things happen. The Floor moves the parts, and the RingFinder says which stations of a full loop
// can swap theirs. Times are in microseconds from the warm-up's start.
import ./dice { Dice, Luck }
import ./floor { Destination, Floor }
import ./ledger { Ledger }
import ./line { Line, Neighbors, Station }
import ./rings { RingFinder }
import ./timesheet { Activity, Timesheet }

// How a station's cycles ended.
pub data Tally { good: Int = 0, scrapped: Int = 0, reworked: Int = 0 }

pub data StationResult { timesheet: Timesheet, tally: Tally }

pub data Shift {
  ledger: Ledger,
  stations: List<StationResult>,
  swaps: Int,       // how often a full loop's stations had to swap their parts
  is_jammed: Bool,  // No station could ever have moved again.
}

type StationState {
  dice: Dice,
  timesheet: Timesheet,
  tally: Tally = Tally {},
  work_left: Int = 0,
  uptime_left: Int = 0,
  batch_left: Int = 0,
}

// A station's place in a queue that's ordered by time, and then by position on the line.
type Turn { time: Int, station: Size }

fn is_earlier(a: Turn, b: Turn) -> Bool { (a.time, a.station) < (b.time, b.station) }

type Simulation {
  line: read Line,
  warmup: ProofOnly<Int>,
  neighbors: List<Neighbors>,
  rings: RingFinder,
  floor: Floor,
  states: List<StationState>,
  now: Int = 0,
  swaps: Int = 0,
  // When each busy station's work, repair or changeover ends.
  timers: Heap<Turn> = Heap(),
  // The starved stations that may be able to start now, with when they began to wait.
  hopeful: Heap<Turn> = Heap(),
}
  // The floor's rules are about this line's own slots and parts.
  claim @floor.buffers.size == @line.buffers.size
    and every at, buffer in @line.buffers { @floor.buffers[at].capacity == buffer.slots }
  claim @floor.machines.size == @line.stations.size
    and every at, station in @line.stations { @floor.machines[at].needs == station.needs }
  // Every station has a timesheet, which counts from the end of the warm-up.
  claim @states.size == @line.stations.size
  claim every state in @states { state.timesheet.counts_from == @warmup }
  // The stations and the ledger count the same parts.
  claim @floor.ledger.scrapped == @states.sum(state => state.tally.scrapped)
  claim @floor.ledger.shipped
    == range_list(0, @states.size).sum(at => shipped_by(@line.stations[at], @states[at].tally))

pub spec fn shipped_by(station: Station, tally: Tally) -> Int {
  if station.gives_to is none { tally.good } else { 0 }
}

// The ledger's scrap is the stations' scrap, and its output is the shipping stations' good parts.
pub spec fn agrees_with_ledger(line: Line, shift: Shift) -> Bool {
  shift.stations.size == line.stations.size
    and shift.ledger.scrapped == shift.stations.sum(station => station.tally.scrapped)
    and shift.ledger.shipped == range_list(0, shift.stations.size)
      .sum(at => shipped_by(line.stations[at], shift.stations[at].tally))
}

pub fn run(line: Line, seed: u64, shift_number: Int) -> Shift {
  // Each station's five times add up to the line's shift.
  claim result.stations.size == line.stations.size
  claim every station in result.stations { station.timesheet.spent.sum() == line.shift }
  claim agrees_with_ledger(line, result)

  luck = dice.for_shift(line, seed, shift_number)
  var simulation = Simulation(line, luck)
  simulation.run_until(luck.warmup)
  simulation.restart_counts()
  simulation.run_until(luck.warmup + line.shift)
  simulation.result()
}

fn Simulation.new(line: Line, luck: Luck) -> Simulation {
  claim result.line == line and result.warmup == luck.warmup and result.now == 0

  count = line.stations.size
  neighbors = line.neighbors()
  rings = RingFinder(line, neighbors)
  var simulation = Simulation {
    line,
    warmup: proof_only(luck.warmup),
    neighbors,
    rings,
    floor: Floor(line.buffers.map(buffer => buffer.slots), line.stations.map(each => each.needs)),
    states: List.filled_by(
      count,
      at => StationState(line.stations[at], luck.dice[at], luck.warmup),
    ),
  }

  for station in 0..count { simulation.wake(station) }
  simulation
}

fn StationState.new(station: Station, take dice: Dice, warmup: Int) -> StationState {
  var state = StationState { dice, timesheet: Timesheet(warmup) }
  if station.breakdowns is some(breakdowns) { state.uptime_left = state.dice.uptime(breakdowns) }
  if station.changeover is some(changeover) {
    state.batch_left = state.dice.parts_before_first_changeover(changeover)
  }

  state
}

// What finishes exactly at `end` is included, and what starts then is left for the next period.
fn Simulation.run_until(edit self, end: Int) {
  claim @now == max(old @now, end)

  while @now < end {
    invariant if old @now < end { @now <= end } else { @now == old @now }

    @start_stations()
    @now = if @timers.peek() is some(next) { min(next.time, end) } else { end }
    while @timers.peek() is some(next) and next.time == @now {
      station = next.station
      @timers.pop(is_earlier)
      @end_activity(station)
    }
  }
}

fn Simulation.restart_counts(edit self) {
  @floor.restart_ledger()
  @swaps = 0
  for edit state in @states { state.tally = Tally {} }
}

// Starts every station that can start.
fn Simulation.start_stations(edit self) {
  loop {
    @start_free_stations()
    @swap_ring(@rings.next(@floor, @neighbors) else return)
  }
}

// The one that has waited longest has first call on parts.
fn Simulation.start_free_stations(edit self) {
  while @hopeful.pop(is_earlier) is some(turn) {
    if @floor.load(turn.station) {
      @begin_job(turn.station)
      @release_feeders(turn.station)
    }
  }
}

// Frees a ring of stations that block each other.
fn Simulation.swap_ring(edit self, ring: [Size]) {
  if not @floor.swap_parts(ring) { panic("a ring that has its parts can move") }

  for station in ring { @begin_job(station) }
  for station in ring { @release_feeders(station) }
  @swaps += 1
}

// Notes that a station may be able to start.
fn Simulation.wake(edit self, station: Size) {
  timesheet = @states[station].timesheet
  if timesheet.activity is :starved {
    @hopeful.push(Turn { time: timesheet.since, station }, is_earlier)
  }
}

fn Simulation.begin_waiting(edit self, station: Size) {
  activity: Activity = if @floor.blocked_on(station) is none { :starved } else { :blocked }
  @states[station].timesheet.begin(activity, @now)
  @wake(station)
}

// Frees the blocked stations whose parts went into the room that this one has just made.
fn Simulation.release_feeders(edit self, station: Size) {
  for need in @line.stations[station].needs {
    for index in 0..@neighbors[need.buffer].feeders.size {
      feeder = @neighbors[need.buffer].feeders[index]
      if @states[feeder].timesheet.activity is :blocked and @floor.blocked_on(feeder) is none {
        @begin_waiting(feeder)
      }
    }
  }
}

fn Simulation.begin_activity(edit self, station: Size, activity: Activity, duration: Int) {
  @states[station].timesheet.begin(activity, @now)
  @timers.push(Turn { time: @now + duration, station }, is_earlier)
}

// Begins on the parts that a station has just taken, with a changeover if they open a new batch.
fn Simulation.begin_job(edit self, station: Size) {
  edit state = @states[station]
  state.work_left = state.dice.cycle(@line.stations[station])
  if @line.stations[station].changeover is some(changeover) {
    if state.batch_left == 0 {
      state.batch_left = changeover.batch - 1
      return @begin_activity(station, :changing_over, changeover.time)
    }

    state.batch_left -= 1
  }

  @continue_work(station)
}

// Works until the part is done or the machine breaks down. After a repair, the same part goes on.
fn Simulation.continue_work(edit self, station: Size) {
  edit state = @states[station]
  var stretch = state.work_left
  if @line.stations[station].breakdowns is some(breakdowns) {
    if state.uptime_left == 0 {
      repair = state.dice.repair(breakdowns)
      state.uptime_left = state.dice.uptime(breakdowns)
      return @begin_activity(station, :broken, repair)
    }

    stretch = min(stretch, state.uptime_left)
    state.uptime_left -= stretch
  }

  state.work_left -= stretch
  @begin_activity(station, :working, stretch)
}

fn Simulation.end_activity(edit self, station: Size) {
  if @states[station].work_left > 0 { @continue_work(station) } else { @end_cycle(station) }
}

// Counts the part and sends it on in one step, so that the tally always agrees with the ledger.
fn Simulation.end_cycle(edit self, station: Size) {
  design = @line.stations[station]
  edit state = @states[station]
  destination: Destination = match state.dice.inspect(design) {
    :good => {
      state.tally.good += 1
      if design.gives_to is some(buffer) { :buffer(buffer) } else { :shipping }
    }
    :scrap => {
      state.tally.scrapped += 1
      :scrap
    }
    :rework => {
      state.tally.reworked += 1
      buffer = design.rework_to else {
        state.work_left = state.dice.cycle(design)
        return @continue_work(station)
      }

      :buffer(buffer)
    }
  }

  // allow(slow-guard): it only looks through the few machines that are blocked on one buffer.
  @floor.finish(station, destination)
  @begin_waiting(station)
  if destination is :buffer(buffer) {
    for index in 0..@neighbors[buffer].takers.size { @wake(@neighbors[buffer].takers[index]) }
  }
}

// Ends the shift.
fn Simulation.result(edit self) -> Shift {
  claim result.stations.size == @line.stations.size
  claim every station in result.stations { station.timesheet.spent.sum() == @now - @warmup }
  claim agrees_with_ledger(@line, result)

  (ledger, swaps) = (@floor.ledger, @swaps)
  @start_stations()  // If nothing can start now and nothing is under way, the line is jammed.
  for edit state in @states { state.timesheet.close(@now) }

  Shift {
    ledger,
    stations: @states.map(state => StationResult {
      timesheet: state.timesheet,
      tally: state.tally,
    }),
    swaps,
    is_jammed: @timers.is_empty(),
  }
}
