// Checks the simulation against a slow, plain model that steps through every tick of the clock. The
// two share only the description of the line and the dice.
import ./baseline
import ./dice { Dice }
import ./floor { Need }
import ./line { Breakdowns, Changeover, Line, NamedBuffer, Percent, Station }
import ./report
import ./shift
import ./timesheet { Activity }
import ./trials { Trials }

type ModelMachine {
  dice: Dice,
  has_job: Bool = false,
  holds_for: Size? = none,  // the buffer that its finished part is waiting to go into
  waiting_since: Int = 0,
  work: Int = 0,
  setup: Int = 0,
  repair: Int = 0,
  uptime: Int = 0,
  batch: Int = 0,
  ticks: Map<Activity, Int> = Map(),
  tally: shift.Tally = shift.Tally {},
}

type Counts {
  started: Int = 0,
  shipped: Int = 0,
  scrapped: Int = 0,
  joined: Int = 0,
  swaps: Int = 0,
}

type Model {
  line: Line,
  machines: List<ModelMachine>,
  levels: List<Int>,
  counts: Counts = Counts {},
  now: Int = 0,
}

fn Model.new(line: Line, all_dice: [Dice]) -> Model {
  var machines = all_dice.map(each => ModelMachine { dice: each })
  for at, station in line.stations {
    edit machine = machines[at]
    if station.breakdowns is some(given) { machine.uptime = machine.dice.uptime(given) }
    if station.changeover is some(given) {
      machine.batch = machine.dice.parts_before_first_changeover(given)
    }
  }

  Model { line, machines, levels: line.buffers.map(_ => 0) }
}

fn Model.on_line(self) -> Int {
  @levels.sum() + @machines.count(machine => machine.has_job or machine.holds_for is not none)
}

fn Model.by_longest_wait(self) -> List<Size> {
  List.filled_by(@machines.size, at => Size(at)).sorted_by(at => @machines[at].waiting_since)
}

fn Model.holders(self, buffer: Size) -> List<Size> {
  @by_longest_wait().filter(at => @machines[at].holds_for == buffer)
}

fn Model.has_parts(self, at: Size) -> Bool {
  needs = @line.stations[at].needs
  needs.all(need => @levels[need.buffer] + @holders(need.buffer).size >= need.count)
}

fn Model.put_down(edit self, at: Size) {
  @levels[@machines[at].holds_for else panic("it holds a part")] += 1
  @machines[at].holds_for = none
  @machines[at].waiting_since = @now
}

fn Model.fill_buffers(edit self) {
  for buffer in 0..@levels.size {
    for at in @holders(buffer) {
      if @levels[buffer] < @line.buffers[buffer].slots { @put_down(at) }
    }
  }
}

// A level may dip below zero here, until a blocked machine hands its part straight over.
fn Model.start(edit self, at: Size) {
  station = copy @line.stations[at]
  for need in station.needs { @levels[need.buffer] -= need.count }
  taken = station.needs.sum(need => need.count)
  if taken == 0 { @counts.started += 1 } else { @counts.joined += taken - 1 }

  edit machine = @machines[at]
  machine.has_job = true
  machine.work = machine.dice.cycle(station)
  if station.changeover is some(changeover) {
    if machine.batch == 0 {
      (machine.setup, machine.batch) = (changeover.time, changeover.batch)
    }

    machine.batch -= 1
  }
}

fn Model.can_start(self, at: Size) -> Bool {
  not @machines[at].has_job and @machines[at].holds_for is none and @has_parts(at)
}

// Follows blocked machines from this one, where each buffer in a loop has a single taker.
fn Model.ring_from(self, first: Size) -> List<Size>? {
  var ring: List<Size> = [], at = first
  while not ring.has(at) {
    buffer = try @machines[at].holds_for
    if not @has_parts(at) { return none }
    ring.push(at)
    at = try @line.stations.find_where(next => next.needs.any(need => need.buffer == buffer))
  }

  if at == first { ring } else { none }
}

fn Model.move_parts(edit self) {
  loop {
    @fill_buffers()
    order = @by_longest_wait()
    rings = order.filter_map(at => @ring_from(at))
    if order.first_where(at => @can_start(at)) is some(at) {
      @start(at)
    } else if rings.first() is some(ring) {
      for at in ring { @put_down(at) }
      for at in ring { @start(at) }
      @counts.swaps += 1
    } else {
      return
    }
  }
}

fn ModelMachine.spend_tick(edit self, station: Station) -> Activity {
  if @holds_for is not none { return :blocked }
  if not @has_job { return :starved }
  if @setup > 0 {
    @setup -= 1
    return :changing_over
  }

  if station.breakdowns is some(breakdowns) and @uptime == 0 {
    @repair = @dice.repair(breakdowns)
    @uptime = @dice.uptime(breakdowns)
  }

  if @repair > 0 {
    @repair -= 1
    return :broken
  }

  @work -= 1
  @uptime -= 1
  :working
}

fn Model.end_cycle(edit self, at: Size) {
  station = @line.stations[at]
  edit machine = @machines[at]
  match machine.dice.inspect(station) {
    :good => {
      machine.tally.good += 1
      machine.holds_for = station.gives_to
      if station.gives_to is none { @counts.shipped += 1 }
    }
    :scrap => {
      machine.tally.scrapped += 1
      @counts.scrapped += 1
    }
    :rework => {
      machine.tally.reworked += 1
      machine.holds_for = station.rework_to
      if station.rework_to is none { machine.work = machine.dice.cycle(station) }
    }
  }

  machine.has_job = machine.work > 0
  machine.waiting_since = @now
}

fn Model.run(edit self, ticks: Int) {
  @counts = Counts {}
  for edit machine in @machines { (machine.ticks, machine.tally) = (Map(), shift.Tally {}) }

  for _ in 0..ticks {
    @move_parts()
    for at, level in @levels { expect 0 <= level <= @line.buffers[at].slots }

    @now += 1
    for at, station in @line.stations {
      activity = @machines[at].spend_tick(station)
      @machines[at].ticks.increment(activity)
    }

    for at in 0..@machines.size {
      if @machines[at].has_job and @machines[at].work == 0 { @end_cycle(at) }
    }
  }
}

fn expect_same_as_model(line: Line, seed: u64) {
  luck = dice.for_shift(line, seed, 0)
  var model = Model(line, luck.dice)
  model.run(luck.warmup)
  opening = model.on_line()
  model.run(line.shift)

  found = shift.run(line, seed, 0)
  ledger = found.ledger
  expect (ledger.opening, ledger.closing) == (opening, model.on_line())
  expect (ledger.started, ledger.joined) == (model.counts.started, model.counts.joined)
  expect (ledger.shipped, ledger.scrapped) == (model.counts.shipped, model.counts.scrapped)
  expect found.swaps == model.counts.swaps
  for at, station in found.stations {
    expect station.tally == model.machines[at].tally
    expect Activity.all.map(activity => station.timesheet.time_spent(activity))
      == Activity.all.map(activity => model.machines[at].ticks.get(activity) else 0)
  }
}

// Times are a few ticks long, so that things often happen at the same moment.
type Few = Int where 1 <= it <= 5
type FewSlots = Int where 0 <= it <= 3

table Rate | percent: Percent {
  zero     | 0
  low      | 10
  high     | 40
}

data Design {
  cycle: Few,
  variation: Rate,
  breakdowns: (Few, Few)?,
  changeover: (Few, Few)?,
  scrap: Rate,
  rework: Rate,
}

fn Design.station(
  self,
  needs: [(Size, Size)],
  gives_to: Size?,
  rework_to: Size? = none,
) -> Station {
  Station {
    name: "station",
    cycle: @cycle,
    variation: @variation.percent,
    breakdowns: @breakdowns.map(((uptime, repair)) => Breakdowns { uptime: 4 * uptime, repair }),
    changeover: @changeover.map(((batch, time)) => Changeover { batch, time }),
    scrap: @scrap.percent,
    rework: @rework.percent,
    needs: needs.map(((buffer, count)) => Need { buffer, count }),
    gives_to,
    rework_to,
  }
}

fn short_line(stations: [Station], slots: [FewSlots], warmup: u8) -> Line {
  buffers = slots.map(size => NamedBuffer { name: "buffer", slots: size })
  Line { shift: 200, warmup, stations, buffers }
}

test "parallel machines that feed an assembly match the model" (
  designs: [Design; 6],
  slots: [FewSlots; 3],
  warmup: u8,
  seed: u64,
) {
  stations = [
    designs[0].station([], 0),
    designs[1].station([(0, 1)], 1),
    designs[2].station([(0, 1)], 1),
    designs[3].station([], 2),
    designs[4].station([(1, 1), (2, max(slots[2], 1))], none),
    designs[5].station([(1, max(slots[1], 1))], none),
  ]
  expect_same_as_model(short_line(stations, slots, warmup), seed)
}

test "a rework loop around an assembly matches the model, in any order of stations" (
  designs: [Design; 5],
  slots: [FewSlots; 4],
  is_reversed: Bool,
  warmup: u8,
  seed: u64,
) {
  var stations: List<Station> = [
    designs[0].station([], 0),
    designs[1].station([], 1),
    designs[2].station([(0, 1), (1, max(slots[1], 1))], 2),
    designs[3].station([(2, 1)], none, rework_to: 3),
    designs[4].station([(3, 1)], 0),
  ]
  if is_reversed { stations.reverse() }
  expect_same_as_model(short_line(stations, slots, warmup), seed)
}

// The first branch jams sooner or later, and in the second the assembly may never get its parts. A
// shift is so short that a station often waits through some shifts and not others.
test "the warnings name exactly the stations that the model keeps waiting" (
  designs: [Design; 5],
  slots: [FewSlots; 3],
  has_second_branch: Bool,
  length: Few,
  warmup: u8,
  seed: u64,
) {
  var stations: List<Station> = [
    designs[0].station([], 0, rework_to: 1),
    designs[1].station([(0, 1), (1, 1)], none),
    designs[2].station([], 2),
    designs[3].station([(2, max(slots[2], 1))], none),
    designs[4].station([(2, 1)], none),
  ]
  if not has_second_branch { stations.truncate(2) }
  for at, edit station in stations { station.name = "S{at}" }
  line = Line { ..short_line(stations, slots, warmup), shift: 3 * length }

  models = List.filled_by(3, number => {
    luck = dice.for_shift(line, seed, number)
    var model = Model(line, luck.dice)
    model.run(luck.warmup)
    model.run(line.shift)
    model
  })

  var blocked = List<Text>(), starved = List<Text>()
  for at in 0..stations.size {
    activities = models.map(model => model.machines[at].ticks.keys())
    count = activities.count(seen => seen == [:blocked])
    if count > 0 {
      blocked.push("S{at} ({count} {if count == 1 { "shift" } else { "shifts" }})")
    }

    if activities.all(seen => seen == [:starved]) { starved.push("S{at}") }
  }

  trials = Trials { seed, shifts: 3 }
  text = report.output(line, trials, baseline.measure(line, trials))
  var expected = List<Text>()
  if not text.contains("the line jammed for good") {
    if not blocked.is_empty() {
      expected.push("  Warning: blocked from start to end of a shift: {blocked.join(", ")}.")
    }

    if not starved.is_empty() {
      expected.push("  Warning: starved from start to end of every shift: {starved.join(", ")}.")
    }
  }

  expect text.lines().filter(row => row.contains("from start to end")).map(row => Text(row))
    == expected
}

type BufferNumber = Int where 0 <= it <= 3

// Five stations in a row and any others beside them, each of which may send rework anywhere.
fn tangled_line(
  row: [(Design, BufferNumber?); 5],
  others: [(Design, BufferNumber, BufferNumber?)],
  slots: [FewSlots; 4],
) -> Line {
  var stations = List<Station>()
  for at, (design, rework_to) in row {
    needs: List<(Size, Size)> = if at == 0 { [] } else { [(at - 1, 1)] }
    stations.push(design.station(needs, if at == 4 { none } else { at }, rework_to))
  }

  for (design, from, to) in others.first_items(4) { stations.push(design.station([(from, 1)], to)) }
  short_line(stations, slots, 50)
}

// The model can't say which of several rings moves first, so these lines are checked by rule.
test "however its loops overlap, a line with no assembly never jams, and its figures add up" (
  row: [(Design, BufferNumber?); 5],
  others: List<(Design, BufferNumber, BufferNumber?)>,
  slots: [FewSlots; 4],
  seed: u64,
) {
  line = tangled_line(row, others, slots)
  found = shift.run(line, seed, 0)
  expect not found.is_jammed

  var shipped = 0
  for at, station in found.stations {
    expect station.timesheet.spent.sum() == line.shift
    if line.stations[at].gives_to is none { shipped += station.tally.good }
  }

  expect found.ledger.shipped == shipped and found.ledger.joined == 0
  expect found.ledger.scrapped == found.stations.sum(station => station.tally.scrapped)
  expect 0 <= found.ledger.closing <= slots.sum() + line.stations.size
}
