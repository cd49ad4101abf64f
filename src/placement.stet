// Searches for the buffers where a budget of extra slots adds the most output.
import ./line { Line, NamedBuffer }
import ./trials { Trials }

// A large budget is handed out in about this many portions, so it takes no more trials.
pub const portions = 12

// Remembers each trial's total output, since the search often comes back to a placement.
type Search {
  line: read Line,
  trials: Trials,
  rooms: List<Size>,  // how much of the budget each buffer could take, in whole modules
  scores: Map<List<Size>, Int> = Map(),
}

// No buffer is taken past its max.
pub spec fn is_within_max(line: Line, extra: [Size]) -> Bool {
  extra.size == line.buffers.size and every at, buffer in line.buffers {
    if buffer.max_slots is some(most) { buffer.slots + extra[at] <= most }
  }
}

// Each buffer gets a whole number of its modules.
pub spec fn is_in_modules(line: Line, extra: [Size]) -> Bool {
  extra.size == line.buffers.size
    and every at, buffer in line.buffers { extra[at] % buffer.module == 0 }
}

// With these extra slots, another module would take the buffer past its max.
pub spec fn is_full(buffer: NamedBuffer, slots: Int) -> Bool {
  buffer.max_slots is some(most) and buffer.slots + slots + buffer.module > most
}

// No buffer can take another module, within its max and what's left of the budget.
pub spec fn has_no_place_left(line: Line, extra: [Size], budget: Int) -> Bool {
  extra.size == line.buffers.size and every at, buffer in line.buffers {
    is_full(buffer, extra[at]) or extra.sum() + buffer.module > budget
  }
}

spec fn is_within(extra: [Size], rooms: [Size]) -> Bool {
  extra.size == rooms.size and every at, slots in extra { slots <= rooms[at] }
}

pub fn with_extra_slots(line: Line, extra: [Size]) -> Line {
  // Each buffer gets its own extra slots, and nothing else changes.
  claim result == Line { ..line, buffers: result.buffers }
  claim result.buffers.size == line.buffers.size
    and every at, buffer in line.buffers { result.buffers[at].slots == buffer.slots + extra[at] }

  var changed = copy line
  for at, edit buffer in changed.buffers { buffer.slots += extra[at] }
  changed
}

// Returns the extra slots for each buffer. It's the best placement that was tried, and there may be
// a better one.
pub fn search(line: Line, trials: Trials, budget: Size) -> List<Size> {
  require budget >= 1

  // Whole modules are placed until no buffer can take another, and never more than the budget.
  claim is_within_max(line, result) and is_in_modules(line, result)
  claim result.sum() <= budget and has_no_place_left(line, result, budget)

  // It sees only the shifts that it's given.
  claim before Trials.outputs(used, _) { used == trials }
  claim Trials.run never called

  rooms = line.buffers.map(buffer => buffer.room_for(budget))
  if rooms.sum() <= budget { return rooms }

  var search = Search { line, trials, rooms }
  count = line.buffers.size
  portion = budget.ceil_div(portions)
  nothing = List.filled(count, Size(0))
  var best = search.fill(nothing, budget, portion)

  // Adding a little at a time misses a buffer that needs many slots before any help, and buffers
  // that only help together.
  var in_one = plus(nothing, 0, rooms[0])
  for at in 1..count {
    invariant in_one.sum() <= budget

    search.keep_better(edit in_one, plus(nothing, at, rooms[at]))
  }

  search.keep_better(edit best, search.fill(in_one, budget, portion))

  shared_out: List<Size> = line.buffers.map(buffer => buffer.room_for(budget / count))
  proof sum_bounds(shared_out, slots => slots, 0, budget / count)
  search.keep_better(edit best, search.fill(shared_out, budget, portion))

  search.try_large_first(edit best, nothing, budget, portion)
  search.rearrange(best, budget, portion)
}

// Adds slots a portion at a time, each where it does the most good, until no more will fit.
fn Search.fill(edit self, start: [Size], budget: Size, portion: Size) -> List<Size> {
  claim if start.sum() <= budget { result.sum() <= budget }
  claim @rooms == old @rooms and if is_within(start, @rooms) { is_within(result, @rooms) }

  var extra = copy start
  while @add_where_best(extra, budget, portion) is some(next) { extra = next }
  extra
}

// Adds the modules that hold a portion to one buffer, or as many of them as fit. Returns none if no
// buffer can take a module.
fn Search.add_where_best(edit self, extra: [Size], budget: Size, portion: Size) -> List<Size>? {
  claim @rooms == old @rooms
  claim if result is some(next) {
    next.sum() <= budget and if is_within(extra, @rooms) { is_within(next, @rooms) }
  }

  var best: List<Size>? = none
  for at, room in copy @rooms {
    module = @line.buffers[at].module
    most = min(room - extra[at], budget - extra.sum()).round_down(module)
    if most == 0 { continue }
    other = plus(extra, at, min(portion.round_up(module), most))
    if best is some(leader) and not @adds_more_per_slot(extra, other, leader) { continue }
    best = other
  }

  best
}

fn Search.adds_more_per_slot(edit self, start: [Size], one: [Size], other: [Size]) -> Bool {
  if one.sum() == other.sum() { return @score(one) > @score(other) }

  i128(@score(one) - @score(start)) * (other.sum() - start.sum())
    > i128(@score(other) - @score(start)) * (one.sum() - start.sum())
}

// Small steps can use up the slots that a large module needs. So for each size that's larger than a
// portion, this places one such module before it fills the rest.
fn Search.try_large_first(
  edit self,
  edit best: List<Size>,
  start: [Size],
  budget: Size,
  portion: Size,
) {
  for module in Set.of(@line.buffers.map(buffer => buffer.module)) {
    if module <= portion or start.sum() + module > budget { continue }

    var first = copy start
    for at, room in copy @rooms {
      if @line.buffers[at].module == module and start[at] + module <= room {
        @keep_better(edit first, plus(start, at, module))
      }
    }

    @keep_better(edit best, @fill(first, budget, portion))
  }
}

// Moves portions between buffers until no move helps.
fn Search.rearrange(edit self, start: [Size], budget: Size, portion: Size) -> List<Size> {
  claim if start.sum() <= budget { result.sum() <= budget }
  claim @rooms == old @rooms and if is_within(start, @rooms) { is_within(result, @rooms) }

  var best = copy start
  loop {
    before = @score(best)
    for at in 0..best.size {
      step = min(portion.round_up(@line.buffers[at].module), best[at])
      if step > 0 {
        @keep_better(edit best, @fill(plus(best, at, -step), budget, portion))
        @try_large_first(edit best, plus(best, at, -best[at]), budget, portion)
      }
    }

    if @score(best) == before { return best }
  }
}

fn Search.keep_better(edit self, edit best: List<Size>, take other: List<Size>) {
  claim @rooms == old @rooms and (best == old best or best == old other)

  if @score(other) > @score(best) { best = other }
}

fn Search.score(edit self, extra: [Size]) -> Int {
  if @scores.get(extra) is some(known) { return known }

  total = @trials.outputs(with_extra_slots(@line, extra)).sum()
  @scores[extra] = total
  total
}

pub fn plus(extra: [Size], at: Size, slots: Int) -> List<Size> {
  var changed = copy extra
  changed[at] += slots
  changed
}
