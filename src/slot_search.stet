// Searches for the buffers where a budget of extra slots adds the most output.
import ./assembly { Purse }
import ./line { Count, Line }
import ./placement { is_full, is_in_modules, is_within_max, plus, portions, with_extra_slots }
import ./trials { Trials }

// Remembers each trial's total output, since the search often comes back to a placement.
type Search {
  line: read Line,
  trials: Trials,
  budget: Size,
  portion: Count,
  scores: Map<List<Size>, Int> = Map(),
}
  // Every trial runs the same shifts.
  claim every method {
    before Trials.outputs(used, _) { used == old @trials }
  }

spec fn fits(line: Line, budget: Int, extra: [Size]) -> Bool {
  is_within_max(line, extra) and is_in_modules(line, extra) and extra.sum() <= budget
}

// The placement fits, and no buffer can take another module within its max and the budget.
pub spec fn is_complete(line: Line, budget: Int, extra: [Size]) -> Bool {
  fits(line, budget, extra) and every at, buffer in line.buffers {
    is_full(buffer, extra[at]) or extra.sum() + buffer.module > budget
  }
}

// Returns the extra slots for each buffer. It's the best placement that was tried, and there may be
// a better one.
pub fn search(line: Line, trials: Trials, budget: Size) -> List<Size> {
  require budget >= 1

  // Whole modules are placed until no buffer can take another, and never more than the budget.
  claim is_complete(line, budget, result)

  // It sees only the shifts that it's given.
  claim before Trials.outputs(used, _) { used == trials }
  claim Trials.run never called

  rooms = line.buffers.map(buffer => buffer.room_for(budget))
  if rooms.sum() <= budget { return rooms }

  var search = Search { line, trials, budget, portion: budget.ceil_div(portions) }
  count = line.buffers.size
  nothing = List.filled(count, Size(0))
  var best = search.fill(nothing)

  // Adding a little at a time misses a buffer that needs many slots before any help, and buffers
  // that only help together.
  var in_one = plus(nothing, 0, rooms[0])
  for at in 1..count {
    invariant fits(line, budget, in_one)

    search.keep_better(edit in_one, plus(nothing, at, rooms[at]))
  }

  search.keep_better(edit best, search.fill(in_one))

  shared_out: List<Size> = line.buffers.map(buffer => buffer.room_for(budget / count))
  proof sum_bounds(shared_out, slots => slots, 0, budget / count)
  search.keep_better(edit best, search.fill(shared_out))

  search.try_large_first(edit best, nothing)
  search.try_assemblies(search.rearrange(best), nothing)
}

// Starts again, with steps that add to all of an assembly's buffers at once. Returns `best` unless
// that ships more.
fn Search.try_assemblies(edit self, best: [Size], start: [Size]) -> List<Size> {
  proved require fits(@line, @budget, start), is_complete(@line, @budget, best)
  claim is_complete(@line, @budget, result)

  var found = @fill_with_assemblies(start)

  // Steps that add more for each slot may have used up those that an assembly needs.
  for other in assembly_steps(@line, @budget, start) {
    if @score(other) > @score(found) { @keep_better(edit found, @fill_with_assemblies(other)) }
  }

  if @score(found) > @score(best) { @rearrange(found) } else { best }
}

// Like `fill`, but for as long as steps add output, one may go to all of an assembly's buffers.
fn Search.fill_with_assemblies(edit self, start: [Size]) -> List<Size> {
  proved require fits(@line, @budget, start)
  claim is_complete(@line, @budget, result)

  var extra = copy start
  while @add_where_best(extra) is some(single) {
    var next = single
    for other in assembly_steps(@line, @budget, extra) {
      if @adds_more_per_slot(extra, other, next) { next = other }
    }

    if @score(next) <= @score(extra) { break }
    extra = next
  }

  @fill(extra)
}

// The placements that add to all of one assembly's buffers.
fn assembly_steps(line: Line, budget: Size, extra: [Size]) -> List<List<Size>> {
  proved require fits(line, budget, extra)
  claim every other in result { fits(line, budget, other) }

  prices = List.filled(extra.size, 1)
  var placements = List<List<Size>>()
  for wanted in assembly.steps(line, Purse { extra, left: budget - extra.sum(), prices }) {
    var more = copy extra
    for at in 0..extra.size { more = add(line, budget, more, at, wanted[at]) else continue }
    placements.push(more)
  }

  placements
}

// Adds slots a portion at a time, each where it does the most good, until no more will fit.
fn Search.fill(edit self, start: [Size]) -> List<Size> {
  proved require fits(@line, @budget, start)
  claim is_complete(@line, @budget, result)

  var extra = copy start
  while @add_where_best(extra) is some(next) { extra = next }
  extra
}

// Adds the modules that hold a portion to one buffer, or as many of them as fit. Returns none if no
// buffer can take a module.
fn Search.add_where_best(edit self, extra: [Size]) -> List<Size>? {
  proved require fits(@line, @budget, extra)
  claim match result {
    some(next) => fits(@line, @budget, next)
    none => is_complete(@line, @budget, extra)
  }

  var best: List<Size>? = none
  for at in 0..extra.size {
    // There's no leader only while no buffer can take a module.
    invariant best is not none or every earlier in 0..at {
      is_full(@line.buffers[earlier], extra[earlier])
        or extra.sum() + @line.buffers[earlier].module > @budget
    }

    other = add(@line, @budget, extra, at, @step(at)) else continue
    if best is some(leader) and not @adds_more_per_slot(extra, other, leader) { continue }
    best = other
  }

  best
}

// The slots in the fewest of this buffer's modules that hold a portion.
fn Search.step(self, at: Size) -> Size {
  claim result >= @line.buffers[at].module and result % @line.buffers[at].module == 0

  @portion.round_up(@line.buffers[at].module)
}

// Adds as many of the wanted slots as fit, in whole modules. Returns none if no module does.
fn add(line: Line, budget: Size, extra: [Size], at: Size, wanted: Size) -> List<Size>? {
  proved require fits(line, budget, extra)
  claim match result {
    some(more) => fits(line, budget, more)
    none => is_full(line.buffers[at], extra[at])
      or line.buffers[at].module > min(wanted, budget - extra.sum())
  }

  slots = line.buffers[at].room_for(min(wanted, budget - extra.sum()), added: extra[at])
  if slots == 0 { return none }
  plus(extra, at, slots)
}

fn Search.adds_more_per_slot(edit self, start: [Size], one: [Size], other: [Size]) -> Bool {
  if one.sum() == other.sum() { return @score(one) > @score(other) }

  i128(@score(one) - @score(start)) * (other.sum() - start.sum())
    > i128(@score(other) - @score(start)) * (one.sum() - start.sum())
}

// Small steps can use up the slots that a large module needs. So for each size that's larger than a
// portion, this places one such module before it fills the rest.
fn Search.try_large_first(edit self, edit best: List<Size>, start: [Size]) {
  proved require fits(@line, @budget, start), is_complete(@line, @budget, best)
  claim is_complete(@line, @budget, best)

  for module in Set.of(@line.buffers.map(buffer => buffer.module)) {
    if module <= @portion or start.sum() + module > @budget { continue }

    var first = copy start
    for at in 0..start.size {
      if @line.buffers[at].module == module
          and add(@line, @budget, start, at, module) is some(other) {
        @keep_better(edit first, other)
      }
    }

    @keep_better(edit best, @fill(first))
  }
}

// Moves portions between buffers until no move helps.
fn Search.rearrange(edit self, start: [Size]) -> List<Size> {
  proved require is_complete(@line, @budget, start)
  claim is_complete(@line, @budget, result)

  var best = copy start
  loop {
    before = @score(best)
    for at in 0..best.size {
      if best[at] == 0 { continue }
      @keep_better(edit best, @fill(plus(best, at, -min(@step(at), best[at]))))
      @try_large_first(edit best, plus(best, at, -best[at]))
    }

    if @score(best) == before { return best }
  }
}

fn Search.keep_better(edit self, edit best: List<Size>, take other: List<Size>) {
  claim best == old best or best == old other

  if @score(other) > @score(best) { best = other }
}

fn Search.score(edit self, extra: [Size]) -> Int {
  if @scores.get(extra) is some(known) { return known }

  total = @trials.outputs(with_extra_slots(@line, extra)).sum()
  @scores[extra] = total
  total
}
