// The search for --slots, which places a number of extra slots where they add the most output.
// search.stet compares it with --budget.
import ./line { Count, Line, NamedBuffer }
import ./placement { all_in_one, assembly_steps, buy, cost, fits, give_up, is_full, is_in_modules }
import ./placement { is_spent, is_within_max, no_slots, portions, price_of, shared_out, step }
import ./search { Search }
import ./trials { Trials }

// The placement is whole modules within each max and the count, and no buffer can take another.
pub spec fn is_complete(line: Line, count: Int, extra: [Size]) -> Bool {
  is_within_max(line, extra)
    and is_in_modules(line, extra)
    and extra.sum() <= count
    and every at, buffer in line.buffers {
      is_full(buffer, extra[at]) or extra.sum() + buffer.module > count
    }
}

// Returns the best placement that was tried, and there may be a better one.
pub fn run(line: Line, trials: Trials, count: Count) -> List<Size> {
  // Whole modules are placed until no buffer can take another, and never more than the count.
  claim is_complete(line, count, result)

  // It sees only the shifts that it's given.
  claim before Trials.outputs(used, _) { used == trials }
  claim Trials.run never called

  rooms = line.buffers.map(buffer => buffer.room_for(count))
  if rooms.sum() <= count { return rooms }

  // With every slot at a price of 1, the count is a budget.
  priced = Line { ..line, buffers: line.buffers.map(buffer => NamedBuffer { ..buffer, cost: 1 }) }
  var search = Search(priced, trials, count, :exact)
  best = explore(edit search)
  proof price_is_count(priced, best)
  best
}

proof fn price_is_count(line: Line, extra: [Size]) {
  require extra.size == line.buffers.size, every buffer in line.buffers { buffer.cost == 1 }
  claim price_of(line, extra) == extra.sum()
}

// The same as `is_complete`, in terms of the search's prices.
spec fn is_filled(search: Search, extra: [Size]) -> Bool {
  fits(search.line, search.budget, extra) and is_spent(search.line, search.budget, extra)
}

// Fills up from several starts, since adding a little at a time misses a buffer that needs many
// slots before any help, and buffers that only help together. It then improves on the best of them.
fn explore(edit search: Search) -> List<Size> {
  claim is_filled(search, result)
  claim before Trials.outputs(used, _) { used == old search.trials }

  nothing = no_slots(search.line)
  even = shared_out(search.line, search.budget, among: search.line.buffers.size)
  var leader = fill(edit search, nothing)
  try_from(edit search, edit leader, best_in_one(edit search))
  try_from(edit search, edit leader, even)
  try_large_first(edit search, edit leader, nothing)
  leader = rearrange(edit search, leader)

  found = start_with_assemblies(edit search)
  if search.score(found) > search.score(leader) { rearrange(edit search, found) } else { leader }
}

// Adds a step at a time, each where it does the most good, until no more will fit.
fn fill(edit search: Search, start: [Size]) -> List<Size> {
  proved require fits(search.line, search.budget, start)
  claim is_filled(search, result)

  var extra = copy start
  while search.best_step(extra, :to_buffers) is some(next) { extra = next }
  extra
}

// Fills up from this start, which then leads if it ships more.
fn try_from(edit search: Search, edit leader: List<Size>, start: [Size]) {
  proved require fits(search.line, search.budget, start), is_filled(search, leader)
  claim is_filled(search, leader)

  keep_better(edit search, edit leader, fill(edit search, start))
}

fn keep_better(edit search: Search, edit leader: List<Size>, take other: List<Size>) {
  proved require fits(search.line, search.budget, leader), fits(search.line, search.budget, other)
  claim leader == old leader or leader == old other

  if search.score(other) > search.score(leader) { leader = other }
}

// The best of the placements that put all that fits in one buffer.
fn best_in_one(edit search: Search) -> List<Size> {
  claim fits(search.line, search.budget, result)

  var leader = all_in_one(search.line, search.budget, 0)
  for at in 1..search.line.buffers.size {
    keep_better(edit search, edit leader, all_in_one(search.line, search.budget, at))
  }

  leader
}

// Small steps can use up the slots that a large module needs. So for each size that's larger than a
// portion, this places one such module before it fills the rest.
fn try_large_first(edit search: Search, edit leader: List<Size>, start: [Size]) {
  proved require fits(search.line, search.budget, start), is_filled(search, leader)
  claim is_filled(search, leader)
  claim before Trials.outputs(used, _) { used == old search.trials }

  (portion, left) = (search.budget.ceil_div(portions), search.budget - cost(search.line, start))
  for module in Set.of(search.line.buffers.map(buffer => buffer.module)) {
    if module <= portion or module > left { continue }

    var first = copy start
    for at in 0..start.size {
      if search.line.buffers[at].module != module { continue }
      other = buy(search.line, search.budget, start, at, module)
      if other[at] > start[at] { keep_better(edit search, edit first, other) }
    }

    try_from(edit search, edit leader, first)
  }
}

// Takes a step or all of its slots from each buffer and places them again, until that doesn't help.
fn rearrange(edit search: Search, start: [Size]) -> List<Size> {
  proved require is_filled(search, start)
  claim is_filled(search, result)
  claim before Trials.outputs(used, _) { used == old search.trials }

  var leader = copy start
  loop {
    before = search.score(leader)
    for at in 0..leader.size {
      if leader[at] == 0 { continue }
      slots = min(step(search.line, search.budget, at), leader[at])
      try_from(edit search, edit leader, give_up(search.line, leader, at, slots))
      try_large_first(edit search, edit leader, give_up(search.line, leader, at, leader[at]))
    }

    if search.score(leader) == before { return leader }
  }
}

// Starts again from nothing, and lets a step go to all of an assembly's buffers while steps help.
fn start_with_assemblies(edit search: Search) -> List<Size> {
  claim is_filled(search, result)
  claim before Trials.outputs(used, _) { used == old search.trials }

  nothing = no_slots(search.line)
  var leader = fill(edit search, search.climb(nothing, :to_buffers_or_assemblies))

  // Steps that add more for each slot may have used up those that an assembly needs.
  for start in assembly_steps(search.line, search.budget, nothing) {
    if search.score(start) > search.score(leader) {
      try_from(edit search, edit leader, search.climb(start, :to_buffers_or_assemblies))
    }
  }

  leader
}
