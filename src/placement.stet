// Searches for the buffers where a budget of extra slots adds the most output.
import ./line { Line }
import ./trials { Trials }

// A large budget is handed out in about this many portions, so it takes no more trials.
const portions = 12

// Remembers each trial's total output, since the search often comes back to a placement.
type Search { line: read Line, trials: Trials, scores: Map<List<Size>, Int> = Map() }

pub fn with_extra_slots(line: Line, extra: [Size]) -> Line {
  // Each buffer gets its own extra slots, and nothing else changes.
  claim result == Line { ..line, buffers: result.buffers }
  claim result.buffers.size == line.buffers.size
    and every at, buffer in line.buffers { result.buffers[at].slots == buffer.slots + extra[at] }

  var changed = copy line
  for at, edit buffer in changed.buffers { buffer.slots += extra[at] }
  changed
}

// Returns the extra slots for each buffer. It's the best placement that was tried, and there may be
// a better one.
pub fn search(line: Line, trials: Trials, budget: Size) -> List<Size> {
  require not line.buffers.is_empty(), budget >= 1

  // The whole budget is placed, and no more.
  claim result.size == line.buffers.size and result.sum() == budget

  // It sees only the shifts that it's given.
  claim before Trials.outputs(used, _) { used == trials }
  claim Trials.run never called

  var search = Search { line, trials }
  count = line.buffers.size
  portion = budget.ceil_div(portions)
  var best = search.fill(List.filled(count, 0), budget, portion)

  // Adding a little at a time misses a buffer that needs many slots before any help, and buffers
  // that only help together.
  for at in 0..count {
    search.keep_better(edit best, plus(List.filled(count, 0), at, budget))
  }

  search.keep_better(
    edit best,
    search.fill(List.filled(count, budget / count), budget % count, portion),
  )

  search.rearrange(best, portion)
}

// Adds slots a portion at a time, each where it does the most good.
fn Search.fill(edit self, take start: List<Size>, slots: Size, portion: Size) -> List<Size> {
  require start.size >= 1
  claim result.size == (old start).size and result.sum() == (old start).sum() + slots

  var extra = start, left = slots
  while left > 0 {
    step = min(portion, left)
    extra = @add_where_best(extra, step)
    left -= step
  }

  extra
}

fn Search.add_where_best(edit self, extra: [Size], slots: Size) -> List<Size> {
  claim result.size == extra.size and result.sum() == extra.sum() + slots

  var best = plus(extra, 0, slots)
  for at in 1..extra.size { @keep_better(edit best, plus(extra, at, slots)) }
  best
}

// Moves portions between buffers until no move helps.
fn Search.rearrange(edit self, start: [Size], portion: Size) -> List<Size> {
  claim result.size == start.size and result.sum() == start.sum()

  var best = copy start
  loop {
    before = @score(best)
    for at in 0..best.size {
      step = min(portion, best[at])
      if step > 0 {
        @keep_better(edit best, @add_where_best(plus(best, at, -step), step))
      }
    }

    if @score(best) == before { return best }
  }
}

fn Search.keep_better(edit self, edit best: List<Size>, take other: List<Size>) {
  if @score(other) > @score(best) { best = other }
}

fn Search.score(edit self, extra: [Size]) -> Int {
  if @scores.get(extra) is some(known) { return known }

  total = @trials.outputs(with_extra_slots(@line, extra)).sum()
  @scores[extra] = total
  total
}

fn plus(extra: [Size], at: Size, slots: Int) -> List<Size> {
  var changed = copy extra
  changed[at] += slots
  changed
}
