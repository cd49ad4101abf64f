// Searches for the extra slots that add the most output for a budget in money. A placement is the
// number of extra slots for each buffer.
import ./line { Line, Money }
import ./placement { is_within_max, plus, with_extra_slots }
import ./trials { Trials }

// If no more placements than this fit the budget, each one is tried.
const few_placements = 100

// Remembers the total output of each placement that it has tried, and which of them is best.
type Search {
  line: read Line,
  trials: Trials,
  budget: Money,
  scores: Map<List<Size>, Int>,
  best: List<Size>,
}

pub fn cost(line: Line, extra: [Size]) -> Int {
  var total = 0
  for at, buffer in line.buffers { total += buffer.cost_of(extra[at]) }
  total
}

// Returns the best placement that was tried, which has no slots if none of the others ships more.
pub fn search(line: Line, trials: Trials, budget: Money) -> List<Size> {
  var search = Search(line, trials, budget)
  if every_placement(line, budget) is some(placements) {
    for extra in placements { _ = search.score(extra) }
    return search.best
  }

  nothing = no_slots(line)
  for at in 0..line.buffers.size {
    _ = search.score(with_all_that_fits(line, budget, nothing, at))
  }

  search.trim()
  search.best
}

// Returns all the placements that fit the budget, or none if there are more than a few.
fn every_placement(line: Line, budget: Money) -> List<List<Size>>? {
  var placements: List<List<Size>> = [no_slots(line)]
  for at in 0..line.buffers.size {
    for earlier in copy placements {
      for slots in 1..=affordable(line, budget, earlier, at) {
        if placements.size == few_placements { return none }
        placements.push(plus(earlier, at, slots))
      }
    }
  }

  placements
}

fn no_slots(line: Line) -> List<Size> { List.filled(line.buffers.size, 0) }

// Returns how many more slots this buffer has room for, and the rest of the budget pays for.
fn affordable(line: Line, budget: Money, extra: [Size], at: Size) -> Size {
  buffer = line.buffers[at]
  price = buffer.cost else return 0
  buffer.room_for(extra[at] + (budget - cost(line, extra)) / price) - extra[at]
}

fn with_all_that_fits(line: Line, budget: Money, extra: [Size], at: Size) -> List<Size> {
  plus(extra, at, affordable(line, budget, extra, at))
}

fn output(line: Line, trials: Trials, extra: [Size]) -> Int {
  trials.outputs(with_extra_slots(line, extra)).sum()
}

fn Search.new(line: Line, trials: Trials, budget: Money) -> Search {
  best = no_slots(line)
  Search { line, trials, budget, scores: Map.of_pairs([(best, output(line, trials, best))]), best }
}

// Returns a placement's total output, and keeps that placement if it's the best so far.
fn Search.score(edit self, extra: [Size]) -> Int {
  if @scores.get(extra) is some(known) { return known }

  total = output(@line, @trials, extra)
  to_beat = @scores.get(@best) else panic("the best placement has been tried")
  @scores[extra] = total

  // Ties go to the cheaper, and then to more slots in the earlier buffer.
  if (total, -cost(@line, extra), extra) > (to_beat, -cost(@line, @best), @best[..]) {
    @best = extra
  }

  total
}

// Takes slots from the best placement, until taking one more from any buffer lowers its output.
fn Search.trim(edit self) {
  loop {
    before = copy @best
    for at in 0..before.size { @trim_buffer(at) }
    if @best == before { return }
  }
}

fn Search.trim_buffer(edit self, at: Size) {
  if @best[at] == 0 or not @is_enough(at, @best[at] - 1) or @is_enough(at, 0) { return }

  // Few of a billion slots are ever used, so this bisects by the geometric mean.
  var too_few = 0
  while too_few + 1 < @best[at] {
    middle = ((too_few + 1) * @best[at]).isqrt()
    if not @is_enough(at, middle) { too_few = middle }
  }
}

// Tries the best placement with only these slots in one buffer, and tells whether that's now best.
fn Search.is_enough(edit self, at: Size, slots: Size) -> Bool {
  _ = @score(plus(@best, at, slots - @best[at]))
  @best[at] == slots
}
