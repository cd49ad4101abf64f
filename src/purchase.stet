// Searches for the extra slots that add the most output for a budget in money. A placement is the
// number of extra slots for each buffer.
import ./line { Line, Money }
import ./placement { is_within_max, plus, portions, with_extra_slots }
import ./trials { Trials }

// If no more placements than this fit the budget, each one is tried.
const few_placements = 100

// Remembers the total output of each placement that it has tried, and which of them is best.
type Search {
  line: read Line,
  trials: Trials,
  budget: Money,
  scores: Map<List<Size>, Int>,
  best: List<Size>,
}

pub fn cost(line: Line, extra: [Size]) -> Int {
  var total = 0
  for at, buffer in line.buffers { total += buffer.cost_of(extra[at]) }
  total
}

// Returns the best placement that was tried, which has no slots if none of the others ships more.
pub fn search(line: Line, trials: Trials, budget: Money) -> List<Size> {
  var search = Search(line, trials, budget)
  match every_placement(line, budget) {
    some(placements) => for extra in placements { _ = search.score(extra) }
    none => search.explore()
  }

  search.best
}

// Returns all the placements that fit the budget, or none if there are more than a few.
fn every_placement(line: Line, budget: Money) -> List<List<Size>>? {
  var placements: List<List<Size>> = [no_slots(line)]
  for at in 0..line.buffers.size {
    for earlier in copy placements {
      for slots in 1..=affordable(line, budget, earlier, at) {
        if placements.size == few_placements { return none }
        placements.push(plus(earlier, at, slots))
      }
    }
  }

  placements
}

fn no_slots(line: Line) -> List<Size> { List.filled(line.buffers.size, 0) }

// Returns how many more slots this buffer has room for, and the rest of the budget pays for.
fn affordable(line: Line, budget: Money, extra: [Size], at: Size) -> Size {
  buffer = line.buffers[at]
  price = buffer.cost else return 0
  buffer.room_for(extra[at] + (budget - cost(line, extra)) / price) - extra[at]
}

fn with_all_that_fits(line: Line, budget: Money, extra: [Size], at: Size) -> List<Size> {
  plus(extra, at, affordable(line, budget, extra, at))
}

fn next_step(line: Line, budget: Money, extra: [Size], at: Size) -> Size {
  min(affordable(line, budget, extra, at), slots_in_portion(line, budget, at))
}

// Returns the fewest slots that cost a portion of the budget.
fn slots_in_portion(line: Line, budget: Money, at: Size) -> Size {
  price = line.buffers[at].cost else return 0
  budget.ceil_div(portions * price)
}

// Gives the same money to each buffer in which the budget could buy a slot.
fn shared_out(line: Line, budget: Money) -> List<Size> {
  buyers = line.buffers.count(buffer => buffer.can_buy_slot(budget))
  var extra = no_slots(line)
  for at in 0..extra.size {
    price = line.buffers[at].cost else continue
    extra = plus(extra, at, min(affordable(line, budget, extra, at), budget / buyers / price))
  }

  extra
}

fn output(line: Line, trials: Trials, extra: [Size]) -> Int {
  trials.outputs(with_extra_slots(line, extra)).sum()
}

fn Search.new(line: Line, trials: Trials, budget: Money) -> Search {
  best = no_slots(line)
  Search { line, trials, budget, scores: Map.of_pairs([(best, output(line, trials, best))]), best }
}

// Returns a placement's total output, and keeps that placement if it's the best so far.
fn Search.score(edit self, extra: [Size]) -> Int {
  if @scores.get(extra) is some(known) { return known }

  total = output(@line, @trials, extra)
  to_beat = @scores.get(@best) else panic("the best placement has been tried")
  @scores[extra] = total

  // Ties go to the cheaper, and then to more slots in the earlier buffer.
  if (total, -cost(@line, extra), extra) > (to_beat, -cost(@line, @best), @best[..]) {
    @best = extra
  }

  total
}

fn Search.explore(edit self) {
  nothing = no_slots(@line)
  for at in 0..nothing.size { _ = @score(with_all_that_fits(@line, @budget, nothing, at)) }

  // Buying a step at a time misses buffers that only help together, so it also starts from an even
  // share of the money for each.
  @fill(nothing)
  @fill(shared_out(@line, @budget))

  loop {
    @trim()
    before = copy @best
    @spend_rest()
    @trade()
    if @best == before { return }
  }
}

// Buys a step at a time, each where it adds the most for its price, while any step adds output.
fn Search.fill(edit self, start: [Size]) {
  var extra = copy start
  while @best_step(extra) is some(next) { extra = next }
}

fn Search.best_step(edit self, extra: [Size]) -> List<Size>? {
  now = @score(extra)
  var next: List<Size>? = none, best_rate = 0.0
  for at in 0..extra.size {
    slots = next_step(@line, @budget, extra, at)
    if slots == 0 { continue }
    other = plus(extra, at, slots)
    rate = F64(@score(other) - now) / F64(@line.buffers[at].cost_of(slots))
    if rate > best_rate { (next, best_rate) = (other, rate) }
  }

  next
}

// Tries the money that's left over in each buffer.
fn Search.spend_rest(edit self) {
  for at in 0..@best.size {
    _ = @score(with_all_that_fits(@line, @budget, @best, at))
    @trim_buffer(at)
  }
}

// For each buffer that's short of money for its next step, tries giving up slots in another.
fn Search.trade(edit self) {
  for to in 0..@best.size {
    for from in 0..@best.size {
      if from != to and traded(@line, @budget, @best, from, to) is some(other) { _ = @score(other) }
    }
  }
}

// Returns none if `to` can pay for its step already, or `from` has no slots to give up.
fn traded(line: Line, budget: Money, extra: [Size], from: Size, to: Size) -> List<Size>? {
  buyer = line.buffers[to]
  wanted = buyer.room_for(extra[to] + slots_in_portion(line, budget, to)) - extra[to]
  shortfall = buyer.cost_of(wanted) - (budget - cost(line, extra))
  if shortfall <= 0 or extra[from] == 0 { return none }

  given_up = min(extra[from], shortfall.ceil_div(try line.buffers[from].cost))
  with_all_that_fits(line, budget, plus(extra, from, -given_up), to)
}

// Takes slots from the best placement, until taking one more from any buffer lowers its output.
fn Search.trim(edit self) {
  loop {
    before = copy @best
    for at in 0..before.size { @trim_buffer(at) }
    if @best == before { return }
  }
}

fn Search.trim_buffer(edit self, at: Size) {
  if @best[at] == 0 or not @is_enough(at, @best[at] - 1) or @is_enough(at, 0) { return }

  // Few of a billion slots are ever used, so this bisects by the geometric mean.
  var too_few = 0
  while too_few + 1 < @best[at] {
    middle = ((too_few + 1) * @best[at]).isqrt()
    if not @is_enough(at, middle) { too_few = middle }
  }
}

// Tries the best placement with only these slots in one buffer, and tells whether that's now best.
fn Search.is_enough(edit self, at: Size, slots: Size) -> Bool {
  _ = @score(plus(@best, at, slots - @best[at]))
  @best[at] == slots
}
