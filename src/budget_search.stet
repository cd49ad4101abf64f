// Searches for the extra slots that add the most output for a budget in money.
import ./line { Line, Money }
import ./placement { all_in_one, assembly_steps, buffer_steps, buy, cost, fits, give_up, no_slots }
import ./placement { plus, price_of, step, with_extra_slots }
import ./trials { Trials }

// If no more placements than this fit the budget, each one is tried.
const few_placements = 100

// Remembers the total output of each placement that it has tried, and which of them is best.
type Search {
  line: read Line,
  trials: Trials,
  budget: Money,
  scores: Map<List<Size>, Int> = Map(),
  best: List<Size>,
  best_score: Int,
}
  claim fits(@line, @budget, @best) and @best_score == output(@line, @trials, @best)
  claim every extra, total in @scores {
    total == output(@line, @trials, extra)
      and total <= @best_score
      and if total == @best_score { price_of(@line, extra) >= price_of(@line, @best) }
  }
  // The best placement never gets worse, and every trial runs the same shifts.
  claim every method { @best_score >= old @best_score }
  claim every method {
    before Trials.outputs(used, _) { used == old @trials }
  }

// Returns the best placement that was tried, which has no slots if none of the others ships more.
pub fn search(line: Line, trials: Trials, budget: Money) -> List<Size> {
  claim fits(line, budget, result)

  // No money is spent on a module that adds nothing.
  claim every at in 0..result.size {
    if result[at] > 0 {
      output(line, trials, plus(result, at, -line.buffers[at].module))
        < output(line, trials, result)
    }
  }

  // It ships no less than all that fits in any one buffer.
  claim every at in 0..line.buffers.size {
    output(line, trials, all_in_one(line, budget, at)) <= output(line, trials, result)
  }

  // It sees only the shifts that it's given.
  claim before Trials.outputs(used, _) { used == trials }
  claim Trials.run never called

  var search = Search(line, trials, budget)
  for at in 0..line.buffers.size {
    invariant every earlier in 0..at {
      output(line, trials, all_in_one(line, budget, earlier)) <= search.best_score
    }

    _ = search.score(all_in_one(line, budget, at))
  }

  match every_placement(line, budget) {
    some(placements) => search.score_each(placements)
    none => search.explore()
  }

  search.trim()
  search.best
}

// Returns all the placements that fit the budget, or none if there are more than a few.
fn every_placement(line: Line, budget: Money) -> List<List<Size>>? {
  claim if result is some(placements) {
    every extra in placements { fits(line, budget, extra) }
  }

  var placements: List<List<Size>> = [no_slots(line)]
  for at, buffer in line.buffers {
    for earlier in copy placements {
      for modules in 1..=buy(line, budget, earlier, at, budget)[at] / buffer.module {
        if placements.size == few_placements { return none }
        placements.push(buy(line, budget, earlier, at, modules * buffer.module))
      }
    }
  }

  placements
}

// Gives the same money to each buffer in which the budget could buy a module.
fn shared_out(line: Line, budget: Money) -> List<Size> {
  claim fits(line, budget, result)

  buyers = line.buffers.count(buffer => buffer.can_buy_module(budget))
  var extra = no_slots(line)
  for at, buffer in line.buffers {
    if buffer.cost is some(price) {
      extra = buy(line, budget, extra, at, budget / buyers / price)
    }
  }

  extra
}

fn output(line: Line, trials: Trials, extra: [Size]) -> Int {
  trials.outputs(with_extra_slots(line, extra)).sum()
}

fn Search.new(line: Line, trials: Trials, budget: Money) -> Search {
  best = no_slots(line)
  best_score = output(line, trials, best)
  Search { line, trials, budget, scores: Map.of_pairs([(best, best_score)]), best, best_score }
}

// Returns a placement's total output, and keeps that placement if it's the best so far.
fn Search.score(edit self, extra: [Size]) -> Int {
  proved require fits(@line, @budget, extra)
  claim result == output(@line, @trials, extra) and result <= @best_score
  claim @best == old @best or @best == extra
  claim if result == @best_score { price_of(@line, extra) >= price_of(@line, @best) }

  if @scores.get(extra) is some(known) { return known }

  // Ties go to the cheaper, and then to more slots in the earlier buffer.
  total = output(@line, @trials, extra)
  if (total, -cost(@line, extra), extra) > (@best_score, -cost(@line, @best), @best[..]) {
    @best = extra
    @best_score = total
  }

  @scores[extra] = total
  total
}

fn Search.score_each(edit self, placements: [List<Size>]) {
  proved require every extra in placements { fits(@line, @budget, extra) }

  for extra in placements { _ = @score(extra) }
}

fn Search.explore(edit self) {
  // Buying a step at a time misses buffers that only help together, so it also starts from an even
  // share of the money for each. If those shares fill all the room, there are no prices to weigh.
  shares = shared_out(@line, @budget)
  has_room_left = with_extra_slots(@line, shares).has_room_for_module()
  if has_room_left { @fill(no_slots(@line)) }
  @fill(shares)
  @improve()
  if has_room_left { @try_assemblies() }
}

// Starts again, with steps that add to all of an assembly's buffers at once.
fn Search.try_assemblies(edit self) {
  @fill(no_slots(@line), with_assemblies: true)
  loop {
    @improve()
    before = copy @best
    @score_each(assembly_steps(@line, @budget, before))
    if @best == before { return }
  }
}

// Makes small changes to the best placement until none helps.
fn Search.improve(edit self) {
  loop {
    @trim()
    before = copy @best
    @spend_rest()
    @trade()
    if @best == before { return }
  }
}

// Buys a step at a time, each where it adds the most for its price, while any step adds output.
fn Search.fill(edit self, start: [Size], with_assemblies: Bool = false) {
  proved require fits(@line, @budget, start)

  var extra = copy start
  while @best_step(extra, with_assemblies) is some(next) { extra = next }
}

fn Search.best_step(edit self, extra: [Size], with_assemblies: Bool) -> List<Size>? {
  proved require fits(@line, @budget, extra)
  claim if result is some(next) { fits(@line, @budget, next) }

  var others = buffer_steps(@line, @budget, extra)
  if with_assemblies { others.append(assembly_steps(@line, @budget, extra)) }

  now = @score(extra)
  var next: List<Size>? = none, best_rate = 0.0
  for other in others {
    rate = F64(@score(other) - now) / F64(cost(@line, other) - cost(@line, extra))
    if rate > best_rate { (next, best_rate) = (other, rate) }
  }

  next
}

// Tries the money that's left over in each buffer.
fn Search.spend_rest(edit self) {
  for at in 0..@best.size {
    _ = @score(buy(@line, @budget, @best, at, @budget))
    _ = @trim_buffer(at)
  }
}

// For each buffer that's short of money for its next step, tries giving up modules in another.
fn Search.trade(edit self) {
  for to in 0..@best.size {
    for from in 0..@best.size {
      if from != to and traded(@line, @budget, @best, from, to) is some(other) { _ = @score(other) }
    }
  }
}

// Returns none if `to` can pay for its step already, or `from` has no slots to give up.
fn traded(line: Line, budget: Money, extra: [Size], from: Size, to: Size) -> List<Size>? {
  proved require fits(line, budget, extra)
  claim if result is some(other) { fits(line, budget, other) }

  buyer = line.buffers[to]
  wanted = buyer.room_for(step(line, budget, to), added: extra[to])
  shortfall = buyer.cost_of(wanted) - (budget - cost(line, extra))
  if shortfall <= 0 or extra[from] == 0 { return none }

  seller = line.buffers[from]
  slots = min(extra[from], shortfall.ceil_div(try seller.cost).round_up(seller.module))
  buy(line, budget, give_up(line, extra, from, slots), to, budget)
}

// Takes modules from the best placement, until taking one more from any buffer lowers its output.
fn Search.trim(edit self) {
  claim every at in 0..@best.size {
    if @best[at] > 0 {
      output(@line, @trials, plus(@best, at, -@line.buffers[at].module)) < @best_score
    }
  }

  loop {
    var is_changed = false
    for at in 0..@line.buffers.size {
      invariant is_changed or every earlier in 0..at {
        if @best[earlier] > 0 {
          output(@line, @trials, plus(@best, earlier, -@line.buffers[earlier].module)) < @best_score
        }
      }

      if @trim_buffer(at) { is_changed = true }
    }

    if not is_changed { return }
  }
}

// Tells whether the buffer had any modules to spare.
fn Search.trim_buffer(edit self, at: Size) -> Bool {
  claim if not result { @best == old @best }
  claim if not result and @best[at] > 0 {
    output(@line, @trials, plus(@best, at, -@line.buffers[at].module)) < @best_score
  }

  module = @line.buffers[at].module
  if @best[at] == 0 or not @can_spare(at, module) { return false }

  // Few of a billion slots are ever used, so this tries 0, and then bisects by the geometric mean.
  var least = 0
  while least < @best[at] {
    middle = (least * @best[at]).isqrt().round_down(module)
    if not @can_spare(at, @best[at] - middle) { least = middle + module }
  }

  true
}

// Takes these slots from one buffer of the best placement, unless that would lower its output.
fn Search.can_spare(edit self, at: Size, slots: Size) -> Bool {
  require 1 <= slots <= @best[at], slots % @line.buffers[at].module == 0
  claim if not result {
    @best == old @best and output(@line, @trials, plus(@best, at, -slots)) < @best_score
  }

  fewer = give_up(@line, @best, at, slots)
  _ = @score(fewer)
  @best == fewer
}
