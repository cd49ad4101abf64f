// Tries placements for both searches. slot_search.stet and budget_search.stet each have a plan of
// which to try.
//
// Both spend a budget a step at a time, since --slots N is searched as a budget of N on a line
// where every slot costs 1. These differences between them are meant:
// - --slots places every module that fits, even if it adds nothing. --budget leaves that unspent.
// - Of two placements that ship the same, --slots keeps the one that it found first. --budget keeps
//   the cheaper, which is the Search's `best`.
// - Only --budget tries every placement when there are few.
import ./line { Line, Money }
import ./placement { assembly_steps, buffer_steps, cost, fits, is_spent, no_slots, price_of }
import ./placement { with_extra_slots }
import ./trials { Trials }

// Where one step may add slots.
pub type Steps = to_buffers | to_buffers_or_assemblies

// How two steps' gains for their prices are compared. As floats, those that agree to about 16
// digits tie. No rule depends on which a search uses, but changing it could change a placement.
pub type Rates = exact | as_floats

// Remembers the total output of each placement that it has tried, since a search often comes back
// to one. `best` is the one that ships most, and then the cheapest.
pub type Search {
  pub readonly line: read Line,
  pub readonly trials: Trials,
  pub readonly budget: Money,
  rates: Rates,
  pub readonly scores: Map<List<Size>, Int> = Map(),
  pub readonly best: List<Size>,
  pub readonly best_score: Int,
}
  claim fits(@line, @budget, @best) and @best_score == output(@line, @trials, @best)
  claim every extra, total in @scores {
    total == output(@line, @trials, extra)
      and total <= @best_score
      and if total == @best_score { price_of(@line, extra) >= price_of(@line, @best) }
  }
  // The best placement never gets worse, and every trial runs the same shifts.
  claim every method { @best_score >= old @best_score }
  claim every method {
    before Trials.outputs(used, _) { used == old @trials }
  }

pub fn output(line: Line, trials: Trials, extra: [Size]) -> Int {
  trials.outputs(with_extra_slots(line, extra)).sum()
}

pub fn Search.new(line: Line, trials: Trials, budget: Money, rates: Rates) -> Search {
  best = no_slots(line)
  best_score = output(line, trials, best)
  scores = Map.of_pairs([(best, best_score)])
  Search { line, trials, budget, rates, scores, best, best_score }
}

// Returns a placement's total output, and keeps that placement if it's the best so far.
pub fn Search.score(edit self, extra: [Size]) -> Int {
  proved require fits(@line, @budget, extra)
  claim result == output(@line, @trials, extra) and result <= @best_score
  claim @best == old @best or @best == extra
  claim if result == @best_score { price_of(@line, extra) >= price_of(@line, @best) }

  if @scores.get(extra) is some(known) { return known }

  // Ties go to the cheaper, and then to more slots in the earlier buffer.
  total = output(@line, @trials, extra)
  if (total, -cost(@line, extra), extra) > (@best_score, -cost(@line, @best), @best[..]) {
    @best = extra
    @best_score = total
  }

  @scores[extra] = total
  total
}

pub fn Search.score_each(edit self, placements: [List<Size>]) {
  proved require every extra in placements { fits(@line, @budget, extra) }

  for extra in placements { _ = @score(extra) }
}

// Takes the best step for as long as that adds output, and returns where it stopped.
pub fn Search.climb(edit self, start: [Size], steps: Steps) -> List<Size> {
  proved require fits(@line, @budget, start)
  claim fits(@line, @budget, result)

  var extra = copy start
  loop {
    now = @score(extra)
    next = @best_step(extra, steps) else return extra
    if @score(next) <= now { return extra }
    extra = next
  }
}

// Returns the placement after the step that adds the most for its price, even if that's nothing.
// Ties go to the earlier buffer, and to any buffer before an assembly.
pub fn Search.best_step(edit self, extra: [Size], steps: Steps) -> List<Size>? {
  proved require fits(@line, @budget, extra)
  claim match result {
    some(next) => fits(@line, @budget, next)
    none => is_spent(@line, @budget, extra)
  }

  var others = buffer_steps(@line, @budget, extra)
  if steps is :to_buffers_or_assemblies { others.append(assembly_steps(@line, @budget, extra)) }

  var next = try others.first()
  for other in others[1..] {
    if @adds_more_for_price(extra, other, next) { next = other }
  }

  next
}

fn Search.adds_more_for_price(edit self, start: [Size], one: [Size], other: [Size]) -> Bool {
  proved require fits(@line, @budget, start), fits(@line, @budget, one), fits(@line, @budget, other)

  spent = cost(@line, start)
  (price, other_price) = (cost(@line, one) - spent, cost(@line, other) - spent)
  if price == other_price { return @score(one) > @score(other) }  // This saves a trial of `start`.

  (gain, other_gain) = (@score(one) - @score(start), @score(other) - @score(start))
  match @rates {
    :exact => i128(gain) * other_price > i128(other_gain) * price
    :as_floats => F64(gain) / F64(price) > F64(other_gain) / F64(other_price)
  }
}
