// The search for --budget, which finds the extra slots that add the most output for the money. It
// only tries placements, and the Search keeps the best. search.stet compares it with --slots.
import ./line { Line, Money }
import ./placement { all_in_one, assembly_steps, buy, cost, fits, give_up, no_slots, plus, step }
import ./placement { shared_out, with_extra_slots }
import ./search { Search, output }
import ./trials { Trials }

// If no more placements than this fit the budget, each one is tried.
const few_placements = 100

// Tries the whole budget in each buffer, and then every placement, or explores if there are too
// many. Returns the best of them, less any modules that add nothing, so it may have no slots.
pub fn run(line: Line, trials: Trials, budget: Money) -> List<Size> {
  claim fits(line, budget, result)

  // No money is spent on a module that adds nothing.
  claim every at in 0..result.size {
    if result[at] > 0 {
      output(line, trials, plus(result, at, -line.buffers[at].module))
        < output(line, trials, result)
    }
  }

  // It ships no less than all that fits in any one buffer.
  claim every at in 0..line.buffers.size {
    output(line, trials, all_in_one(line, budget, at)) <= output(line, trials, result)
  }

  // It sees only the shifts that it's given.
  claim before Trials.outputs(used, _) { used == trials }
  claim Trials.run never called

  var search = Search(line, trials, budget, :as_floats)
  for at in 0..line.buffers.size {
    invariant every earlier in 0..at {
      output(line, trials, all_in_one(line, budget, earlier)) <= search.best_score
    }

    _ = search.score(all_in_one(line, budget, at))
  }

  match every_placement(line, budget) {
    some(placements) => search.score_each(placements)
    none => explore(edit search)
  }

  trim(edit search)
  search.best
}

// Returns all the placements that fit the budget, or none if there are more than a few.
fn every_placement(line: Line, budget: Money) -> List<List<Size>>? {
  claim if result is some(placements) {
    every extra in placements { fits(line, budget, extra) }
  }

  var placements: List<List<Size>> = [no_slots(line)]
  for at, buffer in line.buffers {
    for earlier in copy placements {
      for modules in 1..=buy(line, budget, earlier, at, budget)[at] / buffer.module {
        if placements.size == few_placements { return none }
        placements.push(buy(line, budget, earlier, at, modules * buffer.module))
      }
    }
  }

  placements
}

// Climbs from two starts, improves on the best so far, and then gives assemblies their turn.
fn explore(edit search: Search) {
  claim search.best_score >= old search.best_score
  claim before Trials.outputs(used, _) { used == old search.trials }

  // Buying a step at a time misses buffers that only help together, so it also starts from an even
  // share of the money for each. If those shares fill all the room, there are no prices to weigh.
  buyers = search.line.buffers.count(buffer => buffer.can_buy_module(search.budget))
  shares = shared_out(search.line, search.budget, among: buyers)
  has_room_left = with_extra_slots(search.line, shares).has_room_for_module()
  if has_room_left { _ = search.climb(no_slots(search.line), :to_buffers) }
  _ = search.climb(shares, :to_buffers)
  improve(edit search)
  if has_room_left { try_assemblies(edit search) }
}

// Starts again, with steps that add to all of an assembly's buffers at once.
fn try_assemblies(edit search: Search) {
  claim search.best_score >= old search.best_score

  _ = search.climb(no_slots(search.line), :to_buffers_or_assemblies)
  loop {
    improve(edit search)
    before = copy search.best
    search.score_each(assembly_steps(search.line, search.budget, before))
    if search.best == before { return }
  }
}

// Makes small changes to the best placement until none helps.
fn improve(edit search: Search) {
  claim search.best_score >= old search.best_score
  claim before Trials.outputs(used, _) { used == old search.trials }

  loop {
    trim(edit search)
    before = copy search.best
    spend_rest(edit search)
    trade(edit search)
    if search.best == before { return }
  }
}

// Tries the money that's left over in each buffer.
fn spend_rest(edit search: Search) {
  claim search.best_score >= old search.best_score

  for at in 0..search.best.size {
    _ = search.score(buy(search.line, search.budget, search.best, at, search.budget))
    _ = trim_buffer(edit search, at)
  }
}

// For each buffer that's short of money for its next step, tries giving up modules in another.
fn trade(edit search: Search) {
  claim search.best_score >= old search.best_score

  for to in 0..search.best.size {
    for from in 0..search.best.size {
      if from != to and traded(search.line, search.budget, search.best, from, to) is some(other) {
        _ = search.score(other)
      }
    }
  }
}

// Returns none if `to` can pay for its step already, or `from` has no slots to give up.
fn traded(line: Line, budget: Money, extra: [Size], from: Size, to: Size) -> List<Size>? {
  proved require fits(line, budget, extra)
  claim if result is some(other) { fits(line, budget, other) }

  buyer = line.buffers[to]
  wanted = buyer.room_for(step(line, budget, to), added: extra[to])
  shortfall = buyer.cost_of(wanted) - (budget - cost(line, extra))
  if shortfall <= 0 or extra[from] == 0 { return none }

  seller = line.buffers[from]
  slots = min(extra[from], shortfall.ceil_div(try seller.cost).round_up(seller.module))
  buy(line, budget, give_up(line, extra, from, slots), to, budget)
}

// What the best placement would ship with this many slots fewer in one buffer.
fn output_without(search: Search, at: Size, slots: Size) -> Int {
  output(search.line, search.trials, plus(search.best, at, -slots))
}

// Takes modules from the best placement, until taking one more from any buffer lowers its output.
fn trim(edit search: Search) {
  claim search.best_score >= old search.best_score
  claim before Trials.outputs(used, _) { used == old search.trials }
  claim every at, buffer in search.line.buffers {
    if search.best[at] > 0 {
      output_without(search, at, buffer.module) < search.best_score
    }
  }

  loop {
    var is_changed = false
    for at in 0..search.line.buffers.size {
      invariant is_changed or every earlier in 0..at {
        if search.best[earlier] > 0 {
          output_without(search, earlier, search.line.buffers[earlier].module) < search.best_score
        }
      }

      if trim_buffer(edit search, at) { is_changed = true }
    }

    if not is_changed { return }
  }
}

// Tells whether the buffer had any modules to spare.
fn trim_buffer(edit search: Search, at: Size) -> Bool {
  claim search.best_score >= old search.best_score
  claim if not result { search.best == old search.best }
  claim if not result and search.best[at] > 0 {
    output_without(search, at, search.line.buffers[at].module) < search.best_score
  }

  module = search.line.buffers[at].module
  if search.best[at] == 0 or not can_spare(edit search, at, module) { return false }

  // Few of a billion slots are ever used, so this tries 0, and then bisects by the geometric mean.
  var least = 0
  while least < search.best[at] {
    middle = (least * search.best[at]).isqrt().round_down(module)
    if not can_spare(edit search, at, search.best[at] - middle) { least = middle + module }
  }

  true
}

// Takes these slots from one buffer of the best placement, unless that would lower its output.
fn can_spare(edit search: Search, at: Size, slots: Size) -> Bool {
  require 1 <= slots <= search.best[at], slots % search.line.buffers[at].module == 0
  claim search.best_score >= old search.best_score
  claim if not result {
    search.best == old search.best and output_without(search, at, slots) < search.best_score
  }

  fewer = give_up(search.line, search.best, at, slots)
  _ = search.score(fewer)
  search.best == fewer
}
