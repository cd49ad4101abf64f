// A placement is the number of extra slots for each buffer, which is a whole number of its modules.
// This module builds and prices placements for both searches, and runs no trials.
import ./assembly { Purse }
import ./line { Line, Money, NamedBuffer }

// A large budget is handed out in about this many portions, so it takes no more trials.
pub const portions = 12

// No buffer is taken past its max.
pub spec fn is_within_max(line: Line, extra: [Size]) -> Bool {
  extra.size == line.buffers.size and every at, buffer in line.buffers {
    if buffer.max_slots is some(most) { buffer.slots + extra[at] <= most }
  }
}

// Each buffer gets a whole number of its modules.
pub spec fn is_in_modules(line: Line, extra: [Size]) -> Bool {
  extra.size == line.buffers.size
    and every at, buffer in line.buffers { extra[at] % buffer.module == 0 }
}

// With these extra slots, another module would take the buffer past its max.
pub spec fn is_full(buffer: NamedBuffer, slots: Int) -> Bool {
  buffer.max_slots is some(most) and buffer.slots + slots + buffer.module > most
}

spec fn price_at(line: Line, extra: [Size], at: Int) -> Int {
  (extra.get(at) else 0) * (line.buffers.get(at)?.cost else 0)
}

pub spec fn price_of(line: Line, extra: [Size]) -> Int {
  range_list(0, line.buffers.size).sum(at => price_at(line, extra, at))
}

// The placement is whole modules within each max and the budget, and has no slot whose price is
// unknown.
pub spec fn fits(line: Line, budget: Int, extra: [Size]) -> Bool {
  is_in_modules(line, extra)
    and is_within_max(line, extra)
    and price_of(line, extra) <= budget
    and every at, slots in extra { slots == 0 or line.buffers[at].cost is not none }
}

// Another module in this buffer has no price, or would pass its max or the budget.
spec fn takes_no_module(line: Line, budget: Int, extra: [Size], at: Int) -> Bool {
  buffer = line.buffers[at]
  if buffer.cost is some(price) {
    is_full(buffer, extra[at]) or price_of(line, extra) + buffer.module * price > budget
  } else {
    true
  }
}

pub spec fn is_spent(line: Line, budget: Int, extra: [Size]) -> Bool {
  every at in 0..line.buffers.size { takes_no_module(line, budget, extra, at) }
}

pub fn with_extra_slots(line: Line, extra: [Size]) -> Line {
  // Each buffer gets its own extra slots, and nothing else changes.
  claim result == Line { ..line, buffers: result.buffers }
  claim result.buffers.size == line.buffers.size
    and every at, buffer in line.buffers { result.buffers[at].slots == buffer.slots + extra[at] }

  var changed = copy line
  for at, edit buffer in changed.buffers { buffer.slots += extra[at] }
  changed
}

pub fn plus(extra: [Size], at: Size, slots: Int) -> List<Size> {
  var changed = copy extra
  changed[at] += slots
  changed
}

pub fn cost(line: Line, extra: [Size]) -> Int {
  claim result == price_of(line, extra)

  var total = 0
  for at, buffer in line.buffers { total += buffer.cost_of(extra[at]) }
  total
}

pub fn no_slots(line: Line) -> List<Size> {
  claim result.size == line.buffers.size and every slots in result { slots == 0 }
  claim price_of(line, result) == 0

  List.filled(line.buffers.size, 0)
}

// Adds as many of the wanted slots, in whole modules, as this buffer has room for and the rest of
// the budget pays for.
pub fn buy(line: Line, budget: Money, extra: [Size], at: Size, wanted: Size) -> List<Size> {
  proved require fits(line, budget, extra)
  claim fits(line, budget, result)

  // It stops only when another module isn't wanted, would pass the max or would cost too much.
  claim result == extra.with_item_at(at, result[at])
  claim if line.buffers[at].cost is some(price) {
    result[at] + line.buffers[at].module > extra[at] + wanted
      or is_full(line.buffers[at], result[at])
      or price_of(line, result) + line.buffers[at].module * price > budget
  }

  buffer = line.buffers[at]
  price = buffer.cost else return extra
  slots = min(wanted, (budget - cost(line, extra)) / price)
  bought = plus(extra, at, buffer.room_for(slots, added: extra[at]))
  proof price_changes_at(line, extra, bought, at)
  spec added = bought[at] - extra[at]
  prove price_of(line, bought) == price_of(line, extra) + added * price
  prove if added + buffer.module > (budget - price_of(line, extra)) / price {
    (added + buffer.module) * price > budget - price_of(line, extra)
  }

  bought
}

pub fn give_up(line: Line, extra: [Size], at: Size, slots: Size) -> List<Size> {
  claim result == plus(extra, at, -slots)
  claim if is_in_modules(line, extra) and slots % line.buffers[at].module == 0 {
    is_in_modules(line, result)
  }

  claim if line.buffers.get(at)?.cost is some(price) {
    price_of(line, result) == price_of(line, extra) - slots * price
  }

  fewer = plus(extra, at, -slots)
  proof price_changes_at(line, extra, fewer, at)
  fewer
}

proof fn price_changes_at(line: Line, before: [Size], after: [Size], at: Size) {
  require at < before.size, after.size == before.size
  require every other in 0..before.size { other == at or after[other] == before[other] }
  claim price_of(line, after) - price_at(line, after, at)
    == price_of(line, before) - price_at(line, before, at)

  if at < line.buffers.size {
    sum_differs_at(
      range_list(0, line.buffers.size),
      at,
      each => price_at(line, after, each),
      each => price_at(line, before, each),
    )
  }
}

pub fn all_in_one(line: Line, budget: Money, at: Size) -> List<Size> {
  claim fits(line, budget, result)

  // Only this buffer gets slots, and one more module wouldn't fit.
  claim every other, slots in result { other == at or slots == 0 }
  claim if line.buffers[at].cost is some(price) {
    is_full(line.buffers[at], result[at]) or (result[at] + line.buffers[at].module) * price > budget
  }

  buy(line, budget, no_slots(line), at, budget)
}

// Gives each buffer the same share of the budget, which is divided among this many.
pub fn shared_out(line: Line, budget: Money, among: Size) -> List<Size> {
  claim fits(line, budget, result)

  var extra = no_slots(line)
  for at, buffer in line.buffers {
    if buffer.cost is some(price) { extra = buy(line, budget, extra, at, budget / among / price) }
  }

  extra
}

// A buffer's step is the slots in the fewest modules that cost a portion of the budget.
pub fn step(line: Line, budget: Money, at: Size) -> Size {
  claim if line.buffers[at].cost is not none { result >= line.buffers[at].module }
  claim result % line.buffers[at].module == 0

  price = line.buffers[at].cost else return 0
  budget.ceil_div(portions * price).round_up(line.buffers[at].module)
}

// The placements that add a step to one buffer.
pub fn buffer_steps(line: Line, budget: Money, extra: [Size]) -> List<List<Size>> {
  proved require fits(line, budget, extra)
  claim every other in result { fits(line, budget, other) }
  claim if result.is_empty() { is_spent(line, budget, extra) }

  var placements = List<List<Size>>()
  for at in 0..extra.size {
    // There's no step only while no buffer can take a module.
    invariant not placements.is_empty()
      or every earlier in 0..at { takes_no_module(line, budget, extra, earlier) }

    other = buy(line, budget, extra, at, step(line, budget, at))
    if other[at] > extra[at] { placements.push(other) }
  }

  placements
}

// The placements that add to all of one assembly's buffers.
pub fn assembly_steps(line: Line, budget: Money, extra: [Size]) -> List<List<Size>> {
  proved require fits(line, budget, extra)
  claim every other in result { fits(line, budget, other) }

  prices = line.buffers.map(buffer => buffer.cost_of(1))
  var placements = List<List<Size>>()
  for wanted in assembly.steps(line, Purse { extra, left: budget - cost(line, extra), prices }) {
    var more = copy extra
    for at in 0..extra.size { more = buy(line, budget, more, at, wanted[at]) }
    placements.push(more)
  }

  placements
}
