// Lists ways to add slots to all of an assembly's buffers at once. It needs every one of its parts,
// so slots in just one of those buffers may add nothing.
import ./floor { Need }
import ./line { Line }

// An assembly is tried with this many shares of the budget, in case a few slots aren't enough.
const shares = 6

// What a search has placed so far, and what it can still spend.
pub data Purse {
  extra: [Size],
  left: Size,
  prices: [Int],  // what one slot in each buffer takes from `left`
}

// Each step has the slots to add to each buffer, and fits what's left.
pub fn steps(line: Line, purse: Purse) -> List<List<Size>> {
  var found = List<List<Size>>()
  for station in line.stations {
    needs = station.needs.filter(need => purse.can_add_module(line, need.buffer))
    if needs.size < 2 { continue }

    // The slots go in proportion to the parts that a cycle takes, or else evenly.
    for mix in [needs, needs.map(need => Need { ..need, count: 1 })] {
      for share in 1..=shares {
        amount = (purse.left * share).ceil_div(shares)
        if largest_step(line, purse, mix, amount) is some(slots) { found.push_unique(slots) }
      }
    }
  }

  found
}

fn Purse.can_add_module(self, line: Line, at: Size) -> Bool {
  buffer = line.buffers[at]
  buffer.room_for(buffer.module, added: @extra[at]) > 0 and buffer.module * @prices[at] <= @left
}

fn Purse.cost(self, slots: [Size]) -> i128 {
  List.filled_by(slots.size, at => i128(slots[at]) * @prices[at]).sum()
}

// Returns none if the amount won't pay for a module in each buffer.
fn largest_step(line: Line, purse: Purse, mix: [Need], amount: Size) -> List<Size>? {
  var largest: List<Size>? = none, low = 1, high = amount
  while low <= high {
    middle = (low + high) / 2
    slots = step(line, purse, mix, middle)
    if purse.cost(slots) <= amount {
      (largest, low) = (slots, middle + 1)
    } else {
      high = middle - 1
    }
  }

  largest
}

// Gives `size` slots to the buffer with the largest count, and to the others in proportion. Each is
// rounded up to whole modules, and kept within its max.
fn step(line: Line, purse: Purse, mix: [Need], size: Size) -> List<Size> {
  most = mix.map(need => need.count).max() else panic("an assembly has needs")
  var slots = List.filled(line.buffers.size, Size(0))
  for need in mix {
    buffer = line.buffers[need.buffer]
    wanted = (size * need.count).ceil_div(most).round_up(buffer.module)
    slots[need.buffer] = buffer.room_for(wanted, added: purse.extra[need.buffer])
  }

  slots
}
