// Places the extra slots that a budget allows, and measures what they add.
import ./baseline { Baseline }
import ./budget_search
import ./line { Count, Line, Money }
import ./noise { Estimate }
import ./placement { with_extra_slots }
import ./signs { Signs }
import ./slot_search
import ./trials { Trials }

pub type Budget = slots(Count) | money(Money)

// `gain` is what these slots add when the rest of the budget is in place.
pub data Addition { buffer: Size, slots: Size, gain: Estimate }

pub data Advice {
  additions: List<Addition>,
  gain: Estimate,
  cost: Int = 0,
  signs: Signs = Signs {},  // with these slots
}

// The gains that the advice shows: one for each buffer, and their total if there are several.
spec fn gains_shown(advice: Advice) -> Int {
  advice.additions.size + Int(advice.additions.size > 1)
}

fn search(line: Line, trials: Trials, budget: Budget) -> List<Size> {
  claim placement.is_within_max(line, result) and placement.is_in_modules(line, result)
  claim match budget {
    :slots(count) => slot_search.is_complete(line, count, result)
    :money(amount) => placement.price_of(line, result) <= amount
  }

  match budget {
    :slots(count) => slot_search.run(line, trials, count)
    :money(amount) => budget_search.run(line, trials, amount)
  }
}

// Returns none if there are no slots to advise.
pub fn advise(line: Line, trials: Trials, baseline: Baseline, budget: Budget) -> Advice? {
  // The advice can be ordered in whole modules, never takes a buffer past its max, and never costs
  // more than the budget.
  claim if result is some(advice) {
    every addition in advice.additions {
      line.buffers.get(addition.buffer) is some(buffer)
        and addition.slots % buffer.module == 0
        and if buffer.max_slots is some(most) { buffer.slots + addition.slots <= most }
    }
  }

  claim if result is some(advice) and budget is :money(amount) { advice.cost <= amount }

  // The search favors a placement that was lucky in the shifts that it saw. So it gets shifts of
  // its own, and the gains are measured on those that it never saw.
  claim before slot_search.run(_, seen, _) {
    seen.first_shift >= trials.first_shift + trials.shifts
  }

  claim before budget_search.run(_, seen, _) {
    seen.first_shift >= trials.first_shift + trials.shifts
  }

  // The advice is what the search found for this line and budget.
  claim last search(line, _, budget) returned extra
    and if extra.sum() == 0 {
      result is none
    } else {
      result == assess(line, trials, baseline, extra)
    }

  search_trials = Trials { ..trials, first_shift: trials.first_shift + trials.shifts }
  extra = search(line, search_trials, budget)
  if extra.sum() == 0 { return none }
  assess(line, trials, baseline, extra)
}

fn assess(line: Line, trials: Trials, baseline: Baseline, extra: [Size]) -> Advice {
  require extra.size == line.buffers.size, extra.sum() >= 1

  // The table lists the very slots that are measured and priced, and no buffer twice.
  claim result.additions.sum(addition => addition.slots) == extra.sum()
  claim every row in 1..result.additions.size {
    result.additions[row - 1].buffer < result.additions[row].buffer
  }

  claim result.cost == placement.price_of(line, extra)

  // Every measured shift that jams with these slots is counted.
  claim result.signs.jams
    == trials.run(with_extra_slots(line, extra)).count(shift => shift.is_jammed)

  // Each gain is measured on the shifts of `trials`, and its noise allows for all the gains that
  // are shown beside it.
  claim result.gain == noise.gain(
    baseline.outputs(),
    trials.outputs(with_extra_slots(line, extra)),
    gains_shown(result),
  )
  claim every addition in result.additions {
    extra.get(addition.buffer) == addition.slots
      and addition.gain == noise.gain(
        trials.outputs(with_extra_slots(line, extra.with_item_at(addition.buffer, 0))),
        trials.outputs(with_extra_slots(line, extra)),
        gains_shown(result),
      )
  }

  chosen = extra.count(slots => slots > 0)
  comparisons = if chosen == 1 { 1 } else { chosen + 1 }  // each buffer's gain, and their total
  advised = with_extra_slots(line, extra)
  outputs = trials.outputs(advised)

  var additions = List<Addition>()
  for buffer, slots in extra {
    // No slot is left out. Without this, a proof that starts with no cache runs out of memory.
    invariant additions.sum(addition => addition.slots) == extra[..buffer].sum()

    // The rows are in file order.
    invariant every addition in additions { addition.buffer < buffer }
    invariant every row in 1..additions.size { additions[row - 1].buffer < additions[row].buffer }

    // There will be `chosen` additions.
    invariant additions.size == extra[..buffer].count(each => each > 0)

    // Each is measured against the same placement without it.
    invariant every addition in additions {
      extra.get(addition.buffer) == addition.slots
        and addition.gain == noise.gain(
          trials.outputs(with_extra_slots(line, extra.with_item_at(addition.buffer, 0))),
          outputs,
          comparisons,
        )
    }

    if slots == 0 { continue }
    var others = copy extra
    others[buffer] = 0
    without = trials.outputs(with_extra_slots(line, others))
    additions.push(Addition { buffer, slots, gain: noise.gain(without, outputs, comparisons) })
  }

  Advice {
    additions,
    gain: noise.gain(baseline.outputs(), outputs, comparisons),
    cost: placement.cost(line, extra),
    signs: signs.find(:with_slots, advised, trials, trials.run(advised)),
  }
}
