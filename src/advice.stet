// Places the extra slots that a budget allows, and measures what they add.
import ./baseline { Baseline }
import ./line { Count, Line, Money }
import ./noise { Estimate }
import ./placement { with_extra_slots }
import ./purchase
import ./trials { Trials }
import ./warmup

pub type Budget = slots(Count) | money(Money)

// `gain` is what these slots add when the rest of the budget is in place.
pub data Addition { buffer: Size, slots: Size, gain: Estimate }

pub data Advice {
  additions: List<Addition>,
  gain: Estimate,
  is_still_filling: Bool = false,  // with these slots, so the gain may not last
}

pub fn Advice.cost(self, line: Line) -> Int {
  @additions.sum(addition => line.buffers[addition.buffer].cost_of(addition.slots))
}

// The gains that the advice shows: one for each buffer, and their total if there are several.
spec fn gains_shown(advice: Advice) -> Int {
  advice.additions.size + Int(advice.additions.size > 1)
}

fn search(line: Line, trials: Trials, budget: Budget) -> List<Size> {
  match budget {
    :slots(count) => placement.search(line, trials, count)
    :money(amount) => purchase.search(line, trials, amount)
  }
}

// Returns none if there are no slots to advise.
pub fn advise(line: Line, trials: Trials, baseline: Baseline, budget: Budget) -> Advice? {
  // No slot that the search placed is left out.
  claim last search returned extra
    and (result is none) == (extra.sum() == 0)
    and if result is some(advice) { advice.additions.sum(each => each.slots) == extra.sum() }

  // The search favors a placement that was lucky in the shifts that it saw. So it gets shifts of
  // its own, and the gains are measured on those that it never saw.
  claim before placement.search(_, seen, _) {
    seen.first_shift >= trials.first_shift + trials.shifts
  }

  claim before purchase.search(_, seen, _) {
    seen.first_shift >= trials.first_shift + trials.shifts
  }

  // The advice is what the search found. Each gain is measured on the shifts of `trials`, and its
  // noise allows for all the gains that are shown beside it.
  claim if result is some(advice) {
    last search returned extra
      and advice.gain == noise.gain(
        baseline.outputs(),
        trials.outputs(with_extra_slots(line, extra)),
        gains_shown(advice),
      )
      and every addition in advice.additions {
        extra.get(addition.buffer) == addition.slots
          and addition.gain == noise.gain(
            trials.outputs(with_extra_slots(line, extra.with_item_at(addition.buffer, 0))),
            trials.outputs(with_extra_slots(line, extra)),
            gains_shown(advice),
          )
      }
  }

  search_trials = Trials { ..trials, first_shift: trials.first_shift + trials.shifts }
  extra = search(line, search_trials, budget)
  if extra.sum() == 0 { return none }

  chosen = extra.count(slots => slots > 0)
  comparisons = if chosen == 1 { 1 } else { chosen + 1 }  // each buffer's gain, and their total
  outputs = trials.outputs(with_extra_slots(line, extra))

  var additions = List<Addition>()
  for buffer, slots in extra {
    // No slot is left out. Without this, a proof that starts with no cache runs out of memory.
    invariant additions.sum(addition => addition.slots) == extra[..buffer].sum()

    // There will be `chosen` additions.
    invariant additions.size == extra[..buffer].count(each => each > 0)

    // Each is measured against the same placement without it.
    invariant every addition in additions {
      extra.get(addition.buffer) == addition.slots
        and addition.gain == noise.gain(
          trials.outputs(with_extra_slots(line, extra.with_item_at(addition.buffer, 0))),
          outputs,
          comparisons,
        )
    }

    if slots == 0 { continue }
    var others = copy extra
    others[buffer] = 0
    without = trials.outputs(with_extra_slots(line, others))
    additions.push(Addition { buffer, slots, gain: noise.gain(without, outputs, comparisons) })
  }

  Advice {
    additions,
    gain: noise.gain(baseline.outputs(), outputs, comparisons),
    is_still_filling: warmup.is_still_filling(trials.run(with_extra_slots(line, extra))),
  }
}
