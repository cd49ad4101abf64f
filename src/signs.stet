// The signs that a line's figures may not last: which are looked for, and which withhold a payback.
// warmup.stet has the checks of the warm-up, and report.stet words each sign as a warning.
import ./line { Line }
import ./shift { Shift }
import ./trials { Trials }
import ./warmup { Shortfall }

// `Signs {}` has none. All but the jams are signs that the line hasn't settled.
pub data Signs {
  jams: Size = 0,                     // the shifts in which the line jammed for good
  short_warmup: Shortfall? = none,    // beside a station's cycle and stops
  is_still_filling: Bool = false,     // Parts were piling up during the shifts.
  changes_with_warmup: Bool = false,  // A longer warm-up gives another output.
}

// The lines that the report gives figures for. Each is checked for filling up, and for whatever
// else its row says. Only today's is checked for a short warm-up, since neither a speed-up nor
// extra slots can make a cycle or a stop longer.
pub table Subject | counts_jams: Bool | checks_length: Bool | tries_longer: Bool {
  today           | true              | true                | true
  with_speedup    | false             | false               | false
  with_slots      | true              | false               | true
}

pub spec fn shows_unsettled(signs: Signs) -> Bool {
  signs.short_warmup is not none or signs.is_still_filling or signs.changes_with_warmup
}

// `shifts` are the ones that `trials` gives for this line.
pub fn find(subject: Subject, line: Line, trials: Trials, shifts: [Shift]) -> Signs {
  // No jam of today's line or the advised one is left out.
  claim if subject is not :with_speedup { result.jams == shifts.count(shift => shift.is_jammed) }

  // A warm-up of 0s is taken as meant. After any other, no check's finding is dropped.
  claim if line.warmup == 0 {
    not shows_unsettled(result)
  } else {
    result.is_still_filling == warmup.is_still_filling(shifts)
      and if subject is :today { result.short_warmup == warmup.shortfall(line) }
  }

  jams = if subject.counts_jams { shifts.count(shift => shift.is_jammed) } else { 0 }
  if line.warmup == 0 { return Signs { jams } }

  outputs = shifts.map(shift => shift.ledger.shipped)
  Signs {
    jams,
    short_warmup: if subject.checks_length { warmup.shortfall(line) } else { none },
    is_still_filling: warmup.is_still_filling(shifts),
    changes_with_warmup: subject.tries_longer and warmup.changes_output(line, trials, outputs),
  }
}

// A jam of today's line is the one sign that leaves a payback, since the slots may cure it.
pub fn withhold_payback(today: Signs, with_slots: Signs) -> Bool {
  Signs { ..today, jams: 0 } != Signs {} or with_slots != Signs {}
}
