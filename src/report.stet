// Words the findings. Each section is a heading and some indented lines.
import unicode { Align }
import ./advice { Advice, Budget }
import ./baseline { Baseline }
import ./bottleneck { Finding, speedup_percent }
import ./line { Count, Line, Money, Time, hour, max_time, minute, second }
import ./noise { Amount, Estimate, Verdict }
import ./payback
import ./shift { Shift }
import ./signs { Signs, shows_unsettled }
import ./stops
import ./timesheet { Activity }
import ./trials { Trials }
import ./warmup

pub fn output(line: Line, trials: Trials, baseline: Baseline) -> Text {
  var body = "{with_noise(baseline.output)} parts a shift.\n"
  if baseline.rating.mean > 0 {
    share = 100.0 * F64(baseline.output.mean.units) / F64(baseline.rating.mean.units)
    body += "That's {share.to_fixed(0)}% of the line's rating, which is {baseline.rating.mean} "
      + "with no variation, stops, scrap or rework.\n"
  }

  heading = "Output over {trials.shifts.with_commas()} shifts of {duration(line.shift)}, "
    + "with seed {trials.seed} (± is the trial noise, at 95% confidence)"
  section(heading, body + warnings(line, baseline))
}

spec fn spent_whole_shift(line: Line, shift: Shift, station: Int, activity: Activity) -> Bool {
  shift.stations.get(station)?.timesheet.spent[Int(activity)] == line.shift
}

spec fn was_blocked_for_a_shift(line: Line, shifts: [Shift], station: Int) -> Bool {
  any shift in shifts { spent_whole_shift(line, shift, station, :blocked) }
}

spec fn was_always_starved(line: Line, shifts: [Shift], station: Int) -> Bool {
  every shift in shifts { spent_whole_shift(line, shift, station, :starved) }
}

fn warnings(line: Line, baseline: Baseline) -> Text {
  // Nobody is left to trust the noise of shifts that met too few of some stop.
  claim if stops.has_rare_stop(line, baseline.shifts) { result.contains("Warning: ") }

  // Nor is anyone left to think that the whole line ran, when a station did nothing but wait.
  claim every at in 0..line.stations.size {
    if was_blocked_for_a_shift(line, baseline.shifts, at)
        or was_always_starved(line, baseline.shifts, at) {
      result.contains("Warning: ")
    }
  }

  var text = jam_warning(baseline.signs, "")
  swaps = baseline.shifts.sum(shift => shift.swaps)
  if swaps > 0 {
    text += "Warning: a loop filled up {swaps.with_noun("time", "times")} in these shifts, "
      + "and its machines had to swap parts.\n"
      + "A line that can't do that would have waited, and might have stopped for good.\n"
  }

  text += warmup_warnings(line, baseline.signs, "")
  if baseline.signs.jams == 0 {
    text += blocked_warning(line, baseline) + starved_warning(line, baseline)
  }

  text + rare_stop_warning(line, baseline)
}

// Here and below, `change` says how the line that showed these signs differs from today's.
fn jam_warning(signs: Signs, change: Str) -> Text {
  claim result.is_empty() == (signs.jams == 0)

  if signs.jams == 0 { return "" }
  "Warning: {change}the line jammed for good in {signs.jams.with_noun("shift", "shifts")}, "
    + "with every station starved or blocked.\n"
}

fn warmup_warnings(line: Line, signs: Signs, change: Str) -> Text {
  claim result.is_empty() != shows_unsettled(signs)

  var text = ""
  if signs.short_warmup is some(short) {
    text += "Warning: {change}the warm-up is too short for {line.stations[short.station].name}'s "
      + "cycle or stops, so the figures may be off."
    if Time.of(short.needed.round_up(hour)) is some(needed) { text += " {try_warmup(needed)}" }
    text += "\n"
  }

  if signs.is_still_filling {
    text += "Warning: {change}the buffers were still filling up after the warm-up."
    if line.warmup < max_time {
      text += " Try a `warmup` longer than {duration(line.warmup)}."
    }

    text += "\n"
  }

  if signs.changes_with_warmup {
    text += "Warning: {change}the output changes after a longer warm-up, so the figures may be "
      + "off. {try_warmup(warmup.longer(line))}\n"
  }

  text
}

// A Time is one that a file may give.
fn try_warmup(length: Time) -> Text { "Try `warmup {duration(length)}`." }

fn blocked_warning(line: Line, baseline: Baseline) -> Text {
  claim every at in 0..line.stations.size {
    if was_blocked_for_a_shift(line, baseline.shifts, at) { result.starts_with("Warning: ") }
  }

  var listed = List<Text>()
  for at, station in line.stations {
    count = baseline.whole_shifts(line, at, :blocked)
    if count > 0 {
      listed.push("{station.name} ({count.with_noun("shift", "shifts")})")
    }
  }

  if listed.is_empty() { return "" }
  "Warning: blocked from start to end of a shift: {listed.join(", ")}.\n"
}

// A station that's seldom needed, such as one for repairs, may well be starved for some shifts.
fn starved_warning(line: Line, baseline: Baseline) -> Text {
  claim every at in 0..line.stations.size {
    if was_always_starved(line, baseline.shifts, at) { result.starts_with("Warning: ") }
  }

  var listed = List<Text>()
  for at, station in line.stations {
    if baseline.whole_shifts(line, at, :starved) == baseline.shifts.size {
      listed.push(station.name)
    }
  }

  if listed.is_empty() { return "" }
  "Warning: starved from start to end of every shift: {listed.join(", ")}.\n"
}

fn rare_stop_warning(line: Line, baseline: Baseline) -> Text {
  stop = stops.rarest(line, baseline.shifts) else return ""
  var text = "Warning: these shifts meet too few of {line.stations[stop.station].name}'s "
    + "{stop.kind.name}, so the noise may be too small."
  if stop.shifts_advised(baseline.shifts.size) is some(count) { text += " Try `--shifts {count}`." }
  text + "\n"
}

pub fn time(line: Line, baseline: Baseline) -> Text {
  var rows: List<List<Text>> = [["Station"] + Activity.all.map(activity => Text(activity.title))]
  for at, station in baseline.stations {
    rows.push([line.stations[at].name] + station.shares.map(share => "{share}%"))
  }

  section("Where the time goes", grid(rows))
}

pub fn parts(line: Line, baseline: Baseline) -> Text {
  var rows: List<List<Text>> = [["Station", "Good", "Scrapped", "Reworked"]]
  for at, station in baseline.stations {
    counts = [station.tally.good, station.tally.scrapped, station.tally.reworked]
    rows.push([line.stations[at].name] + counts.map(count => count.with_commas()))
  }

  ledger = baseline.ledger
  account: List<List<Text>> = [
    ["  On the line as shifts began", ledger.opening.with_commas()],
    ["+ Started from raw material", ledger.started.with_commas()],
    ["- Built into another part", ledger.joined.with_commas()],
    ["- Scrapped", ledger.scrapped.with_commas()],
    ["- Shipped", ledger.shipped.with_commas()],
    ["= On the line as shifts ended", ledger.closing.with_commas()],
  ]
  section("Where the parts go, in all the shifts together", grid(rows) + "\n" + grid(account))
}

pub fn limit(line: Line, finding: Finding) -> Text {
  name = line.stations[finding.station].name
  var body = match finding.evidence {
    :speedup => "Speeding up {name} adds the most output.\n"
    :unclear_speedup => "Speeding up {name} seems to add the most output, "
      + "but that gain is inconclusive.\nMore --shifts would lower the noise.\n"
    :busy_time => "Speeding up one station showed no clear gain.\n"
      + "Of those that might add the most, {name} is starved or blocked the least.\n"
  }

  if not finding.rivals.is_empty() {
    rivals = finding.rivals.map(at => line.stations[at].name).join(", ")
    body += "Its lead is inconclusive over: {rivals}.\n"
  }

  body += warmup_warnings(line, finding.signs, "with {name} quicker, ")

  var rows: List<List<Text>> = [["With {speedup_percent}% less time at", "Gain a shift", "Noise"]]
  for at, gain in finding.gains { rows.push([line.stations[at].name] + gain_cells(gain)) }
  section("Bottleneck: {name}", body + "\n" + grid(rows))
}

pub fn slots(line: Line, baseline: Baseline, budget: Budget, advice: Advice) -> Text {
  placed = advice.additions.sum(addition => addition.slots)
  var body = ""
  if budget is :slots(asked) and placed < asked {
    limited_by = if line.free_slots() == placed { "There's room for" } else { "Whole modules use" }
    body += "{limited_by} only {placed.with_commas()} of the {asked.with_commas()} slots.\n"
  }

  body += "{conclusion(advice.gain)}\n"
  if line.has_costs() { body += "It costs {advice.cost.with_commas()}.\n" }
  change = "with these slots, "
  body += jam_warning(advice.signs, change) + warmup_warnings(line, advice.signs, change)
  body += payback_sentence(line, baseline.signs, advice)
  body += "\n{additions_table(line, advice)}"
  if advice.additions.size > 1 {
    body += "\nA buffer's gain is with the other slots in place.\n"
  }

  section(slots_heading(budget, placed), body)
}

pub fn no_advice(line: Line, budget: Budget) -> Text {
  reason = match budget {
    :slots(count) => why_nothing_is_placed(line, count)
    :money(amount) => why_nothing_is_bought(line, amount)
  }

  section(slots_heading(budget, 0), reason)
}

// --slots places any module that fits, so either there's no room, or the modules that have room are
// too large. If every module is too large, room wouldn't help, so it isn't blamed.
fn why_nothing_is_placed(line: Line, count: Count) -> Text {
  has_small_module = line.buffers.any(buffer => buffer.module <= count)
  if has_small_module and lack_of_room(line) is some(reason) { return reason }
  "No whole module fits in {count.with_noun("slot", "slots")}."
}

// A purchase needs room, then money, and then a gain. The reason is the first that's missing.
fn why_nothing_is_bought(line: Line, amount: Money) -> Text {
  if lack_of_room(line) is some(reason) { return reason }
  if not line.buffers.any(buffer => buffer.can_buy_slot(amount)) {
    return "No slot fits the budget."
  }

  if not line.buffers.any(buffer => buffer.can_buy_module(amount)) {
    return "No whole module fits the budget."
  }

  "No placement that was tried adds any output."
}

// Returns none if some buffer has room for a module.
fn lack_of_room(line: Line) -> Text? {
  if not line.has_room() { return "No buffer has room for another slot." }
  if not line.has_room_for_module() { return "No buffer has room for a whole module." }
  none
}

fn slots_heading(budget: Budget, placed: Int) -> Text {
  match budget {
    :money(amount) => "Where to spend {amount.with_commas()}"
    :slots(_) if placed == 0 => "Where to put extra slots"
    :slots(_) => "Where to put {placed.with_noun("extra slot", "extra slots")}"
  }
}

fn payback_sentence(line: Line, today: Signs, advice: Advice) -> Text {
  claim result.is_empty() == (payback.for_advice(line, today, advice) is none)

  shifts = payback.for_advice(line, today, advice) else return ""
  noun = if shifts.expected == 1 { "shift" } else { "shifts" }
  "It pays for itself in {shifts.expected.text().with_commas()} {noun} "
    + "({shifts.soonest.text().with_commas()} to {shifts.latest.text().with_commas()} "
    + "within the noise).\n"
}

fn additions_table(line: Line, advice: Advice) -> Text {
  var headings: List<Text> = ["Buffer", "Slots now", "Add"]
  if line.has_costs() { headings.push("Cost") }

  var rows: List<List<Text>> = [headings + ["Gain a shift", "Noise"]]
  for addition in advice.additions {
    buffer = line.buffers[addition.buffer]
    var cells: List<Text> = [buffer.name, buffer.slots.with_commas()]
    cells.push("+{addition.slots.with_commas()}")
    if line.has_costs() { cells.push(buffer.cost_of(addition.slots).with_commas()) }
    rows.push(cells + gain_cells(addition.gain))
  }

  grid(rows)
}

fn conclusion(gain: Estimate) -> Text {
  claim result.starts_with("Inconclusive") == (-gain.noise <= gain.mean <= gain.noise)

  // Nobody is told to buy slots for a loss, or for a gain that could be chance.
  claim result.starts_with("The best placement found adds") == (gain.mean > gain.noise)

  match gain.verdict() {
    :gain => "The best placement found adds {with_noise(gain)} parts a shift."
    :loss =>
      "Don't add them: the best placement found changes output by {with_noise(gain)} a shift."
    :inconclusive => "Inconclusive: the best placement found changes output by {signed(gain.mean)} "
      + "a shift, within the noise of ± {gain.noise}.\nMore --shifts would lower the noise."
  }
}

pub fn no_buffers() -> Text {
  section("Where to put extra slots", "This line has no buffers.")
}

fn gain_cells(gain: Estimate) -> List<Text> {
  // The verdict that's printed is the one that the figures beside it call for.
  claim result.size == 3
  claim (result[2] == "inconclusive") == (-gain.noise <= gain.mean <= gain.noise)
  claim (result[2] == "clear gain") == (gain.mean > gain.noise)
  claim (result[2] == "clear loss") == (gain.mean < -gain.noise)

  [signed(gain.mean), "± {gain.noise}", verdict_word(gain.verdict())]
}

table verdict_word(verdict: Verdict) -> Str {
  :gain         => "clear gain"
  :loss         => "clear loss"
  :inconclusive => "inconclusive"
}

fn signed(amount: Amount) -> Text {
  if amount >= 0 { "+{amount}" } else { "{amount}" }
}

fn section(heading: Str, body: Str) -> Text {
  var text = "{heading}\n"
  for row in body.lines() {
    text += if row.is_empty() { "\n" } else { "  {row}\n" }
  }

  text
}

// Lays out a table that has names in its first column, and numbers under its other headings.
fn grid(rows: [List<Text>]) -> Text {
  alignments = List.filled_by(rows[0].size, at => if at == 0 { Align.left } else { Align.right })
  unicode.format_table(rows, alignments)
}

fn with_noise(estimate: Estimate) -> Text { "{estimate.mean} ± {estimate.noise}" }

// Writes a time from the file in the largest unit that shows it exactly.
fn duration(micros: Int) -> Text {
  for (suffix, unit) in [("h", hour), ("m", minute)] {
    if micros >= unit and micros % (unit / 10) == 0 { return in_units(micros, unit) + suffix }
  }

  in_units(micros, second) + "s"
}

fn in_units(micros: Int, unit: Int) -> Text {
  (F64(micros) / F64(unit)).to_fixed(3).without_trailing_zeros()
}

expect [8 * hour, 450 * minute, 440 * minute, 2500 * 1000].map(micros => duration(micros))
  == ["8h", "7.5h", "440m", "2.5s"]

test "slots are recommended only when their gain is above the noise" {
  expect conclusion(Estimate { mean: 3.01, noise: 3 })
    == "The best placement found adds 3.01 ± 3.00 parts a shift."
  expect conclusion(Estimate { mean: each(-3, 0, 3), noise: 3 }).starts_with("Inconclusive: ")
  expect conclusion(Estimate { mean: -3.01, noise: 3 }).starts_with("Don't add them: ")
}
