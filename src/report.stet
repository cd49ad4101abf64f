// Words the findings. Each section is a heading and some indented lines.
import unicode { Align }
import ./baseline { Baseline }
import ./line { Line, hour, minute, second }
import ./noise { Estimate }
import ./timesheet { Activity }
import ./trials { Trials }

pub fn output(line: Line, trials: Trials, baseline: Baseline) -> Text {
  var body = "{with_noise(baseline.output)} parts a shift.\n"
  if baseline.rating.mean > 0 {
    share = 100.0 * F64(baseline.output.mean.units) / F64(baseline.rating.mean.units)
    body += "That's {share.to_fixed(0)}% of the {baseline.rating.mean} "
      + "that the slowest machine's rating allows.\n"
  }

  heading = "Output over {trials.shifts.with_commas()} shifts of {duration(line.shift)}, "
    + "with seed {trials.seed} (± is the trial noise, at 95% confidence)"
  section(heading, body + warnings(line, baseline))
}

fn warnings(line: Line, baseline: Baseline) -> Text {
  var text = ""
  jams = baseline.shifts.count(shift => shift.is_jammed)
  if jams > 0 {
    text += "Warning: the line jammed for good in {jams.with_noun("shift", "shifts")}, "
      + "with every station starved or blocked.\n"
  }

  gridlocks = baseline.shifts.sum(shift => shift.gridlocks)
  if gridlocks > 0 {
    text += "Warning: a loop filled up {gridlocks.with_noun("time", "times")} in these shifts, "
      + "and its machines had to swap parts.\nA line that can't do that would have stopped.\n"
  }

  if line.warmup > 0 and baseline.is_still_filling() {
    text += "Warning: the buffers were still filling up after the warm-up. "
      + "Try a `warmup` longer than {duration(line.warmup)}.\n"
  }

  text
}

pub fn time(line: Line, baseline: Baseline) -> Text {
  var rows: List<List<Text>> = [["Station"] + Activity.all.map(activity => Text(activity.title))]
  for at, station in baseline.stations {
    rows.push([line.stations[at].name] + station.shares.map(share => "{share}%"))
  }

  section("Where the time goes", grid(rows))
}

pub fn parts(line: Line, baseline: Baseline) -> Text {
  var rows: List<List<Text>> = [["Station", "Good", "Scrapped", "Reworked"]]
  for at, station in baseline.stations {
    counts = [station.tally.good, station.tally.scrapped, station.tally.reworked]
    rows.push([line.stations[at].name] + counts.map(count => count.with_commas()))
  }

  ledger = baseline.ledger
  account: List<List<Text>> = [
    ["  On the line as shifts began", ledger.opening.with_commas()],
    ["+ Started from raw material", ledger.started.with_commas()],
    ["- Built into another part", ledger.joined.with_commas()],
    ["- Scrapped", ledger.scrapped.with_commas()],
    ["- Shipped", ledger.shipped.with_commas()],
    ["= On the line as shifts ended", ledger.closing.with_commas()],
  ]
  section("Where the parts go, in all the shifts together", grid(rows) + "\n" + grid(account))
}

fn section(heading: Str, body: Str) -> Text {
  var text = "{heading}\n"
  for row in body.lines() {
    text += if row.is_empty() { "\n" } else { "  {row}\n" }
  }

  text
}

// Lays out a table that has names in its first column, and numbers in the rest.
fn grid(rows: [List<Text>]) -> Text {
  alignments = List.filled_by(rows[0].size, at => if at == 0 { Align.left } else { Align.right })
  unicode.format_table(rows, alignments)
}

fn with_noise(estimate: Estimate) -> Text { "{estimate.mean} ± {estimate.noise}" }

// Writes a time from the file in the largest unit that shows it exactly.
fn duration(micros: Int) -> Text {
  for (suffix, unit) in [("h", hour), ("m", minute)] {
    if micros >= unit and micros % (unit / 10) == 0 { return in_units(micros, unit) + suffix }
  }

  in_units(micros, second) + "s"
}

fn in_units(micros: Int, unit: Int) -> Text {
  (F64(micros) / F64(unit)).to_fixed(3).without_trailing_zeros()
}

expect [8 * hour, 450 * minute, 440 * minute, 2500 * 1000].map(micros => duration(micros))
  == ["8h", "7.5h", "440m", "2.5s"]
