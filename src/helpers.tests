import ./line { Line }
import ./line_file
import ./noise { Estimate }
import ./shift { StationResult, Tally }
import ./timesheet { Activity, Timesheet }

// In a test's description of a line, a comma may stand for a line break.
pub fn with_line_breaks(text: Str) -> Text { text.replace(",", "\n") }

pub fn read_line(text: Str) -> Line {
  line_file.parse(with_line_breaks(text)) catch e { panic("{e.line_number}: {e.message}") }
}

// Four stations in a row. `times` gives its shift and warm-up. Its three buffers have no slots, and
// any other settings in `buffers`.
pub fn row_of(times: Str, stations: [Str], buffers: [Str] = ["", "", ""]) -> Line {
  read_line("""
    {times}
    buffer ab 0 {buffers[0]}, buffer bc 0 {buffers[1]}, buffer cd 0 {buffers[2]}
    station A, starts, gives ab, {stations[0]}
    station B, takes ab, gives bc, {stations[1]}
    station C, takes bc, gives cd, {stations[2]}
    station D, takes cd, ships, {stations[3]}
    """)
}

// Returns the mean and the noise.
pub fn as_floats(estimate: Estimate) -> (F64, F64) {
  (F64(estimate.mean.units) / 100.0, F64(estimate.noise.units) / 100.0)
}

// The sentences that open a report or one of its sections, from below the heading to the first gap.
pub fn opening_lines(text: Str) -> List<Text> {
  text.cut_text("\n\n").0.lines()[1..].map(row => Text(row.trim()))
}

// A station's result for a made-up shift, in which it spent these times and finished nothing.
pub fn spending(times: [(Activity, Int)]) -> StationResult {
  var timesheet = Timesheet(0)
  for (activity, time) in times {
    timesheet.begin(activity, timesheet.since)
    timesheet.close(timesheet.since + time)
  }

  StationResult { timesheet, tally: Tally {} }
}
