import ./line { Line }
import ./line_file
import ./shift { StationResult, Tally }
import ./timesheet { Activity, Timesheet }

// In a test's description of a line, a comma may stand for a line break.
pub fn with_line_breaks(text: Str) -> Text { text.replace(",", "\n") }

pub fn read_line(text: Str) -> Line {
  line_file.parse(with_line_breaks(text)) catch e { panic("{e.line_number}: {e.message}") }
}

// The sentences that open a report or one of its sections, from below the heading to the first gap.
pub fn opening_lines(text: Str) -> List<Text> {
  text.cut_text("\n\n").0.lines()[1..].map(row => Text(row.trim()))
}

// A station's result for a made-up shift, in which it spent these times and finished nothing.
pub fn spending(times: [(Activity, Int)]) -> StationResult {
  var timesheet = Timesheet(0)
  for (activity, time) in times {
    timesheet.begin(activity, timesheet.since)
    timesheet.close(timesheet.since + time)
  }

  StationResult { timesheet, tally: Tally {} }
}
