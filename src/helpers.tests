import ./line { Line }
import ./line_file
import ./shift { StationResult, Tally }
import ./timesheet { Activity, Timesheet }

// Reads a line's description, in which a comma may stand for a line break.
pub fn read_line(text: Str) -> Line {
  line_file.parse(text.replace(",", "\n")) catch e { panic("{e.line_number}: {e.message}") }
}

// A station's result for a made-up shift, in which it spent these times and finished nothing.
pub fn spending(times: [(Activity, Int)]) -> StationResult {
  var timesheet = Timesheet(0)
  for (activity, time) in times {
    timesheet.begin(activity, timesheet.since)
    timesheet.close(timesheet.since + time)
  }

  StationResult { timesheet, tally: Tally {} }
}
