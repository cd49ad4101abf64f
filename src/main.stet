// bottleneck [FILE]
//
// Reads a production line, simulates it, and prints a report. Only this module uses ports.
import cli
import io
import system
import ./advice
import ./baseline
import ./bottleneck
import ./layout
import ./line { Line, Slots }
import ./line_file
import ./report
import ./trials { ShiftCount, Trials }

// Simulates a production line, names its bottleneck, and finds where extra slots help most.
data Options {
  file: cli.FileOrDash,     // the line's description, or - for standard input
  slots: Slots = 5,         // how many extra buffer slots to place; 0 skips the search
  shifts: ShiftCount = 50,  // how many shifts each trial runs; more give less noise
  seed: u64 = 1,            // the same seed gives the same report
}

Options is cli.Cli { file as "FILE" }

// The ways that a run can fail. Each one holds the message for the user.
type Failure = bad_line(Text) | read_failed(Text) | write_failed(Text)

fn read_line(file: cli.FileOrDash) -> Line {
  bytes = io.reader_or_stdin(file.path()).read_all() catch e { fail Failure.read_failed("{e}") }
  text = bytes.utf8() else fail Failure.bad_line("the file isn't UTF-8 text")
  line = line_file.parse(text) catch mistake {
    fail Failure.bad_line("line {mistake.line_number}: {mistake.message}")
  }

  layout.check(line) catch flaw { fail Failure.bad_line(flaw.message) }
  line
}

// Each section is printed as soon as it's known, since the later ones take many more trials.
fn print(section: Str) {
  io.write_stdout(section) catch e { fail Failure.write_failed("the report is incomplete: {e}") }
}

// It can't use the clock or the system's random numbers, so a seed repeats its report.
fn run(options: Options) uses files.read, Stdin, Stdout {
  claim before baseline.measure(_, used) {
    used.seed == options.seed and used.shifts == options.shifts
  }

  // Gains are found shift by shift, so each change meets the baseline's own line and shifts.
  claim before bottleneck.find(tried, used, base) {
    last baseline.measure(tried, used) returned measured and measured == base
  }

  claim before advice.advise(tried, used, base, budget) {
    budget == options.slots
      and last baseline.measure(tried, used) returned measured
      and measured == base
  }

  line = read_line(options.file)
  trials = Trials { seed: options.seed, shifts: options.shifts }
  today = baseline.measure(line, trials)
  print(report.output(line, trials, today))
  print("\n" + report.time(line, today))
  print("\n" + report.parts(line, today))
  print("\n" + report.limit(line, bottleneck.find(line, trials, today)))

  if options.slots == 0 { return }
  if line.buffers.is_empty() { return print("\n" + report.no_buffers()) }
  if not line.has_room() { return print("\n" + report.no_room()) }
  print("\n" + report.slots(line, options.slots, advice.advise(line, trials, today, options.slots)))
}

fn report_error(exit_code: u8, message: Str) -> u8 {
  io.report(exit_code, "bottleneck: {system.unquoted_line(message)}")
}

fn main() -> u8 {
  options = cli.read<Options>("bottleneck") catch e { return cli.report(e) }
  run(options) catch failure {
    return match failure {
      :bad_line(message) => report_error(1, message)
      :read_failed(message) => report_error(2, message)
      :write_failed(message) => report_error(3, message)
    }
  }

  0
}
