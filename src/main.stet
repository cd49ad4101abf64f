// bottleneck [FILE]
//
// Reads a production line, simulates it, and prints a report. Only this module uses ports.
import cli
import io
import system
import ./advice { Budget }
import ./baseline
import ./bottleneck
import ./layout
import ./line { Count, Line, Money, Slots }
import ./line_file
import ./report
import ./trials { ShiftCount, Trials }

// Simulates a production line, names its bottleneck, and finds where extra slots help most.
data Options {
  file: cli.FileOrDash,  // the line's description, or - for standard input
  slots: Slots?,  // how many extra buffer slots to place, 5 by default; 0 skips the search
  budget: Money?,  // the most to spend on slots, in place of --slots
  shifts: ShiftCount = 50,  // how many shifts each trial runs; more give less noise
  seed: u64 = 1,  // the same seed gives the same report
} where slots is none or budget is none, "--budget can't be used with --slots"

Options is cli.Cli { file as "FILE" }

const default_slots = 5

// Returns none if the user wants no advice on slots.
fn Options.slot_budget(self) -> Budget? {
  if @budget is some(amount) { return :money(amount) }
  :slots(try Count.of(@slots else default_slots))
}

// The ways that a run can fail. Each one holds the message for the user.
type Failure = bad_line(Text) | bad_option(Text) | read_failed(Text) | write_failed(Text)

fn read_line(file: cli.FileOrDash) -> Line {
  bytes = io.reader_or_stdin(file.path()).read_all() catch e { fail Failure.read_failed("{e}") }
  text = bytes.utf8() else fail Failure.bad_line("the file isn't UTF-8 text")
  line = line_file.parse(text) catch mistake {
    fail Failure.bad_line("line {mistake.line_number}: {mistake.message}")
  }

  layout.check(line) catch flaw { fail Failure.bad_line(flaw.message) }
  line
}

// Each section is printed as soon as it's known, since the later ones take many more trials.
fn print(section: Str) {
  io.write_stdout(section) catch e { fail Failure.write_failed("the report is incomplete: {e}") }
}

// It can't use the clock or the system's random numbers, so a seed repeats its report.
fn run(options: Options) uses files.read, Stdin, Stdout {
  claim before baseline.measure(_, used) {
    used.seed == options.seed and used.shifts == options.shifts
  }

  // Gains are found shift by shift, so each change meets the baseline's own line and shifts.
  claim before bottleneck.find(tried, used, base) {
    last baseline.measure(tried, used) returned measured and measured == base
  }

  claim before advice.advise(tried, used, base, budget) {
    (match budget {
      :money(amount) => options.budget == amount
      :slots(count) => options.budget is none and count == (options.slots else 5)
    })
      and last baseline.measure(tried, used) returned measured
      and measured == base
  }

  line = read_line(options.file)
  if options.budget is not none and not line.has_costs() {
    fail Failure.bad_option("--budget needs a line whose buffers have a `cost`")
  }

  trials = Trials { seed: options.seed, shifts: options.shifts }
  today = baseline.measure(line, trials)
  print(report.output(line, trials, today))
  print("\n" + report.time(line, today))
  print("\n" + report.parts(line, today))
  print("\n" + report.limit(line, bottleneck.find(line, trials, today)))

  budget = options.slot_budget() else return
  if line.buffers.is_empty() { return print("\n" + report.no_buffers()) }
  found = advice.advise(line, trials, today, budget)
    else return print("\n" + report.no_advice(line, budget))
  print("\n" + report.slots(line, today, budget, found))
}

fn report_error(exit_code: u8, message: Str) -> u8 {
  io.report(exit_code, "bottleneck: {system.unquoted_line(message)}")
}

fn main() -> u8 {
  options = cli.read<Options>("bottleneck") catch e { return cli.report(e) }
  run(options) catch failure {
    return match failure {
      :bad_line(message) => report_error(1, message)
      :bad_option(message) | :read_failed(message) => report_error(2, message)
      :write_failed(message) => report_error(3, message)
    }
  }

  0
}
