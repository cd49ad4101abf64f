// Runs the real main on a simulated machine. The tests here are of the command itself: the whole
// report, its options and its exit codes. Those in end_to_end/ use the same helpers, by subject.
import server/scenarios { CommandResult, run_command, start_command, write_file }
import ./end_to_end/samples { gearbox, gearbox_with, press_trim_pack, steady }
import ./helpers { with_line_breaks }

pub fn with_tool(scene: fn()) {
  scenarios.run(main, autostart: false, files: [("steady", steady), ("gearbox", gearbox)], scene)
}

// Runs the tool on a description of a line.
pub fn run_on(text: Str, options: Str) -> CommandResult {
  run_command("- {options}", input: with_line_breaks(text))
}

// Returns the report of a run that has to succeed. By default, it skips the search for slots.
pub fn report_on(text: Str, options: Str = "--slots 0") -> Text {
  result = run_on(text, options)
  expect result.exit_code == 0
  result.stdout
}

// Returns a report's last section.
pub fn advice_in(report: Str) -> Text {
  "Where to " + (report.cut_text("\nWhere to ").1 else panic("there's no advice"))
}

test "the report on a steady line" with scenarios {
  expected = """
    Output over 10 shifts of 1h, with seed 1 (± is the trial noise, at 95% confidence)
      60.00 ± 0.00 parts a shift.
      That's 100% of the line's rating, which is 60.00 with no variation, stops, scrap or rework.

    Where the time goes
      Station  Working  Starved  Blocked  Changeover  Broken
      Cut        50.0%     0.0%    50.0%        0.0%    0.0%
      Pins       20.0%     0.0%    80.0%        0.0%    0.0%
      Fit       100.0%     0.0%     0.0%        0.0%    0.0%

    Where the parts go, in all the shifts together
      Station   Good  Scrapped  Reworked
      Cut        600         0         0
      Pins     1,200         0         0
      Fit        600         0         0

        On the line as shifts began     70
      + Started from raw material    1,800
      - Built into another part      1,200
      - Scrapped                         0
      - Shipped                        600
      = On the line as shifts ended     70

    Bottleneck: Fit
      Speeding up Fit adds the most output.

      With 10% less time at  Gain a shift   Noise
      Cut                           +0.00  ± 0.47  inconclusive
      Pins                          +0.00  ± 0.47  inconclusive
      Fit                           +6.60  ± 0.48  clear gain

    Where to put 5 extra slots
      Inconclusive: the best placement found changes output by +0.00 a shift, within the noise of ± 0.36.
      More --shifts would lower the noise.

      Buffer  Slots now  Add  Gain a shift   Noise
      frames          2   +5         +0.00  ± 0.36  inconclusive

    """
  with_tool(() => {
    expect run_command("steady --shifts 10") == CommandResult { stdout: expected }
  })
}

test "the report on a named file, with an odd shift, a # in a name and no buffers" with scenarios {
  expected = """
    Output over 50 shifts of 440m, with seed 1 (± is the trial noise, at 95% confidence)
      480.00 ± 0.00 parts a shift.
      That's 100% of the line's rating, which is 480.00 with no variation, stops, scrap or rework.

    Where the time goes
      Station   Working  Starved  Blocked  Changeover  Broken
      Press #2   100.0%     0.0%     0.0%        0.0%    0.0%

    Where the parts go, in all the shifts together
      Station     Good  Scrapped  Reworked
      Press #2  24,000         0         0

        On the line as shifts began      50
      + Started from raw material    24,000
      - Built into another part           0
      - Scrapped                          0
      - Shipped                      24,000
      = On the line as shifts ended      50

    Bottleneck: Press #2
      Speeding up Press #2 adds the most output.

      With 10% less time at  Gain a shift   Noise
      Press #2                     +53.30  ± 0.15  clear gain

    Where to put extra slots
      This line has no buffers.

    """
  with_tool(() => {
    write_file(
      "press.line",
      with_line_breaks("shift 440m, station Press #2, starts, cycle 55s, ships"),
    )
    expect run_command("press.line") == CommandResult { stdout: expected }
  })
}

test "the rating isn't called a limit, since rework that leaves another way beats it"
    with scenarios {
  with_tool(() => {
    text = report_on(
      """
        buffer a 2, buffer r 2, station Test, starts, gives a, cycle 10s, rework 30% to r
        station Pack, takes a, ships, cycle 1m
        station Repair, takes r, ships, cycle 1m
        """,
      "--shifts 5",
    )
    expect text.lines()[2].starts_with("  That's 14")
    expect not text.contains("allows")
  })
}

test "a seed repeats its report, and another seed gives other numbers" with scenarios {
  with_tool(() => {
    first = run_command("gearbox --shifts 2 --slots 1 --seed 7")
    expect first.exit_code == 0
    expect run_command("gearbox --shifts 2 --slots 1 --seed 7") == first
    expect run_command("gearbox --shifts 2 --slots 1 --seed 8").stdout.lines()[1]
      != first.stdout.lines()[1]
  })
}

test "the defaults are 5 slots, 50 shifts and seed 1" with scenarios {
  with_tool(() => {
    expect run_command("steady") == run_command("steady --slots 5 --shifts 50 --seed 1")
  })
}

test "max, cost, module and margin change nothing but the advice" with scenarios {
  text = gearbox_with(["max 4 cost 150", "cost 900 module 5", "max 4", "max 1", "max 3"])
  with_tool(() => {
    expect run_on("{text}margin 3", "--shifts 5 --slots 0")
      == run_command("gearbox --shifts 5 --slots 0")
  })
}

test "each kind of mistake has its message and exit code" with scenarios {
  with_tool(() => {
    expect run_on("shift 1h, station A", "--shifts 5")
      == CommandResult { exit_code: 1, stderr: "bottleneck: line 2: A needs a `cycle`\n" }
    expect run_on("", "--shifts 5")
      == CommandResult { exit_code: 1, stderr: "bottleneck: there are no stations\n" }
    expect run_command("x")
      == CommandResult { exit_code: 2, stderr: "bottleneck: \"x\": no such file or folder\n" }
    expect run_command("steady --shifts 1").exit_code == 2
    expect run_command("--help").stdout.contains("usage")
  })
}

test "a buffer with room but no cost is a mistake, beside one that has a cost" with scenarios {
  text = "buffer blanks 1 cost 250, buffer trimmed 1 max 2, {press_trim_pack}"
  with_tool(() => {
    result = run_on(text, "")
    expect result.exit_code == 1 and result.stdout == ""
    expect result.stderr.starts_with("bottleneck: line 2: trimmed has room")
  })
}

test "a budget is refused beside --slots, out of range or without costs" with scenarios {
  priced = "buffer blanks 1 cost 250, buffer trimmed 1 cost 40, {press_trim_pack}"
  (text, options) = each(
    (priced, "600 --slots 5"),
    (priced, "600 --slots 0"),
    (priced, "0"),
    (priced, "1000000001"),
    (priced, "1.5"),
    (Text(steady), "600"),
    (Text("station A, starts, ships, cycle 1m"), "600"),
  )
  with_tool(() => {
    result = run_on(text, "--budget {options}")
    expect result.exit_code == 2 and result.stdout == "" and result.stderr.contains("--budget")
  })
}

test "a report that can't be written is an error" with scenarios {
  with_tool(() => {
    process = start_command("steady")
    process.close_output()
    expect process.wait_for_exit(1m) == 3
  })
}
