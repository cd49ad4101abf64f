// These tests run the real main on a simulated machine.
import server/scenarios { CommandResult, run_command, start_command }
import ./helpers { opening_lines, with_line_breaks }

// Nothing here is random, so the whole report can be worked out by hand. Fit takes a minute, and
// each of its parts costs Cut 30 seconds and Pins two lots of 6. At 54 seconds, Fit would make 6 or
// 7 more in each shift.
const steady = """
  shift 1h
  buffer frames 2
  buffer pins 2
  station Cut
    starts
    cycle 30s
    gives frames
  station Pins
    starts
    cycle 6s
    gives pins
  station Fit
    takes frames
    takes 2 pins
    cycle 1m
    ships
  """

const gearbox: [u8] = embed "../examples/gearbox.line"

fn with_tool(scene: fn()) {
  scenarios.run(main, autostart: false, files: [("steady", steady), ("gearbox", gearbox)], scene)
}

// Runs the tool on a description of a line.
fn run_on(text: Str, options: Str) -> CommandResult {
  run_command("- {options}", input: with_line_breaks(text))
}

// Returns the report of a run that has to succeed. By default, it skips the search for slots.
fn report_on(text: Str, options: Str = "--slots 0") -> Text {
  result = run_on(text, options)
  expect result.exit_code == 0
  result.stdout
}

// Returns a report's last section.
fn advice_in(report: Str) -> Text {
  "Where to " + (report.cut_text("\nWhere to ").1 else panic("there's no advice"))
}

test "the report on a steady line" with scenarios {
  expected = """
    Output over 10 shifts of 1h, with seed 1 (± is the trial noise, at 95% confidence)
      60.00 ± 0.00 parts a shift.
      That's 100% of the line's rating, which is 60.00 with no variation, stops, scrap or rework.

    Where the time goes
      Station  Working  Starved  Blocked  Changeover  Broken
      Cut        50.0%     0.0%    50.0%        0.0%    0.0%
      Pins       20.0%     0.0%    80.0%        0.0%    0.0%
      Fit       100.0%     0.0%     0.0%        0.0%    0.0%

    Where the parts go, in all the shifts together
      Station   Good  Scrapped  Reworked
      Cut        600         0         0
      Pins     1,200         0         0
      Fit        600         0         0

        On the line as shifts began     70
      + Started from raw material    1,800
      - Built into another part      1,200
      - Scrapped                         0
      - Shipped                        600
      = On the line as shifts ended     70

    Bottleneck: Fit
      Speeding up Fit adds the most output.

      With 10% less time at  Gain a shift   Noise
      Cut                           +0.00  ± 0.47  inconclusive
      Pins                          +0.00  ± 0.47  inconclusive
      Fit                           +6.60  ± 0.48  clear gain

    Where to put 5 extra slots
      Inconclusive: the best placement found changes output by +0.00 a shift, within the noise of ± 0.36.
      More --shifts would lower the noise.

      Buffer  Slots now  Add  Gain a shift   Noise
      frames          2   +5         +0.00  ± 0.36  inconclusive

    """
  with_tool(() => {
    expect run_command("steady --shifts 10") == CommandResult { stdout: expected }
  })
}

test "a seed repeats its report, and another seed gives other numbers" with scenarios {
  with_tool(() => {
    first = run_command("gearbox --shifts 2 --slots 1 --seed 7")
    expect first.exit_code == 0
    expect run_command("gearbox --shifts 2 --slots 1 --seed 7") == first
    expect run_command("gearbox --shifts 2 --slots 1 --seed 8").stdout.lines()[1]
      != first.stdout.lines()[1]
  })
}

test "the defaults are 5 slots, 50 shifts and seed 1" with scenarios {
  with_tool(() => {
    expect run_command("steady") == run_command("steady --slots 5 --shifts 50 --seed 1")
  })
}

test "slots that help are recommended, if any are asked for and there's a buffer" with scenarios {
  with_tool(() => {
    helped = report_on(
      """
        shift 2h, buffer a 0, station A, starts, gives a, cycle 30s, variation 80%
        station B, takes a, ships, cycle 30s, variation 80%
        """,
      "--shifts 5",
    )
    expect helped.contains("Where to put 5 extra slots\n  The best placement found adds ")
    expect helped.ends_with("clear gain\n")
    expect not run_command("steady --slots 0").stdout.contains("slot")
    expect report_on("station A, starts, ships, cycle 1m", "--shifts 5")
      .ends_with("has no buffers.\n")
  })
}

test "jams, full loops and a short warm-up are pointed out" with scenarios {
  start = "shift 1h, station A, starts, cycle 10s, gives a,"
  finish = "station B, takes a, cycle 20s, ships,"
  with_tool(() => {
    expect report_on(
      "buffer a 1, buffer b 1, {start} rework 1% to b, {finish} takes b",
      "--shifts 5",
    ).contains("Warning: the line jammed for good in 5 shifts")
    expect report_on("buffer a 1, {start} {finish} rework 20% to a", "--shifts 5")
      .contains("Warning: a loop filled up")
    expect report_on("buffer a 9999, {start} {finish}", "--shifts 5")
      .contains("`warmup` longer than 1h")
  })
}

test "the rating isn't called a limit, since rework that leaves another way beats it"
    with scenarios {
  with_tool(() => {
    text = report_on(
      """
        buffer a 2, buffer r 2, station Test, starts, gives a, cycle 10s, rework 30% to r
        station Pack, takes a, ships, cycle 1m
        station Repair, takes r, ships, cycle 1m
        """,
      "--shifts 5",
    )
    expect text.lines()[2].starts_with("  That's 14")
    expect not text.contains("allows")
  })
}

// B goes on emptying the buffer, so nothing would stop even if A couldn't swap.
test "a full loop isn't said to be certain to stop the line" with scenarios {
  with_tool(() => {
    text = report_on(
      """
        buffer a 1, station Cut, starts, gives a, cycle 10s
        station A, takes a, ships, cycle 1m, rework 10% to a
        station B, takes a, ships, cycle 1m
        """,
      "--shifts 5",
    )
    expect text.contains("a loop filled up") and not text.contains("would have stopped")
  })
}

// Every run begins with the oven in order, so after 8 hours it's still broken too seldom.
test "a warm-up that's short beside a repair comes with a warning" with scenarios {
  oven = "station Oven, starts, ships, cycle 10m, breaks every 100h for 24h"
  with_tool(() => {
    expect report_on(oven, "--shifts 5").contains(
      "Warning: the warm-up is too short for Oven's cycle or stops, so the figures may be off. "
        + "Try `warmup 121h`.\n"
    )

    // Five shifts meet too few breakdowns whatever the warm-up, and that's the only warning left.
    text = report_on("warmup {each("0s", "121h")}, {oven}", "--shifts 5")
    expect text.count("Warning") == 1 and text.contains("too few of Oven's breakdowns")
  })
}

test "a warm-up that's longer than a file may give isn't advised" with scenarios {
  with_tool(() => {
    expect opening_lines(report_on("station Kiln, starts, cycle 30000h, ships")) == [
      "0.00 ± 0.00 parts a shift.",
      "Warning: the warm-up is too short for Kiln's cycle or stops, so the figures may be off.",
    ]
  })
}

// Returns the shortest time that follows a warning's advice, which may have none.
fn advised_warmup(warning: Str) -> Text? {
  if warning.cut_text("Try `warmup ").1 is some(rest) { return Text(rest.trim_suffix("`.")) }
  hours = try warning.cut_text("Try a `warmup` longer than ").1
  "{hours.trim_suffix("h.")}.001h"
}

// Between them, these get each warning about the warm-up in each section that can have it.
test "every warm-up that the report advises is one that a file may give" with scenarios {
  (pack, slots) = each(
    ("takes a, cycle {each("300h", "20000h", "20000.001h", "100000h")}", each(2, 9999)),
    ("takes 900 a, cycle 1h", 900),
  )
  line = """
    shift 50000h, buffer a {slots}, station Cut, starts, gives a, cycle 100h
    station Pack, ships, {pack}
    """
  warmup = each("9999h", "10001h", "99999h", "100000h")
  with_tool(() => {
    for row in report_on("warmup {warmup}, {line}", "--shifts 20 --slots 1").lines() {
      advised = advised_warmup(row) else continue
      kiln = "warmup {advised}, station Kiln, starts, ships, cycle 1000h"
      expect run_on(kiln, "--shifts 5").stderr == ""
    }
  })
}

// While Test can pile parts up in front of Pack, it also sends more to Repair, which ships them.
// That ends when the buffer is full, so neither of these gains would last.
test "a gain that's measured while a buffer fills comes with a warning" with scenarios {
  split = """
    buffer repairs 5, station Test, starts, gives passed, cycle 1m, rework 50% to repairs
    station Repair, takes repairs, ships, cycle 20s
    station Pack, takes passed, ships
    """
  with_tool(() => {
    slots = report_on("buffer passed 2, {split}, cycle 3m", "--shifts 20 --slots 900")
    expect slots.contains("The best placement found adds ")
    expect slots.count("Warning") == 2
    expect slots.contains("Warning: with these slots, {output_changes}")
    expect slots.contains("Warning: with these slots, the buffers were still filling up")

    speedup = report_on("buffer passed 300, {split}, cycle 118s", "--shifts 20 --slots 0")
    expect speedup.contains("Speeding up Test adds the most output.")
    expect speedup.count("Warning") == 1
    expect speedup.contains("Warning: with Test quicker, the buffers were still filling up")
  })
}

// Repair finishes 5.33 parts a shift and gets 1.5% of them all, so the line can keep up only 356.
const overloaded_bench = """
  station Make, starts, cycle 55s, breaks every 1h for 5m, gives parts
  station Test, takes parts, cycle 58s, rework 1.5% to repairs, ships
  station Repair, takes repairs, cycle 90m, ships
  """

const output_changes =
  "the output changes after a longer warm-up, so the figures may be off. " + "Try `warmup 80h`."

test "an overloaded repair bench comes with a warning, and no payback" with scenarios {
  buffers = "margin 10, buffer parts 20 cost 100, buffer repairs 10 cost 100"
  with_tool(() => {
    text = report_on("{buffers}, {overloaded_bench}", "--seed 3")
    expect opening_lines(text) == [
      "470.40 ± 11.25 parts a shift.",
      "That's 95% of the line's rating, which is 496.54 with no variation, stops, scrap or rework.",
      "Warning: {output_changes}",
    ]
    expect advice_in(text) == """
      Where to put 5 extra slots
        The best placement found adds 11.68 ± 10.52 parts a shift.
        It costs 500.
        Warning: with these slots, {output_changes}

        Buffer   Slots now  Add  Cost  Gain a shift    Noise
        repairs         10   +5   500        +11.68  ± 10.52  clear gain

      """
  })
}

// Mould makes 480 caps a shift, so the line ships 0.53 in the long run.
test "an assembly that's slow to fill comes with a warning" with scenarios {
  with_tool(() => {
    text = report_on(
      """
        buffer caps 900, station Mould, starts, cycle 1m, gives caps
        station Pack, takes 900 caps, cycle 5m, ships
        """,
      "--slots 5",
    )
    expect opening_lines(text) == [
      "0.94 ± 0.07 parts a shift.",
      "That's 100% of the line's rating, which is 0.94 with no variation, stops, scrap or rework.",
      "Warning: {output_changes}",
    ]
    expect text.contains("lower the noise.\n  Warning: with these slots, {output_changes}\n\n")
  })
}

test "slots that unsettle a settled line come with a warning, and no payback" with scenarios {
  buffers = "margin 10, buffer parts 20 max 20, buffer repairs 1 cost 100"
  with_tool(() => {
    text = report_on("{buffers}, {overloaded_bench}", "--slots 12")
    expect opening_lines(text)[0] == "339.44 ± 32.22 parts a shift." and text.count("Warning") == 1
    expect advice_in(text) == """
      Where to put 12 extra slots
        The best placement found adds 136.92 ± 30.67 parts a shift.
        It costs 1,200.
        Warning: with these slots, {output_changes}

        Buffer   Slots now  Add   Cost  Gain a shift    Noise
        repairs          1  +12  1,200       +136.92  ± 30.67  clear gain

      """
  })
}

// The buffer before Weld always pays, while the rest of the line settles early or late. Spare's
// cycle may be too long for the warm-up, and Test may pile parts up or overload Repair.
test "a clear gain has a payback exactly when neither line is warned of as unsettled"
    with scenarios {
  text = """
    margin 10, warmup {each("0s", "8h")}, buffer blanks 0 cost 100
    station Press, starts, cycle 3m, variation 80%, gives blanks
    station Weld, takes blanks, cycle 3m, variation 80%, ships
    station Spare, starts, cycle {each("1h", "2h")}, ships
    buffer repairs {each("2 max 2", "9 max 9", "900 max 900", "2 cost 1")}
    station Test, starts, cycle 3m, rework 5% to repairs, ships
    station Repair, takes repairs, cycle {each("20m", "90m")}, ships
    """
  with_tool(() => {
    whole = report_on(text, "--slots 8")
    advice = advice_in(whole)
    is_unsettled = opening_lines(whole).any(row => row.contains("warm-up"))
    expect advice.contains("The best placement found adds")
    expect advice.contains("It pays for itself") == not (is_unsettled or advice.contains("Warning"))
  })
}

// Spare is the busiest, but it makes only 2 of the 371 parts in a shift.
test "with no clear gain, a spare that can't add the most isn't named" with scenarios {
  with_tool(() => {
    text = report_on("""
      warmup 21h, buffer a 2, buffer b 2
      station Cut, starts, cycle 60s, gives a
      station Press, takes a, cycle 30s, breaks every 3h for 2h, gives b
      station Pack, takes b, cycle 20s, ships
      station Spare, starts, cycle 4h, gives b
      """)
    expect text.cut_text("Bottleneck: ").1 == """
      Cut
        Speeding up one station showed no clear gain.
        Of those that might add the most, Cut is starved or blocked the least.

        With 10% less time at  Gain a shift    Noise
        Cut                          +16.60  ± 30.31  inconclusive
        Press                         +2.62  ± 12.41  inconclusive
        Pack                          +0.00   ± 0.19  inconclusive
        Spare                         +0.16   ± 0.19  inconclusive

      """
  })
}

test "stations that tie all might add the most, so the first is named over a rival" with scenarios {
  with_tool(() => {
    text = report_on("""
      buffer a 2, buffer b 2
      station Cut, starts, cycle 60s, gives a
      station Bend, takes a, cycle 30s, gives b
      station Pack, takes b, cycle 60s, ships
      """)
    expect text.cut_text("Bottleneck: ").1 == """
      Cut
        Speeding up one station showed no clear gain.
        Of those that might add the most, Cut is starved or blocked the least.
        Its lead is inconclusive over: Pack.

        With 10% less time at  Gain a shift   Noise
        Cut                           +0.00  ± 0.18  inconclusive
        Bend                          +0.00  ± 0.18  inconclusive
        Pack                          +0.00  ± 0.18  inconclusive

      """
  })
}

// With these seeds no shift meets a stop, though in the long run the stations make 446.65 and
// 447.32.
test "an output that rare stops make look certain comes with a warning" with scenarios {
  oven = "warmup 8h, station Oven, starts, ships, cycle 1m, breaks every 200h for 90m"
  press = "warmup 11h, station Press, starts, ships, cycle 1m, changeover every 20000 parts for 2h"
  figures: List<Text> = [
    "450.00 ± 0.00 parts a shift.",
    "That's 100% of the line's rating, which is 450.00 with no variation, stops, scrap or rework.",
  ]
  with_tool(() => {
    expect opening_lines(report_on("shift 7.5h, {oven}", "--slots 0 --seed 3"))
      == figures + [
        "Warning: these shifts meet too few of Oven's breakdowns, so the noise may be too small. "
          + "Try `--shifts 1067`.",
      ]
    expect opening_lines(report_on("shift 7.5h, {press}", "--slots 0 --seed 2"))
      == figures + [
        "Warning: these shifts meet too few of Press's changeovers, so the noise may be too small. "
          + "Try `--shifts 1778`.",
      ]
  })
}

test "a seldom stop that's too short to matter gets no warning" with scenarios {
  oven = "station Oven, starts, ships, cycle 1m, breaks every 100h for 5m"
  with_tool(() => {
    expect opening_lines(report_on(oven)) == [
      "479.98 ± 0.05 parts a shift.",
      "That's 100% of the line's rating, which is 480.00 with no variation, stops, scrap or rework.",
    ]
  })
}

// Fit needs a reject for every good part, and the good parts fill their buffer first.
const jamming = """
  buffer bodies 2, buffer lids 2
  station Mould, starts, cycle 30s, gives bodies, rework 5% to lids
  station Fit, takes bodies, takes lids, cycle 40s, ships
  """

test "a branch that jams while another runs comes with a warning" with scenarios {
  with_tool(() => {
    expect opening_lines(report_on("{jamming}, station Hand, starts, cycle 5m, ships")) == [
      "96.00 ± 0.00 parts a shift.",
      "That's 100% of the line's rating, which is 96.00 with no variation, stops, scrap or rework.",
      "Warning: blocked from start to end of a shift: Mould (50 shifts).",
      "Warning: starved from start to end of every shift: Fit.",
    ]
  })
}

test "an assembly that never gets its parts comes with a warning" with scenarios {
  with_tool(() => {
    text = report_on("""
      buffer a 4, station Cut, starts, cycle 20s, gives a
      station Pair, takes 2 a, cycle 30s, ships
      station Single, takes a, cycle 15s, ships
      """)
    expect opening_lines(text) == [
      "1440.00 ± 0.00 parts a shift.",
      "That's 100% of the line's rating, which is 1440.00 with no variation, stops, scrap or rework.",
      "Warning: starved from start to end of every shift: Pair.",
    ]
  })
}

test "a jam of the whole line gets only its own warning" with scenarios {
  with_tool(() => {
    text = report_on(jamming)
    expect opening_lines(text) == [
      "0.00 ± 0.00 parts a shift.",
      "Warning: the line jammed for good in 50 shifts, with every station starved or blocked.",
    ]
    expect text.contains(
      "Mould is starved or blocked the least.\n  Its lead is inconclusive over: Fit."
    )
  })
}

// Cut's rejects go into `right`, which so gets more parts than `left`, and fills up sooner or
// later.
fn lopsided(right: Str, rework: Int) -> Text {
  """
    margin 10, buffer left 2 max 2, buffer right {right}
    station Cut, starts, cycle 1m, rework {rework}% to right, gives left
    station Turn, starts, cycle 1m, gives right
    station Join, takes left, takes right, cycle 50s, ships
    """
}

test "slots that only put off a jam come with a warning, and no payback" with scenarios {
  with_tool(() => {
    text = report_on(lopsided("2 cost 10 module 110", 10), "--budget 1200")
    expect advice_in(text) == """
      Where to spend 1,200
        The best placement found adds 9.18 ± 8.28 parts a shift.
        It costs 1,100.
        Warning: with these slots, the line jammed for good in 50 shifts, with every station starved or blocked.

        Buffer  Slots now   Add   Cost  Gain a shift   Noise
        right           2  +110  1,100         +9.18  ± 8.28  clear gain

      """
  })
}

// These jam in no shift, in some or in all.
test "the advice warns of the very jams that the file would report with its slots" with scenarios {
  (start, rework, added) = ("warmup {each("0s", "1h", "8h")}", each(0, 1, 10), each(3, 12, 50, 400))
  with_tool(() => {
    edited = report_on("{start}, {lopsided("{2 + added}", rework)}", "--shifts 10 --slots 0")
    whole = report_on("{start}, {lopsided("2 cost 1", rework)}", "--shifts 10 --slots {added}")
    advice = advice_in(whole)
    if opening_lines(edited).first_where(row => row.contains("jammed")) is some(warning) {
      expect advice.lines().first_where(row => row.contains("Warning"))?.trim()
        == warning.replace("Warning: ", "Warning: with these slots, ")
      expect not advice.contains("It pays for itself")
    } else {
      expect not advice.contains("jammed")
    }
  })
}

// The example line, with these settings for its five buffers.
fn gearbox_with(settings: [Str]) -> Text {
  var text = "", at = 0
  for row in gearbox.utf8_lossy().lines() {
    if row.starts_with("#") { continue }  // Its commas would be taken for line breaks.
    text += row
    if row.starts_with("buffer") {
      text += " {settings[at]}"
      at += 1
    }

    text += "\n"
  }

  text
}

test "slots are kept within a max" with scenarios {
  with_tool(() => {
    expect advice_in(report_on(gearbox_with(["", "max 3", "", "", ""]), "--slots 5")) == """
      Where to put 5 extra slots
        The best placement found adds 15.54 ± 3.43 parts a shift.

        Buffer    Slots now  Add  Gain a shift   Noise
        castings          2   +4        +11.92  ± 2.96  clear gain
        housings          2   +1         +4.68  ± 1.56  clear gain

        A buffer's gain is with the other slots in place.

      """
  })
}

test "too little room for the slots, or none, is pointed out" with scenarios {
  full = steady.replace("frames 2", "frames 2 max 2")
  with_tool(() => {
    one_free = full.replace("pins 2", "pins 2 max 3")
    expect advice_in(report_on(one_free, "--slots 5000")).starts_with(
      "Where to put 1 extra slot\n  There's room for only 1 of the 5,000 slots.\n  Inconclusive"
    )
    expect advice_in(report_on(one_free, "--slots 1"))
      .starts_with("Where to put 1 extra slot\n  Inconclusive")
    expect advice_in(report_on(full.replace("pins 2", "pins 2 max 2"), "--slots 5"))
      == "Where to put extra slots\n  No buffer has room for another slot.\n"
  })
}

const press_weld = """
  station Press, starts, cycle 40s, breaks every 40m for 3m, gives blanks
  station Weld, takes blanks, cycle 42s, variation 20%, ships
  """

test "slots are placed in whole modules" with scenarios {
  text = "buffer blanks 1 module 4, buffer frames 0 module 4, "
    + press_weld.replace("ships", "gives frames")
    + ", station Pack, takes frames, cycle 39s, variation 30%, ships"
  with_tool(() => {
    expect advice_in(report_on(text, "--slots 8")) == """
      Where to put 8 extra slots
        The best placement found adds 63.84 ± 3.61 parts a shift.

        Buffer  Slots now  Add  Gain a shift   Noise
        blanks          1   +4        +15.26  ± 1.44  clear gain
        frames          0   +4        +49.74  ± 3.02  clear gain

        A buffer's gain is with the other slots in place.

      """
  })
}

test "slots that modules leave over aren't in the gain, the cost or the payback" with scenarios {
  with_tool(() => {
    expect advice_in(report_on("margin 3, buffer blanks 1 cost 75 module 4, {press_weld}", ""))
      == """
        Where to put 4 extra slots
          Whole modules use only 4 of the 5 slots.
          The best placement found adds 15.78 ± 1.24 parts a shift.
          It costs 300.
          It pays for itself in 7 shifts (6 to 7 within the noise).

          Buffer  Slots now  Add  Cost  Gain a shift   Noise
          blanks          1   +4   300        +15.78  ± 1.24  clear gain

        """
  })
}

// The advice on the steady line, with these settings for its two buffers of 2 slots.
fn steady_advice(frames: Str, pins: Str, slots: Int) -> Text {
  text = steady.replace("frames 2", "frames 2 {frames}").replace("pins 2", "pins 2 {pins}")
  advice_in(report_on(text, "--shifts 2 --slots {slots}"))
}

test "slots that are left over are blamed on the room only if it's all used" with scenarios {
  with_tool(() => {
    expect steady_advice("module 4 max 10", "max 3", 1000)
      .starts_with("Where to put 9 extra slots\n  There's room for only 9 of the 1,000 slots.\n")
    expect steady_advice("module 4 max 11", "max 3", 1000)
      .starts_with("Where to put 9 extra slots\n  Whole modules use only 9 of the 1,000 slots.\n")
    expect steady_advice("module 4", "max 3", 3)
      .starts_with("Where to put 1 extra slot\n  Whole modules use only 1 of the 3 slots.\n")
  })
}

test "with no place for a module, the reason is given" with scenarios {
  (frames, pins, slots, reason) = each(
    ("module 4", "module 5", 3, "No whole module fits in 3 slots."),
    ("module 2", "module 2", 1, "No whole module fits in 1 slot."),
    ("module 1000000000", "max 2", 1000, "No whole module fits in 1,000 slots."),
    ("module 4", "module 2 max 3", 3, "No whole module fits in 3 slots."),
    ("module 4 max 2", "module 4 max 2", 3, "No whole module fits in 3 slots."),
    ("module 4 max 2", "module 4 max 2", 4, "No buffer has room for another slot."),
    ("module 4 max 5", "max 2", 4, "No buffer has room for a whole module."),
  )
  with_tool(() => {
    expect steady_advice(frames, pins, slots) == "Where to put extra slots\n  {reason}\n"
  })
}

test "on a line with costs, the slots are priced even if their gain is inconclusive"
    with scenarios {
  text = "margin 12, " + gearbox_with(["max 2", "max 2", "max 6 cost 20", "max 1", "max 3"])
  with_tool(() => {
    expect advice_in(report_on(text, "--slots 1 --shifts 30")) == """
      Where to put 1 extra slot
        Inconclusive: the best placement found changes output by +0.43 a shift, within the noise of ± 0.43.
        More --shifts would lower the noise.
        It costs 20.

        Buffer  Slots now  Add  Cost  Gain a shift   Noise
        gears           4   +1    20         +0.43  ± 0.43  inconclusive

      """
  })
}

test "slots that clearly gain get a payback" with scenarios {
  text = gearbox_with(["max 4 cost 150", "max 3 cost 900", "max 4", "max 1", "max 3 cost 5"])
  with_tool(() => {
    expect advice_in(report_on("margin 400, {text}", "--slots 5")) == """
      Where to put 3 extra slots
        There's room for only 3 of the 5 slots.
        The best placement found adds 11.18 ± 2.53 parts a shift.
        It costs 1,200.
        It pays for itself in 1 shift (1 to 1 within the noise).

        Buffer    Slots now  Add  Cost  Gain a shift   Noise
        castings          2   +2   300         +7.56  ± 1.91  clear gain
        housings          2   +1   900         +4.88  ± 1.36  clear gain

        A buffer's gain is with the other slots in place.

      """
  })
}

test "max, cost, module and margin change nothing but the advice" with scenarios {
  text = gearbox_with(["max 4 cost 150", "cost 900 module 5", "max 4", "max 1", "max 3"])
  with_tool(() => {
    expect run_on("{text}margin 3", "--shifts 5 --slots 0")
      == run_command("gearbox --shifts 5 --slots 0")
  })
}

const press_trim_pack = """
  station Press, starts, cycle 20s, changeover every 6 parts for 90s, gives blanks
  station Trim, takes blanks, cycle 36s, gives trimmed
  station Pack, takes trimmed, cycle 10s, ships
  """

test "a buffer with room but no cost is a mistake, beside one that has a cost" with scenarios {
  text = "buffer blanks 1 cost 250, buffer trimmed 1 max 2, {press_trim_pack}"
  with_tool(() => {
    result = run_on(text, "")
    expect result.exit_code == 1 and result.stdout == ""
    expect result.stderr.starts_with("bottleneck: line 2: trimmed has room")
  })
}

test "a budget goes to the slots that ship the most for it" with scenarios {
  set_time_limit(120s)
  text = gearbox_with(["max 12 cost 150", "cost 900 max 5", "max 4", "max 3 cost 1200", "max 3"])
  with_tool(() => {
    expect advice_in(report_on("margin 12.50, {text}", "--budget 3000")) == """
      Where to spend 3,000
        The best placement found adds 24.00 ± 3.97 parts a shift.
        It costs 3,000.
        It pays for itself in 10 shifts (9 to 12 within the noise).

        Buffer    Slots now  Add   Cost  Gain a shift   Noise
        castings          2   +8  1,200        +16.34  ± 3.72  clear gain
        housings          2   +2  1,800         +7.86  ± 2.43  clear gain

        A buffer's gain is with the other slots in place.

      """
  })
}

test "money that would add nothing is left over" with scenarios {
  text = "margin 0.35, buffer blanks 0 cost 250 max 12, buffer trimmed 1 cost 40 max 4, "
  with_tool(() => {
    expect advice_in(report_on(text + press_trim_pack, "--budget 5000")) == """
      Where to spend 5,000
        The best placement found adds 204.14 ± 0.23 parts a shift.
        It costs 750.
        It pays for itself in 11 shifts (11 to 11 within the noise).

        Buffer  Slots now  Add  Cost  Gain a shift   Noise
        blanks          0   +3   750       +204.14  ± 0.23  clear gain

      """
  })
}

test "a budget buys whole modules" with scenarios {
  set_time_limit(120s)
  text = gearbox_with([
    "module 4 cost 150",
    "cost 120 module 5",
    "module 12 max 400 cost 50",
    "max 1",
    "max 3",
  ])
  with_tool(() => {
    expect advice_in(report_on("margin 12.50, {text}", "--budget 3000")) == """
      Where to spend 3,000
        The best placement found adds 35.08 ± 4.11 parts a shift.
        It costs 3,000.
        It pays for itself in 7 shifts (7 to 8 within the noise).

        Buffer    Slots now  Add   Cost  Gain a shift   Noise
        castings          2  +12  1,800        +20.40  ± 3.76  clear gain
        housings          2  +10  1,200        +15.40  ± 3.21  clear gain

        A buffer's gain is with the other slots in place.

      """
  })
}

test "a module is bought whole, and no more of them than help" with scenarios {
  text = """
    margin 2, buffer blanks 0 module 5 cost 20
    station Press, starts, cycle 20s, changeover every 10 parts for 3m, gives blanks
    station Weld, takes blanks, cycle 40s, ships
    """
  with_tool(() => {
    expect advice_in(report_on(text, "--budget 5000")) == """
      Where to spend 5,000
        The best placement found adds 205.78 ± 0.42 parts a shift.
        It costs 100.
        It pays for itself in 1 shift (1 to 1 within the noise).

        Buffer  Slots now  Add  Cost  Gain a shift   Noise
        blanks          0   +5   100       +205.78  ± 0.42  clear gain

      """
  })
}

test "with nothing to buy, the first reason that applies is given" with scenarios {
  (blanks, trimmed, reason) = each(
    ("cost 250", "cost 40", "No placement that was tried adds any output."),
    ("cost 601", "cost 600", "No placement that was tried adds any output."),
    ("cost 601", "cost 40 max 1", "No slot fits the budget."),
    ("cost 601 max 1", "max 1", "No buffer has room for another slot."),
    ("cost 150 module 4 max 5", "max 1", "No placement that was tried adds any output."),
    ("cost 151 module 4", "cost 1 module 4 max 4", "No whole module fits the budget."),
    ("cost 1000000000 module 1000000000", "max 1", "No slot fits the budget."),
    ("cost 1 module 4 max 4", "max 1", "No buffer has room for a whole module."),
    ("cost 1 module 4 max 1", "max 1", "No buffer has room for another slot."),
  )
  text = "margin 2, buffer blanks 1 {blanks}, buffer trimmed 1 {trimmed}, "
    + press_trim_pack.replace("changeover every 6 parts for 90s", "")
  with_tool(() => {
    expect advice_in(report_on(text, "--budget 600")) == "Where to spend 600\n  {reason}\n"
  })
}

// During Join's changeover, a slot on one side is no use without one on the other.
const paired = """
  buffer built 2 cost 100, buffer tested 2 cost 100, buffer washed 2 cost 100
  buffer labelled 2 cost 100, buffer left 0 cost 100, buffer right 0 cost 100
  station Left, starts, cycle 60s, gives left
  station Right, starts, cycle 60s, gives right
  station Join, takes left, takes right, cycle 30s, changeover every 5 parts for 2.5m, gives built
  station Test, takes built, cycle 20s, gives tested
  station Wash, takes tested, cycle 20s, gives washed
  station Label, takes washed, cycle 20s, gives labelled
  station Pack, takes labelled, cycle 20s, ships
  """

test "an assembly's two buffers get their slots together" with scenarios {
  set_time_limit(120s)
  (options, heading) =
    each(("--slots 4", "Where to put 4 extra slots"), ("--budget 500", "Where to spend 500"))
  with_tool(() => {
    expect advice_in(report_on(paired, options)) == """
      {heading}
        The best placement found adds 137.22 ± 0.40 parts a shift.
        It costs 400.

        Buffer  Slots now  Add  Cost  Gain a shift   Noise
        left            0   +2   200       +137.22  ± 0.40  clear gain
        right           0   +2   200       +137.22  ± 0.40  clear gain

        A buffer's gain is with the other slots in place.

      """
  })
}

test "an odd slot doesn't keep an assembly's buffers from theirs" with scenarios {
  set_time_limit(120s)
  with_tool(() => {
    expect advice_in(report_on(paired, "--slots 5")).contains("adds 137.22 ± 0.42 parts a shift.")
  })
}

test "a budget is refused beside --slots, out of range or without costs" with scenarios {
  priced = "buffer blanks 1 cost 250, buffer trimmed 1 cost 40, {press_trim_pack}"
  (text, options) = each(
    (priced, "600 --slots 5"),
    (priced, "600 --slots 0"),
    (priced, "0"),
    (priced, "1000000001"),
    (priced, "1.5"),
    (Text(steady), "600"),
    (Text("station A, starts, ships, cycle 1m"), "600"),
  )
  with_tool(() => {
    result = run_on(text, "--budget {options}")
    expect result.exit_code == 2 and result.stdout == "" and result.stderr.contains("--budget")
  })
}

test "each kind of mistake has its message and exit code" with scenarios {
  with_tool(() => {
    expect run_on("shift 1h, station A", "--shifts 5")
      == CommandResult { exit_code: 1, stderr: "bottleneck: line 2: A needs a `cycle`\n" }
    expect run_on("", "--shifts 5")
      == CommandResult { exit_code: 1, stderr: "bottleneck: there are no stations\n" }
    expect run_command("x")
      == CommandResult { exit_code: 2, stderr: "bottleneck: \"x\": no such file or folder\n" }
    expect run_command("steady --shifts 1").exit_code == 2
    expect run_command("--help").stdout.contains("usage")
  })
}

test "a report that can't be written is an error" with scenarios {
  with_tool(() => {
    process = start_command("steady")
    process.close_output()
    expect process.wait_for_exit(1m) == 3
  })
}
