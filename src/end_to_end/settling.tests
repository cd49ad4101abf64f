// The warnings that a line hasn't settled, and the payback that they withhold.
import server/scenarios
import ../helpers { opening_lines }
import ../main { advice_in, report_on, run_on, with_tool }

// Repair finishes 5.33 parts a shift and gets 1.5% of them all, so the line can keep up only 356.
const overloaded_bench = """
  station Make, starts, cycle 55s, breaks every 1h for 5m, gives parts
  station Test, takes parts, cycle 58s, rework 1.5% to repairs, ships
  station Repair, takes repairs, cycle 90m, ships
  """

const output_changes =
  "the output changes after a longer warm-up, so the figures may be off. " + "Try `warmup 80h`."

// Returns the shortest time that follows a warning's advice, which may have none.
fn advised_warmup(warning: Str) -> Text? {
  if warning.cut_text("Try `warmup ").1 is some(rest) { return Text(rest.trim_suffix("`.")) }
  hours = try warning.cut_text("Try a `warmup` longer than ").1
  "{hours.trim_suffix("h.")}.001h"
}

// Every run begins with the oven in order, so after 8 hours it's still broken too seldom.
test "a warm-up that's short beside a repair comes with a warning" with scenarios {
  oven = "station Oven, starts, ships, cycle 10m, breaks every 100h for 24h"
  with_tool(() => {
    expect report_on(oven, "--shifts 5").contains(
      "Warning: the warm-up is too short for Oven's cycle or stops, so the figures may be off. "
        + "Try `warmup 121h`.\n"
    )

    // Five shifts meet too few breakdowns whatever the warm-up, and that's the only warning left.
    text = report_on("warmup {each("0s", "121h")}, {oven}", "--shifts 5")
    expect text.count("Warning") == 1 and text.contains("too few of Oven's breakdowns")
  })
}

test "a warm-up that's longer than a file may give isn't advised" with scenarios {
  with_tool(() => {
    expect opening_lines(report_on("station Kiln, starts, cycle 30000h, ships")) == [
      "0.00 ± 0.00 parts a shift.",
      "Warning: the warm-up is too short for Kiln's cycle or stops, so the figures may be off.",
    ]
  })
}

// Between them, these get each warning about the warm-up in each section that can have it.
test "every warm-up that the report advises is one that a file may give" with scenarios {
  (pack, slots) = each(
    ("takes a, cycle {each("300h", "20000h", "20000.001h", "100000h")}", each(2, 9999)),
    ("takes 900 a, cycle 1h", 900),
  )
  line = """
    shift 50000h, buffer a {slots}, station Cut, starts, gives a, cycle 100h
    station Pack, ships, {pack}
    """
  warmup = each("9999h", "10001h", "99999h", "100000h")
  with_tool(() => {
    for row in report_on("warmup {warmup}, {line}", "--shifts 20 --slots 1").lines() {
      advised = advised_warmup(row) else continue
      kiln = "warmup {advised}, station Kiln, starts, ships, cycle 1000h"
      expect run_on(kiln, "--shifts 5").stderr == ""
    }
  })
}

// While Test can pile parts up in front of Pack, it also sends more to Repair, which ships them.
// That ends when the buffer is full, so neither of these gains would last.
test "a gain that's measured while a buffer fills comes with a warning" with scenarios {
  split = """
    buffer repairs 5, station Test, starts, gives passed, cycle 1m, rework 50% to repairs
    station Repair, takes repairs, ships, cycle 20s
    station Pack, takes passed, ships
    """
  with_tool(() => {
    slots = report_on("buffer passed 2, {split}, cycle 3m", "--shifts 20 --slots 900")
    expect slots.contains("The best placement found adds ")
    expect slots.count("Warning") == 2
    expect slots.contains("Warning: with these slots, {output_changes}")
    expect slots.contains("Warning: with these slots, the buffers were still filling up")

    speedup = report_on("buffer passed 300, {split}, cycle 118s", "--shifts 20 --slots 0")
    expect speedup.contains("Speeding up Test adds the most output.")
    expect speedup.count("Warning") == 1
    expect speedup.contains("Warning: with Test quicker, the buffers were still filling up")
  })
}

test "each section warns of its own line's filling up" with scenarios {
  line = """
    margin 10, buffer passed 400 cost 1, buffer repairs 5 max 5
    station Test, starts, cycle 1m, rework 50% to repairs, gives passed
    station Repair, takes repairs, cycle 20s, ships
    station Pack, takes passed, cycle 3m, ships
    """
  with_tool(() => {
    text = report_on(line, "--slots 900 --shifts 20")
    expect opening_lines(text) == [
      "399.65 ± 4.63 parts a shift.",
      "That's 250% of the line's rating, which is 160.00 with no variation, stops, scrap or rework.",
      "Warning: the buffers were still filling up after the warm-up. Try a `warmup` longer than 8h.",
      "Warning: the output changes after a longer warm-up, so the figures may be off. Try `warmup 80h`.",
    ]
    expect text.contains(
      "adds the most output.\n  Warning: with Test quicker, the buffers were still filling up "
        + "after the warm-up. Try a `warmup` longer than 8h.\n\n"
    )
    expect advice_in(text) == """
      Where to put 900 extra slots
        Inconclusive: the best placement found changes output by +0.00 a shift, within the noise of ± 0.24.
        More --shifts would lower the noise.
        It costs 900.
        Warning: with these slots, the buffers were still filling up after the warm-up. Try a `warmup` longer than 8h.

        Buffer  Slots now   Add  Cost  Gain a shift   Noise
        passed        400  +900   900         +0.00  ± 0.24  inconclusive

      """
  })
}

// Mould makes 480 caps a shift, so the line ships 0.53 in the long run.
test "an assembly that's slow to fill comes with a warning" with scenarios {
  with_tool(() => {
    text = report_on(
      """
        buffer caps 900, station Mould, starts, cycle 1m, gives caps
        station Pack, takes 900 caps, cycle 5m, ships
        """,
      "--slots 5",
    )
    expect opening_lines(text) == [
      "0.94 ± 0.07 parts a shift.",
      "That's 100% of the line's rating, which is 0.94 with no variation, stops, scrap or rework.",
      "Warning: {output_changes}",
    ]
    expect text.contains("lower the noise.\n  Warning: with these slots, {output_changes}\n\n")
  })
}

test "a short warm-up withholds the payback, and isn't warned of again with the slots"
    with scenarios {
  line = """
    margin 10, warmup 20m, buffer blanks 0 cost 100
    station Press, starts, cycle 40s, breaks every 40m for 5m, gives blanks
    station Weld, takes blanks, cycle 42s, variation 20%, ships
    """
  with_tool(() => {
    text = report_on(line, "--slots 3")
    expect opening_lines(text) == [
      "586.02 ± 6.27 parts a shift.",
      "That's 85% of the line's rating, which is 685.74 with no variation, stops, scrap or rework.",
      "Warning: the warm-up is too short for Press's cycle or stops, so the figures may be off. Try `warmup 1h`.",
    ]
    expect advice_in(text) == """
      Where to put 3 extra slots
        The best placement found adds 41.70 ± 2.15 parts a shift.
        It costs 300.

        Buffer  Slots now  Add  Cost  Gain a shift   Noise
        blanks          0   +3   300        +41.70  ± 2.15  clear gain

      """
  })
}

test "an overloaded repair bench comes with a warning, and no payback" with scenarios {
  buffers = "margin 10, buffer parts 20 cost 100, buffer repairs 10 cost 100"
  with_tool(() => {
    text = report_on("{buffers}, {overloaded_bench}", "--seed 3")
    expect opening_lines(text) == [
      "470.40 ± 11.25 parts a shift.",
      "That's 95% of the line's rating, which is 496.54 with no variation, stops, scrap or rework.",
      "Warning: {output_changes}",
    ]
    expect advice_in(text) == """
      Where to put 5 extra slots
        The best placement found adds 11.68 ± 10.52 parts a shift.
        It costs 500.
        Warning: with these slots, {output_changes}

        Buffer   Slots now  Add  Cost  Gain a shift    Noise
        repairs         10   +5   500        +11.68  ± 10.52  clear gain

      """
  })
}

test "slots that unsettle a settled line come with a warning, and no payback" with scenarios {
  buffers = "margin 10, buffer parts 20 max 20, buffer repairs 1 cost 100"
  with_tool(() => {
    text = report_on("{buffers}, {overloaded_bench}", "--slots 12")
    expect opening_lines(text)[0] == "339.44 ± 32.22 parts a shift." and text.count("Warning") == 1
    expect advice_in(text) == """
      Where to put 12 extra slots
        The best placement found adds 136.92 ± 30.67 parts a shift.
        It costs 1,200.
        Warning: with these slots, {output_changes}

        Buffer   Slots now  Add   Cost  Gain a shift    Noise
        repairs          1  +12  1,200       +136.92  ± 30.67  clear gain

      """
  })
}

test "with no warm-up, slots that only fill up get a payback and no warning" with scenarios {
  line = """
    margin 0.50, shift 7.5h, warmup 0s, buffer repairs 0 cost 10 module 5
    station Test, starts, cycle 1m, rework 20% to repairs, ships
    station Repair, takes repairs, cycle 20m, ships
    """
  with_tool(() => {
    text = report_on(line, "--budget 200")
    expect opening_lines(text) == [
      "116.86 ± 5.76 parts a shift.",
      "That's 26% of the line's rating, which is 450.00 with no variation, stops, scrap or rework.",
    ]
    expect not text.contains("Warning")
    expect advice_in(text) == """
      Where to spend 200
        The best placement found adds 84.34 ± 5.25 parts a shift.
        It costs 200.
        It pays for itself in 5 shifts (5 to 6 within the noise).

        Buffer   Slots now  Add  Cost  Gain a shift   Noise
        repairs          0  +20   200        +84.34  ± 5.25  clear gain

      """
  })
}

// The buffer before Weld always pays, while the rest of the line settles early or late. Spare's
// cycle may be too long for the warm-up, and Test may pile parts up or overload Repair.
test "a clear gain has a payback exactly when neither line is warned of as unsettled"
    with scenarios {
  text = """
    margin 10, warmup {each("0s", "8h")}, buffer blanks 0 cost 100
    station Press, starts, cycle 3m, variation 80%, gives blanks
    station Weld, takes blanks, cycle 3m, variation 80%, ships
    station Spare, starts, cycle {each("1h", "2h")}, ships
    buffer repairs {each("2 max 2", "9 max 9", "900 max 900", "2 cost 1")}
    station Test, starts, cycle 3m, rework 5% to repairs, ships
    station Repair, takes repairs, cycle {each("20m", "90m")}, ships
    """
  with_tool(() => {
    whole = report_on(text, "--slots 8")
    advice = advice_in(whole)
    is_unsettled = opening_lines(whole).any(row => row.contains("warm-up"))
    expect advice.contains("The best placement found adds")
    expect advice.contains("It pays for itself") == not (is_unsettled or advice.contains("Warning"))
  })
}
