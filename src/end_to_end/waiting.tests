// The warnings about jams, swaps and stations that only wait.
import server/scenarios
import ../helpers { opening_lines }
import ../main { advice_in, report_on, with_tool }

// Fit needs a reject for every good part, and the good parts fill their buffer first.
const jamming = """
  buffer bodies 2, buffer lids 2
  station Mould, starts, cycle 30s, gives bodies, rework 5% to lids
  station Fit, takes bodies, takes lids, cycle 40s, ships
  """

// Cut's rejects go into `right`, which so gets more parts than `left`, and fills up sooner or
// later.
fn lopsided(right: Str, rework: Int) -> Text {
  """
    margin 10, buffer left 2 max 2, buffer right {right}
    station Cut, starts, cycle 1m, rework {rework}% to right, gives left
    station Turn, starts, cycle 1m, gives right
    station Join, takes left, takes right, cycle 50s, ships
    """
}

test "jams, full loops and a short warm-up are pointed out" with scenarios {
  start = "shift 1h, station A, starts, cycle 10s, gives a,"
  finish = "station B, takes a, cycle 20s, ships,"
  with_tool(() => {
    expect report_on(
      "buffer a 1, buffer b 1, {start} rework 1% to b, {finish} takes b",
      "--shifts 5",
    ).contains("Warning: the line jammed for good in 5 shifts")
    expect report_on("buffer a 1, {start} {finish} rework 20% to a", "--shifts 5")
      .contains("Warning: a loop filled up")
    expect report_on("buffer a 9999, {start} {finish}", "--shifts 5")
      .contains("`warmup` longer than 1h")
  })
}

// B goes on emptying the buffer, so nothing would stop even if A couldn't swap.
test "a full loop isn't said to be certain to stop the line" with scenarios {
  with_tool(() => {
    text = report_on(
      """
        buffer a 1, station Cut, starts, gives a, cycle 10s
        station A, takes a, ships, cycle 1m, rework 10% to a
        station B, takes a, ships, cycle 1m
        """,
      "--shifts 5",
    )
    expect text.contains("a loop filled up") and not text.contains("would have stopped")
  })
}

test "a loop that is out of flow order, and short of a shared part, still swaps" with scenarios {
  line = """
    buffer a 0 max 0, buffer b 0 max 0, buffer c 0, buffer seals 0 max 0
    station Test, takes c, cycle 1m, rework 30% to a, ships
    station Seal, takes b, takes seals, cycle 10s, gives c
    station Cut, starts, cycle 10s, gives a
    station Glue, takes b, cycle 10s, gives c
    station Fit, takes a, takes seals, cycle 10s, gives b
    station Seals, starts, cycle 10s, gives seals
    """
  with_tool(() => {
    text = report_on(line, "--slots 2")
    expect opening_lines(text) == [
      "338.06 ± 3.17 parts a shift.",
      "That's 70% of the line's rating, which is 480.00 with no variation, stops, scrap or rework.",
      "Warning: a loop filled up 7,097 times in these shifts, and its machines had to swap parts.",
      "A line that can't do that would have waited, and might have stopped for good.",
    ]
    expect text.contains("  Seal      9,881 ") and text.contains("  Glue     14,119 ")
    expect advice_in(text) == """
      Where to put 2 extra slots
        Inconclusive: the best placement found changes output by +0.00 a shift, within the noise of ± 0.15.
        More --shifts would lower the noise.

        Buffer  Slots now  Add  Gain a shift   Noise
        c               0   +2         +0.00  ± 0.15  inconclusive

      """
  })
}

test "a jam of the whole line gets only its own warning" with scenarios {
  with_tool(() => {
    text = report_on(jamming)
    expect opening_lines(text) == [
      "0.00 ± 0.00 parts a shift.",
      "Warning: the line jammed for good in 50 shifts, with every station starved or blocked.",
    ]
    expect text.contains(
      "Mould is starved or blocked the least.\n  Its lead is inconclusive over: Fit."
    )
  })
}

test "a branch that jams while another runs comes with a warning" with scenarios {
  with_tool(() => {
    expect opening_lines(report_on("{jamming}, station Hand, starts, cycle 5m, ships")) == [
      "96.00 ± 0.00 parts a shift.",
      "That's 100% of the line's rating, which is 96.00 with no variation, stops, scrap or rework.",
      "Warning: blocked from start to end of a shift: Mould (50 shifts).",
      "Warning: starved from start to end of every shift: Fit.",
    ]
  })
}

test "an assembly that never gets its parts comes with a warning" with scenarios {
  with_tool(() => {
    text = report_on("""
      buffer a 4, station Cut, starts, cycle 20s, gives a
      station Pair, takes 2 a, cycle 30s, ships
      station Single, takes a, cycle 15s, ships
      """)
    expect opening_lines(text) == [
      "1440.00 ± 0.00 parts a shift.",
      "That's 100% of the line's rating, which is 1440.00 with no variation, stops, scrap or rework.",
      "Warning: starved from start to end of every shift: Pair.",
    ]
  })
}

test "slots that only put off a jam come with a warning, and no payback" with scenarios {
  with_tool(() => {
    text = report_on(lopsided("2 cost 10 module 110", 10), "--budget 1200")
    expect advice_in(text) == """
      Where to spend 1,200
        The best placement found adds 9.18 ± 8.28 parts a shift.
        It costs 1,100.
        Warning: with these slots, the line jammed for good in 50 shifts, with every station starved or blocked.

        Buffer  Slots now   Add   Cost  Gain a shift   Noise
        right           2  +110  1,100         +9.18  ± 8.28  clear gain

      """
  })
}

// These jam in no shift, in some or in all.
test "the advice warns of the very jams that the file would report with its slots" with scenarios {
  (start, rework, added) = ("warmup {each("0s", "1h", "8h")}", each(0, 1, 10), each(3, 12, 50, 400))
  with_tool(() => {
    edited = report_on("{start}, {lopsided("{2 + added}", rework)}", "--shifts 10 --slots 0")
    whole = report_on("{start}, {lopsided("2 cost 1", rework)}", "--shifts 10 --slots {added}")
    advice = advice_in(whole)
    if opening_lines(edited).first_where(row => row.contains("jammed")) is some(warning) {
      expect advice.lines().first_where(row => row.contains("Warning"))?.trim()
        == warning.replace("Warning: ", "Warning: with these slots, ")
      expect not advice.contains("It pays for itself")
    } else {
      expect not advice.contains("jammed")
    }
  })
}
