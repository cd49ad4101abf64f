// The advice under --slots.
import server/scenarios { run_command }
import ../main { advice_in, report_on, with_tool }
import ./samples { gearbox_with, steady }

const press_weld = """
  station Press, starts, cycle 40s, breaks every 40m for 3m, gives blanks
  station Weld, takes blanks, cycle 42s, variation 20%, ships
  """

// The advice on the steady line, with these settings for its two buffers of 2 slots.
fn steady_advice(frames: Str, pins: Str, slots: Int) -> Text {
  text = steady.replace("frames 2", "frames 2 {frames}").replace("pins 2", "pins 2 {pins}")
  advice_in(report_on(text, "--shifts 2 --slots {slots}"))
}

test "slots that help are recommended, if any are asked for and there's a buffer" with scenarios {
  with_tool(() => {
    helped = report_on(
      """
        shift 2h, buffer a 0, station A, starts, gives a, cycle 30s, variation 80%
        station B, takes a, ships, cycle 30s, variation 80%
        """,
      "--shifts 5",
    )
    expect helped.contains("Where to put 5 extra slots\n  The best placement found adds ")
    expect helped.ends_with("clear gain\n")
    expect not run_command("steady --slots 0").stdout.contains("slot")
    expect report_on("station A, starts, ships, cycle 1m", "--shifts 5")
      .ends_with("has no buffers.\n")
  })
}

test "slots are kept within a max" with scenarios {
  set_time_limit(120s)
  with_tool(() => {
    expect advice_in(report_on(gearbox_with(["", "max 3", "", "", ""]), "--slots 5")) == """
      Where to put 5 extra slots
        The best placement found adds 15.54 ± 3.43 parts a shift.

        Buffer    Slots now  Add  Gain a shift   Noise
        castings          2   +4        +11.92  ± 2.96  clear gain
        housings          2   +1         +4.68  ± 1.56  clear gain

        A buffer's gain is with the other slots in place.

      """
  })
}

test "slots are placed in whole modules" with scenarios {
  text = "buffer blanks 1 module 4, buffer frames 0 module 4, "
    + press_weld.replace("ships", "gives frames")
    + ", station Pack, takes frames, cycle 39s, variation 30%, ships"
  with_tool(() => {
    expect advice_in(report_on(text, "--slots 8")) == """
      Where to put 8 extra slots
        The best placement found adds 63.84 ± 3.61 parts a shift.

        Buffer  Slots now  Add  Gain a shift   Noise
        blanks          1   +4        +15.26  ± 1.44  clear gain
        frames          0   +4        +49.74  ± 3.02  clear gain

        A buffer's gain is with the other slots in place.

      """
  })
}

test "too little room for the slots, or none, is pointed out" with scenarios {
  full = steady.replace("frames 2", "frames 2 max 2")
  with_tool(() => {
    one_free = full.replace("pins 2", "pins 2 max 3")
    expect advice_in(report_on(one_free, "--slots 5000")).starts_with(
      "Where to put 1 extra slot\n  There's room for only 1 of the 5,000 slots.\n  Inconclusive"
    )
    expect advice_in(report_on(one_free, "--slots 1"))
      .starts_with("Where to put 1 extra slot\n  Inconclusive")
    expect advice_in(report_on(full.replace("pins 2", "pins 2 max 2"), "--slots 5"))
      == "Where to put extra slots\n  No buffer has room for another slot.\n"
  })
}

test "slots that are left over are blamed on the room only if it's all used" with scenarios {
  with_tool(() => {
    expect steady_advice("module 4 max 10", "max 3", 1000)
      .starts_with("Where to put 9 extra slots\n  There's room for only 9 of the 1,000 slots.\n")
    expect steady_advice("module 4 max 11", "max 3", 1000)
      .starts_with("Where to put 9 extra slots\n  Whole modules use only 9 of the 1,000 slots.\n")
    expect steady_advice("module 4", "max 3", 3)
      .starts_with("Where to put 1 extra slot\n  Whole modules use only 1 of the 3 slots.\n")
  })
}

test "with no place for a module, the reason is given" with scenarios {
  (frames, pins, slots, reason) = each(
    ("module 4", "module 5", 3, "No whole module fits in 3 slots."),
    ("module 2", "module 2", 1, "No whole module fits in 1 slot."),
    ("module 1000000000", "max 2", 1000, "No whole module fits in 1,000 slots."),
    ("module 4", "module 2 max 3", 3, "No whole module fits in 3 slots."),
    ("module 4 max 2", "module 4 max 2", 3, "No whole module fits in 3 slots."),
    ("module 4 max 2", "module 4 max 2", 4, "No buffer has room for another slot."),
    ("module 4 max 5", "max 2", 4, "No buffer has room for a whole module."),
  )
  with_tool(() => {
    expect steady_advice(frames, pins, slots) == "Where to put extra slots\n  {reason}\n"
  })
}

test "a lone buffer's module that's too large is the reason, even at its max" with scenarios {
  line = """
    buffer blanks 2 max 2 module 4
    station Press, starts, cycle 20s, gives blanks
    station Trim, takes blanks, cycle 30s, ships
    """
  with_tool(() => {
    text = report_on(line, "--slots 3")
    expect advice_in(text) == "Where to put extra slots\n  No whole module fits in 3 slots.\n"
  })
}

test "on a line with costs, the slots are priced even if their gain is inconclusive"
    with scenarios {
  text = "margin 12, " + gearbox_with(["max 2", "max 2", "max 6 cost 20", "max 1", "max 3"])
  with_tool(() => {
    expect advice_in(report_on(text, "--slots 1 --shifts 30")) == """
      Where to put 1 extra slot
        Inconclusive: the best placement found changes output by +0.43 a shift, within the noise of ± 0.43.
        More --shifts would lower the noise.
        It costs 20.

        Buffer  Slots now  Add  Cost  Gain a shift   Noise
        gears           4   +1    20         +0.43  ± 0.43  inconclusive

      """
  })
}

test "slots that clearly gain get a payback" with scenarios {
  text = gearbox_with(["max 4 cost 150", "max 3 cost 900", "max 4", "max 1", "max 3 cost 5"])
  with_tool(() => {
    expect advice_in(report_on("margin 400, {text}", "--slots 5")) == """
      Where to put 3 extra slots
        There's room for only 3 of the 5 slots.
        The best placement found adds 11.18 ± 2.53 parts a shift.
        It costs 1,200.
        It pays for itself in 1 shift (1 to 1 within the noise).

        Buffer    Slots now  Add  Cost  Gain a shift   Noise
        castings          2   +2   300         +7.56  ± 1.91  clear gain
        housings          2   +1   900         +4.88  ± 1.36  clear gain

        A buffer's gain is with the other slots in place.

      """
  })
}

test "slots that modules leave over aren't in the gain, the cost or the payback" with scenarios {
  with_tool(() => {
    expect advice_in(report_on("margin 3, buffer blanks 1 cost 75 module 4, {press_weld}", ""))
      == """
        Where to put 4 extra slots
          Whole modules use only 4 of the 5 slots.
          The best placement found adds 15.78 ± 1.24 parts a shift.
          It costs 300.
          It pays for itself in 7 shifts (6 to 7 within the noise).

          Buffer  Slots now  Add  Cost  Gain a shift   Noise
          blanks          1   +4   300        +15.78  ± 1.24  clear gain

        """
  })
}
