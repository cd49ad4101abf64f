// The advice for an assembly's buffers, under both options.
import server/scenarios
import ../main { advice_in, report_on, with_tool }

// During Join's changeover, a slot on one side is no use without one on the other.
const paired = """
  buffer built 2 cost 100, buffer tested 2 cost 100, buffer washed 2 cost 100
  buffer labelled 2 cost 100, buffer left 0 cost 100, buffer right 0 cost 100
  station Left, starts, cycle 60s, gives left
  station Right, starts, cycle 60s, gives right
  station Join, takes left, takes right, cycle 30s, changeover every 5 parts for 2.5m, gives built
  station Test, takes built, cycle 20s, gives tested
  station Wash, takes tested, cycle 20s, gives washed
  station Label, takes washed, cycle 20s, gives labelled
  station Pack, takes labelled, cycle 20s, ships
  """

test "an assembly's two buffers get their slots together" with scenarios {
  set_time_limit(120s)
  (options, heading) =
    each(("--slots 4", "Where to put 4 extra slots"), ("--budget 500", "Where to spend 500"))
  with_tool(() => {
    expect advice_in(report_on(paired, options)) == """
      {heading}
        The best placement found adds 137.22 ± 0.40 parts a shift.
        It costs 400.

        Buffer  Slots now  Add  Cost  Gain a shift   Noise
        left            0   +2   200       +137.22  ± 0.40  clear gain
        right           0   +2   200       +137.22  ± 0.40  clear gain

        A buffer's gain is with the other slots in place.

      """
  })
}

test "an odd slot doesn't keep an assembly's buffers from theirs" with scenarios {
  set_time_limit(120s)
  with_tool(() => {
    expect advice_in(report_on(paired, "--slots 5")).contains("adds 137.22 ± 0.42 parts a shift.")
  })
}

test "an assembly that takes several of a part gets its slots in proportion" with scenarios {
  line = """
    buffer boxed 2, buffer bolts 4 module 2, buffer frames 0
    station Pack, takes boxed, cycle 20s, ships
    station Fit, takes frames, takes 4 bolts, cycle 30s, changeover every 8 parts for 4m
    gives boxed
    station Feeder, starts, cycle 15s, gives bolts
    station Weld, starts, cycle 60s, gives frames
    """
  with_tool(() => {
    text = report_on(line, "--slots 13")
    expect advice_in(text) == """
      Where to put 13 extra slots
        The best placement found adds 105.22 ± 0.69 parts a shift.

        Buffer  Slots now  Add  Gain a shift   Noise
        bolts           4  +10        +97.74  ± 0.67  clear gain
        frames          0   +3       +105.22  ± 0.69  clear gain

        A buffer's gain is with the other slots in place.

      """
  })
}
