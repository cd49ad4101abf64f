// The warning about a stop that the shifts seldom meet.
import server/scenarios
import ../helpers { opening_lines }
import ../main { report_on, with_tool }

// With these seeds no shift meets a stop, though in the long run the stations make 446.65 and
// 447.32.
test "an output that rare stops make look certain comes with a warning" with scenarios {
  oven = "warmup 8h, station Oven, starts, ships, cycle 1m, breaks every 200h for 90m"
  press = "warmup 11h, station Press, starts, ships, cycle 1m, changeover every 20000 parts for 2h"
  figures: List<Text> = [
    "450.00 ± 0.00 parts a shift.",
    "That's 100% of the line's rating, which is 450.00 with no variation, stops, scrap or rework.",
  ]
  with_tool(() => {
    expect opening_lines(report_on("shift 7.5h, {oven}", "--slots 0 --seed 3"))
      == figures + [
        "Warning: these shifts meet too few of Oven's breakdowns, so the noise may be too small. "
          + "Try `--shifts 1067`.",
      ]
    expect opening_lines(report_on("shift 7.5h, {press}", "--slots 0 --seed 2"))
      == figures + [
        "Warning: these shifts meet too few of Press's changeovers, so the noise may be too small. "
          + "Try `--shifts 1778`.",
      ]
  })
}

test "a seldom stop that's too short to matter gets no warning" with scenarios {
  oven = "station Oven, starts, ships, cycle 1m, breaks every 100h for 5m"
  with_tool(() => {
    expect opening_lines(report_on(oven)) == [
      "479.98 ± 0.05 parts a shift.",
      "That's 100% of the line's rating, which is 480.00 with no variation, stops, scrap or rework.",
    ]
  })
}
