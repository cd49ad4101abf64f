// Which station is named as the bottleneck.
import server/scenarios
import ../main { report_on, with_tool }

// Spare is the busiest, but it makes only 2 of the 371 parts in a shift.
test "with no clear gain, a spare that can't add the most isn't named" with scenarios {
  with_tool(() => {
    text = report_on("""
      warmup 21h, buffer a 2, buffer b 2
      station Cut, starts, cycle 60s, gives a
      station Press, takes a, cycle 30s, breaks every 3h for 2h, gives b
      station Pack, takes b, cycle 20s, ships
      station Spare, starts, cycle 4h, gives b
      """)
    expect text.cut_text("Bottleneck: ").1 == """
      Cut
        Speeding up one station showed no clear gain.
        Of those that might add the most, Cut is starved or blocked the least.

        With 10% less time at  Gain a shift    Noise
        Cut                          +16.60  ± 30.31  inconclusive
        Press                         +2.62  ± 12.41  inconclusive
        Pack                          +0.00   ± 0.19  inconclusive
        Spare                         +0.16   ± 0.19  inconclusive

      """
  })
}

test "stations that tie all might add the most, so the first is named over a rival" with scenarios {
  with_tool(() => {
    text = report_on("""
      buffer a 2, buffer b 2
      station Cut, starts, cycle 60s, gives a
      station Bend, takes a, cycle 30s, gives b
      station Pack, takes b, cycle 60s, ships
      """)
    expect text.cut_text("Bottleneck: ").1 == """
      Cut
        Speeding up one station showed no clear gain.
        Of those that might add the most, Cut is starved or blocked the least.
        Its lead is inconclusive over: Pack.

        With 10% less time at  Gain a shift   Noise
        Cut                           +0.00  ± 0.18  inconclusive
        Bend                          +0.00  ± 0.18  inconclusive
        Pack                          +0.00  ± 0.18  inconclusive

      """
  })
}
