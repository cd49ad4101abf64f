import ./advice { Addition }
import ./helpers { read_line }

const clear_gain = Estimate { mean: 3.01, noise: 3 }
const within_noise = Estimate { mean: -2, noise: 2 }
const clear_loss = Estimate { mean: -1.51, noise: 1.5 }

fn three_stations() -> Line {
  read_line("""
    buffer blanks 1, buffer frames 2, buffer rejects 3
    station Cut, starts, gives blanks, cycle 1m
    station Weld, takes blanks, gives frames, cycle 1m
    station Paint, takes frames, ships, cycle 1m
    """)
}

test "each buffer's row has its own gain and verdict, and the total decides the advice" {
  additions: List<Addition> = [
    Addition { buffer: 0, slots: 4, gain: clear_loss },
    Addition { buffer: 2, slots: 5, gain: clear_gain },
  ]
  expect slots(three_stations(), Advice { additions, gain: within_noise }) == """
    Where to put 9 extra slots
      Inconclusive: the best placement found changes output by -2.00 a shift, within the noise of ± 2.00.
      More --shifts would lower the noise.

      Buffer   Slots now  Add  Gain a shift   Noise
      blanks           1   +4         -1.51  ± 1.50  clear loss
      rejects          3   +5         +3.01  ± 3.00  clear gain

      A buffer's gain is with the other slots in place.

    """
}

test "each station's row has its own gain and verdict, and a close lead is inconclusive" {
  gains: List<Estimate> = [within_noise, clear_gain, clear_loss]
  finding = Finding { station: 1, evidence: :speedup, rivals: [0], gains }
  expect limit(three_stations(), finding) == """
    Bottleneck: Weld
      Speeding up Weld adds the most output.
      Its lead is inconclusive over: Cut.

      With 10% less time at  Gain a shift   Noise
      Cut                           -2.00  ± 2.00  inconclusive
      Weld                          +3.01  ± 3.00  clear gain
      Paint                         -1.51  ± 1.50  clear loss

    """
}

test "a station that's only the busiest isn't said to add output" {
  finding = Finding {
    station: 2,
    evidence: :busy_time,
    rivals: [],
    gains: List.filled(3, within_noise),
  }

  expect limit(three_stations(), finding).lines()[1]
    == "  Paint is starved or blocked the least, but speeding up one station showed no clear gain."
}
