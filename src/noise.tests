import random

test "t matches the printed tables" {
  expect [1, 2, 3, 4, 9, 30, 120].map(freedom => student_t(0.95, freedom).to_fixed(3))
    == ["12.706", "4.303", "3.182", "2.776", "2.262", "2.042", "1.980"]
  expect [1, 5, 20].map(freedom => student_t(0.999, freedom).to_fixed(3))
    == ["636.619", "6.869", "3.850"]
}

test "an average worked out by hand" {
  // The deviation is the root of 10, so the noise is 2.776 * sqrt(10 / 5) = 3.926.
  expect average([96, 98, 100, 102, 104]) == Estimate { mean: 100, noise: 3.93 }
  expect average([7, 7]) == Estimate { mean: 7, noise: 0 }
}

test "shifts are compared in pairs, so a steady gain shows through their spread" {
  before = [500, 300, 700, 400, 600]
  after = [506, 308, 710, 412, 614]
  expect gain(before, after, 1) == Estimate { mean: 10, noise: 3.93 }
  expect gain(before, after, 1).verdict() == :gain
  expect gain(after, before, 1).verdict() == :loss
  expect gain(before, after, 50).verdict() == :inconclusive
}

test "a gain that equals the noise is inconclusive" {
  expect Estimate { mean: each(-2, 0, 2), noise: 2 }.verdict() == :inconclusive
  expect Estimate { mean: 2.01, noise: 2 }.verdict() == :gain
}

test "shifts that agree exactly still have noise" {
  expect gain([10, 20], [13, 23], 1).verdict() == :inconclusive
  expect gain(List.filled(500, 479), List.filled(500, 490), 1).verdict() == :gain
}

test "among ten changes that do nothing, about one study in twenty finds a difference" {
  var rng = random.new(1), false_alarms = 0
  for _ in 0..1000 {
    trials = List.filled_by(20, _ => List.filled_by(8, _ => rng.below(50) + rng.below(50)))
    pairs = List.filled_by(10, at => gain(trials[2 * at], trials[2 * at + 1], 10))
    if pairs.any(estimate => estimate.verdict() is not :inconclusive) { false_alarms += 1 }
  }

  expect 30 <= false_alarms <= 70
}
