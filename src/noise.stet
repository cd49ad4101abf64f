// Says how much of a difference between trials could be chance.
import math { pi }

// Figures are rounded before they're judged, so a verdict always agrees with what's printed.
pub type Amount = Decimal(2)

// The true mean is within `noise` of `mean`, with 95% confidence.
pub data Estimate { mean: Amount, noise: Amount } where noise >= 0

pub type Verdict = gain | loss | inconclusive

const false_alarm_rate = 0.05

// Counting only whole parts blurs each shift's gain by about this much. Without it, a few shifts
// that happened to agree would seem to have no noise at all.
const least_deviation = 0.5

pub fn Estimate.verdict(self) -> Verdict {
  // A difference that's no larger than the noise is inconclusive, and any other isn't.
  claim (result is :inconclusive) == (-@noise <= @mean <= @noise)

  // Nobody is told that a change helps when it made no more parts.
  claim if result is :gain { @mean > 0 }
  claim if result is :loss { @mean < 0 }

  if @mean > @noise { :gain } else if @mean < -@noise { :loss } else { :inconclusive }
}

// Estimates the mean of independent shifts.
pub fn average(samples: [Int]) -> Estimate {
  require samples.size >= 2

  rounded(mean(samples), margin(deviation(samples), samples.size, 1))
}

// Estimates what a change adds, from the same shifts run without and with it. `comparisons` is how
// many such gains are judged side by side. They share the 5% chance of a false alarm (Bonferroni's
// correction), or else a long line would nearly always show one.
pub fn gain(before: [Int], after: [Int], comparisons: Int) -> Estimate {
  require before.size == after.size, before.size >= 2, comparisons >= 1

  gains = List.filled_by(before.size, at => after[at] - before[at])
  rounded(mean(gains), margin(max(deviation(gains), least_deviation), gains.size, comparisons))
}

fn rounded(center: F64, noise: F64) -> Estimate {
  Estimate {
    mean: Amount.from_float(center, :half_even) else panic("a mean count fits"),
    noise: Amount.from_float(noise, :up) else panic("a count's noise fits"),
  }
}

fn mean(samples: [Int]) -> F64 { F64(samples.sum()) / F64(samples.size) }

fn deviation(samples: [Int]) -> F64 {
  center = mean(samples)
  (samples.sum(sample => (F64(sample) - center).powi(2)) / F64(samples.size - 1)).sqrt()
}

// Half the width of Student's confidence interval for a mean.
fn margin(sample_deviation: F64, samples: Int, comparisons: Int) -> F64 {
  confidence = 1.0 - false_alarm_rate / F64(comparisons)
  student_t(confidence, samples - 1) * sample_deviation / F64(samples).sqrt()
}

// Returns the t for which Student's distribution has this probability between -t and t.
fn student_t(confidence: F64, freedom: Int) -> F64 {
  var low = 0.0, high = pi / 2.0
  for _ in 0..50 {
    middle = (low + high) / 2.0
    if probability_within(middle, freedom) < confidence { low = middle } else { high = middle }
  }

  F64(freedom).sqrt() * high.tan()
}

// The probability between -t and t, where t = sqrt(freedom) * tan(angle). This is the finite series
// in Abramowitz and Stegun, 26.7.3 and 26.7.4.
fn probability_within(angle: F64, freedom: Int) -> F64 {
  is_odd = freedom % 2 == 1
  cosine = angle.cos()
  var term = if is_odd { cosine } else { 1.0 }, series = 0.0
  for power in freedom % 2..freedom - 1 by 2 {
    series += term
    term *= cosine * cosine * F64(power + 1) / F64(power + 2)
  }

  if is_odd { (angle + angle.sin() * series) * 2.0 / pi } else { angle.sin() * series }
}
