// How far apart two pages' install rates are, and how sure that is.
import ./counts { Tally }
import ./stats { Alternatives }

// An alternative's rate less the current page's, as a fraction, with its confidence interval.
pub data Difference { estimate: F64, low: F64, high: F64 }

pub fn install_rate(tally: Tally) -> F64? {
  if tally.visitors == 0 { none } else { F64(tally.installs) / F64(tally.visitors) }
}

fn wilson_interval(rate: F64, visitors: Int, z: F64) -> (F64, F64) {
  weight = z * z / F64(visitors)
  center = rate + weight / 2.0
  margin = (weight * (rate * (1.0 - rate) + weight / 4.0)).sqrt()
  ((center - margin) / (1.0 + weight), (center + margin) / (1.0 + weight))
}

// Newcombe's score interval, which unlike the usual one doesn't shrink to nothing when there are no
// installs. Returns none if either page has had no visitors.
pub fn between(current: Tally, alternative: Tally, comparisons: Alternatives) -> Difference? {
  claim (result is none) == (current.visitors == 0 or alternative.visitors == 0)

  current_rate = try install_rate(current)
  rate = try install_rate(alternative)
  z = stats.critical_z(comparisons)
  (current_low, current_high) = wilson_interval(current_rate, current.visitors, z)
  (low, high) = wilson_interval(rate, alternative.visitors, z)
  estimate = rate - current_rate
  Difference {
    estimate,
    low: estimate - (rate - low).hypot(current_high - current_rate),
    high: estimate + (high - rate).hypot(current_rate - current_low),
  }
}
