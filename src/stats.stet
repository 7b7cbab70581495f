// The distributions, and the error rates that every plan is held to.

// The chance of finding any difference at all when the pages are really alike.
const false_alarm_rate = 0.05

// The chance of missing an improvement that is just worth finding.
const miss_rate = 0.2

// How many pages are compared with the current one. Each is a row of counts to type in.
pub type Alternatives = Int where 1 <= it <= max_alternatives
pub const max_alternatives = 99

fn normal_tail(z: F64) -> F64 { (z / F64(2).sqrt()).erfc() / 2.0 }

// Returns the score that a standard normal variable exceeds with this chance, which is at most a
// half. It bisects, and returns the upper end, since a higher score is the more cautious.
fn z_score(tail: F64) -> F64 {
  var low = 0.0, high = 10.0
  for _ in 0..60 {
    middle = (low + high) / 2.0
    if normal_tail(middle) > tail { low = middle } else { high = middle }
  }

  high
}

// How many standard errors make a difference count. The false alarm rate is shared equally among
// the comparisons (Bonferroni), and between better and worse.
pub fn critical_z(comparisons: Alternatives) -> F64 {
  z_score(false_alarm_rate / F64(2 * comparisons))
}

// How many standard errors beyond `critical_z` a real difference must be, to be found often enough.
pub fn power_z() -> F64 { z_score(miss_rate) }

// Whether these visitors, at a rate of `installs` in `out_of`, would give fewer than 5 installs or
// fewer than 5 who don't install. The normal distribution is then a poor guide to the error rates.
pub fn is_small_sample(visitors: Int, installs: Int, out_of: Int) -> Bool {
  require 0 <= installs <= out_of

  i128(visitors) * min(installs, out_of - installs) < 5 * i128(out_of)
}

// Returns the chance that a chi-square variable is at least `statistic`. One and two degrees of
// freedom have closed forms, and each further two add a term.
pub fn chi_square_tail(statistic: F64, degrees: Alternatives) -> F64 {
  if statistic <= 0.0 { return 1.0 }
  half = statistic / 2.0
  first = 2 - degrees % 2
  var tail = if first == 1 { half.sqrt().erfc() } else { (-half).exp() }
  for reached in first..degrees by 2 {
    shape = F64(reached) / 2.0
    tail += (shape * half.ln() - half - (shape + 1.0).ln_gamma()).exp()
  }

  tail
}
