import ./plan { Improvement, InstallRate, Plan }
import ./samples { plan_at, usual_plan }

fn compare(current: (Int, Int), alternative: (Int, Int), comparisons: Alternatives) -> Difference {
  between(
    Tally { installs: current.0, visitors: current.1 },
    Tally { installs: alternative.0, visitors: alternative.1 },
    comparisons,
  ) else panic("both have visitors")
}

test "intervals match the examples in Newcombe's 1998 paper" {
  for (alternative, current, low, high) in [
    ((56, 70), (48, 80), 0.0524, 0.3339),
    ((9, 10), (3, 10), 0.1705, 0.8090),
    ((5, 56), (0, 29), -0.0381, 0.1926),
    ((0, 10), (0, 20), -0.1611, 0.2775),
    ((10, 10), (0, 20), 0.6791, 1.0),
  ] {
    found = compare(current, alternative, 1)
    expect found.low.is_near(low, 1e-4) and found.high.is_near(high, 1e-4)
  }
}

test "an interval holds its estimate, and more comparisons never narrow it" (a: Tally, b: Tally) {
  expect (between(a, b, 1) is none) == (a.visitors == 0 or b.visitors == 0)
  (some(narrow), some(wide)) = (between(a, b, 1), between(a, b, 3)) else return
  float_error = 1e-15
  expect narrow.low <= narrow.estimate <= narrow.high
  expect wide.low <= narrow.low + float_error and narrow.high <= wide.high + float_error
}

// So the verdict's exact comparison of rates never overrules an interval that the client sees.
test "rounding never puts a whole interval on the wrong side of zero" (
  a: Tally,
  other: Tally,
  comparisons: Alternatives,
) {
  b = each(other, a, Tally { ..other, installs: 0 }, Tally { ..other, installs: other.visitors })
  found = between(a, b, comparisons) else return
  lead = i128(b.installs) * a.visitors - i128(a.installs) * b.visitors
  expect (found.low <= 0.0 or lead > 0) and (found.high >= 0.0 or lead < 0)
}

// Each number of installs that isn't vanishingly rare, with its binomial probability.
fn likely_installs(visitors: Int, rate: F64) -> List<(Int, F64)> {
  var outcomes = List<(Int, F64)>()
  for installs in 0..=visitors {
    (yes, no) = (F64(installs), F64(visitors - installs))
    ways = (yes + no + 1.0).ln_gamma() - (yes + 1.0).ln_gamma() - (no + 1.0).ln_gamma()
    chance = (ways + yes * rate.ln() + no * (1.0 - rate).ln()).exp()
    if chance > 1e-6 { outcomes.push((installs, chance)) }
  }

  outcomes
}

// The chance that an alternative with this true rate is found better, at the plan's samples.
fn chance_found_better(plan: Plan, true_rate: F64) -> F64 {
  needed = plan.samples()
  current_rate = F64(plan.install_rate.units) / 1e4
  outcomes = likely_installs(needed.alternative, true_rate)
  var total = 0.0
  for (current, current_chance) in likely_installs(needed.current, current_rate) {
    for (installs, chance) in outcomes {
      found = compare((current, needed.current), (installs, needed.alternative), plan.alternatives)
      if found.low > 0.0 { total += current_chance * chance }
    }
  }

  total
}

const tried_plans: List<(InstallRate, Improvement, Alternatives)> = [
  (30, 25, 1),
  (30, 25, 3),
  (2, 50, 2),
  (5, 300, 1),
  (90, 8, 5),
]

// This adds up the outcomes, so it doesn't share the approximation that the sample comes from.
test "the planned sample gives 80% power, and about 5% false alarms" {
  for (install_rate, improvement, alternatives) in tried_plans {
    plan = Plan { ..usual_plan(), install_rate, improvement, alternatives }
    power = chance_found_better(plan, F64(plan.improved_rate().units) / 1e8)
    false_alarms = chance_found_better(plan, F64(install_rate.units) / 1e4) * F64(2 * alternatives)
    expect 0.8 <= power <= 0.86 and false_alarms <= 0.055
  }
}

// README.md quotes these, which were also added up in Python.
test "unequal shares make the power and the false winners rougher" {
  usual = plan_at(1, each(10, 90))
  expect 0.795 < chance_found_better(usual, 0.33) < 0.805
  rare = Plan { ..plan_at(1, 99), install_rate: 3, improvement: 50 }
  expect 0.77 < chance_found_better(rare, 0.045) < 0.775
  common = Plan { ..plan_at(5, 10), install_rate: 90, improvement: 8 }
  expect 0.675 < chance_found_better(common, 0.972) < 0.68
  tiny = Plan { ..plan_at(5, 10), install_rate: 1, improvement: 1000 }
  expect tiny.samples().alternative == 68 and 0.11 < 5.0 * chance_found_better(tiny, 0.01) < 0.115
}
