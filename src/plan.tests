import ./samples { usual_plan }

fn plan_for(
  install_rate: InstallRate,
  improvement: Improvement,
  alternatives: Alternatives,
) -> Plan {
  Plan { ..usual_plan(), install_rate, improvement, alternatives }
}

test "samples match those worked out with Python's statistics module" {
  expect plan_for(30, 10, 1).sample() == 3764
  expect plan_for(30, 10, 2).sample() == 4558
  expect plan_for(30, 10, 3).sample() == 5020
  expect plan_for(2.5, 20, 1).sample() == 16_793
  expect plan_for(50, 100, 1).sample() == 12
}

test "the sample is the textbook formula, rounded up" (plan: Plan) {
  current = F64(plan.install_rate.units) / 1e4
  gap = current * F64(plan.improvement.units) / 1e4
  middle = current + gap / 2.0
  z = stats.critical_z(plan.alternatives) + stats.power_z()
  exact = z * z * 2.0 * middle * (1.0 - middle) / (gap * gap)
  float_error = exact * 1e-11
  expect exact - float_error <= F64(plan.sample()) < exact + 1.0 + float_error
}

test "a week is added as soon as the traffic falls short" {
  expect usual_plan().total_sample() == 13_674
  expect Plan { ..usual_plan(), daily_visitors: 977 }.weeks() == 2
  expect Plan { ..usual_plan(), daily_visitors: 976 }.weeks() == 3
  expect Plan { ..usual_plan(), daily_visitors: max_visitors }.weeks() == 1
}

test "the most demanding plan has a sample that can be entered" {
  plan = Plan { ..plan_for(0.01, 0.01, 99), daily_visitors: 1 }
  expect plan.sample() < max_visitors and plan.weeks() > 1_000_000
}

test "an improvement may reach 100%, and no more" {
  expect plan_for(30, 10, 1).improved_rate() == 33
  expect is_reachable(50, 100) and not is_reachable(50, 100.01)
}
