import ./samples { on_each_page, plan_at, usual_plan }

fn plan_for(
  install_rate: InstallRate,
  improvement: Improvement,
  alternatives: Alternatives,
) -> Plan {
  Plan { ..usual_plan(), install_rate, improvement, alternatives }
}

test "samples match those worked out with Python's statistics module" {
  expect plan_for(30, 10, 1).samples() == on_each_page(3764)
  expect plan_for(30, 10, 2).samples() == on_each_page(4558)
  expect plan_for(30, 10, 3).samples() == on_each_page(5020)
  expect plan_for(2.5, 20, 1).samples() == on_each_page(16_793)
  expect plan_for(50, 100, 1).samples() == on_each_page(12)
}

test "the sample is the textbook formula, rounded up" (plan: Plan) {
  current = F64(plan.install_rate.units) / 1e4
  gap = current * F64(plan.improvement.units) / 1e4
  middle = current + gap / 2.0
  z = stats.critical_z(plan.alternatives) + stats.power_z()
  n = z * z * 2.0 * middle * (1.0 - middle) / (gap * gap)
  traffic = plan.traffic.map(percent => F64(percent.units) / 1e4)
    else (F64(plan.alternatives) / F64(plan.pages()))
  (c, a) = (1.0 - traffic, traffic / F64(plan.alternatives))
  for (sample, exact) in [
    (plan.samples().current, n * (1.0 + c / a) / 2.0),
    (plan.samples().alternative, n * (1.0 + a / c) / 2.0),
  ] {
    float_error = exact * 1e-11
    expect exact - float_error <= F64(sample) < exact + 1.0 + float_error
  }
}

test "a week is added as soon as the traffic falls short" {
  expect usual_plan().samples() == on_each_page(13_674 / 3)
  expect Plan { ..usual_plan(), daily_visitors: 977 }.weeks() == 2
  expect Plan { ..usual_plan(), daily_visitors: 976 }.weeks() == 3
  expect Plan { ..usual_plan(), daily_visitors: max_visitors }.weeks() == 1
}

test "the most demanding plan has a sample that can be entered" {
  plan = Plan { ..plan_for(0.01, 0.01, 99), daily_visitors: 1 }
  expect plan.samples().current < max_visitors and plan.weeks() > 1_000_000
}

test "an improvement may reach 100%, and no more" {
  expect plan_for(30, 10, 1).improved_rate() == 33
  expect is_reachable(50, 100) and not is_reachable(50, 100.01)
}

test "unequal shares give the current page and the alternatives their own samples" {
  expect plan_at(2, 50).samples() == Samples { current: 6837, alternative: 3419 }
  expect plan_at(1, 10).samples() == Samples { current: 18_818, alternative: 2091 }
  expect plan_at(1, 90).samples() == Samples { current: 2091, alternative: 18_818 }
  expect plan_at(1, 50).samples() == on_each_page(3764)
}

test "the weeks wait for whichever page is the last to reach its sample" {
  expect Plan { ..plan_at(2, 50), daily_visitors: each(1000, 977) }.weeks() == 2
  expect Plan { ..plan_at(2, 50), daily_visitors: 976 }.weeks() == 3
  expect plan_at(1, 10).weeks() == 3 and plan_at(1, 50).weeks() == 2
  expect plan_at(1, 10).weeks_to_collect(Samples { current: 6300, alternative: 700 }) == 1
  expect plan_at(1, 10).weeks_to_collect(Samples { current: 6301, alternative: 700 }) == 2
  expect plan_at(1, 10).weeks_to_collect(Samples { current: 6300, alternative: 701 }) == 2
}
