import ./reading { words_in }
import ./samples { day, experiment_through, plan_at, second_wins, usual_plan }

test "amendments appear beside the original plan, each with what it changed" {
  var experiment = experiment_through(14, second_wins)
  expect not blocks.to_text(section(experiment)).contains("mend")

  slower = Plan { ..usual_plan(), daily_visitors: 800 }
  experiment.change_plan(slower, "Ads were paused", day(15))
  experiment.change_plan(Plan { ..slower, name: "Icons" }, "", day(16))
  expect blocks.to_text(section(experiment)) == """
    The plan was saved on 2026-11-30, before any counts were entered. To meet both
    it and the amended plan takes 4,558 visitors on each of 3 pages, and 3 weeks
    (2026-12-01 to 2026-12-21).

                                 Original  As amended
    Daily visitors                  1,000         800
    Current install rate              30%        same
    Smallest improvement              10%        same
    Alternatives                        2        same
    Traffic to alternatives  equal shares        same
    First day                  2026-12-01        same
    Improved install rate             33%        same
    Sample per page                 4,558        same
    Duration                      2 weeks     3 weeks
    Last day                   2026-12-14  2026-12-21

    Amendment 1, 2026-12-15. Daily visitors: 1,000 → 800. Duration: 2 weeks → 3
    weeks. Last day: 2026-12-14 → 2026-12-21. Reason: Ads were paused

    Amendment 2, 2026-12-16. Name: "Spring screenshots" → "Icons". No reason was
    given.

    """
}

test "a change to any one field shows" (other: Plan) {
  usual = usual_plan()
  plan = each(
    Plan { ..usual, name: other.name },
    Plan { ..usual, daily_visitors: other.daily_visitors },
    Plan { ..usual, install_rate: 30.01 },
    Plan { ..usual, improvement: 10.01 },
    Plan { ..usual, alternatives: other.alternatives },
    Plan { ..usual, traffic: other.traffic },
    Plan { ..usual, start: other.start },
  )
  expect describe(Amendment { made: day(1), reason: "", plan }, usual).contains("→")
    == (plan != usual)
}

test "a plan may outlast the calendar" {
  expect last_day(day(1), 1_000_000_000_000_000) == "after the year 9999"
}

test "a plan with unequal shares gives both shares and both samples" {
  experiment = Experiment.new(plan_at(2, 50), day(0))
  expect words_in(section(experiment)).contains(
    each(
      "Traffic to alternatives 50%",
      "Current page's share 50% Each alternative's share 25%",
      "Current page's sample 6,837 Each alternative's sample 3,419",
    )
  )
  expect requirements(experiment).starts_with(
    "6,837 visitors on the current page, 3,419 on each of the 2 alternatives, and 2 weeks"
  )
}

test "an amendment to equal shares is shown beside the unequal ones" {
  var experiment = experiment_through(7, [(6300, 1890), (700, 230)], plan_at(1, 10))
  experiment.change_plan(Plan { ..plan_at(1, 50), start: day(8) }, "", day(8))
  expect words_in(section(experiment)).contains(
    each(
      "takes 18,818 visitors on the current page, 3,764 on the alternative, and 3 weeks",
      "Current page's share 90% 50% Each alternative's share 10% 50%",
      "Current page's sample 18,818 3,764 Each alternative's sample 2,091 3,764",
      "Traffic to alternatives: 10% → 50%.",
      "Each alternative's sample: 2,091 → 3,764. Duration: 3 weeks → 2 weeks.",
    )
  )
}

test "the largest samples can be amended to the least traffic" {
  hardest = Plan {
    ..plan_at(each(1, 99), each(1, 99)),
    daily_visitors: 1,
    install_rate: 0.01,
    improvement: 0.01,
  }

  var experiment = experiment_through(1, List.filled(hardest.pages(), (0, 0)), hardest)
  slowest = Plan { ..plan_at(99, each(1, 99)), daily_visitors: 1, start: day(2) }
  experiment.change_plan(slowest, "", day(2))
  expect words_in(section(experiment)).contains("after the year 9999")
}
