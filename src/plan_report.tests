import ./samples { day, experiment_through, second_wins, usual_plan }

test "amendments appear beside the original plan, each with what it changed" {
  var experiment = experiment_through(14, second_wins)
  expect not blocks.to_text(section(experiment)).contains("mend")

  slower = Plan { ..usual_plan(), daily_visitors: 800 }
  experiment.change_plan(slower, "Ads were paused", day(15))
  experiment.change_plan(Plan { ..slower, name: "Icons" }, "", day(16))
  expect blocks.to_text(section(experiment)) == """
    The plan was saved on 2027-02-28, before any counts were entered. To meet both
    it and the amended plan takes 4,558 visitors on each of 3 pages, and 3 weeks
    (2027-03-01 to 2027-03-21).

                             Original  As amended
    Daily visitors              1,000         800
    Current install rate          30%        same
    Smallest improvement          10%        same
    Alternatives                    2        same
    First day              2027-03-01        same
    Improved install rate         33%        same
    Sample per page             4,558        same
    Duration                  2 weeks     3 weeks
    Last day               2027-03-14  2027-03-21

    Amendment 1, 2027-03-15. Daily visitors: 1,000 → 800. Duration: 2 weeks → 3
    weeks. Last day: 2027-03-14 → 2027-03-21. Reason: Ads were paused

    Amendment 2, 2027-03-16. Name: "Spring screenshots" → "Icons". No reason was
    given.

    """
}

test "a change to any one field shows" (other: Plan) {
  usual = usual_plan()
  plan = each(
    Plan { ..usual, name: other.name },
    Plan { ..usual, daily_visitors: other.daily_visitors },
    Plan { ..usual, install_rate: 30.01 },
    Plan { ..usual, improvement: 10.01 },
    Plan { ..usual, alternatives: other.alternatives },
    Plan { ..usual, start: other.start },
  )
  expect describe(Amendment { made: day(1), reason: "", plan }, usual).contains("→")
    == (plan != usual)
}

test "a plan may outlast the calendar" {
  expect last_day(day(1), 1_000_000_000_000_000) == "after the year 9999"
}
