import ./plan { Plan, max_visitors }
import ./reading { words_in }
import ./samples { day, experiment_through, plan_at, second_wins, usual_plan }

fn report(experiment: Experiment) -> Text { blocks.to_text(section(experiment)) }

fn final_report(installs: [Int]) -> Text {
  words_in(section(experiment_through(14, installs.map(count => (5000, count)))))
}

test "a finished experiment shows its winner, its checks and its intervals" {
  expect report(experiment_through(14, second_wins)) == """
    Winner: Alternative 2. It gets more installs per visitor than the current
    page.

    ✓ Sample: 5,000 of 4,558 visitors on the least visited page.
    ✓ Duration: 14 of 14 full days (2026-12-01 to 2026-12-14).
    ✓ Traffic split: no sign of uneven traffic (p = 1.000).

    Page           Visitors  Installs    Rate  Difference    95% interval
    Current page      5,000     1,500  30.00%
    Alternative 1     5,000     1,520  30.40%       +0.40  -1.66 to +2.46
    Alternative 2     5,000     1,700  34.00%       +4.00  +1.91 to +6.09

    Differences are from the current page, in percentage points.

    """
}

test "each check that fails is marked" {
  text = report(experiment_through(3, [(900, 300), (0, 0), (900, 500)]))
  expect text.starts_with("No winner can be declared.") and text.contains("provisional")
  expect text.contains("✗ Sample: 0 of 4,558") and text.contains("✗ Duration: 3 of 14")
  expect text.contains("✗ Traffic split") and text.count("n/a") == 3
}

// Chi-square is 4 with two degrees of freedom, so p is e⁻².
test "the split's check shows its p-value" {
  expect report(experiment_through(14, [(4900, 0), (5000, 0), (5100, 0)])).contains("(p = 0.135)")
}

test "an added alternative has none of its sample" {
  var experiment = experiment_through(14, second_wins)
  wider = Plan { ..usual_plan(), alternatives: 3, improvement: 20, start: day(15) }
  experiment.change_plan(wider, "", day(15))
  expect report(experiment).contains("✗ Sample: 0 of 4,558")
}

test "the words for each ending" {
  expect final_report([1500, 1500, 1500]).starts_with("No clear winner.")
  expect final_report([1500, 1200, 1200]).starts_with("Winner: the current page.")
  expect final_report([1500, 1700, 1700]).starts_with("Joint winners: Alternatives 1 and 2.")
  expect final_report([1500, 1700, 1690]).contains("Alternative 2 also beat the current page")
}

test list_pages {
  [7]        => "Alternative 7"
  [2, 5]     => "Alternatives 2 and 5"
  [1, 3, 12] => "Alternatives 1, 3 and 12"
}

test "an amended plan's checks give the larger sample, and the longer duration from the later start" {
  var experiment = experiment_through(14, [(5000, 1500), (4990, 1520), (5010, 1700)])
  amended = Plan { ..usual_plan(), improvement: 8, daily_visitors: 9000, start: day(8) }
  experiment.change_plan(amended, "", day(15))
  expect report(experiment).contains("✗ Duration: 0 of 14")
  expect report(experiment).contains("The first day was changed")

  experiment.record(experiment.history[0])
  expect report(experiment).contains("✗ Sample: 4,990 of 7,085 visitors")
  expect report(experiment).contains("✗ Duration: 7 of 14 full days (2026-12-08 to 2026-12-21).")
}

test "a narrow interval gets more places" {
  expect difference_cells(Difference { estimate: 0.00002, low: -0.00001, high: 0.00005 })
    == ["+0.0020", "-0.0010 to +0.0050"]
}

test "the most extreme counts can be shown" {
  installs = (each(0, 1, max_visitors), each(0, max_visitors - 1, max_visitors))
  pages = [(max_visitors, installs.0), (max_visitors, installs.1), (1, 1)]
  text = report(experiment_through(14, pages))
  expect text.contains("1,000,000,000,000,000") and not text.contains("NaN")
}

type LastDay = Int where 12 <= it <= 15
type NearSample = Int where 4500 <= it <= 5200

test "the words never name a winner early, or on a lopsided split" (
  last_day: LastDay,
  a: NearSample,
  b: NearSample,
) {
  text = report(experiment_through(last_day, [(a, 100), (a, 100), (b, 2000)]))
  is_complete = last_day >= 14 and min(a, b) >= 4558
  if not is_complete or (a - b).abs() > 330 { expect not text.contains("Winner") }
  if is_complete and (a - b).abs() < 300 { expect text.starts_with("Winner: Alternative 2.") }
}

test "any experiment can be reported" (experiment: Experiment) { _ = report(experiment) }

test "with unequal shares, the Sample check gives the current page and the least visited alternative" {
  text = report(experiment_through(14, [(7000, 0), (3500, 0), (3418, 0)], plan_at(2, 50)))
  expect text.contains(
    "✗ Sample: 7,000 of 6,837 visitors on the current page, and 3,418 of 3,419 on\n"
      + "the least visited alternative.\n"
  )
}

test "unequal shares are shown beside the actual ones" {
  pages = [(7050, 2115), (3500, 1060), (3450, 1173)]
  text = report(experiment_through(14, pages, plan_at(2, 50)))
  expect text.contains("✓ Traffic split: in line with the planned shares (p = 0.585).")
  expect text.contains("""
    Page           Planned share  Actual share
    Current page          50.00%        50.36%
    Alternative 1         25.00%        25.00%
    Alternative 2         25.00%        24.64%
    """)
}

test "with no visitors there's no actual share" {
  text = report(experiment_through(14, [(0, 0), (0, 0)], plan_at(1, 10)))
  expect text.contains("90.00%           n/a") and text.contains("10.00%           n/a")
}

test "a number that gives equal shares is reported as a blank is" {
  pages = [(5000, 1500), (each(5000, 6000), 1700)]
  expect report(experiment_through(14, pages, plan_at(1, 50)))
    == report(experiment_through(14, pages, Plan { ..usual_plan(), alternatives: 1 }))
}
