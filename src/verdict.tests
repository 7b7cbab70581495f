import ./samples { counts_through, day, experiment_through, plan_at, second_wins, usual_plan }

fn final_verdict(installs: [Int]) -> Verdict {
  decide(experiment_through(14, installs.map(count => (5000, count))))
}

fn verdict_once_amended(take experiment: Experiment, plan: Plan) -> Verdict {
  experiment.change_plan(plan, "", day(15))
  decide(experiment)
}

test "a winner needs counts, the last day, and the last visitor on every page" {
  expect decide(Experiment.new(usual_plan(), day(0))) == :withheld([:no_counts])
  expect decide(experiment_through(13, second_wins)) == :withheld([:short_duration])
  expect decide(experiment_through(14, [(4558, 0), (4557, 0), (4558, 900)]))
    == :withheld([:short_sample])
  expect decide(experiment_through(14, [(4558, 0), (4558, 0), (4558, 900)])) == :winners([2])
}

test "an uneven split withholds even a plain winner" {
  expect decide(experiment_through(14, [(5000, 100), (5000, 100), (5600, 3000)]))
    == :withheld([:uneven_split])
}

test "each way for a finished experiment to end" {
  expect final_verdict([1500, 1520, 1480]) == :inconclusive
  expect final_verdict([1500, 1500, 1200]) == :inconclusive
  expect final_verdict([0, 0, 0]) == :inconclusive
  expect final_verdict([1500, 1300, 1200]) == :current_page_wins
  expect final_verdict([1500, 1701, 1700]) == :winners([1])
  expect final_verdict([1500, 1700, 1700]) == :winners([1, 2])
}

test "a lead that would win alone doesn't win as one of two comparisons" {
  expect compare_pages(counts_through(14, [(5000, 1500), (5000, 1597)])) == :winners([1])
  expect final_verdict([1500, 1597, 1500]) == :inconclusive
}

test "an amendment can't lower the target" {
  early = experiment_through(7, [(2000, 500), (2000, 500), (2000, 900)])
  easier = Plan { ..usual_plan(), improvement: 50, daily_visitors: 90_000, start: day(-30) }
  expect verdict_once_amended(early, easier) == :withheld([:short_sample, :short_duration])
}

test "an amendment can raise it" {
  done = experiment_through(14, second_wins)
  expect verdict_once_amended(done, Plan { ..usual_plan(), daily_visitors: 900 })
    == :withheld([:short_duration])
  wider = Plan { ..usual_plan(), alternatives: 3, improvement: 20, start: day(15) }
  expect verdict_once_amended(done, wider)
    == :withheld([:short_duration, :uncounted_page, :moved_start])

  // Both plans end on day 14, but the experiment would have run for only one of its two weeks.
  late = Plan { ..usual_plan(), start: day(8), daily_visitors: 9000 }
  expect verdict_once_amended(done, late) == :withheld([:short_duration, :moved_start])
}

test "an amended plan gets its winner after the longer duration from the later start" {
  var experiment = experiment_through(7, second_wins)
  late = Plan { ..usual_plan(), start: day(8), daily_visitors: 9000, alternatives: 3 }
  experiment.change_plan(late, "", day(8))
  pages = [(5020, 1500), (5020, 1500), (5020, 1500), (5020, 1700)]
  experiment.record(counts_through(20, pages))
  expect decide(experiment) == :withheld([:short_duration])
  experiment.record(counts_through(21, pages))
  expect decide(experiment) == :winners([3])
}

test "the counts that were entered last are the ones that are judged" {
  var experiment = experiment_through(14, second_wins)
  experiment.record(counts_through(12, second_wins))
  expect decide(experiment) == :withheld([:short_duration])
}

type Installs = Int where 0 <= it <= 5000

test "no page did better than a winner, and a narrow lead never wins" (installs: [Installs; 3]) {
  match final_verdict([installs[0], installs[1], installs[2]]) {
    :winners(pages) => {
      expect not pages.is_empty()
      for page in pages {
        expect installs.max() == installs[page] and installs[page] > installs[0] + 4
      }
    }
    :current_page_wins => expect installs[0] > max(installs[1], installs[2]) + 4
    :inconclusive => expect max(installs[1], installs[2]) < installs[0] + 120
    :withheld(_) => expect false
  }
}

test "rates are compared exactly, even where floats can't tell them apart" {
  (most, half) = (1_000_000_000_000_000, 500_000_000_000_000)
  expect compare_pages(counts_through(14, [(most, 0), (most - 1, most - 2), (most, most - 1)]))
    == :winners([2])
  expect compare_pages(counts_through(14, [(most, 0), (most - 2, half - 1), (most, half)]))
    == :winners([1, 2])
}

test "an amended plan needs the larger sample for each kind of page" {
  needed = Target.new(plan_at(1, 10), plan_at(1, 50))
  expect needed.samples == Samples { current: 18_818, alternative: 3764 } and needed.weeks == 3
  expect Target.new(plan_at(1, 50), plan_at(1, 10)) == needed
}
