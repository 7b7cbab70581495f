import ./samples { counts_through, day, plan_at, second_wins, take_back_last, usual_plan }
import ./shares { Traffic }
import ./stats { Alternatives }
import ./verdict

fn bolder_plan() -> Plan { Plan { ..usual_plan(), improvement: 20 } }

fn with_results() -> Experiment {
  var experiment = Experiment.new(usual_plan(), day(0))
  experiment.record(counts_through(1, [(9, 1), (9, 2), (9, 3)]))
  experiment
}

test "before any results, a change replaces the plan and its date" {
  var experiment = Experiment.new(usual_plan(), day(0))
  experiment.change_plan(bolder_plan(), "", day(3))
  expect experiment == Experiment.new(bolder_plan(), day(3))
}

test "after results, each change is an amendment, even one that undoes the last" {
  var experiment = with_results()
  experiment.change_plan(bolder_plan(), "The client is in a hurry", day(3))
  expect experiment.original == usual_plan() and experiment.plan() == bolder_plan()

  experiment.change_plan(usual_plan(), "", day(4))
  expect experiment.amendments.map(amendment => amendment.made) == [day(3), day(4)]
}

test "an alternative can be added and taken back, but not dropped once it has counts" {
  var experiment = with_results()
  experiment.change_plan(Plan { ..usual_plan(), alternatives: 3, start: day(2) }, "", day(3))
  experiment.change_plan(usual_plan(), "", day(3))
  fewer = Plan { ..usual_plan(), alternatives: 1 }
  expect experiment.change_plan(fewer, "", day(3)) fails DropsAlternative {}
}

test "a refusal gives the day that both rules allow, and the rule that sets it" {
  var experiment = with_results()
  expect experiment.change_plan(plan_at(3, 50), "", day(3)) fails StartsTooSoon {
    earliest: Date { year: 2026, month: 12, day: 2 },
    rule: :added_alternative,
  }

  experiment.change_plan(Plan { ..plan_at(3, 50), start: day(2) }, "", day(3))
  experiment.record(counts_through(9, [(9, 1); 4]))
  expect experiment.change_plan(plan_at(3, 60), "", day(10)) fails StartsTooSoon {
    earliest: Date { year: 2026, month: 12, day: 10 },
    rule: :changed_shares,
  }
}

// `division` is the current page's share and an alternative's, worked out by hand.
table Setup | alternatives: Alternatives | traffic: Traffic? | division: Str {
  one_blank | 1                          | none              | "50/50"
  one_at_50 | 1                          | 50                | "50/50"
  one_at_25 | 1                          | 25                | "75/25"
  two_at_50 | 2                          | 50                | "50/25"
  two_blank | 2                          | none              | "33/33"
}

type Week = Int where 0 <= it <= 3
type Step = replan(Setup, Week, is_day_early: Bool) | count(Week)

// It needs one week, and few enough visitors that any page here has its sample.
fn Setup.plan(self, start: Int) -> Plan {
  Plan {
    ..usual_plan(),
    improvement: 200,
    alternatives: @alternatives,
    traffic: @traffic,
    start: day(start),
  }
}

test "however the shares change, no verdict mixes them and no counts' split changes" (
  steps: [Step; 12],
) {
  var setup = Setup.one_blank, experiment = Experiment.new(Setup.one_blank.plan(1), day(0))
  var entered = List<(Setup, Int, Bool)>()
  for step in steps {
    match step {
      :replan(wanted, week, is_day_early) => {
        start = 7 * week + 1 - Int(is_day_early)
        other = entered.last_where(entry => entry.0.division != wanted.division)
        is_allowed = entered.all(entry => entry.0.alternatives <= wanted.alternatives)
          and not (other is some((_, through, _)) and start <= through)
        experiment.change_plan(wanted.plan(start), "", day(99)) catch _ {}
        expect (experiment.plan() == wanted.plan(start)) == is_allowed
        if is_allowed { setup = wanted }
      }
      :count(weeks) => {
        through = time.days_between(day(1), experiment.first_day()) + max(7 * weeks, 1)
        var pages = List.filled(setup.alternatives + 1, (900, 90))
        if setup == :one_at_25 { pages[0] = (2700, 270) }
        experiment.record(counts_through(through, pages))
        entered.push((setup, through, setup != :two_at_50))
      }
    }

    expect experiment.history.map(counts => counts.passes_split()) == entered.map(entry => entry.2)
    if verdict.decide(experiment) is not :withheld(_) {
      expect entered[entered.size - 1].0.division == setup.division
      if entered.last_where(entry => entry.0.division != setup.division) is some((_, through, _)) {
        expect day(through) < experiment.counted_from(entered.size - 1)
      }
    }
  }
}

type Event = step(Step) | take_back

test "whatever is taken back, the first day stays after the last counts under other shares" (
  events: [Event; 16],
) {
  var experiment = Experiment.new(Setup.one_blank.plan(1), day(0)), setup = Setup.one_blank
  var entered = List<(Setup, Int)>(), standing = List<(Setup, Int)>()
  for event in events {
    match event {
      :step(:replan(wanted, week, is_day_early)) => {
        experiment.change_plan(wanted.plan(7 * week + 1 - Int(is_day_early)), "", day(99)) catch _ {
          continue
        }

        setup = wanted
      }
      :step(:count(weeks)) => {
        through = time.days_between(day(1), experiment.first_day()) + max(7 * weeks, 1)
        experiment.record(counts_through(through, List.filled(setup.alternatives + 1, (900, 90))))
        entered.push((setup, through))
        standing.push((setup, through))
      }
      :take_back => if not standing.is_empty() {
        rest = standing[..standing.size - 1]
        take_back_last(edit experiment) catch _ {
          expect mixes(rest, setup, experiment.first_day())
          continue
        }

        _ = standing.pop()
      }
    }

    expect experiment.latest_counts()?.through == standing.last().map(entry => day(entry.1))
    for counted in [entered, standing] { expect not mixes(counted, setup, experiment.first_day()) }
  }
}

// Whether the last of these counts under another division run through `first_day` or later.
fn mixes(counted: [(Setup, Int)], setup: Setup, first_day: Date) -> Bool {
  counted.last_where(entry => entry.0.division != setup.division) is some((_, through))
    and day(through) >= first_day
}

test "counts that were taken back are kept, and still fix the original plan and their pages" {
  var experiment = with_results()
  take_back_last(edit experiment)
  expect verdict.decide(experiment) == :withheld([:no_counts])
  expect experiment.history == [Counts { ..with_results().history[0], stands: false }]

  experiment.change_plan(bolder_plan(), "", day(3))
  expect experiment.original == usual_plan() and experiment.amendments.size == 1
  fewer = Plan { ..usual_plan(), alternatives: 1 }
  expect experiment.change_plan(fewer, "", day(3)) fails DropsAlternative {}
}

// The usual plan with another alternative or other shares, and the rule that limits its first day.
fn each_new_division() -> (Plan, StartRule) {
  each(
    (Plan { ..usual_plan(), alternatives: 3 }, StartRule.added_alternative),
    (plan_at(2, 50), StartRule.changed_shares),
  )
}

test "new pages or shares start after the last counts entered, and after the last that stand" {
  (plan, rule) = each_new_division()
  (standing, taken_back) = each((7, 14), (14, 7))
  var experiment = with_results()
  for last_day in [standing, taken_back] {
    experiment.record(counts_through(last_day, second_wins))
  }

  take_back_last(edit experiment)
  expect experiment.start_limit(plan) == StartsTooSoon { earliest: day(15), rule }

  // If it was the day that was mistyped, entering the right one frees the days after it.
  experiment.record(counts_through(7, second_wins))
  expect experiment.start_limit(plan) == StartsTooSoon { earliest: day(8), rule }
}

test "a last day that an amendment relied on can't be taken back until the first day is put off" {
  (plan, rule) = each_new_division()
  var experiment = with_results()
  for last_day in [14, 7] { experiment.record(counts_through(last_day, second_wins)) }
  experiment.change_plan(Plan { ..plan, start: day(each(8, 14)) }, "", day(20))
  before = copy experiment
  take_back_last(edit experiment) catch refusal {
    expect refusal == StartsTooSoon { earliest: day(15), rule }
  }

  expect experiment == before

  experiment.change_plan(Plan { ..plan, start: day(15) }, "", day(20))
  take_back_last(edit experiment)
  expect experiment.latest_counts()?.through == day(14)
}

test "counts that stand again run from the day that they did, and new ones from the new day" {
  var experiment = with_results()
  experiment.record(counts_through(14, second_wins))
  experiment.record(counts_through(15, second_wins))
  experiment.change_plan(Plan { ..usual_plan(), start: day(2) }, "", day(16))
  take_back_last(edit experiment)
  experiment.record(counts_through(15, second_wins))
  expect verdict.decide(experiment) == :winners([2])

  take_back_last(edit experiment)
  expect verdict.decide(experiment) == :withheld([:short_duration, :moved_start])
  experiment.change_plan(usual_plan(), "", day(16))
  expect verdict.decide(experiment) == :winners([2])
}

test "saving the same plan again changes nothing" {
  var experiment = with_results()
  experiment.change_plan(usual_plan(), "", day(3))
  expect experiment == with_results()
}

test "an experiment reads back as it was written" (experiment: Experiment) {
  expect json.decode_saved<Experiment>(json.pretty(json.encode(experiment))) == experiment
}
