import time
import ./counts { Counts, Tally }
import ./plan { Plan }
import ./reading { words_in }
import ./samples {
  counts_through, day, experiment_through, plan_at, second_wins, take_back_last, usual_plan,
}

const no_difference = [(4600, 1400), (4600, 1400), (4600, 1450)]

test "an experiment that kept to its plan has every section, and no cautions" {
  var experiment = experiment_through(13, no_difference)
  experiment.record(counts_through(14, second_wins))
  text = to_text(experiment)
  expect text.starts_with("Spring screenshots: results through 2026-12-14\n")
  expect text.contains(each("+1.91 to +6.09", "\nPlan\n", "Through 2026-12-13", "\nMethod\n"))
  expect not whole(experiment).any(block => block is :paragraph(_, :caution))
}

test "the client is told of an amendment" {
  var experiment = experiment_through(14, second_wins)
  experiment.change_plan(Plan { ..usual_plan(), improvement: 20 }, "Hurry", day(15))
  expect to_text(experiment).contains(each("The plan has 1 amendment", "Reason: Hurry"))
}

test "the client is told of a plan that was saved after its first day" {
  expect not to_text(Experiment.new(usual_plan(), day(1))).contains("had begun")
  expect to_text(Experiment.new(usual_plan(), day(2))).contains("had begun")
}

test "the client is told of a correction, and sees what it replaced" {
  var experiment = experiment_through(7, second_wins)
  experiment.record(each(counts_through(7, [(6000, 1800); 3]), counts_through(8, no_difference)))
  expect to_text(experiment).contains(each("were corrected", "as a correction", "1,520"))
}

test "earlier counts are listed as they were entered, and one install fewer is a correction" {
  var experiment = experiment_through(7, [(10, 1), (20, 2), (30, 3)])
  experiment.record(counts_through(8, [(11, 4), (21, 5), (31, 2)]))
  expect blocks.to_text(history(experiment)) == """
    Through 2026-12-08, entered on 2026-12-09 as a correction:

    Page           Visitors  Installs
    Current page         11         4
    Alternative 1        21         5
    Alternative 2        31         2

    Through 2026-12-07, entered on 2026-12-08:

    Page           Visitors  Installs
    Current page         10         1
    Alternative 1        20         2
    Alternative 2        30         3

    """
}

test "the client is told if the winner came from running past the plan's end" {
  var experiment = experiment_through(14, no_difference)
  experiment.record(counts_through(21, second_wins))
  expect to_text(experiment).contains("The counts through 2026-12-14 had already completed")
}

// Counts for each verdict, and then for a short sample and an uneven split.
const outcomes = [
  [(5000, 1500), (5000, 1500), (5000, 1700)],
  [(5000, 1500), (5000, 1700), (5000, 1700)],
  [(5000, 1700), (5000, 1500), (5000, 1500)],
  [(5000, 1500), (5000, 1500), (5000, 1500)],
  [(4000, 1200), (4000, 1200), (4000, 1700)],
  [(5000, 1500), (5000, 1500), (6000, 1700)],
]

type DaysPast = Int where -3 <= it <= 1200

test "every verdict on late counts says how late they are, and nothing else does" (past: DaysPast) {
  var experiment = experiment_through(each(1, 14), second_wins)
  (plan, last_day) = each(
    (usual_plan(), 14),
    (Plan { ..usual_plan(), daily_visitors: 900 }, 21),
    (Plan { ..usual_plan(), daily_visitors: 9000, start: day(4) }, 17),
    (Plan { ..usual_plan(), start: day(-6) }, 14),
  )
  experiment.change_plan(plan, "", day(15))
  outcome = each(0..6)
  counts = counts_through(last_day + past, outcomes[outcome])
  days_to_enter = each(0, 5)
  experiment.record(Counts { ..counts, entered: day(last_day + past + days_to_enter) })

  words = words_in(results(experiment))
  is_due = past > 0 and outcome < 4
  expect words.contains("choosing when to stop") == is_due
  expect words.contains("The counts run {past.with_noun("day")} past the last day.") == is_due
}

type FewInstalls = Int where 0 <= it <= 40

// The current page has 3,000 visitors, so at its rate 25 installs there are 5 among 600.
test "every verdict with a small page is called rough, and nothing else is" (few: FewInstalls) {
  plan = Plan { ..plan_at(2, 28.57), install_rate: 30, improvement: 200 }
  (first, second) = each((600, 600), (599, 600), (600, 599))
  installs = each(few, 3000 - few)
  last_day = each(6, 7)
  var experiment = experiment_through(1, [(10, 0), (2, 0), (2, 0)], plan)
  experiment.record(counts_through(last_day, [
    (3000, installs),
    (first, 0),
    (second, each(0, 300)),
  ]))

  words = words_in(results(experiment))
  expect words.starts_with("No winner can be declared.") == (last_day == 6)
  is_small = few < 25 or (few == 25 and min(first, second) < 600)
  expect words.contains("the 95% is rough") == (is_small and last_day == 7)
}

test "totals from a new first day aren't a correction, and their days count from there" {
  var experiment = experiment_through(7, second_wins)
  experiment.change_plan(Plan { ..usual_plan(), start: day(8) }, "", day(8))
  experiment.record(counts_through(15, no_difference))
  experiment.record(counts_through(21, second_wins))
  text = to_text(experiment)
  expect text.contains("entered on 2026-12-16 as new totals since 2026-12-08:")
  expect not text.contains("correct") and not text.contains("already completed")

  experiment.record(counts_through(22, second_wins))
  expect cautions.already_completed_through(experiment) == day(21)
}

test "the sets that were taken back are counted, even when none stand" {
  var experiment = experiment_through(7, no_difference)
  experiment.record(counts_through(14, second_wins))
  take_back_last(edit experiment)
  expect blocks.to_text(history(experiment))
    .starts_with("1 set was taken back, and isn't listed.\n\nThrough 2026-12-07")

  take_back_last(edit experiment)
  expect blocks.to_text(history(experiment))
    == "2 sets were taken back, and aren't listed.\n\nNo counts have been entered.\n"
  expect results(experiment) == results(Experiment.new(usual_plan(), day(0)))
}

type Week = Int where 1 <= it <= 4
type Outcome = Int where 0 <= it <= 5
type Step = count(Week, Outcome) | take_back | start_in(Week)

// The first counts always stand here, since without any an amendment would replace the plan.
test "the summary reads as though the counts that were taken back had never been entered" (
  steps: [Step; 10],
) {
  var experiment = experiment_through(7, no_difference)
  var kept = List<Step>(), taken_back = 0
  for step in steps {
    if step is :take_back {
      _ = kept.remove(kept.find_last_where(earlier => earlier is :count(_, _)) else continue)
      taken_back += 1
    } else {
      kept.push(step)
    }

    step.apply(edit experiment)
    var never_entered = experiment_through(7, no_difference)
    for earlier in kept { earlier.apply(edit never_entered) }
    var expected = whole(never_entered)
    if taken_back > 0 {
      heading = expected.find(:heading("Counts")) else panic("the summary lists the counts")
      expected.insert(heading + 1, :paragraph(taken_back_words(taken_back), :plain))
    }

    expect whole(experiment) == expected
  }
}

fn Step.apply(self, edit experiment: Experiment) {
  match self {
    :count(weeks, outcome) => {
      through = time.days_between(day(1), experiment.first_day()) + 7 * weeks
      experiment.record(counts_through(through, outcomes[outcome]))
    }
    :take_back => take_back_last(edit experiment)
    :start_in(week) =>
      experiment.change_plan(Plan { ..usual_plan(), start: day(7 * week - 6) }, "", day(99))
  }
}

test "no figures that were taken back make any difference to the summary" (
  entered: Experiment,
  figures: Tally,
) {
  var experiment = copy entered, mistyped = copy entered
  pages = entered.plan().pages()
  mistyped.record(counts_through(14, List.filled(pages, (figures.visitors, figures.installs))))
  experiment.record(counts_through(14, List.filled(pages, (5000, 1500))))
  take_back_last(edit experiment)
  take_back_last(edit mistyped)
  expect to_text(mistyped) == to_text(experiment)
}

test "the method says that the pages share the traffic equally only if they do" {
  expect method(Experiment.new(plan_at(1, 50), day(0))).contains("share the traffic equally")
  unequal = method(Experiment.new(plan_at(2, 50), day(0)))
  expect unequal.contains("get 50% of the traffic, and each of the 2 alternatives should get 25%.")
  expect unequal.contains("roughly an 80% chance") and not unequal.contains("equally")
}

test "any experiment has a summary" (experiment: Experiment) {
  expect to_text(experiment).ends_with("0.001.\n")
}

test "a summary is plain text, whatever is in its names and reasons" (typed: Text) {
  words: Text = typed + each("", "\t", "\r", "\x1b", "\u{202e}")
  var experiment = experiment_through(14, second_wins)
  experiment.change_plan(Plan { ..usual_plan(), name: words }, words, day(15))
  expect not to_text(experiment).chars.any(c => c != '\n' and c.is_unsafe_to_print())
}
