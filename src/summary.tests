import ./plan { Plan }
import ./samples { counts_through, day, experiment_through, second_wins, usual_plan }

const no_difference = [(4600, 1400), (4600, 1400), (4600, 1450)]

test "an experiment that kept to its plan has every section, and no cautions" {
  var experiment = experiment_through(13, no_difference)
  experiment.record(counts_through(14, second_wins))
  text = to_text(experiment)
  expect text.starts_with("Spring screenshots: results through 2027-03-14\n")
  expect text.contains(each("+1.91 to +6.09", "\nPlan\n", "Through 2027-03-13", "\nMethod\n"))
  expect not whole(experiment).any(block => block is :paragraph(_, :caution))
}

test "the client is told of an amendment" {
  var experiment = experiment_through(14, second_wins)
  experiment.change_plan(Plan { ..usual_plan(), improvement: 20 }, "Hurry", day(15))
  expect to_text(experiment).contains(each("The plan has 1 amendment", "Reason: Hurry"))
}

test "the client is told of a plan that was saved after its first day" {
  expect not to_text(Experiment.new(usual_plan(), day(1))).contains("had begun")
  expect to_text(Experiment.new(usual_plan(), day(2))).contains("had begun")
}

test "the client is told of a correction, and sees what it replaced" {
  var experiment = experiment_through(7, second_wins)
  experiment.record(each(counts_through(7, [(6000, 1800); 3]), counts_through(8, no_difference)))
  expect to_text(experiment).contains(each("were corrected", "as a correction", "1,520"))
}

test "earlier counts are listed as they were entered, and one install fewer is a correction" {
  var experiment = experiment_through(7, [(10, 1), (20, 2), (30, 3)])
  experiment.record(counts_through(8, [(11, 4), (21, 5), (31, 2)]))
  expect blocks.to_text(history(experiment)) == """
    Through 2027-03-08, entered on 2027-03-09 as a correction:

    Page           Visitors  Installs
    Current page         11         4
    Alternative 1        21         5
    Alternative 2        31         2

    Through 2027-03-07, entered on 2027-03-08:

    Page           Visitors  Installs
    Current page         10         1
    Alternative 1        20         2
    Alternative 2        30         3

    """
}

test "the client is told if the winner came from running past the plan's end" {
  var experiment = experiment_through(14, no_difference)
  experiment.record(counts_through(21, second_wins))
  expect to_text(experiment).contains("The counts through 2027-03-14 had already completed")
}

test "totals from a new first day aren't a correction, and their days count from there" {
  var experiment = experiment_through(7, second_wins)
  experiment.change_plan(Plan { ..usual_plan(), start: day(8) }, "", day(8))
  experiment.record(counts_through(15, no_difference))
  experiment.record(counts_through(21, second_wins))
  text = to_text(experiment)
  expect text.contains("entered on 2027-03-16 as new totals since 2027-03-08:")
  expect not text.contains("correct") and not text.contains("already completed")

  experiment.record(counts_through(22, second_wins))
  expect verdict.overran_from(experiment) == day(21)
}

test "any experiment has a summary" (experiment: Experiment) {
  expect to_text(experiment).ends_with("0.001.\n")
}

test "a summary is plain text, whatever is in its names and reasons" (typed: Text) {
  words: Text = typed + each("", "\t", "\r", "\x1b", "\u{202e}")
  var experiment = experiment_through(14, second_wins)
  experiment.change_plan(Plan { ..usual_plan(), name: words }, words, day(15))
  expect not to_text(experiment).chars.any(c => c != '\n' and c.is_unsafe_to_print())
}
