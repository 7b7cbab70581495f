// The summary for the client, and the parts of it that the results page shows by themselves.
import ./blocks { Block }
import ./cautions { is_correction, is_restart }
import ./counts { Counts, page_name, split_threshold }
import ./experiment { Experiment }
import ./plan_report { each_alternative, percent }
import ./results_report

pub fn title(experiment: Experiment) -> Text {
  name = experiment.plan().name
  if name.is_empty() { "App store page comparison" } else { name }
}

// The results, with their cautions just below the verdict.
pub fn results(experiment: Experiment) -> List<Block> {
  // It's the proved report, with nothing added but a caution.
  spec report = results_report.section(experiment)
  claim result == report
    or (result.get(1) is some(:paragraph(_, :caution)) and result.without(1) == report)

  // No caution is left out. The claims on `cautions.due` say which have to be among them.
  claim if not cautions.due(experiment).is_empty() {
    result.get(1) is some(:paragraph(words, :caution))
      and words == cautions.due(experiment).map(caution => caution.words()).join(" ")
  }

  var section = results_report.section(experiment)
  due = cautions.due(experiment).map(caution => caution.words())
  if not due.is_empty() { section.insert(1, :paragraph(due.join(" "), :caution)) }
  section
}

fn figures(counts: Counts) -> Block {
  var rows: List<List<Text>> = [["Page", "Visitors", "Installs"]]
  for page, tally in counts.tallies {
    rows.push([page_name(page), tally.visitors.with_commas(), tally.installs.with_commas()])
  }

  :grid(rows)
}

fn taken_back_words(sets: Int) -> Text {
  if sets == 1 {
    "1 set was taken back, and isn't listed."
  } else {
    "{sets.with_commas()} sets were taken back, and aren't listed."
  }
}

// How many sets of counts were taken back, and then every set that stands, the latest first.
pub fn history(experiment: Experiment) -> List<Block> {
  // Its tables are just those of the counts that stand.
  claim every block in result {
    block is :paragraph(_, _)
      or any counts in experiment.history { counts.stands and block == figures(counts) }
  }

  claim every counts in experiment.history {
    if counts.stands { result.has(figures(counts)) }
  }

  var section = List<Block>()
  taken_back = experiment.history.count(counts => not counts.stands)
  if taken_back > 0 {
    section.push(:paragraph(taken_back_words(taken_back), :plain))
  }

  if experiment.latest_counts() is none {
    section.push(:paragraph("No counts have been entered.", :plain))
  }

  for index, counts in reverse experiment.history {
    if not counts.stands { continue }
    dates = "Through {counts.through}, entered on {counts.entered}"
    section.push(
      if is_correction(experiment, index) {
        :paragraph("{dates} as a correction:", :caution)
      } else if is_restart(experiment, index) {
        :paragraph("{dates} as new totals since {experiment.counted_from(index)}:", :caution)
      } else {
        :paragraph("{dates}:", :plain)
      }
    )

    section.push(figures(counts))
  }

  section
}

const interval_method: Text =
  "Each alternative is compared with the current page, and beats it only if its whole interval is "
    + "above zero. The intervals are Newcombe's score intervals, widened for the number of "
    + "alternatives (Bonferroni) to give 95% confidence in all of them at once."

fn sample_method(experiment: Experiment) -> Text {
  goal = "finding the smallest improvement in the plan"
  if experiment.has_only_equal_shares() {
    "The sample gives an 80% chance of {goal}."
  } else {
    "The samples allow for the planned shares, and give roughly an 80% chance of {goal}."
  }
}

fn split_method(experiment: Experiment) -> Text {
  when_it_fails = "the split fails if a chi-square test gives p < {split_threshold}"
  if experiment.has_only_equal_shares() {
    return "The pages should share the traffic equally, and {when_it_fails}."
  }

  plan = experiment.plan()
  "The current page should get {percent(plan.shares().current_percent())} of the traffic, and "
    + "{each_alternative(plan)} should get {percent(plan.shares().alternative_percent())}. Counts "
    + "are tested against the shares that were planned when they were entered, and {when_it_fails}."
}

fn method(experiment: Experiment) -> Text {
  "{interval_method} {sample_method(experiment)} {split_method(experiment)}"
}

pub fn whole(experiment: Experiment) -> List<Block> {
  // Under its title come the results and then the plan, with nothing left out or changed.
  claim not result.is_empty()
    and (
      results(experiment) + [Block.heading("Plan")] + plan_report.section(experiment)
    ).is_prefix_of(result[1..])

  var heading = title(experiment)
  if experiment.latest_counts() is some(counts) { heading += ": results through {counts.through}" }
  var summary: List<Block> = [:heading(heading)]
  summary += results(experiment)
  summary.push(:heading("Plan"))
  summary += plan_report.section(experiment)
  summary.push(:heading("Counts"))
  summary += history(experiment)
  summary + [:heading("Method"), :paragraph(method(experiment), :plain)]
}

pub fn to_text(experiment: Experiment) -> Text { blocks.to_text(whole(experiment)) }
