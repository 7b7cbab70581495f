// The summary for the client, and the parts of it that the results page shows by themselves.
import time { Date }
import ./blocks { Block }
import ./counts { Counts, page_name, split_threshold }
import ./experiment { Experiment }
import ./plan_report { each_alternative, percent, small_sample_words }
import ./results_report
import ./verdict { Jump }

pub fn title(experiment: Experiment) -> Text {
  name = experiment.plan().name
  if name.is_empty() { "App store page comparison" } else { name }
}

// Whether these totals run from another day than those before, since the first day was amended.
fn is_restart(experiment: Experiment, index: Size) -> Bool {
  experiment.standing_before(index) is some(previous)
    and experiment.counted_from(index) != experiment.counted_from(previous)
}

// Running totals only grow, so counts that don't follow on from those before are a correction.
fn is_correction(experiment: Experiment, index: Size) -> Bool {
  previous = experiment.standing_before(index) else return false
  if is_restart(experiment, index) { return false }
  (before, after) = (experiment.history[previous], experiment.history[index])
  after.through <= before.through or any page, earlier in before.tallies {
    after.tallies.get(page) is some(later)
      and (later.visitors < earlier.visitors or later.installs < earlier.installs)
  }
}

fn late_caution(days: Int) -> Text {
  extra = if days == 1 { "that day was" } else { "those days were" }
  "The counts run {days.with_noun("day")} past the last day. Unless {extra} needed to reach the "
    + "sample, choosing when to stop raises the chance of a false winner."
}

fn jump_caution(jump: Jump) -> Text {
  "{page_name(jump.page)}'s installs rose by more than its visitors between the "
    + "counts through {jump.before} and those through {jump.after}, so a total may be mistyped."
}

fn split_caution(through: Date) -> Text {
  "The counts through {through} failed the traffic split. Totals that include those days can favor "
    + "the wrong page."
}

fn second_look_caution(through: Date) -> Text {
  "The counts through {through} had already completed the original plan. Looking again after that "
    + "raises the chance of a false winner."
}

// Whatever the client should know before relying on the results.
fn cautions(experiment: Experiment) -> List<Text> {
  claim if verdict.install_jump(experiment) is some(jump) { result.has(jump_caution(jump)) }
  claim if verdict.split_failed_through(experiment) is some(date) {
    result.has(split_caution(date))
  }

  claim if verdict.overran_from(experiment) is some(date) { result.has(second_look_caution(date)) }
  claim if verdict.is_rough(experiment) { result.has(small_sample_words) }
  claim if verdict.days_late(experiment) is some(days) { result.last() == late_caution(days) }

  var found = List<Text>()
  if experiment.saved > experiment.original.start {
    found.push("The plan was saved on {experiment.saved}, after the experiment had begun.")
  }

  if not experiment.amendments.is_empty() {
    found.push(
      "The plan has {experiment.amendments.size.with_noun("amendment")}, made after "
        + "results were entered. The results are held to both the original and the amended plan."
    )
  }

  if any index, counts in experiment.history {
    counts.stands and is_correction(experiment, index)
  } {
    found.push("Some counts were corrected. The earlier ones are still listed under Counts.")
  }

  if verdict.install_jump(experiment) is some(jump) { found.push(jump_caution(jump)) }
  if verdict.split_failed_through(experiment) is some(date) { found.push(split_caution(date)) }
  if verdict.overran_from(experiment) is some(date) { found.push(second_look_caution(date)) }
  if verdict.is_rough(experiment) { found.push(small_sample_words) }
  if verdict.days_late(experiment) is some(days) { found.push(late_caution(days)) }
  found
}

// The results, with their cautions just below the verdict.
pub fn results(experiment: Experiment) -> List<Block> {
  // It's the proved report, with nothing added but a caution.
  spec report = results_report.section(experiment)
  claim result == report
    or (result.get(1) is some(:paragraph(_, :caution)) and result.without(1) == report)

  // No caution is left out.
  claim if not cautions(experiment).is_empty() {
    result.get(1) is some(:paragraph(words, :caution)) and words == cautions(experiment).join(" ")
  }

  // No verdict on late counts goes without its caution.
  claim if verdict.days_late(experiment) is some(days) {
    result.get(1) is some(:paragraph(words, :caution)) and words.ends_with(late_caution(days))
  }

  var section = results_report.section(experiment)
  found = cautions(experiment)
  if not found.is_empty() { section.insert(1, :paragraph(found.join(" "), :caution)) }
  section
}

fn figures(counts: Counts) -> Block {
  var rows: List<List<Text>> = [["Page", "Visitors", "Installs"]]
  for page, tally in counts.tallies {
    rows.push([page_name(page), tally.visitors.with_commas(), tally.installs.with_commas()])
  }

  :grid(rows)
}

fn taken_back_words(sets: Int) -> Text {
  if sets == 1 {
    "1 set was taken back, and isn't listed."
  } else {
    "{sets.with_commas()} sets were taken back, and aren't listed."
  }
}

// How many sets of counts were taken back, and then every set that stands, the latest first.
pub fn history(experiment: Experiment) -> List<Block> {
  // Its tables are just those of the counts that stand.
  claim every block in result {
    block is :paragraph(_, _)
      or any counts in experiment.history { counts.stands and block == figures(counts) }
  }

  claim every counts in experiment.history {
    if counts.stands { result.has(figures(counts)) }
  }

  var section = List<Block>()
  taken_back = experiment.history.count(counts => not counts.stands)
  if taken_back > 0 {
    section.push(:paragraph(taken_back_words(taken_back), :plain))
  }

  if experiment.latest_counts() is none {
    section.push(:paragraph("No counts have been entered.", :plain))
  }

  for index, counts in reverse experiment.history {
    if not counts.stands { continue }
    dates = "Through {counts.through}, entered on {counts.entered}"
    section.push(
      if is_correction(experiment, index) {
        :paragraph("{dates} as a correction:", :caution)
      } else if is_restart(experiment, index) {
        :paragraph("{dates} as new totals since {experiment.counted_from(index)}:", :caution)
      } else {
        :paragraph("{dates}:", :plain)
      }
    )

    section.push(figures(counts))
  }

  section
}

fn traffic_method(experiment: Experiment) -> Text {
  if experiment.has_equal_shares() {
    return "The sample gives an 80% chance of finding the smallest improvement in the plan. The "
      + "pages should share the traffic equally"
  }

  plan = experiment.plan()
  "The samples allow for the planned shares, and give roughly an 80% chance of finding the "
    + "smallest improvement in the plan. The current page should get "
    + "{percent(plan.shares().current_percent())} of the traffic, and {each_alternative(plan)} "
    + "should get {percent(plan.shares().alternative_percent())}. Counts are tested against the "
    + "shares that were planned when they were entered"
}

fn method(experiment: Experiment) -> Text {
  """
    Each alternative is compared with the current page, and beats it only if its whole interval is
    above zero. The intervals are Newcombe's score intervals, widened for the number of alternatives
    (Bonferroni) to give 95% confidence in all of them at once. {traffic_method(experiment)}, and
    the split fails if a chi-square test gives p < {split_threshold}.
    """.replace("\n", " ")
}

pub fn whole(experiment: Experiment) -> List<Block> {
  // Under its title come the results and then the plan, with nothing left out or changed.
  claim not result.is_empty()
    and (
      results(experiment) + [Block.heading("Plan")] + plan_report.section(experiment)
    ).is_prefix_of(result[1..])

  var heading = title(experiment)
  if experiment.latest_counts() is some(counts) { heading += ": results through {counts.through}" }
  var summary: List<Block> = [:heading(heading)]
  summary += results(experiment)
  summary.push(:heading("Plan"))
  summary += plan_report.section(experiment)
  summary.push(:heading("Counts"))
  summary += history(experiment)
  summary + [:heading("Method"), :paragraph(method(experiment), :plain)]
}

pub fn to_text(experiment: Experiment) -> Text { blocks.to_text(whole(experiment)) }
