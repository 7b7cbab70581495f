// The original plan beside its amendments, in words for the client.
import time { Date }
import ./blocks { Block }
import ./experiment { Amendment, Experiment }
import ./plan { Plan }
import ./verdict { Target }

pub fn percent<D: Decimal>(value: D) -> Text { value.text().without_trailing_zeros() + "%" }

fn last_day(start: Date, weeks: Int) -> Text {
  if start.plus_days(7 * weeks - 1) is some(date) { "{date}" } else { "after the year 9999" }
}

pub fn dates(target: Target) -> Text { "{target.start} to {last_day(target.start, target.weeks)}" }

pub fn each_alternative(plan: Plan) -> Text {
  if plan.alternatives == 1 {
    "the alternative"
  } else {
    "each of the {plan.alternatives} alternatives"
  }
}

// The samples and the duration that a verdict waits for.
pub fn requirements(experiment: Experiment) -> Text {
  target = verdict.target(experiment)
  current = target.samples.current.with_commas()
  visitors: Text = if target.samples.is_equal() {
    "{current} visitors on each of {experiment.plan().pages()} pages"
  } else {
    "{current} visitors on the current page, {target.samples.alternative.with_commas()} on "
      + each_alternative(experiment.plan())
  }

  "{visitors}, and {target.weeks.with_noun("week")} ({dates(target)})"
}

pub fn longer_wait_words(weeks: Int) -> Text {
  "The amended plan's traffic needs {weeks.with_noun("week")} to reach every page's sample."
}

fn sample_facts(plan: Plan, beside: Plan) -> List<(Text, Text)> {
  (shares, samples) = (plan.shares(), plan.samples())
  if shares.is_equal() and beside.shares().is_equal() {
    return [("Sample per page", samples.current.with_commas())]
  }

  [
    ("Current page's share", percent(shares.current_percent())),
    ("Each alternative's share", percent(shares.alternative_percent())),
    ("Current page's sample", samples.current.with_commas()),
    ("Each alternative's sample", samples.alternative.with_commas()),
  ]
}

// Each thing that's shown about a plan, apart from its name, as a label and a value. Two plans that
// are shown beside each other get the same labels.
fn facts(plan: Plan, beside: Plan) -> List<(Text, Text)> {
  var found: List<(Text, Text)> = [
    ("Daily visitors", plan.daily_visitors.with_commas()),
    ("Current install rate", percent(plan.install_rate)),
    ("Smallest improvement", percent(plan.improvement)),
    ("Alternatives", "{plan.alternatives}"),
    ("Traffic to alternatives", plan.traffic.map(traffic => percent(traffic)) else "equal shares"),
    ("First day", "{plan.start}"),
    ("Improved install rate", percent(plan.improved_rate())),
  ]
  found += sample_facts(plan, beside)
  found.push(("Duration", plan.weeks().with_noun("week")))
  found.push(("Last day", last_day(plan.start, plan.weeks())))
  found
}

fn side_by_side(experiment: Experiment) -> Block {
  (original, amended) = (experiment.original, experiment.plan())
  var rows: List<List<Text>> = [["", "Original"]]
  for (label, value) in facts(original, beside: amended) { rows.push([label, value]) }
  if not experiment.amendments.is_empty() {
    rows[0].push("As amended")
    for index, (_, value) in facts(amended, beside: original) {
      edit row = rows[index + 1]
      row.push(if value == row[1] { "same" } else { value })
    }
  }

  :grid(rows)
}

fn describe(amendment: Amendment, before: Plan) -> Text {
  var sentences = List<Text>()
  if amendment.plan.name != before.name {
    sentences.push("Name: \"{before.name}\" → \"{amendment.plan.name}\".")
  }

  old_facts = facts(before, beside: amendment.plan)
  for index, (label, value) in facts(amendment.plan, beside: before) {
    old_value = old_facts[index].1
    if value != old_value { sentences.push("{label}: {old_value} → {value}.") }
  }

  sentences.push(
    if amendment.reason.is_empty() { "No reason was given." } else { "Reason: {amendment.reason}" }
  )
  sentences.join(" ")
}

pub fn section(experiment: Experiment) -> List<Block> {
  // Every amendment has its own paragraph, in order, below the original plan.
  claim result.size == 2 + experiment.amendments.size and result[1] == side_by_side(experiment)
  claim every index in 0..experiment.amendments.size {
    result.get(2 + index) is some(:paragraph(words, _))
      and words.starts_with("Amendment {index + 1}, ")
  }

  // It says so whenever the amended plan's traffic needs more weeks than the duration.
  claim if verdict.target(experiment).longer_wait(experiment.plan()) is some(weeks) {
    result[0] is :paragraph(words, _) and words.ends_with(longer_wait_words(weeks))
  }

  var opening: Text = "The plan was saved on {experiment.saved}, before any counts were entered."
  if not experiment.amendments.is_empty() {
    opening += " To meet both it and the amended plan takes {requirements(experiment)}."
  }

  if verdict.target(experiment).longer_wait(experiment.plan()) is some(weeks) {
    opening += " " + longer_wait_words(weeks)
  }

  var section: List<Block> = [:paragraph(opening, :plain), side_by_side(experiment)]
  for index, amendment in experiment.amendments {
    before = if index == 0 { experiment.original } else { experiment.amendments[index - 1].plan }
    section.push(
      :paragraph("Amendment {index + 1}, {amendment.made}. {describe(amendment, before)}", :caution)
    )
  }

  section
}
