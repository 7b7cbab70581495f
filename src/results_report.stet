// The verdict, the checks behind it and the differences, in words for the client.
import ./blocks { Block, Check }
import ./cautions
import ./counts { Counts, page_name, split_threshold }
import ./difference { Difference }
import ./experiment { Experiment }
import ./plan_report
import ./report_rules
import ./shares { as_percent }
import ./verdict { Obstacle }

// The verdict is about the whole experiment. If either plan asks for uneven traffic, calling the
// split uneven wouldn't say what's wrong, even of counts that were meant to be equal.
table explain(obstacle: Obstacle, has_only_equal_shares: Bool) -> Str {
  :no_counts      | _     => "No counts have been entered."
  :uncounted_page | _     => "An alternative that was added has no counts."
  :moved_start    | _     => "The first day was changed after these counts were entered, so new totals are needed."
  :uneven_split   | true  => "The traffic split is uneven, so these results can't be trusted. Check how visitors were assigned and counted."
  :uneven_split   | false => "The traffic split isn't as planned, so these results can't be trusted. Check how visitors were assigned and counted."
  :short_sample   | _     => "The planned sample hasn't been reached."
  :short_duration | _     => "The planned duration hasn't been reached."
}

fn list_pages(pages: [Int]) -> Text {
  (first, last) = (pages[..pages.size - 1], pages[pages.size - 1])
  if first.is_empty() { return page_name(last) }
  "Alternatives {first.map(page => "{page}").join(", ")} and {last}"
}

fn announce(winners: [Int], counts: Counts) -> Text {
  names = list_pages(winners)
  var words: Text = if winners.size == 1 {
    "Winner: {names}. It gets more installs per visitor than the current page."
  } else {
    "Joint winners: {names}. They get more installs per visitor than the current page."
  }

  others = verdict.better_than_current(counts).filter(page => not winners.has(page))
  if not others.is_empty() {
    words += " {list_pages(others)} also beat the current page, by less."
    words += " The alternatives weren't tested against each other."
  }

  words
}

fn headline(experiment: Experiment) -> Block {
  claim report_rules.is_headline(result, verdict.decide(experiment))
  claim if verdict.decide(experiment) is :winners(pages) and pages.size > 1 {
    result is :paragraph(words, _) and words.starts_with("Joint winners: {list_pages(pages)}. ")
  }

  match verdict.decide(experiment) {
    :withheld(obstacles) => :paragraph(
      "No winner can be declared. "
        + obstacles
          .map(obstacle => explain(obstacle, experiment.has_only_equal_shares()))
          .join(" "),
      if obstacles.has(:uneven_split) { :bad } else { :caution },
    )
    :winners(pages) => {
      counts = experiment.latest_counts() else panic("a winner has counts")
      :paragraph(announce(pages, counts), :good)
    }
    :current_page_wins => :paragraph(
      "Winner: the current page. Every alternative gets fewer installs per visitor.",
      :good,
    )
    :inconclusive => :paragraph(
      "No clear winner. The plan is complete, and no alternative was shown to beat the current page.",
      :caution,
    )
  }
}

fn progress(reached: Int, needed: Int) -> Text {
  "{reached.with_commas()} of {needed.with_commas()}"
}

fn sample_words(experiment: Experiment, counts: Counts) -> Text {
  needed = verdict.target(experiment).samples
  is_uncounted = verdict.obstacles(experiment).has(:uncounted_page)
  current = counts.current_visitors()
  alternative = if is_uncounted { 0 } else { counts.alternative_visitors() }
  if experiment.has_only_equal_shares() {
    "{progress(min(current, alternative), needed.current)} visitors on the least visited page"
  } else {
    "{progress(current, needed.current)} visitors on the current page, and "
      + "{progress(alternative, needed.alternative)} on the least visited alternative"
  }
}

// The check is about these counts, so it goes by the shares that they were tested against, even if
// the plan has had others.
fn split_words(experiment: Experiment, counts: Counts) -> Text {
  p_value = counts.split_p_value().to_fixed(3)
  failed_earlier = cautions.split_failed_through(experiment) is not none
  match (counts.passes_split(), failed_earlier, counts.planned_shares().is_equal()) {
    (true, true, _) => "in line with the planned shares (p = {p_value}), but earlier counts weren't"
    (true, false, true) => "no sign of uneven traffic (p = {p_value})"
    (true, false, false) => "in line with the planned shares (p = {p_value})"
    (false, _, true) => "too uneven to put down to chance (p < {split_threshold})"
    (false, _, false) => "too far from the plan to put down to chance (p < {split_threshold})"
  }
}

fn checks(experiment: Experiment, counts: Counts) -> Block {
  proved require experiment.latest_counts() == counts
  claim report_rules.is_checklist(result, experiment, counts)

  target = verdict.target(experiment)
  obstacles = verdict.obstacles(experiment)
  full_days = if obstacles.has(:moved_start) { 0 } else { counts.full_days(target.start) }
  days = progress(full_days, target.days())
  :checklist([
    Check {
      is_met: not obstacles.has(:short_sample) and not obstacles.has(:uncounted_page),
      words: "Sample: {sample_words(experiment, counts)}.",
    },
    Check {
      is_met: not obstacles.has(:short_duration) and not obstacles.has(:moved_start),
      words: "Duration: {days} full days ({plan_report.dates(target)}).",
    },
    Check {
      is_met: counts.passes_split(),
      words: "Traffic split: {split_words(experiment, counts)}.",
    },
  ])
}

fn points(fraction: F64, places: Int) -> Text {
  sign = if fraction > 0.0 { "+" } else if fraction < 0.0 { "-" } else { "" }
  sign + (fraction.abs() * 100.0).to_fixed(places)
}

// The estimate and its interval, with enough places to show two digits of the interval's width.
fn difference_cells(found: Difference) -> List<Text> {
  claim report_rules.shows_difference(result, found)

  var places = 2
  while (found.high - found.low) * F64(10).powi(places + 2) < 10.0 { places += 1 }
  [points(found.estimate, places), "{points(found.low, places)} to {points(found.high, places)}"]
}

fn page_row(counts: Counts, page: Int) -> List<Text> {
  claim report_rules.is_row(result, counts, page)

  tally = counts.tallies[page]
  rate = difference.install_rate(tally).map(share => (share * 100.0).to_fixed(2) + "%") else "n/a"
  row: List<Text> = [
    page_name(page),
    tally.visitors.with_commas(),
    tally.installs.with_commas(),
    rate,
  ]
  if page == 0 { return row }
  row + (verdict.against_current(counts, page).map(difference_cells) else ["n/a", "n/a"])
}

fn comparison(counts: Counts) -> Block {
  claim report_rules.is_comparison(result, counts)

  var rows: List<List<Text>> = [
    ["Page", "Visitors", "Installs", "Rate", "Difference", "95% interval"],
  ]
  for page in 0..counts.tallies.size { rows.push(page_row(counts, page)) }
  :grid(rows)
}

fn traffic_shares(counts: Counts) -> Block {
  (planned, total) = (counts.planned_shares(), counts.total_visitors())
  var rows: List<List<Text>> = [["Page", "Planned share", "Actual share"]]
  for page, tally in counts.tallies {
    actual: Text = if total == 0 { "n/a" } else { "{as_percent(tally.visitors, total)}%" }
    rows.push([page_name(page), "{as_percent(planned.parts(page), planned.total())}%", actual])
  }

  :grid(rows)
}

// The first block is the verdict.
pub fn section(experiment: Experiment) -> List<Block> {
  claim result.first() is some(first)
    and report_rules.is_headline(first, verdict.decide(experiment))
  claim if experiment.latest_counts() is some(counts) {
    result is [_, checklist, figures, note, ..]
      and report_rules.is_checklist(checklist, experiment, counts)
      and report_rules.is_comparison(figures, counts)
      and report_rules.is_note(note, experiment)
  }

  // The shares follow just when they're unequal or the split fails.
  claim if experiment.latest_counts() is some(counts) {
    if counts.planned_shares().is_equal() and counts.passes_split() {
      result.size == 4
    } else {
      result.size == 5 and result[4] == traffic_shares(counts)
    }
  }

  var section: List<Block> = [headline(experiment)]
  counts = experiment.latest_counts() else {
    section.push(:paragraph("The plan needs {plan_report.requirements(experiment)}.", :plain))
    return section
  }

  var note = "Differences are from the current page, in percentage points."
  if not verdict.obstacles(experiment).is_empty() {
    note += " They are provisional, so don't act on them."
  }

  section += [checks(experiment, counts), comparison(counts), :paragraph(note, :plain)]
  if not counts.planned_shares().is_equal() or not counts.passes_split() {
    section.push(traffic_shares(counts))
  }

  section
}
