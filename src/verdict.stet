// Holds an experiment's counts to its plan.
import time { Date }
import ./counts { Counts, Tally }
import ./difference { Difference }
import ./experiment { Experiment, later_start }
import ./plan { Plan, Samples }
import ./rules

// What the counts have to reach: each page's sample, and `weeks` from `start`.
pub data Target { samples: Samples, weeks: Int, start: Date }

pub type Obstacle =
  | no_counts
  | uncounted_page
  | moved_start
  | uneven_split
  | short_sample
  | short_duration

pub type Verdict =
  | withheld(List<Obstacle>)
  | winners(List<Int>)  // the alternatives' numbers, of which there are several only in a tie
  | current_page_wins
  | inconclusive

// Whoever amends a plan has seen results, so an amendment can raise the target but can't lower it.
pub fn Target.new(original: Plan, amended: Plan) -> Target {
  (before, after) = (original.samples(), amended.samples())
  Target {
    samples: Samples {
      current: max(before.current, after.current),
      alternative: max(before.alternative, after.alternative),
    },
    weeks: max(original.weeks(), amended.weeks()),
    start: later_start(original, amended),
  }
}

pub fn target(experiment: Experiment) -> Target {
  Target.new(experiment.original, experiment.plan())
}

pub fn Target.days(self) -> Int { 7 * @weeks }

// Returns the weeks that this plan's traffic takes to reach the samples, if that's more than the
// duration. It can be, since the samples may come from one plan and the traffic from another.
pub fn Target.longer_wait(self, plan: Plan) -> Int? {
  require @samples.current >= 1 and @samples.alternative >= 1

  claim if result is some(weeks) {
    weeks > @weeks and plan.collects(@samples, weeks) and not plan.collects(@samples, weeks - 1)
  } else {
    plan.collects(@samples, @weeks)
  }

  weeks = plan.weeks_to_collect(@samples)
  if weeks > @weeks { weeks } else { none }
}

fn has_samples(counts: Counts, needed: Samples) -> Bool {
  counts.current_visitors() >= needed.current
    and counts.alternative_visitors() >= needed.alternative
}

pub fn failed_checks(counts: Counts, needed: Target) -> List<Obstacle> {
  var found = List<Obstacle>()
  if not counts.passes_split() { found.push(:uneven_split) }
  if not has_samples(counts, needed.samples) { found.push(:short_sample) }
  if counts.full_days(needed.start) < needed.days() { found.push(:short_duration) }
  found
}

pub fn obstacles(experiment: Experiment) -> List<Obstacle> {
  claim result.is_empty() == rules.is_complete(experiment)

  // Each reason is given just when it's true.
  claim if experiment.latest_counts() is some(counts) {
    not result.has(:no_counts)
      and result.has(:uncounted_page) == (counts.tallies.size <= experiment.plan().alternatives)
      and result.has(:short_sample) == not rules.meets_larger_samples(experiment, counts)
      and result.has(:moved_start) == not rules.is_counted_from_first_day(experiment)
      and result.has(:short_duration) == not rules.reaches_last_day(experiment, counts)
      and result.has(:uneven_split) == not counts.passes_split()
  } else {
    result == [:no_counts]
  }

  index = experiment.last_standing() else return [:no_counts]
  counts = experiment.history[index]
  var found = failed_checks(counts, target(experiment))
  if counts.tallies.size < experiment.plan().pages() { found.push(:uncounted_page) }
  if experiment.counted_from(index) != experiment.first_day() { found.push(:moved_start) }
  found
}

pub fn against_current(counts: Counts, alternative: Int) -> Difference? {
  difference.between(counts.tallies[0], counts.tallies[alternative], counts.alternatives())
}

// The alternatives whose whole interval is above zero. The rates are also compared exactly, so that
// no slip in the floating point can let a page win without doing better.
pub fn better_than_current(counts: Counts) -> List<Int> {
  claim every page in result { 1 <= page < counts.tallies.size }
  claim every page in 1..counts.tallies.size {
    result.has(page) == rules.is_shown_better(counts, page)
  }

  var better = List<Int>()
  for page in 1..counts.tallies.size {
    if against_current(counts, page) is some(found)
        and found.low > 0.0
        and has_higher_rate(counts.tallies[page], counts.tallies[0]) {
      better.push(page)
    }
  }

  better
}

fn current_beats_all(counts: Counts) -> Bool {
  claim result == rules.are_all_shown_worse(counts)

  every page in 1..counts.tallies.size {
    against_current(counts, page) is some(found)
      and found.high < 0.0
      and has_higher_rate(counts.tallies[0], counts.tallies[page])
  }
}

fn has_higher_rate(a: Tally, b: Tally) -> Bool {
  claim result == rules.outperforms(a, b)

  i128(a.installs) * b.visitors > i128(b.installs) * a.visitors
}

// Whether this is the verdict that the counts call for, once their plan is complete.
pub spec fn Verdict.follows_from(self, counts: Counts) -> Bool {
  is_any_better = any page in 1..counts.tallies.size { rules.is_shown_better(counts, page) }
  match self {
    :winners(pages) => not pages.is_empty()
      and pages.all(page => 1 <= page < counts.tallies.size)
      and every page in 1..counts.tallies.size { pages.has(page) == rules.is_winner(counts, page) }
    :current_page_wins => not is_any_better and rules.are_all_shown_worse(counts)
    :inconclusive => not is_any_better and not rules.are_all_shown_worse(counts)
    :withheld(_) => false
  }
}

// Among pages that have visitors, there's one that no other outperforms.
spec fn best_of(counts: Counts, pages: [Int]) -> Int {
  require not pages.is_empty()
  require every page in pages {
    counts.tallies.get(page) is some(tally) and tally.visitors > 0
  }

  claim pages.has(result)
  claim every page in pages {
    not rules.outperforms(counts.tallies[page], counts.tallies[result])
  }

  if pages.size == 1 { return pages[0] }
  best = best_of(counts, pages[1..])
  if rules.outperforms(counts.tallies[pages[0]], counts.tallies[best]) { pages[0] } else { best }
}

fn compare_pages(counts: Counts) -> Verdict {
  claim result.follows_from(counts)

  better = better_than_current(counts)
  prove every page in 1..counts.tallies.size {
    if rules.is_shown_better(counts, page) { better.has(page) }
  }

  prove every page in better { rules.is_shown_better(counts, page) }
  if better.is_empty() {
    return if current_beats_all(counts) { :current_page_wins } else { :inconclusive }
  }

  prove rules.is_winner(counts, best_of(counts, better))
  :winners(better.filter(page => {
    not better.any(rival => has_higher_rate(counts.tallies[rival], counts.tallies[page]))
  }))
}

// Every page of the plan has its sample, and the plan's last day is both counted and over.
spec fn fulfills(counts: Counts, plan: Plan) -> Bool {
  last_day = plan.start.day_number() + 7 * plan.weeks() - 1
  counts.tallies.size > plan.alternatives
    and rules.meets_samples(counts, plan)
    and counts.through.day_number() >= last_day
    and counts.entered.day_number() > last_day
}

pub fn decide(experiment: Experiment) -> Verdict {
  // These three say what it returns: when there's a verdict, why there isn't, and which it is.
  claim (result is not :withheld(_)) == rules.is_complete(experiment)
  claim if result is :withheld(reasons) { reasons == obstacles(experiment) }
  claim if rules.is_complete(experiment) {
    experiment.latest_counts() is some(counts) and result.follows_from(counts)
  }

  // This adds what `is_complete` doesn't mention, which is the shares. If the saves have kept those
  // apart, a verdict is on counts under the plan's shares, that start after the last other ones.
  claim if result is not :withheld(_)
      and rules.keeps_shares_apart(experiment)
      and experiment.latest_counts() is some(judged) {
    planned = experiment.plan().shares()
    judged.planned_shares() == planned
      and rules.totals_start(experiment) is some(from)
      and rules.last_end_before(experiment, from, counts => counts.planned_shares() != planned)
  }

  // The other four would catch a slip that the code shared with `is_complete` or `follows_from`,
  // since they're worded without either.
  //
  // `is_complete` asks enough of each plan: both are fulfilled, taken one at a time.
  claim if result is not :withheld(_) {
    experiment.latest_counts() is some(counts)
      and fulfills(counts, experiment.original)
      and fulfills(counts, experiment.plan())
      and counts.passes_split()
  }

  // It asks enough of the totals: they have no traffic from before the original plan, and no fewer
  // days than that asked for.
  claim if result is not :withheld(_) and experiment.latest_counts() is some(counts) {
    rules.totals_start(experiment) is some(from)
      and from >= experiment.original.start.day_number()
      and counts.through.day_number() - from + 1 >= 7 * experiment.original.weeks()
  }

  // It doesn't ask too much: nothing else holds up the verdict on a plan that wasn't amended.
  claim if experiment.amendments.is_empty() and experiment.latest_counts() is some(counts) {
    if fulfills(counts, experiment.original) and counts.passes_split() {
      result is not :withheld(_)
    }
  }

  // `follows_from` has the right direction, whatever the intervals say: nobody is told to switch to
  // a page that did no better, or that the current page beat one that did as well.
  claim if experiment.latest_counts() is some(counts) {
    current = counts.tallies[0]
    match result {
      :winners(pages) => every page in pages {
        counts.tallies.get(page) is some(winner) and rules.outperforms(winner, current)
      }
      :current_page_wins => every page in 1..counts.tallies.size {
        rules.outperforms(current, counts.tallies[page])
      }
      :inconclusive | :withheld(_) => true
    }
  }

  found = obstacles(experiment)
  if not found.is_empty() { return :withheld(found) }
  compare_pages(experiment.latest_counts() else panic("having no counts is an obstacle"))
}
