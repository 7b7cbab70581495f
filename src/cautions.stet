// What the client should know before relying on the results: when each caution is due, and its
// words. None of them changes the verdict.
import time { Date }
import ./counts { page_name }
import ./experiment { Experiment }
import ./rules
import ./stats
import ./verdict { Target, failed_checks, obstacles, target }

pub type Caution =
  | late_plan(saved: Date)
  | amended(times: Int)
  | corrected
  | mistyped_total(Jump)
  | failed_split(through: Date)  // earlier counts failed it, though the last ones pass
  | second_look(through: Date)   // earlier counts had already completed the original plan
  | small_sample
  | late_stop(days: Int)  // the last counts run past the last day

// Those that are due, in the order that the client reads them.
pub fn due(experiment: Experiment) -> List<Caution> {
  claim if install_jump(experiment) is some(jump) { result.has(:mistyped_total(jump)) }
  claim if split_failed_through(experiment) is some(day) { result.has(:failed_split(day)) }
  claim if already_completed_through(experiment) is some(day) { result.has(:second_look(day)) }
  claim if has_small_sample(experiment) { result.has(:small_sample) }
  claim if days_late(experiment) is some(days) { result.last() == Caution.late_stop(days) }

  var found = List<Caution>()
  if experiment.saved > experiment.original.start { found.push(:late_plan(experiment.saved)) }
  if not experiment.amendments.is_empty() { found.push(:amended(experiment.amendments.size)) }
  if has_correction(experiment) { found.push(:corrected) }
  if install_jump(experiment) is some(jump) { found.push(:mistyped_total(jump)) }
  if split_failed_through(experiment) is some(day) { found.push(:failed_split(day)) }
  if already_completed_through(experiment) is some(day) { found.push(:second_look(day)) }
  if has_small_sample(experiment) { found.push(:small_sample) }
  if days_late(experiment) is some(days) { found.push(:late_stop(days)) }
  found
}

pub fn Caution.words(self) -> Text {
  match self {
    :late_plan(saved) => "The plan was saved on {saved}, after the experiment had begun."
    :amended(times) => "The plan has {times.with_noun("amendment")}, made after results were "
      + "entered. The results are held to both the original and the amended plan."
    :corrected => "Some counts were corrected. The earlier ones are still listed under Counts."
    :mistyped_total(jump) => "{page_name(jump.page)}'s installs rose by more than its visitors "
      + "between the counts through {jump.before} and those through {jump.after}, so a total may "
      + "be mistyped."
    :failed_split(through) => "The counts through {through} failed the traffic split. Totals that "
      + "include those days can favor the wrong page."
    :second_look(through) => "The counts through {through} had already completed the original "
      + "plan. Looking again after that raises the chance of a false winner."
    :small_sample => "Small sample: the 95% is rough, and a false winner can be likelier."
    :late_stop(days) => {
      extra = if days == 1 { "that day was" } else { "those days were" }
      "The counts run {days.with_noun("day")} past the last day. Unless {extra} needed to reach "
        + "the sample, choosing when to stop raises the chance of a false winner."
    }
  }
}

// Whether these totals run from another day than those before, since the first day was amended.
pub fn is_restart(experiment: Experiment, index: Size) -> Bool {
  experiment.standing_before(index) is some(previous)
    and experiment.counted_from(index) != experiment.counted_from(previous)
}

// Running totals only grow, so counts that don't follow on from those before are a correction.
pub fn is_correction(experiment: Experiment, index: Size) -> Bool {
  previous = experiment.standing_before(index) else return false
  if is_restart(experiment, index) { return false }
  (before, after) = (experiment.history[previous], experiment.history[index])
  after.through <= before.through or any page, earlier in before.tallies {
    after.tallies.get(page) is some(later)
      and (later.visitors < earlier.visitors or later.installs < earlier.installs)
  }
}

fn has_correction(experiment: Experiment) -> Bool {
  any index, counts in experiment.history { counts.stands and is_correction(experiment, index) }
}

// The set from the same first day as `history[last]`, and not replaced, that runs through the
// latest day before it does.
fn previous_totals(experiment: Experiment, last: Size) -> Size? {
  history = experiment.history
  from = experiment.start_for_cautions(last)
  earlier = List.filled_by(last, index => index).filter(index => {
    history[index].stands
      and history[index].through < history[last].through
      and experiment.start_for_cautions(index) == from
  })

  // The day comes first, since asking whether a set is replaced reads all the later ones.
  day = try earlier.map(index => history[index].through).max()
  try earlier.first_where(
    index => history[index].through == day and experiment.stands_unreplaced(index)
  )
}

// A page's installs rose by more than its visitors, between counts through these two days.
pub data Jump { page: Int, before: Date, after: Date }

// Returns the first such page in the last counts.
pub fn install_jump(experiment: Experiment) -> Jump? {
  last = try experiment.last_standing()
  previous = try previous_totals(experiment, last)
  (before, after) = (experiment.history[previous], experiment.history[last])
  for page, earlier in before.tallies {
    if after.tallies.get(page) is some(later)
        and later.installs > earlier.installs
        and later.installs - earlier.installs > later.visitors - earlier.visitors {
      return Jump { page, before: before.through, after: after.through }
    }
  }

  none
}

fn failed_split_within(experiment: Experiment, index: Size, last: Size) -> Bool {
  claim result == rules.failed_split_within(experiment, index, last)

  counts = experiment.history[index]
  from = max(experiment.start_for_cautions(index), experiment.start_for_cautions(last))
  through = min(counts.through, experiment.history[last].through)
  prove if from <= through {
    rules.covers(experiment, index, from.day_number())
      and rules.covers(experiment, last, from.day_number())
  }

  from <= through and not counts.passes_split() and experiment.stands_unreplaced(index)
}

// If the last counts pass the split but share a day with sets that failed it, returns the latest
// day that those run through.
pub fn split_failed_through(experiment: Experiment) -> Date? {
  claim if experiment.last_standing() is some(last) and experiment.history[last].passes_split() {
    every index in 0..last {
      if rules.failed_split_within(experiment, index, last) {
        result is some(day) and day >= experiment.history[index].through
      }
    }
  }

  claim if result is some(day) {
    experiment.last_standing() is some(last) and any index in 0..last {
      rules.failed_split_within(experiment, index, last)
        and experiment.history[index].through == day
    }
  }

  last = try experiment.last_standing()
  if not experiment.history[last].passes_split() { return none }
  var latest: Date? = none
  for index in 0..last {
    through = experiment.history[index].through
    if failed_split_within(experiment, index, last) { latest = max(latest else through, through) }
  }

  latest
}

fn completes_original_plan(experiment: Experiment, index: Size) -> Bool {
  plan = experiment.original
  needed = Target {
    samples: plan.samples(),
    weeks: plan.weeks(),
    start: experiment.start_for_second_look(index),
  }

  failed_checks(experiment.history[index], needed).is_empty()
}

// If earlier counts that aren't replaced completed the original plan, returns the last day of the
// first that did.
pub fn already_completed_through(experiment: Experiment) -> Date? {
  claim if experiment.last_standing() is some(last) {
    if result is some(day) {
      any first in 0..last {
        rules.completed_original(experiment, first)
          and experiment.history[first].through == day
          and every index in 0..first { not rules.completed_original(experiment, index) }
      }
    } else {
      every index in 0..last { not rules.completed_original(experiment, index) }
    }
  }

  for index in 0..try experiment.last_standing() {
    if completes_original_plan(experiment, index) and experiment.stands_unreplaced(index) {
      return experiment.history[index].through
    }
  }

  none
}

// Whether there's a verdict, and one of its pages is small at the current page's rate.
pub fn has_small_sample(experiment: Experiment) -> Bool {
  claim result
    == (rules.is_complete(experiment)
      and experiment.latest_counts() is some(counts)
      and counts.tallies.any(tally => {
        current = counts.tallies[0]
        tally.visitors * current.installs < 5 * current.visitors
          or tally.visitors * (current.visitors - current.installs) < 5 * current.visitors
      }))

  counts = experiment.latest_counts() else return false
  current = counts.tallies[0]
  obstacles(experiment).is_empty()
    and counts.tallies.any(
      tally => stats.is_small_sample(tally.visitors, current.installs, current.visitors)
    )
}

// If there's a verdict on counts that run past the last day, returns by how many days.
pub fn days_late(experiment: Experiment) -> Int? {
  claim if experiment.latest_counts() is some(counts) and rules.is_complete(experiment) {
    past = counts.through.day_number() - rules.last_day(experiment)
    if result is some(days) { days == past and past > 0 } else { past <= 0 }
  } else {
    result is none
  }

  counts = try experiment.latest_counts()
  if not obstacles(experiment).is_empty() { return none }
  needed = target(experiment)
  days = time.days_between(needed.start, counts.through) + 1 - needed.days()
  if days > 0 { days } else { none }
}
