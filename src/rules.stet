// The terms in which claims state the rules in NOTES.md. They describe the saved experiment, and
// call nothing in the verdict or the reports, so that a slip there can't change them too.
import ./counts { Counts, Tally }
import ./difference { Difference }
import ./experiment { Experiment }
import ./plan { Plan }

// Each page that's counted has the sample that this plan gives a page of its kind.
pub spec fn meets_samples(counts: Counts, plan: Plan) -> Bool {
  counts.tallies[0].visitors >= plan.samples().current
    and counts.tallies[1..].all(tally => tally.visitors >= plan.samples().alternative)
}

pub spec fn meets_larger_samples(experiment: Experiment, counts: Counts) -> Bool {
  meets_samples(counts, experiment.original) and meets_samples(counts, experiment.plan())
}

pub spec fn longer_weeks(experiment: Experiment) -> Int {
  max(experiment.original.weeks(), experiment.plan().weeks())
}

// Every page is counted, and has the larger of its original and its amended sample.
pub spec fn has_sample(experiment: Experiment, counts: Counts) -> Bool {
  counts.tallies.size == experiment.plan().alternatives + 1
    and meets_larger_samples(experiment, counts)
}

pub spec fn first_day(experiment: Experiment) -> Int {
  max(experiment.original.start.day_number(), experiment.plan().start.day_number())
}

pub spec fn last_day(experiment: Experiment) -> Int {
  first_day(experiment) + 7 * longer_weeks(experiment) - 1
}

// The day from which the latest totals run, if any stand.
pub spec fn totals_start(experiment: Experiment) -> Int? {
  experiment.counted_from(try experiment.last_standing()).day_number()
}

// The latest totals run from the later start.
pub spec fn is_counted_from_first_day(experiment: Experiment) -> Bool {
  totals_start(experiment) == first_day(experiment)
}

// The longer duration's last day is counted, and was over when the counts were entered.
pub spec fn reaches_last_day(experiment: Experiment, counts: Counts) -> Bool {
  counts.through.day_number() >= last_day(experiment)
    and counts.entered.day_number() > last_day(experiment)
}

pub spec fn has_duration(experiment: Experiment, counts: Counts) -> Bool {
  is_counted_from_first_day(experiment) and reaches_last_day(experiment, counts)
}

// The last counts that stand pass all three checks.
pub spec fn is_complete(experiment: Experiment) -> Bool {
  experiment.latest_counts() is some(counts)
    and has_sample(experiment, counts)
    and has_duration(experiment, counts)
    and counts.passes_split()
}

// The last counts of this kind that were entered end before this day, and so do the last that
// stand.
pub spec fn last_end_before(
  experiment: Experiment,
  day: Int,
  is_of_kind: fn(Counts) -> Bool,
) -> Bool {
  entered = experiment.history.last_where(is_of_kind)
  standing = experiment.history.last_where(counts => counts.stands and is_of_kind(counts))
  (if entered is some(counts) { counts.through.day_number() < day })
    and (if standing is some(counts) { counts.through.day_number() < day })
}

// No alternative is credited with a day that the last counts without it cover.
pub spec fn credits_no_missed_day(experiment: Experiment) -> Bool {
  every page in 1..=experiment.plan().alternatives {
    last_end_before(experiment, first_day(experiment), counts => counts.tallies.size <= page)
  }
}

// The totals that are now asked for leave out every day that the last counts under other shares
// cover.
pub spec fn keeps_shares_apart(experiment: Experiment) -> Bool {
  planned = experiment.plan().shares()
  last_end_before(experiment, first_day(experiment), counts => counts.planned_shares() != planned)
}

pub spec fn covers(experiment: Experiment, index: Int, day: Int) -> Bool {
  experiment.start_for_cautions(index).day_number()
    <= day
    <= experiment.history[index].through.day_number()
}

// These counts failed the split and aren't replaced, and one of their days is in those at `last`.
pub spec fn failed_split_within(experiment: Experiment, index: Int, last: Int) -> Bool {
  opaque
  experiment.stands_unreplaced(index)
    and not experiment.history[index].passes_split()
    and any day: Int {
      covers(experiment, index, day) and covers(experiment, last, day)
    }
}

// These counts aren't replaced, and pass the original plan's checks from their own first day.
pub spec fn completed_original(experiment: Experiment, index: Int) -> Bool {
  counts = experiment.history[index]
  end = experiment.start_for_second_look(index).day_number() + 7 * experiment.original.weeks() - 1
  experiment.stands_unreplaced(index)
    and counts.passes_split()
    and meets_samples(counts, experiment.original)
    and counts.through.day_number() >= end
    and counts.entered.day_number() > end
}

// In exact arithmetic, a greater share of its visitors installed.
pub spec fn outperforms(tally: Tally, other: Tally) -> Bool {
  opaque
  tally.installs * other.visitors > other.installs * tally.visitors
}

// An alternative's difference from the current page, allowing for every alternative that's counted.
pub spec fn interval(counts: Counts, page: Int) -> Difference? {
  if page < 1 or page >= counts.tallies.size { return none }
  difference.between(counts.tallies[0], counts.tallies[page], counts.tallies.size - 1)
}

pub spec fn is_shown_better(counts: Counts, page: Int) -> Bool {
  opaque
  interval(counts, page) is some(found)
    and found.low > 0.0
    and outperforms(counts.tallies[page], counts.tallies[0])
}

pub spec fn are_all_shown_worse(counts: Counts) -> Bool {
  every page in 1..counts.tallies.size {
    interval(counts, page) is some(found)
      and found.high < 0.0
      and outperforms(counts.tallies[0], counts.tallies[page])
  }
}

// It's shown to be better than the current page, and no other such page has a higher rate.
pub spec fn is_winner(counts: Counts, page: Int) -> Bool {
  is_shown_better(counts, page) and every rival in 1..counts.tallies.size {
    not (is_shown_better(counts, rival)
      and outperforms(counts.tallies[rival], counts.tallies[page]))
  }
}

// The counts at this position are taken back, and all the others are as they were.
pub spec fn takes_back_only(was: Experiment, now: Experiment, index: Int) -> Bool {
  now.history.size == was.history.size and every position, counts in was.history {
    now.history[position]
      == if position == index { Counts { ..counts, stands: false } } else { counts }
  }
}

// These counts are as they were, unless they were the last that stood and are now taken back.
spec fn keeps_counts(was: Experiment, now: Experiment, index: Int) -> Bool {
  was.history.get(index) is some(before)
    and now.history.get(index) is some(after)
    and (after == before
      or (was.last_standing() == index and after == Counts { ..before, stands: false }))
}

// Nothing that was entered is otherwise altered or removed, and nor is a plan that has results.
pub spec fn is_kept(was: Experiment, now: Experiment) -> Bool {
  (every index in 0..was.history.size { keeps_counts(was, now, index) })
    and was.amendments.is_prefix_of(now.amendments)
    and (was.history.is_empty() or (now.original == was.original and now.saved == was.saved))
}

// What main claims of every save. Each action that saves claims it too, which main's proof needs.
//
// A folder in which an earlier version already credited an alternative with missed days is let off
// that rule. One that already mixed shares is let off only until its shares change.
pub spec fn is_fair_save(seen: Experiment?, changed: Experiment) -> Bool {
  was = seen else return credits_no_missed_day(changed) and keeps_shares_apart(changed)
  is_kept(was, changed)
    and (credits_no_missed_day(changed) or not credits_no_missed_day(was))
    and (keeps_shares_apart(changed)
      or (not keeps_shares_apart(was) and was.plan().shares() == changed.plan().shares()))
}
