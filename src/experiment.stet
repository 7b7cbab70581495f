// Everything that's saved: the plan, its amendments and the counts.
part old_folders, start_limit

import json { Json }
import time { Date }
import ./counts { Counts }
import ./plan { Plan }
import ./rules
import ./shares { Shares }

pub data Amendment {
  made: Date,
  reason: Text,
  plan: Plan,  // the whole plan, as it stood after the change

  // How many sets of counts had been entered. old_folders.stet explains the default.
  counts_before: Size = 0,
}

pub type Experiment {
  pub readonly original: Plan,
  pub readonly saved: Date,  // the day that `original` was saved, under the name that files use
  pub readonly amendments: List<Amendment>,
  pub readonly history: List<Counts>,  // all that were entered, including any that were taken back
}
  claim @amendments.is_empty() or not @history.is_empty(), "there are amendments but no counts"
  claim @history.all(counts => counts.tallies.size > @original.alternatives),
    "some counts leave out a page"
  claim @history.all(
    counts => counts.alternatives() <= latest(@original, @amendments).alternatives
  ),
    "some counts have a page that isn't in the plan"

  // Once there are results, the original plan is fixed.
  claim every method {
    if not (old @history).is_empty() { @original == old @original and @saved == old @saved }
  }

  // Amendments and counts are only ever added to, apart from the mark that `take_back` makes.
  claim every method { (old @amendments).is_prefix_of(@amendments) }
  claim every method except [take_back] { (old @history).is_prefix_of(@history) }

  // Nothing that comes later changes which days a set of counts covers.
  claim every method {
    every index in 0..(old @history).size { @counted_from(index) == (old self).counted_from(index) }
  }

pub Experiment is Json { is_saved = true }

pub fn Experiment.new(plan: Plan, today: Date) -> Experiment {
  claim result.original == plan and result.saved == today and not result.has_results()

  Experiment { original: plan, saved: today, amendments: [], history: [] }
}

// Counts that were taken back have still been seen, so they keep the original plan fixed.
pub fn Experiment.has_results(self) -> Bool { not @history.is_empty() }

// The position in `history` of the last counts before `end` that stand.
pub fn Experiment.standing_before(self, end: Size) -> Size? {
  claim if result is some(found) {
    found < end
      and @history[found].stands
      and @history[found + 1..end].all(later => not later.stands)
  } else {
    @history[..end].all(counts => not counts.stands)
  }

  try @history[..end].find_last_where(counts => counts.stands)
}

pub fn Experiment.last_standing(self) -> Size? { @standing_before(@history.size) }

// The counts that the results go by.
pub fn Experiment.latest_counts(self) -> read Counts? {
  claim result == @history.last_where(counts => counts.stands)

  @history[try @last_standing()]
}

fn latest(original: Plan, amendments: [Amendment]) -> read Plan {
  if amendments.last() is some(amendment) { amendment.plan } else { original }
}

// The plan with all of its amendments.
pub fn Experiment.plan(self) -> read Plan {
  claim result
    == if @amendments.is_empty() { @original } else { @amendments[@amendments.size - 1].plan }

  latest(@original, @amendments)
}

// Whether the original plan, the amended plan and the last counts all have equal shares.
pub fn Experiment.has_only_equal_shares(self) -> Bool {
  @original.shares().is_equal()
    and @plan().shares().is_equal()
    and (@latest_counts()?.planned_shares().is_equal() else true)
}

// An amendment can put off the first day, but can't bring in traffic from before the original one.
pub fn later_start(original: Plan, amended: Plan) -> Date {
  if time.days_between(original.start, amended.start) > 0 { amended.start } else { original.start }
}

// The day from which totals now have to run.
pub fn Experiment.first_day(self) -> Date { later_start(@original, @plan()) }

// The day from which the totals in `history[index]` run, which is the first day as it stood when
// they were entered. Only the cautions go by anything else, and only in the first version's
// folders.
pub fn Experiment.counted_from(self, index: Int) -> Date {
  in_force = @amendments.last_where(amendment => amendment.counts_before <= index)
    else return @original.start
  later_start(@original, in_force.plan)
}

// Whether these counts stand, and no later set that stands runs from and through the same days.
pub fn Experiment.stands_unreplaced(self, index: Size) -> Bool {
  @history[index].stands and not any later in index + 1..@history.size {
    @history[later].stands
      and @history[later].through == @history[index].through
      and @start_for_cautions(later) == @start_for_cautions(index)
  }
}

// Dropping a page that has counts would hide its traffic from the split check, and its comparison
// from the allowance for several.
pub data DropsAlternative {}

// Replaces the plan if there are no results yet, and otherwise amends it.
pub fn Experiment.change_plan(edit self, plan: Plan, reason: Str, today: Date) {
  claim fails
    == (@history.any(counts => counts.tallies.size > plan.alternatives + 1)
      or (old self).refuses_start(plan.start.day_number(), plan))
  claim if fails StartsTooSoon { earliest, rule } {
    not @refuses_start(earliest.day_number(), plan) and match rule {
      :added_alternative => @is_too_soon(earliest.day_number() - 1, plan.alternatives)
      :changed_shares => @mixes_shares(earliest.day_number() - 1, plan.shares())
    }
  }

  claim if fails { self == old self } else { @plan() == plan }
  claim @history == old @history
  claim if @original != old @original { @saved == today }
  claim if succeeds and not @history.is_empty() and plan != (old self).plan() {
    @amendments
      == old @amendments + [Amendment { made: today, reason, plan, counts_before: @history.size }]
  }

  if @history.any(counts => counts.alternatives() > plan.alternatives) { fail DropsAlternative {} }
  if @start_limit(plan) is some(limit) and plan.start < limit.earliest { fail limit }

  if plan == @plan() { return }
  if @has_results() {
    @amendments.push(Amendment { made: today, reason, plan, counts_before: @history.size })
  } else {
    @original = plan
    @saved = today
  }
}

// The results go by the last counts that stand, so entering them again corrects them.
pub fn Experiment.record(edit self, counts: Counts) {
  require counts.tallies.size == @plan().pages()

  // They keep the shares that are planned now, whatever is amended later.
  claim @history == old @history + [Counts { ..counts, traffic: @plan().traffic, stands: true }]
  claim @history[@history.size - 1].planned_shares() == @plan().shares()
  claim @original == old @original and @saved == old @saved and @amendments == old @amendments

  // They run from the day that was asked for, unless the file was edited to put an amendment after
  // counts that it doesn't have.
  claim if @amendments.all(amendment => amendment.counts_before <= (old @history).size) {
    @counted_from(@history.size - 1) == (old self).first_day()
  }

  @history.push(Counts { ..counts, traffic: @plan().traffic, stands: true })
}

// Marks the last counts that stand, which the caller names by their position, as taken back.
pub fn Experiment.take_back(edit self, index: Size) {
  require @last_standing() == index

  // The counts that stand again never cover a day that the totals have to leave out.
  claim if rules.credits_no_missed_day(old self) { rules.credits_no_missed_day(self) }
  claim if rules.keeps_shares_apart(old self) { rules.keeps_shares_apart(self) }

  // It's refused only if earlier counts, with other pages or shares, run later than these do.
  claim if fails {
    self == old self and @history[..index].any(earlier => {
      earlier.stands
        and earlier.planned_shares() != @plan().shares()
        and @history[index].through < @first_day() <= earlier.through
    })
  }

  claim @history.size == (old @history).size and every position, was in old @history {
    @history[position]
      == if succeeds and position == index { Counts { ..was, stands: false } } else { was }
  }

  claim @original == old @original and @saved == old @saved and @amendments == old @amendments

  if @start_needed_without(index) is some(limit) { fail limit }
  @history[index].stands = false
}
