// How early the first day may be. It has to come after the last counts that lack one of the plan's
// alternatives, and after the last under other shares, whether a plan is changed or counts are
// taken back.
part of experiment

pub type StartRule =
  | added_alternative  // it would get credit for days that were counted without it
  | changed_shares     // the totals would include days that were counted under other shares

// `earliest` meets both rules, and `rule` is the one that sets it.
pub data StartsTooSoon { earliest: Date, rule: StartRule }

// Something that has to be true of every day in a plan's totals.
type Condition = has_page(Int) | has_shares(Shares)

// The pages come first, so that in a tie the reason given is the added alternative.
fn conditions(plan: Plan) -> List<Condition> {
  List.filled_by(plan.alternatives, index => Condition.has_page(index + 1))
    + [Condition.has_shares(plan.shares())]
}

table rule_for(condition: Condition) -> StartRule {
  :has_page(_)   => :added_alternative
  :has_shares(_) => :changed_shares
}

fn Condition.is_broken_by(self, counts: Counts) -> Bool {
  match self {
    :has_page(page) => counts.tallies.size <= page
    :has_shares(shares) => counts.planned_shares() != shares
  }
}

fn Condition.is_part_of(self, plan: Plan) -> Bool {
  match self {
    :has_page(page) => page <= plan.alternatives
    :has_shares(shares) => shares == plan.shares()
  }
}

fn Condition.last_standing_breach(self, history: [Counts]) -> read Counts? {
  history.last_where(counts => counts.stands and @is_broken_by(counts))
}

fn day_after(through: Date) -> Date { through.plus_days(1) else panic("counts end by today") }

// Returns none if no counts break the condition, so that it allows any first day.
fn Experiment.earliest_start(self, condition: Condition) -> Date? {
  claim every start: Int {
    (result is some(limit) and start < limit.day_number()) == match condition {
      :has_page(page) => @is_too_soon_for(page, start)
      :has_shares(planned) => @mixes_shares(start, planned)
    }
  }

  // Counts that were taken back still show which pages were running, and under which shares.
  var through = (try @history.last_where(counts => condition.is_broken_by(counts))).through
  if condition.last_standing_breach(@history) is some(standing) {
    through = max(through, standing.through)
  }

  // An earlier version could add an alternative, and so change the shares, too late. In such a
  // folder, the first day can stay where it is.
  allowed = day_after(through)
  if condition.is_part_of(@plan()) { min(@plan().start, allowed) } else { allowed }
}

// The earliest first day that an amendment to this plan may have, or none if any will do.
fn Experiment.start_limit(self, plan: Plan) -> StartsTooSoon? {
  claim every start: Int {
    @refuses_start(start, plan) == (result is some(found) and start < found.earliest.day_number())
  }

  var limit: StartsTooSoon? = none
  for done, condition in conditions(plan) {
    invariant every start: Int {
      (limit is some(found) and start < found.earliest.day_number())
        == if done <= plan.alternatives {
          @is_too_soon(start, done)
        } else {
          @refuses_start(start, plan)
        }
    }

    invariant if limit is some(found) { @gives_its_reason(found, plan) }

    earliest = @earliest_start(condition) else continue
    if limit is some(found) and found.earliest >= earliest { continue }
    limit = StartsTooSoon { earliest, rule: rule_for(condition) }
  }

  limit
}

// Counts may have corrected the last day to an earlier one, and an amendment relied on that. If
// taking back `history[index]` would bring back counts that break a condition and reach the first
// day, returns the day after those.
fn Experiment.start_needed_without(self, index: Size) -> StartsTooSoon? {
  taken = @history[index]
  if taken.through >= @first_day() { return none }
  for done, condition in conditions(@plan()) {
    invariant every page in 1..=min(done, @plan().alternatives) {
      not @brings_back(index, counts => counts.tallies.size <= page)
    }

    invariant if done > @plan().alternatives {
      not @brings_back(index, counts => counts.planned_shares() != @plan().shares())
    }

    if condition.is_broken_by(taken)
        and condition.last_standing_breach(@history[..index]) is some(earlier)
        and earlier.through >= @first_day() {
      return StartsTooSoon { earliest: day_after(earlier.through), rule: rule_for(condition) }
    }
  }

  none
}

// The rest are the terms in which claims state the limit. They spell out each rule by itself, and
// don't use a Condition, so that a slip above can't change them too.

// Whether the last counts of this kind run through this day or later, or the last that stand do.
spec fn Experiment.last_reach(self, day: Int, is_of_kind: fn(Counts) -> Bool) -> Bool {
  (@history.last_where(is_of_kind) is some(entered) and day <= entered.through.day_number())
    or (@history.last_where(counts => counts.stands and is_of_kind(counts)) is some(standing)
      and day <= standing.through.day_number())
}

// Whether starting on this day adds the page to, or moves it back onto, a day that the last counts
// without it cover.
spec fn Experiment.is_too_soon_for(self, page: Int, start: Int) -> Bool {
  (page > @plan().alternatives or start < @plan().start.day_number())
    and @last_reach(start, counts => counts.tallies.size <= page)
}

spec fn Experiment.is_too_soon(self, start: Int, alternatives: Int) -> Bool {
  any page in 1..=alternatives { @is_too_soon_for(page, start) }
}

// Whether starting on this day brings in these shares on, or moves them back onto, a day that the
// last counts under other shares cover.
spec fn Experiment.mixes_shares(self, start: Int, planned: Shares) -> Bool {
  (planned != @plan().shares() or start < @plan().start.day_number())
    and @last_reach(start, counts => counts.planned_shares() != planned)
}

spec fn Experiment.refuses_start(self, start: Int, plan: Plan) -> Bool {
  @is_too_soon(start, plan.alternatives) or @mixes_shares(start, plan.shares())
}

// The rule that's given refuses the day before the earliest.
spec fn Experiment.gives_its_reason(self, limit: StartsTooSoon, plan: Plan) -> Bool {
  match limit.rule {
    :added_alternative => @is_too_soon(limit.earliest.day_number() - 1, plan.alternatives)
    :changed_shares => @mixes_shares(limit.earliest.day_number() - 1, plan.shares())
  }
}

// These counts are of this kind and end before the first day, but the last such before them that
// stand don't.
spec fn Experiment.brings_back(self, index: Int, is_of_kind: fn(Counts) -> Bool) -> Bool {
  is_of_kind(@history[index])
    and @history[..index].last_where(counts => counts.stands and is_of_kind(counts))
      is some(earlier)
    and @history[index].through < @first_day() <= earlier.through
}
