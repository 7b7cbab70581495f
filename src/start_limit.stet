// How early the first day may be, once an alternative is added or the shares change.
part of experiment

pub type StartRule =
  | added_alternative  // it would get credit for days that were counted without it
  | changed_shares     // the totals would include days that were counted under other shares

// `earliest` meets both rules, and `rule` is the one that sets it.
pub data StartsTooSoon { earliest: Date, rule: StartRule }

// Whether the last counts of this kind run through this day or later, or the last that stand do.
// Counts that were taken back still show which pages were running, and under which shares.
spec fn Experiment.last_reach(self, day: Int, is_of_kind: fn(Counts) -> Bool) -> Bool {
  (@history.last_where(is_of_kind) is some(entered) and day <= entered.through.day_number())
    or (@history.last_where(counts => counts.stands and is_of_kind(counts)) is some(standing)
      and day <= standing.through.day_number())
}

// The first day that `last_reach` is false for, or none if there are no counts of this kind.
fn Experiment.day_after_last(self, is_of_kind: fn(Counts) -> Bool) -> Date? {
  var through = (try @history.last_where(is_of_kind)).through
  if @history.last_where(counts => counts.stands and is_of_kind(counts)) is some(standing) {
    through = max(through, standing.through)
  }

  day_after(through)
}

fn day_after(through: Date) -> Date { through.plus_days(1) else panic("counts end by today") }

// Whether starting on this day adds the page to, or moves it back onto, a day that the last counts
// without it cover.
spec fn Experiment.is_too_soon_for(self, page: Int, start: Int) -> Bool {
  (page > @plan().alternatives or start < @plan().start.day_number())
    and @last_reach(start, counts => counts.tallies.size <= page)
}

spec fn Experiment.is_too_soon(self, start: Int, alternatives: Int) -> Bool {
  any page in 1..=alternatives { @is_too_soon_for(page, start) }
}

// Returns none if a plan with this many alternatives may start on any day.
fn Experiment.earliest_start(self, alternatives: Alternatives) -> Date? {
  claim every start: Int {
    @is_too_soon(start, alternatives) == (result is some(limit) and start < limit.day_number())
  }

  var earliest: Date? = none
  for page in 1..alternatives + 1 {
    invariant every start: Int {
      @is_too_soon(start, page - 1) == (earliest is some(limit) and start < limit.day_number())
    }

    var allowed = @day_after_last(counts => counts.tallies.size <= page) else continue

    // An earlier version may have added it late, and then the first day can stay where it is.
    if page <= @plan().alternatives and @plan().start < allowed { allowed = @plan().start }
    earliest = max(earliest else allowed, allowed)
  }

  earliest
}

// Whether starting on this day brings in these shares on, or moves them back onto, a day that the
// last counts under other shares cover.
spec fn Experiment.mixes_shares(self, start: Int, planned: Shares) -> Bool {
  (planned != @plan().shares() or start < @plan().start.day_number())
    and @last_reach(start, counts => counts.planned_shares() != planned)
}

// Returns none if a plan with these shares may start on any day.
fn Experiment.earliest_start_under(self, planned: Shares) -> Date? {
  claim every start: Int {
    @mixes_shares(start, planned) == (result is some(limit) and start < limit.day_number())
  }

  allowed = try @day_after_last(counts => counts.planned_shares() != planned)

  // Adding an alternative late, as an earlier version could, also changed the shares late.
  if planned == @plan().shares() and @plan().start < allowed { @plan().start } else { allowed }
}

spec fn Experiment.refuses_start(self, start: Int, plan: Plan) -> Bool {
  @is_too_soon(start, plan.alternatives) or @mixes_shares(start, plan.shares())
}

fn Experiment.start_limit(self, plan: Plan) -> StartsTooSoon? {
  for_pages = @earliest_start(plan.alternatives)
  if @earliest_start_under(plan.shares()) is some(earliest)
      and not (for_pages is some(day) and day >= earliest) {
    return StartsTooSoon { earliest, rule: :changed_shares }
  }

  StartsTooSoon { earliest: try for_pages, rule: :added_alternative }
}

// Counts may have corrected the last day to an earlier one, and an amendment relied on that. If
// taking back `history[index]` would make the last counts of this kind that stand reach the first
// day, returns the day after those.
fn Experiment.start_needed_without(self, index: Size, is_of_kind: fn(Counts) -> Bool) -> Date? {
  taken = @history[index]
  if not is_of_kind(taken) or taken.through >= @first_day() { return none }
  earlier = try @history[..index].last_where(counts => counts.stands and is_of_kind(counts))
  if earlier.through >= @first_day() { day_after(earlier.through) } else { none }
}
