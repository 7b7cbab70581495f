// The one exception to `counted_from`: a folder whose plan the first version amended.
//
// That version didn't save how many counts came before an amendment, and judged every set as though
// it came after them all. `counted_from` does the same, since those folders have to keep their
// verdicts. The cautions needn't, so they use the dates to tell which came first.
part of experiment

// No later version saves a 0, since only a plan that has counts is amended.
fn Amendment.is_from_first_version(self) -> Bool { @counts_before == 0 }

// In such a folder there's no exception, as the claims below say.
spec fn Experiment.records_its_order(self) -> Bool {
  @amendments.all(amendment => amendment.counts_before > 0)
}

fn Amendment.comes_before(self, index: Size, counts: Counts) -> Bool {
  if not @is_from_first_version() { return @counts_before <= index }

  // The first set came before it, and so did any that was entered on an earlier day, or ends before
  // the amended first day.
  index > 0 and @made <= counts.entered and @plan.start <= counts.through
}

// The day from which `history[index]` most likely runs.
pub fn Experiment.start_for_cautions(self, index: Size) -> Date {
  claim if @records_its_order() { result == @counted_from(index) }

  counts = @history[index]
  in_force = @amendments.last_where(amendment => amendment.comes_before(index, counts))
    else return @original.start
  later_start(@original, in_force.plan)
}

// Counts that were entered on the very day that the first day moved may have come before that. So
// in asking whether they completed the plan, they're taken to run from the original first day.
pub fn Experiment.start_for_second_look(self, index: Size) -> Date {
  claim if @records_its_order() { result == @counted_from(index) }

  from = @start_for_cautions(index)
  moved = @amendments.first_where(amendment => amendment.plan.start == from) else return from
  may_come_first = moved.is_from_first_version() and moved.made == @history[index].entered
  if may_come_first { @original.start } else { from }
}
