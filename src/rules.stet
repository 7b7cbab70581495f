// The terms in which claims state the rules in NOTES.md. They describe the saved experiment, and
// call nothing in the verdict or the reports, so that a slip there can't change them too.
import ./counts { Counts }
import ./experiment { Experiment }

pub spec fn larger_sample(experiment: Experiment) -> Int {
  max(experiment.original.sample(), experiment.plan().sample())
}

pub spec fn longer_weeks(experiment: Experiment) -> Int {
  max(experiment.original.weeks(), experiment.plan().weeks())
}

// Every page is counted, and has the larger of the original and the amended sample.
pub spec fn has_sample(experiment: Experiment, counts: Counts) -> Bool {
  counts.tallies.size == experiment.plan().alternatives + 1
    and every tally in counts.tallies { tally.visitors >= larger_sample(experiment) }
}

// The longer duration, from the later start, is counted and was over when the counts were entered.
pub spec fn has_duration(experiment: Experiment, counts: Counts) -> Bool {
  first_day = max(experiment.original.start.day_number(), experiment.plan().start.day_number())
  last_day = first_day + 7 * longer_weeks(experiment) - 1
  counts.through.day_number() >= last_day and counts.entered.day_number() > last_day
}

// The counts that were entered last pass all three checks.
pub spec fn is_complete(experiment: Experiment) -> Bool {
  experiment.history.last() is some(counts)
    and has_sample(experiment, counts)
    and has_duration(experiment, counts)
    and counts.has_even_split()
}
