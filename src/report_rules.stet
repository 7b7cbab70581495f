// What the client has to be told, for the claims on the reports.
import ./blocks { Block }
import ./counts { Counts }
import ./experiment { Experiment }
import ./rules
import ./verdict { Verdict }

// A reader who stops at the first sentence, or at the color, has the verdict.
pub spec fn is_headline(block: Block, decided: Verdict) -> Bool {
  :paragraph(words, tone) = block else return false
  match decided {
    :withheld(_) => words.starts_with("No winner can be declared. ") and tone != :good
    :inconclusive => words.starts_with("No clear winner. ") and tone != :good
    :current_page_wins => words.starts_with("Winner: the current page. ") and tone == :good
    :winners([page]) => words.starts_with("Winner: Alternative {page}. ") and tone == :good
    :winners(_) => words.starts_with("Joint winners: Alternatives ") and tone == :good
  }
}

// Each of the three checks is ticked just when it's met.
pub spec fn is_checklist(block: Block, experiment: Experiment, counts: Counts) -> Bool {
  block is :checklist([sample, duration, split])
    and sample.words.starts_with("Sample: ")
    and sample.is_met == rules.has_sample(experiment, counts)
    and duration.words.starts_with("Duration: ")
    and duration.is_met == rules.has_duration(experiment, counts)
    and split.words.starts_with("Traffic split: ")
    and split.is_met == counts.has_even_split()
}

// The differences are called provisional just when a check isn't met.
pub spec fn is_note(block: Block, experiment: Experiment) -> Bool {
  block is :paragraph(words, _)
    and words
      == if rules.is_complete(experiment) {
        "Differences are from the current page, in percentage points."
      } else {
        "Differences are from the current page, in percentage points. They are provisional, so don't act on them."
      }
}
