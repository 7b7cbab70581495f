// What the client has to be told, for the claims on the reports.
import ./blocks { Block }
import ./counts { Counts }
import ./difference { Difference }
import ./experiment { Experiment }
import ./rules
import ./verdict { Verdict }

// A reader who stops at the first sentence, or at the color, has the verdict.
pub spec fn is_headline(block: Block, decided: Verdict) -> Bool {
  :paragraph(words, tone) = block else return false
  match decided {
    :withheld(_) => words.starts_with("No winner can be declared. ") and tone != :good
    :inconclusive => words.starts_with("No clear winner. ") and tone != :good
    :current_page_wins => words.starts_with("Winner: the current page. ") and tone == :good
    :winners([page]) => words.starts_with("Winner: Alternative {page}. ") and tone == :good
    :winners(_) => words.starts_with("Joint winners: Alternatives ") and tone == :good
  }
}

// Each of the three checks is ticked just when it's met.
pub spec fn is_checklist(block: Block, experiment: Experiment, counts: Counts) -> Bool {
  block is :checklist([sample, duration, split])
    and sample.words.starts_with("Sample: ")
    and sample.is_met == rules.has_sample(experiment, counts)
    and duration.words.starts_with("Duration: ")
    and duration.is_met == rules.has_duration(experiment, counts)
    and split.words.starts_with("Traffic split: ")
    and split.is_met == counts.passes_split()
}

// It keeps its sign even if it rounds to zero, since the sign is what decides the verdict.
spec fn in_points(fraction: F64, places: Int) -> [u8] {
  digits = (fraction.abs() * 100.0).to_fixed(places).bytes
  if fraction > 0.0 {
    "+".bytes + digits
  } else if fraction < 0.0 {
    "-".bytes + digits
  } else {
    digits
  }
}

// The estimate, and then its interval from low to high, all to the same two places or more.
pub spec fn shows_difference(cells: [Text], found: Difference) -> Bool {
  cells is [estimate, interval] and any places in 2..=100 {
    estimate.bytes == in_points(found.estimate, places)
      and interval.bytes
        == in_points(found.low, places) + " to ".bytes + in_points(found.high, places)
  }
}

// A page's row has its own counts, and the same interval that the verdict judges it by.
pub spec fn is_row(row: [Text], counts: Counts, page: Int) -> Bool {
  tally = counts.tallies.get(page) else return false
  [name, visitors, installs, _, ..] = row else return false
  name == (if page == 0 { "Current page" } else { "Alternative {page}" })
    and visitors.bytes == decimal_with_commas(tally.visitors)
    and installs.bytes == decimal_with_commas(tally.installs)
    and if rules.interval(counts, page) is some(found) {
      shows_difference(row[4..], found)
    } else {
      every cell in row[4..] { cell == "n/a" }
    }
}

pub spec fn is_comparison(block: Block, counts: Counts) -> Bool {
  block is :grid(rows)
    and rows.size == counts.tallies.size + 1
    and every page in 0..counts.tallies.size { is_row(rows[page + 1], counts, page) }
}

// The differences are called provisional just when a check isn't met.
pub spec fn is_note(block: Block, experiment: Experiment) -> Bool {
  block is :paragraph(words, _)
    and words
      == if rules.is_complete(experiment) {
        "Differences are from the current page, in percentage points."
      } else {
        "Differences are from the current page, in percentage points. They are provisional, so don't act on them."
      }
}
