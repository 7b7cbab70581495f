// What the pages got, and whether the traffic was shared among them as planned.
import time { Date }
import ./plan { max_visitors }
import ./shares { Shares, Traffic }
import ./stats { Alternatives, max_alternatives }

// A split fails if chance would give one so uneven less often than this. It's strict because the
// check runs again on each set of counts.
pub const split_threshold = 0.001

pub type Count = Int where 0 <= it <= max_visitors

pub data Tally { visitors: Count, installs: Count }
  where installs <= visitors, "there are more installs than visitors"

// The current page comes first, so an alternative's number is its position.
pub type Tallies = List<Tally> where 2 <= it.size <= max_alternatives + 1

pub fn page_name(page: Int) -> Text {
  if page == 0 { "Current page" } else { "Alternative {page}" }
}

// The totals from the start of the experiment.
pub data Counts {
  through: Date,
  entered: Date,
  tallies: Tallies,
  traffic: Traffic? = none,  // the plan's, when these were entered, which `Experiment.record` sets
  stands: Bool = true,       // until they're taken back
} where through <= entered, "counts can't cover days after they were entered"

pub fn Counts.alternatives(self) -> Alternatives { @tallies.size - 1 }

pub fn Counts.planned_shares(self) -> Shares { Shares.new(@alternatives(), @traffic) }

pub fn Counts.total_visitors(self) -> Int { @tallies.sum(tally => tally.visitors) }

pub fn Counts.current_visitors(self) -> Int { @tallies[0].visitors }

// The visitors of the least visited alternative.
pub fn Counts.alternative_visitors(self) -> Int {
  claim @tallies[1..].all(tally => tally.visitors >= result)
  claim @tallies[1..].any(tally => tally.visitors == result)

  smallest = @tallies[1..].min_by(tally => tally.visitors) else panic("there's an alternative")
  smallest.visitors
}

// The days from `start` that these counts cover, and that were over when they were entered.
pub fn Counts.full_days(self, start: Date) -> Int {
  max(0, min(time.days_between(start, @through) + 1, time.days_between(start, @entered)))
}

// The chance that sharing visitors at random gives a split at least this far from the planned one.
pub fn Counts.split_p_value(self) -> F64 {
  total = @total_visitors()
  if total == 0 { return 1.0 }
  planned = @planned_shares()
  per_part = F64(total) / F64(planned.total())

  // Dividing by `per_part` last makes equal shares round just as they did in earlier versions.
  var squares = 0.0
  for page, tally in @tallies {
    parts = F64(planned.parts(page))
    squares += (F64(tally.visitors) - per_part * parts).powi(2) / parts
  }

  stats.chi_square_tail(squares / per_part, @alternatives())
}

pub fn Counts.passes_split(self) -> Bool { @split_p_value() >= split_threshold }
