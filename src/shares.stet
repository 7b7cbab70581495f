// How the traffic is meant to be divided among the pages.
import ./plan { Percent }
import ./stats { Alternatives, max_alternatives }

// The share of the visitors that goes to all of the alternatives together.
pub type Traffic = Percent where 1 <= it <= 99

// All of the traffic, in the units of a Percent.
const whole = 10_000

pub type Parts = Int where 1 <= it <= whole * max_alternatives

// The current page gets `current` parts of the traffic, and each alternative gets `alternative`.
// Parts are exact, where a percentage such as a third of 10% would have to be rounded.
pub type Shares {
  pub readonly alternatives: Alternatives,
  pub readonly current: Parts,
  pub readonly alternative: Parts,
}

// Equal shares are always one part each, so that `==` says whether every page's share is the same.
pub fn Shares.new(alternatives: Alternatives, traffic: Traffic?) -> Shares {
  claim result.alternatives == alternatives
  claim result.total() == result.current + alternatives * result.alternative
  claim if traffic is some(percent) {
    alternatives * result.alternative * 10_000 == percent.units * result.total()
  } else {
    result.current == result.alternative
  }

  equal = Shares { alternatives, current: 1, alternative: 1 }
  percent = traffic else return equal
  current = (whole - percent.units) * alternatives
  if current == percent.units { return equal }
  Shares { alternatives, current, alternative: percent.units }
}

pub fn Shares.total(self) -> Int { @current + @alternatives * @alternative }

// Page 0 is the current page.
pub fn Shares.parts(self, page: Int) -> Parts {
  if page == 0 { @current } else { @alternative }
}

pub fn Shares.is_equal(self) -> Bool { @current == @alternative }

// Two plans have the same Shares just when they have the same pages, and give each the same
// fraction.
pub proof fn same_just_when_each_page_is(
  alternatives: Alternatives,
  traffic: Traffic?,
  other_alternatives: Alternatives,
  other_traffic: Traffic?,
) {
  spec (a, b) = (Shares.new(alternatives, traffic), Shares.new(other_alternatives, other_traffic))
  claim (a == b)
    == (alternatives == other_alternatives
      and a.current * b.total() == b.current * a.total()
      and a.alternative * b.total() == b.alternative * a.total())
}

// This is rounded, so it's only for showing.
pub fn as_percent(part: Int, total: Int) -> Percent {
  require 0 <= part <= total and total > 0

  Percent.units(whole.mul_div(part, total, :half_up) else never)
}

pub fn Shares.current_percent(self) -> Percent { as_percent(@current, @total()) }

pub fn Shares.alternative_percent(self) -> Percent { as_percent(@alternative, @total()) }
