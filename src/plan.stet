// A plan, and the samples and duration that follow from it.
import time { Date }
import ./first_version
import ./shares { Parts, Shares, Traffic }
import ./stats { Alternatives, max_alternatives }

// This is above any sample for equal shares, and small enough for a float to hold exactly.
pub const max_visitors = 1_000_000_000_000_000

pub type DailyVisitors = Int where 1 <= it <= max_visitors
pub type Percent = Decimal(2)
pub type InstallRate = Percent where 0 < it < 100

// A share of the current rate. The limit is what takes the lowest rate to 100%.
pub type Improvement = Percent where 0 < it <= 999_900

// 100%, in the units of a Percent.
const whole = 10_000

// A rate of 100%, in units that hold a percentage of a percentage exactly.
const certain = whole * whole

const factor_scale = 1_000_000_000_000

// The square of the two z scores' sum, multiplied by `factor_scale`.
type ZFactor = Int where factor_scale <= it <= 20 * factor_scale

pub data Plan {
  name: Text,
  daily_visitors: DailyVisitors,  // for all of the pages together
  install_rate: InstallRate,
  improvement: Improvement,
  alternatives: Alternatives,
  traffic: Traffic? = none,  // none for equal shares
  start: Date,
} where is_reachable(install_rate, improvement), "the improved rate is above 100%"

pub fn is_reachable(rate: InstallRate, improvement: Improvement) -> Bool {
  rate.units * (whole + improvement.units) <= certain
}

// The alternatives and the current page.
pub fn Plan.pages(self) -> Int { @alternatives + 1 }

pub fn Plan.shares(self) -> Shares { Shares.new(@alternatives, @traffic) }

pub type ExactPercent = Decimal(6)

// The install rate of a page that has just the smallest improvement worth finding.
pub fn Plan.improved_rate(self) -> ExactPercent {
  ExactPercent.units(@install_rate.units * (whole + @improvement.units))
}

fn calculate_z_factor(alternatives: Alternatives) -> ZFactor {
  z = stats.critical_z(alternatives) + stats.power_z()
  scaled = (z * z * F64(factor_scale)).ceil().to_int() else panic("z scores are small")
  ZFactor.of(scaled) else panic("the factor is between 7 and 19")
}

// The build works these out, which lets a proof see their values.
const z_factors: List<ZFactor> =
  List.filled_by(max_alternatives, index => calculate_z_factor(index + 1))

fn z_factor(alternatives: Alternatives) -> ZFactor { z_factors[alternatives - 1] }

// The visitors that the current page needs, and that each alternative does.
pub data Samples { current: Int, alternative: Int }

pub fn Samples.is_equal(self) -> Bool { @current == @alternative }

pub fn Samples.has_small_page(self, rate: InstallRate) -> Bool {
  stats.is_small_sample(min(@current, @alternative), rate.units, whole)
}

pub fn Plan.samples(self) -> Samples {
  // Each is the least whole number that isn't below the formula's answer.
  claim @is_least(result.current, @shares().current, @shares().alternative)
  claim @is_least(result.alternative, @shares().alternative, @shares().current)
  claim result.current >= 1 and result.alternative >= 1

  // Equal shares, which every plan that an earlier version saved has, keep their sample.
  claim if @has_equal_shares() {
    result.current == first_version.sample(self)
      and result.alternative == first_version.sample(self)
  }

  parts = @shares()
  Samples {
    current: @sample(parts.current, parts.alternative),
    alternative: @sample(parts.alternative, parts.current),
  }
}

// The visitors that a page with `own` parts of the traffic needs, to be compared with one that has
// `other`: n × (1 + own/other) / 2. Here n is z² × 2p(1 − p) / gap², where p is halfway between the
// current rate and the improved one. After z² it's all whole numbers, so that the only rounding is
// upward.
fn Plan.sample(self, own: Parts, other: Parts) -> Int {
  claim @is_least(result, own, other)
  claim result >= 1
  claim if own == 1 and other == 1 { result == first_version.sample(self) }

  gap = i128(@install_rate.units * @improvement.units)
  both_rates = 2 * @install_rate.units * whole + gap
  needed = z_factor(@alternatives) * both_rates * (2 * certain - both_rates) * (own + other)
  per_visitor = 2 * factor_scale * gap * gap * (2 * other)
  Int((needed + per_visitor - 1) / per_visitor)
}

// The formula for the sample, with its divisions multiplied out.
spec fn Plan.is_enough(self, sample: Int, own: Int, other: Int) -> Bool {
  current = @install_rate.units * 10_000
  improved = @install_rate.units * (10_000 + @improvement.units)
  2 * factor_scale * (improved - current) * (improved - current) * (2 * other) * sample
    >= z_factor(@alternatives) * (current + improved) * (200_000_000 - current - improved)
      * (own + other)
}

spec fn Plan.is_least(self, sample: Int, own: Int, other: Int) -> Bool {
  @is_enough(sample, own, other) and not @is_enough(sample - 1, own, other)
}

// The traffic is blank, or leaves the current page just what each alternative gets.
spec fn Plan.has_equal_shares(self) -> Bool {
  percent = @traffic else return true
  percent.units * (@alternatives + 1) == 10_000 * @alternatives
}

// In this many weeks, every page's share of the daily visitors reaches its sample.
pub spec fn Plan.collects(self, needed: Samples, weeks: Int) -> Bool {
  parts = @shares()
  weeks * (7 * @daily_visitors * parts.current) >= needed.current * parts.total()
    and weeks * (7 * @daily_visitors * parts.alternative) >= needed.alternative * parts.total()
}

fn Plan.weeks_for_page(self, sample: Int, own: Parts) -> Int {
  per_week = i128(7 * @daily_visitors) * own
  Int((i128(sample) * @shares().total() + per_week - 1) / per_week)
}

pub fn Plan.weeks_to_collect(self, needed: Samples) -> Int {
  require needed.current >= 1 and needed.alternative >= 1

  claim @collects(needed, result) and not @collects(needed, result - 1)
  claim result >= 1

  max(
    @weeks_for_page(needed.current, @shares().current),
    @weeks_for_page(needed.alternative, @shares().alternative),
  )
}

pub fn Plan.weeks(self) -> Int {
  // The expected traffic gives every page its sample in that time, and wouldn't in a week less.
  claim @collects(@samples(), result) and not @collects(@samples(), result - 1)
  claim result >= 1

  // Equal shares, which every plan that an earlier version saved has, keep their weeks.
  claim if @has_equal_shares() { result == first_version.weeks(self) }

  weeks = @weeks_to_collect(@samples())
  spec (total, per_week) = (first_version.sample(self) * (@alternatives + 1), 7 * @daily_visitors)
  proof rounds_up_to(total, per_week, weeks)
  weeks
}

proof fn rounds_up_to(total: Int, divisor: Int, quotient: Int) {
  require divisor > 0

  claim if (quotient - 1) * divisor < total <= quotient * divisor {
    total.ceil_div(divisor) == quotient
  }
}
