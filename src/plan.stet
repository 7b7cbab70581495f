// A plan, and the sample and duration that follow from it.
import time { Date }
import ./first_version
import ./stats { Alternatives, max_alternatives }

// This is above the sample of any plan, and small enough for a float to hold exactly.
pub const max_visitors = 1_000_000_000_000_000

pub type DailyVisitors = Int where 1 <= it <= max_visitors
pub type Percent = Decimal(2)
pub type InstallRate = Percent where 0 < it < 100

// A share of the current rate. The limit is what takes the lowest rate to 100%.
pub type Improvement = Percent where 0 < it <= 999_900

// 100%, in the units of a Percent.
const whole = 10_000

// A rate of 100%, in units that hold a percentage of a percentage exactly.
const certain = whole * whole

const factor_scale = 1_000_000_000_000

// The square of the two z scores' sum, multiplied by `factor_scale`.
type ZFactor = Int where factor_scale <= it <= 20 * factor_scale

pub data Plan {
  name: Text,
  daily_visitors: DailyVisitors,  // for all of the pages together
  install_rate: InstallRate,
  improvement: Improvement,
  alternatives: Alternatives,
  start: Date,
} where is_reachable(install_rate, improvement), "the improved rate is above 100%"

pub fn is_reachable(rate: InstallRate, improvement: Improvement) -> Bool {
  rate.units * (whole + improvement.units) <= certain
}

// The alternatives and the current page.
pub fn Plan.pages(self) -> Int { @alternatives + 1 }

pub type ExactPercent = Decimal(6)

// The install rate of a page that has just the smallest improvement worth finding.
pub fn Plan.improved_rate(self) -> ExactPercent {
  ExactPercent.units(@install_rate.units * (whole + @improvement.units))
}

fn calculate_z_factor(alternatives: Alternatives) -> ZFactor {
  z = stats.critical_z(alternatives) + stats.power_z()
  scaled = (z * z * F64(factor_scale)).ceil().to_int() else panic("z scores are small")
  ZFactor.of(scaled) else panic("the factor is between 7 and 19")
}

// The build works these out, which lets a proof see their values.
const z_factors: List<ZFactor> =
  List.filled_by(max_alternatives, index => calculate_z_factor(index + 1))

fn z_factor(alternatives: Alternatives) -> ZFactor { z_factors[alternatives - 1] }

// The visitors that each page needs: z² × 2p(1 − p) / gap², where p is halfway between the current
// rate and the improved one. After z² it's all whole numbers, so that the only rounding is upward.
pub fn Plan.sample(self) -> Int {
  // It's the least whole number that isn't below the formula's answer.
  claim @is_enough(result) and not @is_enough(result - 1)
  claim result >= 1

  // A plan that an earlier version saved keeps its sample.
  claim result == first_version.sample(self)

  gap = i128(@install_rate.units * @improvement.units)
  both_rates = 2 * @install_rate.units * whole + gap
  needed = z_factor(@alternatives) * both_rates * (2 * certain - both_rates)
  per_visitor = 2 * factor_scale * gap * gap
  Int((needed + per_visitor - 1) / per_visitor)
}

// The formula for the sample, with its divisions multiplied out.
spec fn Plan.is_enough(self, sample: Int) -> Bool {
  current = @install_rate.units * 10_000
  improved = @install_rate.units * (10_000 + @improvement.units)
  2 * factor_scale * (improved - current) * (improved - current) * sample
    >= z_factor(@alternatives) * (current + improved) * (200_000_000 - current - improved)
}

fn Plan.total_sample(self) -> Int { @sample() * @pages() }

pub fn Plan.weeks(self) -> Int {
  // The expected traffic gives every page its sample in that time, and wouldn't in a week less.
  claim result * 7 * @daily_visitors >= @sample() * (@alternatives + 1)
  claim (result - 1) * 7 * @daily_visitors < @sample() * (@alternatives + 1)
  claim result >= 1

  // A plan that an earlier version saved keeps its weeks.
  claim result == first_version.weeks(self)

  @total_sample().ceil_div(7 * @daily_visitors)
}
