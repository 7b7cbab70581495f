// Values that several modules' tests share.
import time { Date }
import ./counts { Counts, Tally }
import ./experiment { Experiment }
import ./plan { Plan, Samples }
import ./shares { Traffic }
import ./stats { Alternatives }

// The calendar of all the tests. `usual_plan` starts on day 1, so `day(14)` is 2026-12-14.
pub fn day(number: Int) -> Date {
  Date { year: 2026, month: 12, day: 1 }.plus_days(number - 1) else panic("it's in the calendar")
}

// This is after every day that most tests count.
pub const january_8 = Date { year: 2027, month: 1, day: 8 }

// It needs 4,558 visitors on each of three pages, and two weeks.
pub fn usual_plan() -> Plan {
  Plan {
    name: "Spring screenshots",
    daily_visitors: 1000,
    install_rate: 30,
    improvement: 10,
    alternatives: 2,
    start: day(1),
  }
}

pub fn plan_at(alternatives: Alternatives, traffic: Traffic) -> Plan {
  Plan { ..usual_plan(), alternatives, traffic }
}

pub fn on_each_page(sample: Int) -> Samples { Samples { current: sample, alternative: sample } }

// Each page's (visitors, installs) through this day, as entered on the next.
pub fn counts_through(last_day: Int, pages: [(Int, Int)]) -> Counts {
  Counts {
    through: day(last_day),
    entered: day(last_day + 1),
    tallies: pages.map(((visitors, installs)) => Tally { visitors, installs }),
  }
}

// A plan with one set of counts.
pub fn experiment_through(
  last_day: Int,
  pages: [(Int, Int)],
  plan: Plan = usual_plan(),
) -> Experiment {
  var experiment = Experiment.new(plan, day(0))
  experiment.record(counts_through(last_day, pages))
  experiment
}

pub fn take_back_last(edit experiment: Experiment) {
  experiment.take_back(experiment.last_standing() else panic("some counts stand"))
}

// These meet the usual plan's sample, and only the second alternative beats the current page.
pub const second_wins = [(5000, 1500), (5000, 1520), (5000, 1700)]
