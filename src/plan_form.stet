// What has been typed into the planning form, and the plan that it makes.
import time { Date }
import unicode
import ./fields { Problem }
import ./plan { Improvement, InstallRate, Plan, is_reachable, max_visitors }
import ./shares { Traffic }
import ./stats { max_alternatives }

pub table Field  | label: Str                  | hint: Str {
  title          | "Name"                      | "optional, for the summary"
  daily_visitors | "Daily visitors"            | "to all the pages together"
  install_rate   | "Current install rate %"    | "installs per 100 visitors"
  improvement    | "Smallest improvement %"    | "relative: 10 takes 30 to 33"
  alternatives   | "Alternatives"              | "besides the current page"
  traffic        | "Traffic to alternatives %" | "blank for equal shares"
  start          | "First day"                 | "YYYY-MM-DD"
}

pub fn Field.problem(self, message: Str) -> Problem { Problem { field: @name, message } }

// Each array has an entry for each Field. Only an amendment has a reason.
pub data PlanForm {
  texts: [Text; 7],
  unedited: [Text; 7],  // what `texts` would hold if nothing had been typed
  reason: Text = "",
}

fn PlanForm.new(texts: [Text; 7]) -> PlanForm { PlanForm { texts, unedited: texts } }

pub fn PlanForm.blank(today: Date) -> PlanForm { PlanForm.new(["", "", "", "", "", "", "{today}"]) }

pub fn PlanForm.filled(plan: Plan) -> PlanForm {
  PlanForm.new([
    plan.name,
    "{plan.daily_visitors}",
    plan.install_rate.text().without_trailing_zeros(),
    plan.improvement.text().without_trailing_zeros(),
    "{plan.alternatives}",
    plan.traffic.map(traffic => traffic.text().without_trailing_zeros()) else "",
    "{plan.start}",
  ])
}

// Another window has saved this plan, so the fields that weren't edited follow it.
pub fn PlanForm.follow(edit self, plan: Plan) {
  claim @unedited == PlanForm.filled(plan).texts and @reason == old @reason
  claim every index, typed in old @texts {
    @texts[index] == if typed == (old @unedited)[index] { @unedited[index] } else { typed }
  }

  saved = PlanForm.filled(plan).texts
  for index in 0..@texts.size {
    if @texts[index] == @unedited[index] { @texts[index] = saved[index] }
  }

  @unedited = saved
}

fn PlanForm.typed(self, field: Field) -> Str { unicode.trim(@texts[Int(field)]) }

fn read_rate(typed: Str) -> InstallRate? { InstallRate.of(try fields.percent(typed)) }

fn read_improvement(typed: Str, rate: InstallRate) -> Improvement? {
  improvement = try Improvement.of(try fields.percent(typed))
  if is_reachable(rate, improvement) { improvement } else { none }
}

// Returns none if it's blank.
fn read_traffic(typed: Str) -> Traffic? {
  if typed.is_empty() { return none }
  if fields.percent(typed) is some(percent) and Traffic.of(percent) is some(traffic) {
    return traffic
  }

  fail Field.traffic.problem(
    "Enter the traffic to alternatives from 1 to 99, to two places at most, or leave it blank."
  )
}

// Fails with the first field that's wrong.
pub fn PlanForm.to_plan(self) -> Plan {
  if @typed(:daily_visitors).is_empty() {
    fail Field.daily_visitors.problem("Enter the daily visitors.")
  }

  daily_visitors = fields.whole_number(@typed(:daily_visitors), 1, max_visitors)
    else fail Field.daily_visitors.problem(
      "Enter the daily visitors as a whole number from 1 to {max_visitors.with_commas()}."
    )

  install_rate = read_rate(@typed(:install_rate)) else fail Field.install_rate.problem(
    "Enter an install rate from 0.01 to 99.99, to two places at most."
  )

  improvement = read_improvement(@typed(:improvement), install_rate)
    else fail Field.improvement.problem(
      "Enter an improvement above 0, to two places at most, that doesn't take the rate past 100%."
    )

  alternatives = fields.whole_number(@typed(:alternatives), 1, max_alternatives)
    else fail Field.alternatives.problem(
      "Enter a number of alternatives from 1 to {max_alternatives}."
    )

  traffic = read_traffic(@typed(:traffic))
  start =
    Date.parse(@typed(:start)) else fail Field.start.problem("Enter the first day as YYYY-MM-DD.")
  Plan {
    name: @typed(:title),
    daily_visitors,
    install_rate,
    improvement,
    alternatives,
    traffic,
    start,
  }
}

// No counts could complete such a plan. It isn't part of `to_plan`, so that the form can show it
// beside the samples.
pub fn too_many_visitors(plan: Plan) -> Problem? {
  claim (result is none)
    == (plan.samples().current <= 1_000_000_000_000_000
      and plan.samples().alternative <= 1_000_000_000_000_000)

  needed = plan.samples()
  if max(needed.current, needed.alternative) <= max_visitors { return none }
  Field.traffic.problem(
    "This plan needs too many visitors: over {max_visitors.with_commas()} on one page."
  )
}
