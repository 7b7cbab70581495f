// The planning form, which shows how long the comparison must run as it's filled in.
import extra/term_ui as ui
import ./cautions { Caution }
import ./experiment { Experiment }
import ./plan { Plan, Samples }
import ./plan_form { Field, PlanForm, too_many_visitors }
import ./plan_report { dates, each_alternative, longer_wait_words, percent }
import ./verdict
import ./widgets { FormOutcome }

table Purpose | title: Str          | button: Str          | escape: Str {
  create      | "Plan a comparison" | "Save the plan"      | "quit"
  replace     | "Edit the plan"     | "Save the plan"      | "cancel"
  amend       | "Amend the plan"    | "Save the amendment" | "cancel"
}

table consequence(purpose: Purpose) -> Str {
  :create  => "Saving fixes the plan that the results will be held to."
  :replace => "No counts have been entered, so this replaces the saved plan."
  :amend   => "The client will see this beside the original plan, which must still be met."
}

fn purpose_for(experiment: Experiment?) -> Purpose {
  saved = experiment else return :create
  if saved.has_results() { :amend } else { :replace }
}

pub fn show(edit form: PlanForm, experiment: Experiment?) -> FormOutcome {
  purpose = purpose_for(experiment)
  var order: List<Text> = Field.all.map(field => "{field.name}")
  if purpose == :amend { order.push("reason") }

  var outcome = FormOutcome.editing
  ui.panel(purpose.title, height: :fill, padding: (1, 0), () => {
    ui.scroll("plan", takes_focus: false, () => ui.column(gap: 1, () => {
      ui.column(() => {
        for index, field in Field.all {
          field_row(order, index, field.label, edit form.texts[index], field.hint)
        }

        if purpose == :amend {
          field_row(order, order.size - 1, "Reason", edit form.reason, "optional, for the summary")
        }
      })

      preview(form, if purpose == :amend { experiment?.original } else { none })
      ui.text(consequence(purpose))
      outcome = widgets.form_controls(order, purpose.button, purpose.escape)
    }))
  })

  outcome
}

fn field_row(order: [Text], index: Int, label: Str, edit value: Text, hint: Str) {
  ui.row(gap: 1, () => {
    widgets.field_label(label, ui.has_focus(order[index]), width: :fixed(25))
    widgets.input(order, index, edit value)
    ui.label(hint, style: widgets.dim, width: :fill)
  })
}

// What a verdict will need. `original` is the plan that's being amended, which still has to be met.
fn preview(form: PlanForm, original: Plan?) {
  plan = form.to_plan() catch problem {
    return ui.text(problem.message, style: widgets.style_of(:caution))
  }

  target = verdict.Target.new(original else plan, plan)
  ui.column(() => {
    ui.text(
      "Run it for {target.weeks.with_noun("week")}: {dates(target)}",
      style: widgets.style_of(:good),
    )
    ui.text(sample_words(plan, target.samples))
    if target.longer_wait(plan) is some(weeks) {
      ui.text(longer_wait_words(weeks), style: widgets.style_of(:caution))
    }

    if not plan.shares().is_equal() {
      ui.text("Equal shares would take {weeks_if_equal(plan, original).with_noun("week")}.")
    }

    if too_many_visitors(plan) is some(problem) {
      return ui.text(problem.message, style: widgets.style_of(:caution))
    }

    ui.text(
      "That gives {chance(plan, target.samples)} of finding a rise from "
        + "{percent(plan.install_rate)} to {percent(plan.improved_rate())}, with 95% confidence "
        + "across {plan.alternatives.with_noun("comparison")}.",
      style: widgets.dim,
    )
    if target.samples.has_small_page(plan.install_rate) {
      ui.text(Caution.small_sample.words(), style: widgets.style_of(:caution))
    }
  })
}

// An amendment to equal shares would still have to wait for the original plan's samples and weeks.
fn weeks_if_equal(plan: Plan, original: Plan?) -> Int {
  equal = Plan { ..plan, traffic: none }
  target = verdict.Target.new(original else equal, equal)
  target.longer_wait(equal) else target.weeks
}

fn sample_words(plan: Plan, needed: Samples) -> Text {
  shares = plan.shares()
  if shares.is_equal() and needed.is_equal() {
    "Each of the {plan.pages()} pages needs {needed.current.with_commas()} visitors, or "
      + "{(needed.current * plan.pages()).with_commas()} in all."
  } else {
    "With {percent(shares.current_percent())} of the traffic, the current page needs "
      + "{needed.current.with_commas()} visitors.\n"
      + "With {percent(shares.alternative_percent())}, {each_alternative(plan)} needs "
      + "{needed.alternative.with_commas()}."
  }
}

fn chance(plan: Plan, needed: Samples) -> Text {
  is_raised = needed != plan.samples()
  if plan.shares().is_equal() {
    if is_raised { "more than an 80% chance" } else { "an 80% chance" }
  } else {
    if is_raised { "roughly an 80% chance or more" } else { "roughly an 80% chance" }
  }
}
