// The planning form, which shows how long the comparison must run as it's filled in.
import extra/term_ui as ui
import ./plan_form { Field, PlanForm }
import ./plan_report { last_day, percent }
import ./widgets { FormOutcome }

pub fn show(edit form: PlanForm) -> FormOutcome {
  order: List<Text> = Field.all.map(field => "{field.name}")
  var outcome = FormOutcome.editing
  ui.panel("Plan a comparison", height: :fill, padding: (1, 0), () => {
    ui.scroll("plan", takes_focus: false, () => ui.column(gap: 1, () => {
      ui.column(() => {
        for index, field in Field.all {
          ui.row(gap: 1, () => {
            widgets.field_label(field.label, ui.has_focus(field.name))
            widgets.input(order, index, edit form.texts[index])
            ui.label(field.hint, style: widgets.dim, width: :fill)
          })
        }
      })

      preview(form)
      outcome = widgets.form_controls(order, "Save the plan", "quit")
    }))
  })

  outcome
}

fn preview(form: PlanForm) {
  plan = form.to_plan() catch problem {
    return ui.text(problem.message, style: widgets.style_of(:caution))
  }

  ui.column(() => {
    ui.text(
      "Run it for {plan.weeks().with_noun("week")}: {plan.start} to {last_day(plan.start, plan.weeks())}",
      style: widgets.style_of(:good),
    )
    ui.text(
      "Each of the {plan.pages()} pages needs {plan.sample().with_commas()} visitors, or "
        + "{plan.total_sample().with_commas()} in all."
    )
    ui.text(
      "That gives an 80% chance of finding a rise from {percent(plan.install_rate)} to "
        + "{percent(plan.improved_rate())}, with 95% confidence across "
        + "{plan.alternatives.with_noun("comparison")}.",
      style: widgets.dim,
    )
  })
}
