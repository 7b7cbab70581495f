// The form for each page's visitors and installs.
import extra/term_ui as ui
import ./counts { page_name }
import ./counts_form { CountsForm, installs_field, through_field, visitors_field }
import ./experiment { Experiment }
import ./widgets { FormOutcome }

fn reminder(earlier: Int?) -> Text { earlier.map(count => "was {count.with_commas()}") else "" }

pub fn show(edit form: CountsForm, experiment: Experiment) -> FormOutcome {
  var order: List<Text> = [through_field]
  for page in 0..form.rows.size { order += [visitors_field(page), installs_field(page)] }

  var outcome = FormOutcome.editing
  ui.panel("Enter counts", height: :fill, gap: 1, padding: (1, 0), () => {
    ui.text("Enter each page's totals since {form.since}. They replace the last ones.")
    ui.scroll("counts form", takes_focus: false, () => ui.column(gap: 1, () => {
      ui.row(gap: 1, () => {
        widgets.field_label("Last day counted", ui.has_focus(through_field))
        widgets.input(order, 0, edit form.through)
        ui.label("YYYY-MM-DD", style: widgets.dim)
      })

      ui.column(() => page_rows(edit form, order, experiment))
      outcome = widgets.form_controls(order, "Save the counts", "cancel")
    }))
  })

  outcome
}

fn page_rows(edit form: CountsForm, order: [Text], experiment: Experiment) {
  ui.row(gap: 1, style: widgets.bold, () => {
    widgets.field_label("Page", false)
    ui.label("Visitors", width: widgets.input_width)
    ui.label("Installs")
  })

  for page in 0..form.rows.size {
    earlier = experiment.latest_counts()?.tallies.get(page)
    (visitors, installs) = (2 * page + 1, 2 * page + 2)
    ui.row(gap: 1, () => {
      is_focused = ui.has_focus(order[visitors]) or ui.has_focus(order[installs])
      widgets.field_label(page_name(page), is_focused)
      widgets.input(order, visitors, edit form.rows[page].visitors, reminder(earlier?.visitors))
      widgets.input(order, installs, edit form.rows[page].installs, reminder(earlier?.installs))
    })
  }
}
