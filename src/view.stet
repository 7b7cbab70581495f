// The whole screen: the open form or the results page, a notice, and the keys.
import time { Date }
import extra/term_ui as ui
import ./app { App }
import ./blocks { Block }
import ./counts_view
import ./experiment { Experiment }
import ./plan_report
import ./plan_view
import ./summary
import ./widgets

table Tab | title: Str {
  results | "Results"
  plan    | "Plan"
  counts  | "Counts"
  summary | "Client summary"
}

// This runs again after every key, so it changes the state only inside a handler.
pub fn show(edit app: App, today: Date) {
  // A notice lasts until the next key.
  ui.intercept_keys(_ => {
    app.notice = none
    false
  })

  open_screen(edit app, today) catch problem {
    app.tell("Not saved. {problem.message}", :bad)
    ui.focus(problem.field)
  }

  if app.notice is some(notice) {
    ui.text(notice.message, style: widgets.style_of(notice.tone))
  }

  ui.key_help()
}

fn open_screen(edit app: App, today: Date) {
  match edit app.screen {
    :planning(form) => match plan_view.show(edit form, app.experiment) {
      :editing => {}
      :submitted => app.save_plan(form, today)
      :canceled => if app.experiment is none { ui.quit() } else { app.screen = :results }
    }
    :counting(form) => {
      experiment = app.experiment else panic("counts are for a saved plan")
      match counts_view.show(edit form, experiment) {
        :editing => {}
        :submitted => app.save_counts(form, today)
        :canceled => app.screen = :results
      }
    }
    :results => results_page(edit app, today)
    :taking_back(index) => {
      asked = copy index
      results_page(edit app, today)
      ask_to_take_back(edit app, asked)
    }
  }
}

fn contents(tab: Tab, experiment: Experiment) -> List<Block> {
  match tab {
    :results => summary.results(experiment)
    :plan => plan_report.section(experiment)
    :counts => summary.history(experiment)
    :summary => summary.whole(experiment)
  }
}

fn results_page(edit app: App, today: Date) {
  experiment = app.experiment else panic("the results page opens once a plan is saved")
  ui.panel(summary.title(experiment), height: :fill, gap: 1, padding: (1, 0), () => {
    ui.row(() => {
      ui.tabs("tabs", Tab.all.map(tab => tab.title), edit app.tab, takes_focus: false)
      ui.label("←→ switch  ↑↓ scroll", style: widgets.dim, align: :right, width: :fill)
    })

    open = Tab.all[app.tab]
    ui.scroll(open.name, () => widgets.report(contents(open, experiment)))
  })

  change_help = if experiment.has_results() { "amend plan" } else { "edit plan" }
  if ui.is_pressed(:char('c'), help: "enter counts") { app.begin_counts(today) }
  if ui.is_pressed(:char('u'), help: "take back counts") { app.begin_taking_back() }
  if ui.is_pressed(:char('p'), help: change_help) { app.begin_change() }
  if ui.is_pressed(:char('w'), help: "write summary") { app.write_summary() }
  if ui.is_pressed(:char('q'), help: "quit") { ui.quit() }
}

// While it's open, the keys of the page behind it do nothing.
fn ask_to_take_back(edit app: App, index: Size) {
  through = app.saved_experiment().history[index].through
  ui.dialog("take back", "Take back counts", () => {
    ui.text("Take back the counts through {through}? (y/n)")
    if ui.is_pressed(:char('y'), help: "take back") { app.take_back(index) }
    if ui.is_pressed(:char('n'), help: "keep") { app.screen = :results }
    if ui.is_pressed(:escape, help: "cancel") { app.screen = :results }
  })
}
