// planform FOLDER
//
// Plans a comparison of app store pages, and then holds its results to that plan.
import cli
import io
import screen_io { ScreenIo }
import system
import terminal
import time { Date }
import zone { Zone }
import extra/term_ui as ui
import ./app { App }
import ./experiment { Experiment }
import ./plan_form { too_many_visitors }
import ./rules
import ./storage
import ./view

// Whatever is pressed, no save loses what was recorded, credits an alternative with days that it
// missed, or mixes days that had different shares.
claim before storage.save(_, seen, changed) { rules.is_fair_save(seen, changed) }

// Counts are taken back only by answering the question.
claim never uses Experiment.take_back except [App.take_back]

claim never uses files except [files.read, storage.save, storage.write_summary]

// Counts are dated by the clock, so nothing that's typed can make the last day be over.
claim before Experiment.record(_, counts) { today returned counts.entered }

// So are plans and amendments, so that neither can seem to come before results that it followed.
claim before Experiment.new(_, saved) { today returned saved }
claim before Experiment.change_plan(_, _, _, made) { today returned made }

// No plan is saved that needs more visitors on a page than can be entered.
claim before Experiment.new(plan, _) { too_many_visitors(plan) is none }
claim before Experiment.change_plan(_, plan, _, _) { too_many_visitors(plan) is none }

// Plans a comparison of app store pages, and holds its results to that plan.
data Options {
  folder: cli.File,  // where one experiment is kept, which is made when its plan is saved
}

Options is cli.Cli { folder as "FOLDER" }

// How long the program has to finish after a signal such as SIGTERM.
const time_to_stop = 5s

fn today(local: Zone) -> Date { local.to_local(Clock.now()).date }

// Takes over the terminal, runs the view until it ends, and then puts the terminal back.
fn run_on_screen(edit app: App, local: Zone) -> ui.Ending {
  (ending, received) = terminal.full_screen(time_to_stop, screen => with ScreenIo = screen.io() {
    ui.run(edit app, (edit draft, edit provider) => with ui.View = edit provider {
      view.show(edit draft, today(local))
    })
  })

  // If a signal stopped the program, it exits by that signal once main has returned.
  if received is some(signal) { Signals.exit_with_signal(signal) }
  ending
}

fn main() -> u8 {
  options = cli.read<Options>("planform") catch e { return cli.report(e) }
  local = zone.local(system.time_zone()) catch e { return io.report(2, "planform: {e}") }
  var app = App.open(options.folder.path(), today(local)) catch e {
    return io.report(1, "planform: can't read {storage.experiment_file}: {e}")
  }

  ending = run_on_screen(edit app, local) catch e {
    return io.report(1, "planform: can't use the terminal: {e}")
  }

  match ending {
    :quit => 0
    :interrupted => 130  // as a shell reports Ctrl-C
  }
}
