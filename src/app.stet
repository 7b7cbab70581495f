// Which screen is open, and what each of the user's actions does. Nothing here draws.
import io
import json
import time { Date }
import ./blocks { Tone }
import ./counts_form { CountsForm }
import ./experiment { DropsAlternative, Experiment, StartRule, StartsTooSoon }
import ./plan_form { Field, PlanForm, too_many_visitors }
import ./rules
import ./storage

pub type Screen =
  | planning(PlanForm)
  | counting(CountsForm)
  | results
  | taking_back(Size)  // asks about the counts at this position in the history

pub data Notice { message: Text, tone: Tone }

pub data App {
  folder: Path,
  experiment: Experiment?,  // as it was last loaded or saved
  screen: Screen,
  tab: Size = 0,
  notice: Notice? = none,
}

pub fn App.open(folder: Path, today: Date) -> App {
  experiment = storage.load(folder)
  screen: Screen = if experiment is none { :planning(PlanForm.blank(today)) } else { :results }
  App { folder, experiment, screen }
}

pub fn App.saved_experiment(self) -> read Experiment {
  @experiment else panic("only the planning form is open until a plan is saved")
}

pub fn App.tell(edit self, message: Str, tone: Tone) { @notice = Notice { message, tone } }

// Takes in what another window has saved, and brings the open form up to date with it.
fn App.catch_up(edit self, latest: Experiment) {
  match edit @screen {
    :planning(form) => form.follow(latest.plan())
    :counting(form) => form.fit(latest)
    :results | :taking_back(_) => {}
  }

  @experiment = latest
}

fn superseded_notice(name: Str) -> Text {
  "The old summary is now {name}. Press w for a new summary."
}

// Returns whether `write` succeeded, and tells the user if it didn't.
fn App.try_writing(
  edit self,
  write: fn(Path) fails io.Error | json.Error | storage.ChangedElsewhere | storage.SummaryError,
) -> Bool {
  write(@folder) catch e {
    reason: Text = match e {
      io.Error(problem) => "{problem}"
      json.Error(problem) => "{storage.experiment_file} is damaged: {problem}"
      storage.SummaryError(:stuck(problem)) =>
        "{storage.summary_file} can't be set aside: {problem}"
      storage.SummaryError(:left_aside(problem, name)) => "{problem}\n{superseded_notice(name)}"
      storage.ChangedElsewhere(change) => {
        @catch_up(change.latest)
        "another window changed this experiment. Its changes are now loaded, so check them and try again."
      }
    }

    @tell("Not saved: {reason}", :bad)
    return false
  }

  true
}

// Saves the experiment and opens its results. If that fails, the form stays open as it was typed.
// `hint` follows the message, unless there's a summary to tell of.
fn App.commit(edit self, changed: Experiment, message: Str, hint: Str = "") {
  // The change is saved, or else the user is told that it wasn't.
  claim storage.save(changed: changed) called
  claim storage.save(changed: changed) returned _
    or (@notice is some(notice) and notice.tone == :bad)

  seen = @experiment
  var superseded: Text? = none
  if not @try_writing(folder => { superseded = storage.save(folder, seen, changed) }) { return }
  @experiment = changed
  @screen = :results
  @tab = 0
  advice: Text = if superseded is some(name) { "\n" + superseded_notice(name) } else { hint }
  @tell(message + advice, :good)
}

pub fn App.begin_change(edit self) {
  @screen = :planning(PlanForm.filled(@saved_experiment().plan()))
}

table explain(rule: StartRule) -> Str {
  :added_alternative => "An added alternative must run for the whole duration, so the first day has to come after the last counts without it."
  :changed_shares    => "Totals that mix traffic shares can favor the wrong page, so the first day has to come after the last counts under other shares."
}

pub fn App.save_plan(edit self, form: PlanForm, today: Date) {
  claim before storage.save(_, seen, changed) { rules.is_fair_save(seen, changed) }

  plan = form.to_plan()
  if too_many_visitors(plan) is some(problem) { fail problem }
  if @experiment is none {
    return @commit(Experiment.new(plan, today), "The plan is saved.")
  }

  var changed = copy @saved_experiment()
  changed.change_plan(plan, form.reason.trim(), today) catch e {
    fail match e {
      DropsAlternative(_) =>
        Field.alternatives.problem("An alternative that has counts can't be dropped.")
      StartsTooSoon(refusal) => {
        var words: Text =
          "{explain(refusal.rule)} The earliest first day allowed is {refusal.earliest}."
        if changed.history.any(counts => not counts.stands) {
          words += " Counts that were taken back apply too."
        }

        Field.start.problem(words)
      }
    }
  }

  message = if changed == @saved_experiment() {
    "The plan is unchanged."
  } else if changed.has_results() {
    "The amendment is saved. The Plan tab shows it beside the original."
  } else {
    "The plan is saved."
  }

  @commit(changed, message)
}

pub fn App.begin_counts(edit self, today: Date) {
  @screen = :counting(CountsForm.blank(@saved_experiment(), today))
}

pub fn App.save_counts(edit self, form: CountsForm, today: Date) {
  claim before storage.save(_, seen, changed) { rules.is_fair_save(seen, changed) }

  var changed = copy @saved_experiment()
  changed.record(form.to_counts(today))
  @commit(changed, "The counts are saved.", hint: " Press w to write the summary.")
}

pub fn App.begin_taking_back(edit self) {
  index = @saved_experiment().last_standing()
    else return @tell("There are no counts to take back.", :caution)
  @screen = :taking_back(index)
}

pub fn App.take_back(edit self, index: Size) {
  claim before storage.save(_, seen, changed) { rules.is_fair_save(seen, changed) }

  // What's saved takes back the counts that were asked about, and no others.
  claim before storage.save(_, seen, changed) {
    seen is some(was) and rules.takes_back_only(was, changed, index)
  }

  // The question closes even if the save is refused, since other counts may then be the last.
  @screen = :results
  var changed = copy @saved_experiment()
  changed.take_back(index) catch refusal {
    advice = "Amend the first day to {refusal.earliest} or later, and try again."
    return @tell(
      "Not taken back: earlier counts would stand again. {explain(refusal.rule)} {advice}",
      :bad,
    )
  }

  @commit(changed, "The counts through {changed.history[index].through} are taken back.")
}

pub fn App.write_summary(edit self) {
  // Nobody is left to send an old summary, believing that it was just written.
  claim storage.write_summary returned _ or (@notice is some(notice) and notice.tone == :bad)

  experiment = copy @saved_experiment()
  if @try_writing(folder => storage.write_summary(folder, experiment)) {
    @tell("The summary is in {storage.summary_file}, in {@folder.display()}.", :good)
  }
}
