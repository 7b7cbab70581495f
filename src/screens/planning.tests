// Filling in a new plan, and saving it.
import io
import system { FakeDisk }
import ../experiment { Experiment }
import ../plan_form { Field }
import ../reading { word_after }
import ../samples { day, usual_plan }
import ./user {
  User, clear, down, enter, escape, fill_plan, go_to, left, right, save, save_by_button,
  saved_experiment, up, usual_values, written_summary,
}

with Fs, Disk, FileInfo, FileControl = FakeDisk.new()

test "the form opens at its first field, Enter and ↓ go to the next, and ↑ goes back" {
  var user = if each(true, false) { User.new() } else { User.returning() }
  _ = user.press(if user.app.screen is :results { "p" } else { "" })
  next = each(enter, down)
  for field in Field.all {
    expect user.session.focused_name() == field.name
    _ = user.press(next)
  }

  expect user.session.focused_name() == "save"
  for field in reverse Field.all {
    _ = user.press(up)
    expect user.session.focused_name() == field.name
  }
}

test "the form works out the sample and the weeks as they're typed" {
  var user = User.new(day(1))
  expect user.press("").contains("Enter the daily visitors")
  screen = user.press(fill_plan(usual_values))
  expect screen.contains("Run it for 2 weeks: 2026-12-01 to 2026-12-14")
  expect screen.contains("Each of the 3 pages needs 4,558 visitors, or 13,674 in all.")
  expect user.press(fill_plan([(:alternatives, "3")])).contains("Run it for 3 weeks")
}

test "saving opens the results page, and so does the next run" {
  var user = User.new(day(1))
  finish = each(save, fill_plan([(:start, "2026-12-01")]) + save_by_button)
  expect user.press(fill_plan(usual_values) + finish).contains("No counts have been entered.")
  expect saved_experiment() == Experiment.new(usual_plan(), day(1))

  user = User.new(day(2))
  expect user.press(right).contains("The plan was saved on 2026-12-01")
  expect user.press("w").contains("summary.txt")
  expect written_summary().contains("The plan needs 4,558 visitors")
}

test "control characters that are pasted into the name don't reach the client" {
  pasted = "\x1b[200~Acme\t\x1b[8m\x1b[201~"
  var user = User.returning(changes: [(:title, pasted + "Spring screenshots")])
  _ = user.press("w")
  expect written_summary().starts_with("Acme �[8mSpring screenshots\n")
}

test "a mistake isn't saved, and takes the focus" {
  var user = User.new(day(1))
  _ = user.press(fill_plan([
    (:daily_visitors, "1000"),
    (:install_rate, "130"),
    (:improvement, "10"),
    (:alternatives, "2"),
  ]))
  expect user.press(save).contains("Not saved. Enter an install rate")
  expect user.session.focused_name() == "install_rate"
  expect not user.press(clear).contains("Not saved")
  _ = user.press(escape)
  expect user.session.has_quit() and not io.exists("acme")
}

test "after a failed save, the form is still there to save again" {
  var user = User.new(day(1))
  Fs.free_bytes = 0
  screen = user.press(fill_plan(usual_values) + save)
  expect screen.contains("Not saved") and screen.contains("Run it for 2 weeks")
  Fs.free_bytes = 1_000_000
  expect user.press(save).contains("The plan is saved.")
}

test "a plan with no name gets a plain title" {
  var user = User.returning(changes: [(:title, "")])
  expect user.press("w").lines()[0].contains("App store page comparison")
  expect written_summary().starts_with("App store page comparison\n")
}

test "a plan with no counts is edited, and Ctrl-U clears a field only up to the cursor" {
  var user = User.returning()
  form = user.press("p")
  expect form.lines()[0].contains("Edit the plan")
  expect form.contains("No counts have been entered, so this replaces the saved plan.")
  edited = user.press(go_to(:daily_visitors) + left + left + clear + "500")
  expect word_after("Daily visitors", edited) == "50000"
}
