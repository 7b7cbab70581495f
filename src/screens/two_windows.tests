// Two windows on one folder, where one saves while the other is out of date.
import system { FakeDisk }
import ../plan { Plan }
import ../plan_form { Field, PlanForm }
import ../reading { unwrapped }
import ../samples { day, second_wins, usual_plan }
import ./user {
  User, change_plan, enter_counts, enter_first_week, enter_slip, enter_winning_fortnight,
  expect_fortnight_wins, fill_counts, fill_plan, save, saved_experiment, up, usual_numbers,
  usual_values,
}

with Fs, Disk, FileInfo, FileControl = FakeDisk.new()

test "two windows both keep their counts" {
  var first = User.returning(day(8)), second = User.new(day(9))
  _ = first.press(enter_counts(second_wins))
  expect second.press(enter_counts(second_wins)).contains("another window")
  expect second.press(save).contains("The counts are saved.")
  expect saved_experiment().history.map(counts => counts.through) == [day(7), day(8)]
}

test "the form for counts gains a page that another window has added" {
  var counter = User.returning(day(8)), editor = User.new(day(8))
  _ = editor.press(change_plan([(:alternatives, "3")]))
  expect counter.press(enter_counts(second_wins) + save)
    .contains("Alternative 3's visitors must be")
}

test "totals typed since one day aren't saved as since the day that another window chose" {
  var counter = User.returning(day(30))
  _ = counter.press(enter_counts(second_wins))
  var editor = User.new(day(30))
  _ = editor.press(change_plan([(:start, "2026-12-08")]))
  expect counter.press(enter_counts(second_wins)).contains("totals since 2026-12-08")
  expect counter.press(save).contains("Current page's visitors must be")
  expect counter.press(up + fill_counts(second_wins) + save).contains("✓ Duration: 22 of 14")
}

test "an edit becomes an amendment if another window enters counts first" {
  var counter = User.returning(day(8)), editor = User.new(day(8))
  _ = editor.press("p" + fill_plan([(:daily_visitors, "900")]))
  _ = counter.press(enter_counts(second_wins))
  expect editor.press(save).contains("Amend the plan")
  expect editor.press(save).contains("The amendment is saved.")
  expect saved_experiment().original == usual_plan()
}

test "renaming a plan doesn't undo the improvement that another window saved" {
  var editor = User.returning(day(1)), renamer = User.new(day(1))
  _ = editor.press(change_plan([(:improvement, "5")]))
  expect renamer.press(change_plan([(:title, "Icons")])).contains("Its changes are now loaded")
  _ = renamer.press(save)
  expect saved_experiment().original == Plan { ..usual_plan(), name: "Icons", improvement: 5 }
}

test "whichever fields two windows change, the plan has the last value typed in each" {
  var first = User.returning(day(8))
  if each(true, false) {
    _ = first.press(enter_counts(second_wins))
    _ = first.press(change_plan([(:alternatives, "5"), (:start, "2026-12-08")]))
  }

  var second = User.new(day(8)), expected = PlanForm.filled(first.app.saved_experiment().plan())
  (mine, theirs) = (each(0..7), each(0..7))
  their_text = ["Icons", "900", "25", "5", "3", "40", "2026-12-09"][theirs]
  my_text = ["Video", "800", "20", "7.5", "4", "60", "2026-12-10"][mine]
  _ = first.press(change_plan([(Field.all[theirs], their_text)]))
  _ = second.press(change_plan([(Field.all[mine], my_text)]) + save)

  expected.texts[theirs] = their_text
  expected.texts[mine] = my_text
  expect saved_experiment().plan() == expected.to_plan()
}

test "a window that opened on an empty folder can't replace an experiment that has counts" {
  var latecomer = User.new(day(8)), counter = User.returning(day(8))
  _ = counter.press(enter_counts(second_wins))
  _ = latecomer.press(fill_plan(usual_numbers + [(:title, "Icons"), (:daily_visitors, "500")]))
  expect latecomer.press(save).contains("another window")
  expect saved_experiment() == counter.app.experiment
  expect latecomer.press(save).contains("The amendment is saved.")
  saved = saved_experiment()
  expect saved.original == usual_plan() and saved.history == counter.app.saved_experiment().history
}

test "a window that opened on a new folder takes in the plan that another saves" {
  var first = User.new(), second = User.new()
  daily_visitors = each(1000, 2000)
  _ = first.press(fill_plan(usual_numbers + [(:daily_visitors, "{daily_visitors}")]))
  _ = second.press(fill_plan(usual_values + [(:start, "2026-12-01")]) + save)
  _ = second.press(enter_winning_fortnight)
  theirs = copy second.app.saved_experiment()

  refused = unwrapped(first.press(save))
  expect refused.contains("Not saved: another window") and saved_experiment() == theirs
  expect refused.contains("Name Spring") and refused.contains("First day 2026-12-01")

  expect first.press(save).contains("Winner: Alternative 2.")
  expect saved_experiment().plan() == Plan { ..theirs.plan(), daily_visitors }
  expect (saved_experiment() == theirs) == (daily_visitors == 1000)
}

test "a window that opened on a new folder keeps another's traffic, even after midnight" {
  var first = User.new(day(8)), second = User.new(day(1))
  _ = first.press(fill_plan(usual_numbers))
  _ = second.press(fill_plan(usual_values + [(:traffic, "50")]) + save)
  first.today = day(each(8, 9))
  expect first.press(save + save).contains("The plan is unchanged.")
  expect saved_experiment() == second.app.experiment
}

test "y doesn't take back counts that another window entered after the question" {
  var first = User.after(enter_first_week + enter_slip), second = User.new()
  _ = first.press("u")
  _ = second.press(enter_winning_fortnight)
  screen = first.press("y")
  expect screen.contains("Not saved: another window changed this experiment.")
  expect_fortnight_wins(screen)
  expect_fortnight_wins(first.press("y"))
  expect saved_experiment().history.map(counts => counts.stands) == [true, true, true]
}

test "two windows that are asked about the same counts take back only those" {
  var first = User.after(enter_first_week + enter_slip), second = User.new()
  _ = first.press("u")
  _ = second.press("uy" + each("", enter_slip))
  before = saved_experiment()
  _ = first.press("yy")
  expect saved_experiment() == before and first.app.experiment == before
}
