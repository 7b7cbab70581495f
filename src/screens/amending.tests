// Changing a saved plan, and what the form says that a verdict will then need.
import system { FakeDisk }
import time { Date }
import ../plan { Plan }
import ../reading { after, number_after, unwrapped, word_after }
import ../samples { day, second_wins, usual_plan }
import ./user {
  User, change_plan, enter_counts, fill_plan, fill_reason, right, save, save_by_button,
  saved_experiment,
}

with Fs, Disk, FileInfo, FileControl = FakeDisk.new()

test "a plan is replaced until it has counts, and amended after" {
  var user = User.returning(day(8))
  expect user.press(change_plan([(:daily_visitors, "900")])).contains("3 weeks")
  expect saved_experiment().original.daily_visitors == 900

  _ = user.press(enter_counts(second_wins))
  expect user.press(change_plan([])).contains("The plan is unchanged.")
  _ = user.press("p" + fill_plan([(:daily_visitors, "2500")]) + fill_reason("We got featured"))
  screen = user.press(save_by_button)
  expect screen.contains("The amendment is saved.") and screen.contains("✗ Duration: 7 of 21")
  plan_tab = user.press(right)
  expect unwrapped(plan_tab).contains("Daily visitors 900 2,500")
  expect plan_tab.contains("featured") and saved_experiment().amendments.size == 1
}

test "a second amendment keeps the first" {
  var user = User.returning(day(8))
  _ = user.press(enter_counts(second_wins))
  _ = user.press(change_plan([(:daily_visitors, "900")]) + change_plan([(:title, "Icons")]))
  expect saved_experiment().plan() == Plan { ..usual_plan(), name: "Icons", daily_visitors: 900 }
}

test "an alternative that has counts can't be dropped" {
  var user = User.returning(day(8))
  _ = user.press(enter_counts(second_wins))
  expect user.press(change_plan([(:alternatives, "1")])).contains("can't be dropped")
}

test "the form for an amendment doesn't say to stop before there can be a winner" {
  var user = User.returning(day(8))
  _ = user.press(enter_counts(second_wins))
  screen = user.press("p" + fill_plan([(:improvement, "20"), (:start, "2026-12-08")]))
  expect screen.contains("Run it for 2 weeks: 2026-12-08 to 2026-12-21")
  expect screen.contains("Each of the 3 pages needs 4,558 visitors, or 13,674 in all.")
}

test "counts get a verdict just when they reach what the form and the Plan tab asked for" {
  var user = User.returning(day(200))
  if each(true, false) { _ = user.press(enter_counts([(9, 1); 3])) }
  form = user.press(
    "p" + fill_plan([
      (:daily_visitors, each("500", "9000")),
      (:improvement, each("8", "20")),
      (:start, "{day(each(-6, 1, 8))}"),
    ])
  )

  last_day = Date.parse(word_after("to", after("Run it for", form))) else panic("it gives a date")
  sample = number_after("pages needs", form)
  plan_tab = unwrapped(user.press(save + right))
  expect plan_tab.contains("{last_day}") and plan_tab.contains(word_after("pages needs", form))

  (days_short, visitors_short) = each((0, 0), (1, 0), (0, 1))
  through = last_day.plus_days(-days_short) else panic("it's in the calendar")
  screen = user.press(enter_counts([(sample - visitors_short, 0); 3], "{through}"))
  expect screen.contains("The plan is complete") == (days_short + visitors_short == 0)
}

test "an easier amendment keeps the original samples, and says that they give a better chance" {
  (traffic, samples, chance) = each(
    ("", "Each of the 3 pages needs 4,558 visitors", "more than an 80% chance"),
    (
      "50",
      "needs 6,837 visitors. With 25%, each of the 2 alternatives needs 3,419.",
      "roughly an 80% chance or more",
    ),
  )
  var user = User.returning(changes: [(:traffic, traffic)])
  _ = user.press(enter_counts([(9, 1); 3]))
  form = unwrapped(user.press("p" + fill_plan([(:improvement, "20")])))
  expect form.contains(samples) and form.contains("{chance} of finding a rise from 30% to 36%")
}
