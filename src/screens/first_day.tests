// Moving the first day, and the limit that an added alternative puts on it.
import system { FakeDisk }
import ../reading { unwrapped }
import ../samples { day, second_wins }
import ./user {
  User, change_plan, enter_counts, escape, fill_counts, right, save, saved_experiment,
}

with Fs, Disk, FileInfo, FileControl = FakeDisk.new()

test "one day's counts don't win when the first day is moved back" {
  var user = User.returning(day(15))
  _ = user.press(enter_counts([(9, 1); 3]) + change_plan([(:start, "2026-12-14")]))
  expect user.press("c").contains("totals since 2026-12-14")
  expect user.press(fill_counts(second_wins) + save).contains("✗ Duration: 1 of 14")
  screen = user.press(change_plan([(:start, "2026-12-01")]))
  expect screen.contains("No winner can be declared.") and screen.contains("✗ Duration")
}

test "an earlier first day doesn't let visitors from before the plan fill its sample" {
  var user = User.returning(day(15))
  _ = user.press(enter_counts([(9, 1); 3]) + change_plan([(:start, "2026-11-10")]))
  expect user.press("c").contains("totals since 2026-12-01")
}

type Week = Int where -1 <= it <= 4
type Step = start_after(Week) | count_through(Week)

test "however the first day moves, a winner is just for two weeks' totals from the later one" (
  steps: [Step; 6],
) {
  var user = User.returning()
  _ = user.press(enter_counts(second_wins, "2026-12-07"))
  var first_day = 1, counted_from = 1, counted_through = 7
  for step in steps {
    match step {
      :start_after(week) => {
        _ = user.press(change_plan([(:start, "{day(7 * week + 1)}")]))
        first_day = max(1, 7 * week + 1)
      }
      :count_through(week) => {
        expect user.press("c").contains("totals since {day(first_day)}")
        screen = user.press(fill_counts(second_wins, "{day(7 * week)}") + save)
        if 7 * week < first_day {
          expect screen.contains("Not saved.")
          _ = user.press(escape)
        } else {
          (counted_from, counted_through) = (first_day, 7 * week)
        }
      }
    }

    is_complete = counted_from == first_day and counted_through - counted_from + 1 >= 14
    results = user.press("")
    expect results.contains("Winner") == is_complete
    expect results.contains("✓ Duration") == is_complete
  }
}

test "an alternative can't be added to days that were counted without it" {
  var user = User.with_13_days_of_one_alternative()
  before = saved_experiment()
  too_soon = each("2026-12-01", "2026-12-13")
  screen = unwrapped(user.press(change_plan([(:alternatives, "2"), (:start, too_soon)])))
  expect screen.contains("Not saved. An added alternative must run for the whole duration")
  expect screen.contains("The earliest first day allowed is 2026-12-14.")
  expect user.session.focused_name() == "start" and saved_experiment() == before
}

test "an added alternative wins only after its own two weeks, which can't be moved back" {
  var user = User.with_13_days_of_one_alternative()
  expect user.press(change_plan([(:alternatives, "2"), (:start, "2026-12-14")]))
    .contains("The amendment is saved.")
  expect unwrapped(user.press(right))
    .contains("4,558 visitors on each of 3 pages, and 2 weeks (2026-12-14 to 2026-12-27)")
  expect user.press(change_plan([(:start, "2026-12-13")])).contains("Not saved.")
  _ = user.press(escape)

  early = user.press(enter_counts(second_wins, "2026-12-26"))
  expect early.contains("No winner can be declared.") and early.contains("✗ Duration: 13 of 14")
  expect user.press(enter_counts(second_wins, "2026-12-27")).contains("Winner: Alternative 2.")
  expect user.press(change_plan([(:start, "2026-12-13")])).contains("Not saved.")
}

test "taking out an alternative that has no counts frees the first day" {
  var user = User.with_13_days_of_one_alternative()
  _ = user.press(change_plan([(:alternatives, "2"), (:start, "2026-12-14")]))
  screen = user.press(change_plan([(:alternatives, "1"), (:start, "2026-12-01")]))
  expect screen.contains("✗ Duration: 13 of 14") and screen.contains("The plan has 2 amendments")
}

type FewAlternatives = Int where 1 <= it <= 4
type EarlyDay = Int where 0 <= it <= 5
type Change = replan(FewAlternatives, EarlyDay) | count(EarlyDay)

test "a plan is accepted just when it keeps each counted page, and starts after what each missed" (
  changes: [Change; 8],
) {
  var user = User.returning(day(20))
  var planned = 2, counted = 0, original_start = 1, first_day = 1
  var missed_through = Map<Int, Int>()
  for change in changes {
    match change {
      :replan(alternatives, start) => {
        is_allowed = alternatives >= counted
          and missed_through.all((page, last_day) => page > alternatives or last_day < start)
        keys = change_plan([(:alternatives, "{alternatives}"), (:start, "{day(start)}")])
        expect user.press(keys).contains("Not saved.") == not is_allowed
        if is_allowed {
          if counted == 0 { original_start = start }
          (planned, first_day) = (alternatives, max(original_start, start))
        } else {
          _ = user.press(escape)
        }
      }
      :count(wanted) => {
        last_day = max(wanted, first_day)
        screen = user.press(enter_counts(List.filled(planned + 1, (9, 1)), "{day(last_day)}"))
        expect screen.contains("The counts are saved.")
        counted = planned
        for page in planned + 1..=4 { missed_through[page] = last_day }
      }
    }
  }
}
