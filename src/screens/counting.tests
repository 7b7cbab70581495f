// Entering counts, and the verdict that they get.
import system { FakeDisk }
import ../reading { unwrapped }
import ../samples { day, second_wins }
import ./user {
  User, enter_counts, escape, fill_counts, right, save, save_by_button, saved_experiment,
  written_summary,
}

with Fs, Disk, FileInfo, FileControl = FakeDisk.new()

test "the same counts win only once the last day is over" {
  var user = User.returning(day(14))
  expect user.press(enter_counts(second_wins)).contains("✗ Duration: 13 of 14")
  expect user.press("c").contains("was 1,520")
  expect user.press(fill_counts(second_wins, "2026-12-14") + each(save, save_by_button))
    .contains("No winner can be declared.")

  user.today = day(15)
  expect user.press("").contains("No winner can be declared.")
  expect user.press(enter_counts(second_wins) + "w").contains("Winner: Alternative 2.")
  expect written_summary().contains("Winner: Alternative 2.")
  expect saved_experiment().history.size == 3
}

const endings: List<([Int; 3], Text)> = [
  ([1200, 1200, 1700], "Winner: Alternative 2."),
  ([1200, 1700, 1700], "Joint winners: Alternatives 1 and 2."),
  ([1700, 1200, 1200], "Winner: the current page."),
  ([1200, 1200, 1200], "No clear winner."),
]

test "the screen and the summary give the same verdict and ticks, on each side of each check" {
  (has_sample, has_duration, is_even) = (each(true, false), each(true, false), each(true, false))
  (installs, ending) = endings[each(0..4)]
  current = if has_sample { 4558 } else { 4557 }
  others = if is_even { 4558 } else { 5200 }
  var user = User.returning(day(if has_duration { 15 } else { 14 }))
  pages = [(current, installs[0]), (others, installs[1]), (others, installs[2])]
  screen = user.press(enter_counts(pages) + "w")

  is_complete = has_sample and has_duration and is_even
  for text in [screen, written_summary(), user.press(right.repeat(3))] {
    for (_, words) in endings {
      expect text.contains(words) == (is_complete and words == ending)
    }

    expect text.contains("No winner can be declared.") == not is_complete
    for (name, is_met, reason) in [
      ("Sample", has_sample, "planned sample hasn't"),
      ("Duration", has_duration, "planned duration hasn't"),
      ("Traffic split", is_even, "split is uneven"),
    ] {
      expect text.contains("✓ {name}:") == is_met and text.contains("✗ {name}:") == not is_met
      expect unwrapped(text).contains(reason) == not is_met
    }
  }

  expect screen.contains("provisional") == not is_complete
  expect written_summary().contains("provisional") == not is_complete
}

test "counts that can't be right are refused, at the field that's wrong" {
  var user = User.returning(day(8))
  (keys, field) = each(
    (enter_counts(second_wins, "2026-12-09"), "through"),
    (enter_counts(second_wins, "2026-11-30"), "through"),
    (enter_counts(second_wins, "Monday"), "through"),
    (enter_counts([(9, 1), (9, 10), (9, 1)]), "installs 1"),
    (enter_counts([(9, 1), (9, 1)]), "visitors 2"),
    (enter_counts([(-9, 0)]), "visitors 0"),
  )
  expect user.press(keys).contains("Not saved.") and user.session.focused_name() == field
  expect user.press(escape).contains("No counts have been entered.")
}

test "counts can be entered on the first day" {
  var user = User.returning(day(1))
  expect user.press(enter_counts(second_wins)).contains("✗ Duration: 0 of 14")
}

test "joint winners are named together, and so are the others that beat the current page" {
  var user = User.returning(changes: [(:alternatives, "4")])
  expect unwrapped(user.press("")).contains("5,347 visitors on each of 5 pages, and 4 weeks")
  pages = [1800, 2100, 2040, 2100, 2010].map(installs => (6000, installs))
  for text in user.results_after(enter_counts(pages, "2026-12-28")) {
    expect text.contains(
      "Joint winners: Alternatives 1 and 3. They get more installs per visitor than the current "
        + "page. Alternatives 2 and 4 also beat the current page, by less. The alternatives "
        + "weren't tested against each other."
    )
  }
}
