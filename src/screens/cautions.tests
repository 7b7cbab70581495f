// The cautions, as they reach the Results tab and the summary.
import system { FakeDisk }
import ../reading { number_after, unwrapped }
import ../samples { day }
import ./user {
  User, change_plan, enter_counts, enter_winning_fortnight, escape, fill_plan, save,
  written_summary,
}

with Fs, Disk, FileInfo, FileControl = FakeDisk.new()

// Every page has a rate of 20% in the first week, and 40% in the second.
const uneven_week: Text = enter_counts([(3500, 700), (2500, 500), (1500, 300)], "2026-12-07")
const evened_out: Text = enter_counts([(5000, 1300), (5000, 1500), (5000, 1700)], "2026-12-14")

const narrow_win: Text = enter_counts([(5000, 1500), (5000, 1520), (5000, 1650)], "2026-12-21")

const rough = "the 95% is rough, and a false winner can be likelier."

test "more new installs than new visitors are cautioned, until they're replaced" {
  var user = User.after(enter_counts([(4700, 1410), (4700, 1420), (4700, 1400)], "2026-12-13"))
  for (installs, is_cautioned) in [(1850, true), (1701, true), (1700, false)] {
    pages = [(5000, 1500), (5000, 1520), (5000, installs)]
    for text in user.results_after(enter_counts(pages, "2026-12-14")) {
      expect text.contains("Winner: Alternative 2.") and text.contains("mistyped") == is_cautioned
      expect is_cautioned == text.contains(
        "Alternative 2's installs rose by more than its visitors between the counts through "
          + "2026-12-13 and those through 2026-12-14, so a total may be mistyped."
      )
    }
  }
}

test "a failed split is remembered once the totals even out" {
  var user = User.after(uneven_week)
  for text in user.results_after(evened_out) {
    expect text.contains("Winner: Alternative 2.") and text.contains("+8.00 +5.95 to +10.04")
    expect text.contains(
      "The counts through 2026-12-07 failed the traffic split. Totals that include those days can "
        + "favor the wrong page."
    )
    expect text.contains("✓ Traffic split") and not text.contains("no sign of uneven traffic")
  }
}

test "a failed split is forgotten only if it's taken back, replaced or left out altogether" {
  var user = User.after(uneven_week)
  (keys, is_cautioned) = each(
    ("uy" + evened_out, false),
    (enter_counts([(2500, 500); 3], "2026-12-07") + evened_out, false),
    (change_plan([(:start, "2026-12-08")]) + narrow_win, false),
    (change_plan([(:start, "2026-12-07")]) + narrow_win, true),
  )
  for text in user.results_after(keys) {
    expect text.contains("Winner: Alternative 2.")
    expect text.contains("through 2026-12-07 failed the traffic split") == is_cautioned
    expect text.contains("no sign of uneven traffic") == not is_cautioned
  }
}

test "choosing better days after a complete result is cautioned as a second look" {
  var user = User.returning()
  level = enter_counts([(7500, 2300), (7500, 2280), (7500, 2380)], "2026-12-21")
  expect user.press(level).contains("No clear winner.")
  later_start = change_plan([(:start, "2026-12-08")]) + narrow_win
  for text in user.results_after(each(later_start, enter_winning_fortnight)) {
    expect text.contains("Winner: Alternative 2.")
    expect text.contains("The counts through 2026-12-21 had already completed the original plan.")
  }
}

test "a slip that was corrected didn't complete the plan" {
  var user = User.after(enter_counts([(4600, 1380), (4600, 1400), (4600, 1560)], "2026-12-14"))
  is_corrected = each(true, false)
  if is_corrected {
    _ = user.press(enter_counts([(4600, 1380), (4600, 1400), (4500, 1560)], "2026-12-14"))
  }

  next_day = enter_counts([(4900, 1470), (4900, 1490), (4900, 1660)], "2026-12-15")
  for text in user.results_after(next_day) {
    expect text.contains("Winner: Alternative 2.") and text.contains("run 1 day past the last day")
    expect text.contains("Some counts were corrected.") == is_corrected
    expect text.contains("already completed") == not is_corrected
    expect is_corrected or text.contains("The counts through 2026-12-14 had already completed")
  }
}

test "a small sample is called rough on the form and in the verdict, and is still saved" {
  var user = User.new()
  form = user.press(fill_plan([
    (:daily_visitors, "1000"),
    (:install_rate, "1"),
    (:improvement, "1000"),
    (:alternatives, "5"),
    (:traffic, "10"),
    (:start, "2026-12-01"),
  ]))
  for words in ["needs 3,030 visitors", "needs 68.", rough, "Save the plan"] {
    expect form.contains(words)
  }

  expect user.press(save).contains("The plan is saved.")
  times = each(1, 10)
  pages = [(3060, 31), (68, 3), (68, 1), (68, 0), (68, 1), (68, 0)].map(
    ((visitors, installs)) => (times * visitors, times * installs)
  )
  for text in user.results_after(enter_counts(pages, "2026-12-07")) {
    expect text.contains("Winner: Alternative 1.") and text.contains(rough) == (times == 1)
  }
}

test "the form's warning starts just below 5 installs" {
  var user = User.new(day(1))
  _ = user.press(fill_plan([
    (:daily_visitors, "1000"),
    (:install_rate, "10"),
    (:alternatives, "1"),
  ]))
  enough = user.press(fill_plan([(:improvement, "231")]))
  expect enough.contains("needs 50 visitors") and not enough.contains(rough)
  small = user.press(fill_plan([(:improvement, "234")]))
  expect small.contains("needs 49 visitors") and small.contains(rough)
}

test "the usual plan isn't rough, and nor is its verdict" {
  var user = User.returning()
  expect not user.press("p").contains(rough)
  _ = user.press(escape)
  for text in user.results_after(enter_winning_fortnight) { expect not text.contains(rough) }
}

type WholeRate = Int where 1 <= it <= 99

test "the form warns just when a sample that it shows is small at the rate typed" (
  rate: WholeRate,
) {
  var user = if each(false, true) { User.with_a_week_at_10() } else { User.new(day(1)) }
  if user.app.experiment is not none { _ = user.press("p") }

  // This improvement is nearly the largest that the rate allows, so its samples are small.
  improvement = max((10_000 / rate - 100) / each(1, 4), 1)
  form = user.press(fill_plan([
    (:daily_visitors, "1000"),
    (:install_rate, "{rate}"),
    (:improvement, "{improvement}"),
    (:alternatives, "2"),
    (:traffic, each("10", "90")),
  ]))
  samples = ["the current page needs", "alternatives needs"].map(words => number_after(words, form))
  expect form.contains(rough) == samples.any(sample => sample * min(rate, 100 - rate) / 100 < 5)
}

test "a winner that was waited for comes with a caution" {
  var user = User.returning()
  month = [(10_000, 3000), (10_000, 3010), (10_000, 3170)]
  screen = user.press(enter_counts(month, "2026-12-31") + "w")
  for text in [screen, written_summary()] {
    expect text.contains("Winner: Alternative 2.")
    expect unwrapped(text).contains(
      "The counts run 17 days past the last day. Unless those days were needed to reach the "
        + "sample, choosing when to stop raises the chance of a false winner."
    )
  }
}

test "the caution starts on the day after the last" {
  var user = User.returning()
  if each(true, false) {
    screen = unwrapped(user.press(enter_winning_fortnight))
    expect screen.contains("Winner: Alternative 2.") and not screen.contains("past the last day")
  } else {
    close = [(5000, 1500), (5000, 1520), (5000, 1540)]
    screen = unwrapped(user.press(enter_counts(close, "2026-12-15")))
    expect screen.contains("No clear winner.") and screen.contains("run 1 day past the last day.")
  }
}

test "all eight cautions come in one paragraph, in a fixed order" {
  var user = User.new()
  _ = user.press(fill_plan([
    (:daily_visitors, "1000"),
    (:install_rate, "10"),
    (:improvement, "234"),
    (:alternatives, "1"),
    (:start, "2026-12-01"),
  ]))
  expect unwrapped(user.press(save)).contains("49 visitors on each of 2 pages, and 1 week")
  _ = user.press(enter_counts([(60, 6), (10, 1)], "2026-12-03"))
  _ = user.press(enter_counts([(70, 5), (70, 6)], "2026-12-07"))
  _ = user.press(change_plan([(:daily_visitors, "2,000")]))

  all_eight = unwrapped("""
    The plan was saved on 2027-01-08, after the experiment had begun.
    The plan has 1 amendment, made after results were entered. The results are held to both the
    original and the amended plan.
    Some counts were corrected. The earlier ones are still listed under Counts.
    Alternative 1's installs rose by more than its visitors between the counts through 2026-12-07
    and those through 2026-12-09, so a total may be mistyped.
    The counts through 2026-12-03 failed the traffic split. Totals that include those days can
    favor the wrong page.
    The counts through 2026-12-07 had already completed the original plan. Looking again after
    that raises the chance of a false winner.
    Small sample: the 95% is rough, and a false winner can be likelier.
    The counts run 2 days past the last day. Unless those days were needed to reach the sample,
    choosing when to stop raises the chance of a false winner.
    """)
  for text in user.results_after(enter_counts([(75, 4), (75, 30)], "2026-12-09")) {
    expect text.contains("Winner: Alternative 1.") and text.contains("+34.67 +21.84 to +46.43")
    expect text.contains(all_eight)
    expect text.contains(
      "✓ Traffic split: in line with the planned shares (p = 1.000), but earlier counts weren't."
    )
  }

  expect written_summary().split_text("\n\n").any(paragraph => unwrapped(paragraph) == all_eight)
}

test "one visitor fewer is a correction, and may be mistyped only if the installs rose" {
  var user = User.after(enter_counts([(3000, 900); 3], "2026-12-07"))
  (installs, is_mistyped) = each((900, false), (901, true))
  pages = [(3010, 900), (3010, 900), (2999, installs)]
  for text in user.results_after(enter_counts(pages, "2026-12-08")) {
    expect text.contains("Some counts were corrected.") and text.contains("mistyped") == is_mistyped
    expect text.contains("Alternative 2's installs rose") == is_mistyped
  }

  expect written_summary().contains("Through 2026-12-08, entered on 2027-01-08 as a correction:")
}
