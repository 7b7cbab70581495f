// Taking counts back, in one window.
import io
import system { FakeDisk }
import ../reading { after, failed_checks, unwrapped }
import ./user {
  User, change_plan, enter, enter_counts, enter_first_week, enter_slip, enter_winning_fortnight,
  escape, expect_fortnight_wins, left, right, saved_experiment, up, written_summary,
}

with Fs, Disk, FileInfo, FileControl = FakeDisk.new()

fn User.counts_tab(edit self) -> Text {
  screen = @press(right + right)
  _ = @press(left + left)
  screen
}

fn expect_just_the_first_week(screen: Str) {
  expect screen.contains("No winner can be declared.")
  expect screen.contains("2,300 of 4,558 visitors") and screen.contains("7 of 14 full days")
}

test "u asks about the last counts, and n or Esc changes nothing" {
  var user = User.after(enter_first_week + enter_slip + "w")
  (results, files) = (user.press(up), copy Fs.files)
  expect results.contains("No clear winner.")
  expect user.press("u").contains("Take back the counts through 2026-12-14?")
  expect user.press("cpwqu{enter}{right}").contains("Take back the counts through 2026-12-14?")
  expect user.press(each("n", escape)) == results
  expect user.press("y") == results and Fs.files == files and not user.session.has_quit()
}

test "u says so if there are no counts to take back" {
  has_taken_back = each(false, true)
  var user = User.after(if has_taken_back { enter_first_week + "uyw" } else { "w" })
  files = copy Fs.files
  expect user.press("u").contains("There are no counts to take back.")
  expect user.press("y").contains("No counts have been entered.") and Fs.files == files
  for text in [user.counts_tab(), written_summary()] {
    expect text.contains("taken back") == has_taken_back
  }
}

test "once counts are taken back, the results and the hints go by those before them" {
  var user = User.after(enter_first_week + enter_slip)
  screen = user.press("uy")
  expect_just_the_first_week(screen)
  expect screen.contains("The counts through 2026-12-14 are taken back.")
  expect not user.press(up).contains("taken back")
  expect unwrapped(user.press("c")).contains("Alternative 2 was 2,300 was 760")
}

test "counts that replace a slip aren't a correction, and the client never sees the slip" {
  var user = User.after(enter_first_week + enter_slip + "uy" + enter_winning_fortnight)
  if each(false, true) { user = User.new() }
  (results, counts_tab) = (user.press("w"), user.counts_tab())
  written = written_summary()
  for text in [results, written] { expect_fortnight_wins(text) }
  for text in [results, counts_tab, written] {
    expect not text.contains("correct") and not text.contains("1,070")
  }

  for text in [counts_tab, written] {
    expect text.contains("1 set was taken back") and text.count("Through ") == 2
    expect unwrapped(text).contains("5,000 1,700 Through 2026-12-07")
  }
}

test "taking back a correction removes its caution, and u again takes back the counts before" {
  var user = User.after(enter_first_week + enter_slip + enter_winning_fortnight)
  expect user.press("").contains("were corrected") and user.counts_tab().contains("as a correction")
  screen = user.press("uy")
  expect screen.contains("No clear winner.") and not screen.contains("correct")

  expect_just_the_first_week(user.press("uy"))
  counts_tab = user.counts_tab()
  expect counts_tab.count("Through ") == 1 and counts_tab.contains("Through 2026-12-07")
  expect counts_tab.contains("2 sets were taken back")
}

test "taking back later counts restores the winner, without their caution or their shares" {
  var user = User.after(enter_first_week + enter_winning_fortnight)
  extra_zero = enter_counts([(7000, 2100), (7000, 2130), (70_000, 2380)], "2026-12-21")
  for text in user.results_after(extra_zero) {
    expect failed_checks(text) == ["Traffic split"] and text.contains("Planned share")
    expect text.contains("The counts through 2026-12-14 had already completed")
  }

  expect user.press("u").contains("Take back the counts through 2026-12-21?")
  for text in user.results_after("y") {
    expect_fortnight_wins(text)
    expect not text.contains("already completed") and not text.contains("Planned share")
  }
}

test "taking counts back sets the summary aside" {
  var user = User.after(enter_first_week + enter_slip + "w")
  sent = written_summary()
  expect user.press("uy").contains("The old summary is now summary-superseded-1.txt.")
  expect io.read_text("acme/summary-superseded-1.txt") == sent and not io.exists("acme/summary.txt")
}

test "wherever taking back fails, trying again takes back only the same counts" {
  var user = User.after(enter_first_week + enter_slip + "w")
  Fs.failing_changes = [each(0..12)]
  screen = user.press("uy")
  Fs.failing_changes = []
  if screen.contains("Not saved") {
    expect user.press("u").contains("Take back the counts through 2026-12-14?")
    _ = user.press("y")
  }

  expect saved_experiment().history.map(counts => counts.stands) == [true, false]
}

test "with every count taken back, the plan is still amended, and can't be fitted to them" {
  var user = User.after(enter_slip + "uy")
  before = saved_experiment()
  keys = each(change_plan([(:alternatives, "3")]), change_plan([(:traffic, "50")]))
  screen = unwrapped(user.press(keys))
  expect screen.contains("Amend the plan") and saved_experiment() == before
  expect screen.contains("allowed is 2026-12-15. Counts that were taken back apply too.")
  for words in ["First day", "Run it for", "needs"] { expect screen.contains(words) }

  _ = user.press(escape)
  expect user.press(change_plan([(:improvement, "20")])).contains("The amendment is saved.")
  expect user.press(enter_counts([(2300, 690); 3], "2026-12-14")).contains("2,300 of 4,558")
}

test "a refusal to take counts back says which first day would allow it" {
  var user = User.after(enter_slip + enter_first_week)
  _ = user.press(change_plan([(:alternatives, "3"), (:start, "2026-12-08")]) + "w")
  files = copy Fs.files
  screen = unwrapped(user.press("uy"))
  expect screen.contains("Not taken back") and Fs.files == files
  expect screen.contains("Amend the first day to 2026-12-15 or later")
  expect user.press(change_plan([(:start, "2026-12-15")]) + "uy")
    .contains("2026-12-07 are taken back.")
}

test "counts can't be taken back if that would mix shares, until the first day is put off" {
  var user = User.after(enter_counts([(5000, 1500); 3], "2026-12-14"))
  _ = user.press(enter_counts([(2300, 690); 3], "2026-12-07"))
  _ = user.press(change_plan([(:traffic, "50"), (:start, "2026-12-08")]))
  before = saved_experiment()
  notice = after("Not taken back:", user.press("uy"))
  expect notice.contains("Totals that mix traffic shares can favor the wrong page")
  expect notice.contains("Amend the first day to 2026-12-15 or later")
  expect saved_experiment() == before
  expect user.press(change_plan([(:start, "2026-12-15")]) + "uy")
    .contains("The counts through 2026-12-07 are taken back.")
}
