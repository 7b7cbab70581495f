// What a save does with a summary that it puts out of date.
import io
import system { FakeDisk }
import ./user {
  User, change_plan, enter_counts, enter_winning_fortnight, read_if_there, save, saved_experiment,
  written_summary,
}

with Fs, Disk, FileInfo, FileControl = FakeDisk.new()

// These fail the split, so they withdraw the winner that the summary names.
const enter_lopsided: Text = enter_counts([(5000, 1500), (5000, 1520), (6000, 1700)], "2026-12-14")

fn User.with_summary_of_winner() -> User { User.after(enter_winning_fortnight + "w") }

test "a save that changes the experiment sets its summary aside, and says where" {
  var user = User.with_summary_of_winner()
  io.append_lines("acme/summary.txt", "Sent on Monday.\n")
  sent = written_summary()
  screen = user.press(enter_lopsided)
  expect not io.exists("acme/summary.txt")
  expect screen.contains("summary-superseded-1.txt")
    and screen.contains("Press w for a new summary")

  _ = user.press("w" + change_plan([]))
  second = written_summary()
  expect second.contains("No winner can be declared.")

  expect user.press(change_plan([(:title, "Icons")])).contains("summary-superseded-2.txt")
  expect not user.press(change_plan([(:title, "Video")])).contains("superseded")
  expect io.read_text("acme/summary-superseded-1.txt") == sent
  expect io.read_text("acme/summary-superseded-2.txt") == second
  expect io.list_names("acme")
    == ["experiment.json", "summary-superseded-1.txt", "summary-superseded-2.txt"]
}

test "if the summary can't be set aside, nothing is saved and the form stays" {
  var user = User.with_summary_of_winner()
  before = copy Fs.files
  Fs.denied = [each("acme/summary.txt", "acme/summary-superseded-1.txt")]
  screen = user.press(enter_lopsided)
  expect screen.contains("Not saved: summary.txt can't be set aside") and Fs.files == before

  Fs.denied = []
  retried = user.press(save)
  expect retried.contains("✗ Traffic split") and retried.contains("summary-superseded-1.txt")
}

test "wherever a save fails, the summary is still current, or a notice says where it went" {
  var user = User.with_summary_of_winner()
  (before, sent) = (saved_experiment(), written_summary())
  fails_again = each(false, true)
  Fs.failing_changes = [each(0..12)] + List.filled(if fails_again { 9 } else { 0 }, 0)
  screen = user.press(enter_lopsided)

  is_aside = not io.exists("acme/summary.txt")
  expect read_if_there(if is_aside { "summary-superseded-1.txt" } else { "summary.txt" }) == sent
  expect screen.contains("is now summary-superseded-1.txt") == is_aside
  if saved_experiment() != before { expect is_aside } else { expect fails_again or not is_aside }
}
