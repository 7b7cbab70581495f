// What has to fit on the screen.
import system { FakeDisk }
import ../plan_form { Field }
import ../reading { after, unwrapped }
import ../samples { day, second_wins }
import ./user {
  User, down, enter_counts, enter_first_week, fill_counts, fill_plan, fill_reason, right, save,
  save_by_button, up,
}

with Fs, Disk, FileInfo, FileControl = FakeDisk.new()

test "all of the results page's keys are listed at 80 columns" {
  var user = User.after(each("", enter_first_week))
  keys = user.press("").lines()[23]
  expect keys.contains("c enter counts") and keys.contains("u take back counts")
  expect keys.contains(" plan") and keys.contains("w write summary") and keys.contains("q quit")
}

test "at 80 by 24, each field is seen together with the samples, the weeks and a refusal" {
  (rate, improvement) = each(("30", "10"), ("0.01", "0.01"))
  var user = User.returning(changes: [
    (:daily_visitors, "1"),
    (:install_rate, rate),
    (:improvement, improvement),
    (:alternatives, "1"),
    (:traffic, "99"),
  ])
  _ = user.press(enter_counts([(1, 0), (99, 9)], "2026-12-07") + each("", "uy"))
  _ = user.press("p" + fill_plan([(:alternatives, each("1", "2", "99")), (:traffic, "1.25")]))
  _ = user.press(fill_reason("Risky"))

  // Going to the button may scroll the form.
  for keys in [save_by_button] + List.filled(6, up) + List.filled(7, down) + [save] {
    screen = unwrapped(user.press(keys))
    focused = user.session.focused_name() else panic("a field has the focus")
    label = Field.from_name(focused)?.label else "Reason"
    for words in [
      label,
      "Run it for",
      "the current page needs",
      "traffic needs",
      "Equal shares would take",
    ] {
      expect screen.contains(words)
    }

    if keys == save_by_button or keys == save {
      refusal = after("Not saved.", screen)
      expect refusal.contains("allowed is 2026-12-08.") or refusal.contains("on one page.")
    }
  }
}

test "at 80 by 24, the longest amendment has room for the warning, and then for a refusal" {
  var user = User.returning(changes: [
    (:daily_visitors, "20"),
    (:install_rate, "1"),
    (:improvement, "1000"),
    (:alternatives, "5"),
    (:traffic, "10"),
  ])
  _ = user.press(enter_counts([(9, 1); 6], "2026-12-07") + "uy")
  form = user.press("p" + fill_plan([(:traffic, "50")]) + fill_reason("Risky"))
  refused = user.press(save)
  warning = "the 95% is rough, and a false winner can be likelier."
  for words in ["Name", "Reason", "Run it for", "traffic needs", "Equal shares would", warning] {
    expect form.contains(words) and refused.contains(words)
  }

  expect form.contains("Save the amendment") and refused.contains("apply too.")
}

test "every screen can be drawn at any size" (columns: u8, rows: u8) {
  var user = User.returning(day(15))
  user.session.resize((Int(columns), Int(rows)))
  for keys in ["c", fill_counts(second_wins), save_by_button, right, right, right, "u", "n", "p"] {
    _ = user.press(keys)
  }

  expect user.app.screen is :planning(_) and user.app.saved_experiment().has_results()
}
