// Unequal shares of the traffic: planning them, checking them and amending them.
import system { FakeDisk }
import ../plan_form { Field }
import ../reading { failed_checks, unwrapped, word_after }
import ../samples { day }
import ../storage
import ./user {
  User, change_plan, enter_counts, escape, fill_plan, right, save, saved_experiment, usual_values,
  written_summary,
}

with Fs, Disk, FileInfo, FileControl = FakeDisk.new()

// The keys that amend the traffic from this first day.
fn shares_from(first_day: Str, traffic: Str) -> Text {
  change_plan([(:traffic, traffic), (:start, first_day)])
}

// Tries an amendment that would mix shares, leaves the form, and returns the day that it gave.
fn User.earliest_day_for(edit self, keys: Str) -> Text {
  before = saved_experiment()
  screen = @press(keys)
  expect screen.contains("Not saved. Totals that mix traffic shares can favor the wrong page")
  expect @session.focused_name() == "start" and saved_experiment() == before
  _ = @press(escape)
  word_after("The earliest first day allowed is", screen)
}

// The words on the form once this amendment is typed, and then on the Plan tab and in the summary.
fn User.plan_after(edit self, values: [(Field, Text)]) -> List<Text> {
  form = @press("p" + fill_plan(values))
  plan_tab = @press("{save}w{right}")
  [form, plan_tab, written_summary()].map(text => unwrapped(text))
}

test "with unequal shares, the form gives both shares and both samples as they're typed" {
  var user = User.new(day(1))
  screen = user.press(fill_plan(usual_values + [(:traffic, "50")]))
  expect screen.contains("Run it for 2 weeks") and screen.contains("roughly an 80% chance of")
  expect screen.contains("With 50% of the traffic, the current page needs 6,837 visitors.")
  expect screen.contains("With 25%, each of the 2 alternatives needs 3,419.")

  one = user.press(fill_plan([(:alternatives, "1")]))
  expect one.contains("Each of the 2 pages needs 3,764 visitors") and not one.contains("roughly")
}

test "with unequal shares, the form gives the weeks that equal ones would take" {
  var user = User.new(day(1))
  screen = user.press(fill_plan(usual_values + [(:alternatives, "1"), (:traffic, "10")]))
  expect screen.contains("Run it for 3 weeks")
    and screen.contains("Equal shares would take 2 weeks.")
  expect screen.contains("needs 18,818 visitors") and screen.contains("alternative needs 2,091.")
  expect not user.press(fill_plan([(:traffic, "50")])).contains("Equal shares would")

  user = User.with_a_week_at_10()
  expect user.press("p").contains("Equal shares would take 6 weeks.")
}

test "a plan that needs more visitors on a page than can be entered is refused" {
  is_amendment = each(false, true)
  var user = if is_amendment { User.with_a_week_at_10() } else { User.new(day(1)) }
  if is_amendment { _ = user.press("p") }
  before = storage.load("acme")
  keys = fill_plan([
    (:daily_visitors, "1000"),
    (:install_rate, "0.01"),
    (:improvement, "0.01"),
    (:alternatives, "99"),
    (:traffic, "1"),
    (:start, "2026-12-08"),
  ])
  expect user.press(keys).contains("This plan needs too many visitors")
  expect user.press(save).contains("Not saved. This plan needs too many visitors")
  expect user.session.focused_name() == "traffic" and storage.load("acme") == before
  expect user.press(fill_plan([(:traffic, "")]) + save).contains(" is saved.")
}

test "each page is held to its own sample" {
  var user = User.returning(changes: [(:traffic, "50")])
  (current, first, wins) = each(
    (7000, 3500, true),
    (6837, 3500, true),
    (7000, 3419, true),
    (6836, 3500, false),
    (7000, 3418, false),
  )
  pages = [(current, 2100), (first, 1060), (3500, 1190)]
  for text in user.results_after(enter_counts(pages, "2026-12-14")) {
    expect text.contains("Winner: Alternative 2.") == wins
    expect wins or failed_checks(text) == ["Sample"]
  }
}

test "an even split fails a plan for an unequal one" {
  var user = User.returning(changes: [(:traffic, "50")])
  pages = [(7000, 2100), (7000, 1060), (7000, 1190)]
  for text in user.results_after(enter_counts(pages, "2026-12-14")) {
    expect failed_checks(text) == ["Traffic split"] and not text.contains("uneven")
    expect text.contains(
      "Current page 50.00% 33.33% Alternative 1 25.00% 33.33% Alternative 2 25.00% 33.33%"
    )
  }
}

test "an unequal split fails just past its threshold" {
  var user = User.returning(changes: [(:alternatives, "1"), (:traffic, "10")])
  (visitors, wins) = each((2259, true), (2260, false))
  for text in user.results_after(enter_counts([(18_900, 5670), (visitors, 770)], "2026-12-21")) {
    expect text.contains("Winner: Alternative 1.") == wins
    expect wins or failed_checks(text) == ["Traffic split"]
  }
}

test "new shares start after the counts under the old ones, and need both plans' samples" {
  var user = User.with_a_week_at_10()
  expect user.earliest_day_for(shares_from(each("2026-12-01", "2026-12-07"), "50")) == "2026-12-08"
  for text in user.results_after(shares_from("2026-12-08", "50")) {
    expect text.contains("✓ Traffic split") and text.contains("Current page 90.00% 90.00%")
    expect text.contains("of 21 full days (2026-12-08 to 2026-12-28)")
  }

  for text in user.results_after(enter_counts([(10_500, 3150), (10_500, 3465)], "2026-12-28")) {
    expect failed_checks(text) == ["Sample"]
    expect text.contains("10,500 of 18,818 visitors on the current page, and 10,500 of 3,764 on")
  }

  for text in user.results_after(enter_counts([(19_000, 5700), (19_000, 6270)], "2026-12-28")) {
    expect text.contains("Winner: Alternative 1.")
  }

  expect user.earliest_day_for(shares_from("2026-12-01", "10")) == "2026-12-29"
}

test "shares that have no counts can be taken back, but can't start sooner" {
  var user = User.with_a_week_at_10()
  _ = user.press(shares_from("2026-12-08", "50"))
  expect user.earliest_day_for(shares_from("2026-12-07", each("50", ""))) == "2026-12-08"
  expect user.press(shares_from("2026-12-01", "10")).contains("✗ Duration: 7 of 21")
}

test "an amendment can't fit the shares to counts that failed the split" {
  var user = User.returning()
  pages = [(7000, 2100), (3500, 1060), (3500, 1190)]
  expect user.press(enter_counts(pages, "2026-12-14")).contains("✗ Traffic split")
  too_soon = each("2026-11-01", "2026-12-01", "2026-12-14")
  expect user.earliest_day_for(shares_from(too_soon, "50")) == "2026-12-15"
  for text in user.results_after(shares_from("2026-12-15", "50")) {
    expect text.contains("The plan has 1 amendment") and text.contains("✗ Traffic split")
    expect text.contains(
      "Current page 33.33% 50.00% Alternative 1 33.33% 25.00% Alternative 2 33.33% 25.00%"
    )
  }
}

test "a number that gives the same shares as blank needs no new first day" {
  var user = User.with_13_days_of_one_alternative()
  screen = user.press(change_plan([(:traffic, "50")]))
  expect screen.contains("The amendment is saved.") and screen.contains("✗ Duration: 13 of 14")
}

test "raising the share says how long the current page's first sample will take" {
  var user = User.with_a_week_at_10()
  for text in user.plan_after([(:traffic, "50"), (:start, "2026-12-08")]) {
    expect text.contains("18,818") and text.contains("3,764")
    expect text.contains("3 weeks") and text.contains("2026-12-08 to 2026-12-28")
    expect text.contains("traffic needs 6 weeks")
  }
}

test "equal shares among more pages can also need more weeks than the duration" {
  var user = User.with_13_days_of_one_alternative()
  for text in user.plan_after([(:traffic, "50")]) { expect not text.contains("traffic needs") }

  wider: List<(Field, Text)> = [
    (:improvement, "20"),
    (:alternatives, "3"),
    (:traffic, ""),
    (:start, "2026-12-14"),
  ]
  for text in user.plan_after(wider) {
    expect text.contains("3,764 visitors") and text.contains("2026-12-14 to 2026-12-27")
    expect text.contains("traffic needs 3 weeks")
  }
}

test "the verdict words a failed split by the plans too, and its check by the counts alone" {
  var user = User.returning()
  pages = [(7000, 2100), (3500, 1060), (3500, 1190)]
  for (keys, verdict, check) in [
    (enter_counts(pages, "2026-12-14"), "is uneven", "too uneven"),
    (shares_from("2026-12-15", "50"), "isn't as planned", "too uneven"),
    (enter_counts([(7000, 2100); 3], "2026-12-28"), "isn't as planned", "too far from the plan"),
  ] {
    for text in user.results_after(keys) {
      expect text.contains("The traffic split {verdict}, so")
      expect text.contains("✗ Traffic split: {check} to put down to chance")
    }
  }
}
