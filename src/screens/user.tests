// The tests in this folder type into the whole view, with a fake disk and no terminal. This has the
// user that they share, and the keys for what a user does.
import io
import time { Date }
import extra/term_ui as ui
import ../app { App }
import ../experiment { Experiment }
import ../plan_form { Field }
import ../reading { unwrapped }
import ../samples { day, january_8, second_wins }
import ../storage
import ../view

pub const up = "\x1b[A"
pub const down = "\x1b[B"
pub const right = "\x1b[C"
pub const left = "\x1b[D"
pub const enter = "\r"
pub const escape = "\x1b"
pub const save = "\x13"   // Ctrl-S
pub const clear = "\x15"  // Ctrl-U

// From a form's last field, this goes to the Save button and presses it.
pub const save_by_button = "\r\r"

// Goes to the first field of the plan's form, from anywhere in it.
const to_top: Text = up.repeat(Field.all.size + 1)

// With a first day of day 1, `usual_values` make `usual_plan`.
pub const usual_numbers: List<(Field, Text)> = [
  (:daily_visitors, "1,000"),
  (:install_rate, "30"),
  (:improvement, "10"),
  (:alternatives, "2"),
]

pub const usual_values: List<(Field, Text)> = [(Field.title, "Spring screenshots")] + usual_numbers

pub fn go_to(field: Field) -> Text { to_top + enter.repeat(Int(field)) }

// Types each value over what its field holds in the open form, and leaves the focus on the last.
pub fn fill_plan(values: [(Field, Text)]) -> Text {
  var keys = to_top, focused = 0
  for (field, value) in values {
    steps = Int(field) - focused
    keys += if steps >= 0 { enter.repeat(steps) } else { up.repeat(-steps) }
    keys += clear + value
    focused = Int(field)
  }

  keys
}

// An amendment's reason comes after the plan's fields.
pub fn fill_reason(reason: Str) -> Text { to_top + enter.repeat(Field.all.size) + reason }

// From the results page, edits or amends these fields and saves.
pub fn change_plan(values: [(Field, Text)]) -> Text { "p" + fill_plan(values) + save }

// Types each page's (visitors, installs) into the open form, starting at its first field. Without
// `through`, it keeps the last day that the form offers.
pub fn fill_counts(pages: [(Int, Int)], through: Str? = none) -> Text {
  var keys: Text = if through is some(typed) { clear + typed } else { "" }
  for (visitors, installs) in pages { keys += "{enter}{visitors}{enter}{installs}" }
  keys
}

// From the results page, enters these counts and saves.
pub fn enter_counts(pages: [(Int, Int)], through: Str? = none) -> Text {
  "c" + fill_counts(pages, through) + save
}

// Counts for the usual plan. The slip is the winning fortnight with 1,070 typed for 1,700.
pub const enter_first_week: Text =
  enter_counts([(2300, 690), (2300, 700), (2300, 760)], "2026-12-07")

pub const enter_winning_fortnight: Text = enter_counts(second_wins, "2026-12-14")
pub const enter_slip: Text = enter_counts([(5000, 1500), (5000, 1520), (5000, 1070)], "2026-12-14")

// The text has the verdict and the difference that the winning fortnight gives.
pub fn expect_fortnight_wins(text: Str) {
  expect text.contains("Winner: Alternative 2.")
  expect unwrapped(text).contains("+4.00 +1.91 to +6.09")
}

// One window on the folder "acme".
pub data User { app: App, session: ui.Session, today: Date }

pub fn User.new(today: Date = january_8) -> User {
  User { app: App.open("acme", today), session: ui.Session.new((80, 24)), today }
}

// A user who saved the usual plan on day 1, with these changes, and is back at its results page.
pub fn User.returning(today: Date = january_8, changes: [(Field, Text)] = []) -> User {
  var planner = User.new(day(1))
  _ = planner.press(fill_plan(usual_values + changes) + save)
  User.new(today)
}

// A returning user who has pressed these keys.
pub fn User.after(keys: Str) -> User {
  var user = User.returning()
  _ = user.press(keys)
  user
}

// The plan had one alternative, and it has been counted through day 13.
pub fn User.with_13_days_of_one_alternative() -> User {
  var user = User.returning(changes: [(:alternatives, "1")])
  _ = user.press(enter_counts([(4800, 1440), (4800, 1460)], "2026-12-13"))
  user
}

// The plan had one alternative with 10% of the traffic, and it has been counted through day 7.
pub fn User.with_a_week_at_10() -> User {
  var user = User.returning(changes: [(:alternatives, "1"), (:traffic, "10")])
  _ = user.press(enter_counts([(6300, 1890), (700, 230)], "2026-12-07"))
  user
}

// Returns the text on the screen after these keys.
pub fn User.press(edit self, keys: Str) -> Text {
  @session.send_keys(keys)
  frame = @session.render((edit provider) => with ui.View = edit provider {
    view.show(edit @app, @today)
  })

  frame.text()
}

// All the words on the Results tab after these keys, and then those in the summary.
pub fn User.results_after(edit self, keys: Str) -> List<Text> {
  @session.resize((80, 40))
  [unwrapped(@press(keys + "w")), unwrapped(written_summary())]
}

pub fn saved_experiment() -> Experiment { storage.load("acme") else panic("no plan is saved") }

pub fn written_summary() -> Text { io.read_text("acme/summary.txt") }

pub fn read_if_there(name: Str) -> Text? {
  io.read_text("acme/{name}") catch io.Error { reason: :missing, .. } { return none }
}
