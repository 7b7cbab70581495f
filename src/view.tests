// These type into the whole view, with a fake disk and no terminal.
import io
import system { FakeDisk }
import ./samples { day, usual_plan }
import ./storage

with Fs, Disk, FileInfo, FileControl = FakeDisk.new()

const up = "\x1b[A"
const down = "\x1b[B"
const right = "\x1b[C"
const escape = "\x1b"
const save = "\x13"
const clear = "\x15"
const usual_keys = "Spring screenshots\r1,000\r30\r10\r2\r"

type User { app: App, session: ui.Session, today: Date }

fn User.new(today: Date) -> User {
  User { app: App.open("acme", today), session: ui.Session.new((80, 24)), today }
}

// Returns the text on the screen after these keys.
fn User.press(edit self, keys: Str) -> Text {
  @session.send_keys(keys)
  frame =
    @session.render((edit provider) => with ui.View = edit provider { show(edit @app, @today) })
  frame.text()
}

test "the form works out the sample and the weeks as they're typed" {
  var user = User.new(day(1))
  expect user.press("").contains("Enter the daily visitors")
  screen = user.press(usual_keys)
  expect screen.contains("Run it for 2 weeks: 2027-03-01 to 2027-03-14")
  expect screen.contains("Each of the 3 pages needs 4,558 visitors, or 13,674 in all.")
  expect user.press("{down}{up}{up}{clear}3").contains("Run it for 3 weeks")
}

test "saving opens the results page, and so does the next run" {
  var user = User.new(day(1))
  expect user.press(usual_keys + each(save, "\r\r")).contains("No counts have been entered.")
  expect storage.load("acme") == Experiment.new(usual_plan(), day(1))

  user = User.new(day(2))
  expect user.press(right).contains("The plan was saved on 2027-03-01")
  expect user.press("w").contains("summary.txt")
  expect io.read_text("acme/summary.txt").contains("The plan needs 4,558 visitors")
}

test "a mistake isn't saved, and takes the focus" {
  var user = User.new(day(1))
  expect user.press("\r1000\r130\r10\r2\r{save}").contains("Not saved. Enter an install rate")
  expect user.session.focused_name() == "install_rate"
  expect not user.press(clear).contains("Not saved")
  _ = user.press(escape)
  expect user.session.has_quit() and not io.exists("acme")
}

test "after a failed save, the form is still there to save again" {
  var user = User.new(day(1))
  Fs.free_bytes = 0
  screen = user.press(usual_keys + save)
  expect screen.contains("Not saved") and screen.contains("Run it for 2 weeks")
  Fs.free_bytes = 1_000_000
  expect user.press(save).contains("The plan is saved.")
}
