// These type into the whole view, with a fake disk and no terminal.
import io
import system { FakeDisk }
import ./counts { Counts }
import ./plan { Plan }
import ./plan_form { Field, PlanForm }
import ./reading { after, failed_checks, number_after, unwrapped, word_after }
import ./samples { counts_through, day, january_8, second_wins, usual_plan }
import ./screens/user { User, clear, down, escape, left, right, save, up }
import ./storage

with Fs, Disk, FileInfo, FileControl = FakeDisk.new()

const winning_counts = "5000\r1500\r5000\r1520\r5000\r1700\r\r"

test "two windows both keep their counts" {
  var first = User.returning(day(8)), second = User.new(day(9))
  _ = first.press("c\r{winning_counts}")
  expect second.press("c\r{winning_counts}").contains("another window")
  expect second.press(save).contains("The counts are saved.")
  expect storage.load("acme")?.history.map(counts => counts.through) == [day(7), day(8)]
}

fn move_first_day(to: Date) -> Text { "p\r\r\r\r\r\r{clear}{to}{save}" }

// A user who planned 2026-12-01 to 2026-12-14, and has come back in the new year.
fn User.after_december(alternatives: Int, traffic: Str = "") -> User {
  var planner = User.new(day(1))
  _ = planner.press("\r1000\r30\r10\r{alternatives}\r{traffic}{save}")
  User.new(january_8)
}

// Each page's (visitors, installs).
fn enter_counts(through: Str, pages: [(Int, Int)]) -> Text {
  rows = pages.map(((visitors, installs)) => "\r{visitors}\r{installs}")
  "c{clear}{through}{rows.join("")}{save}"
}

fn amend(alternatives: Int, first_day: Str, traffic: Str = "") -> Text {
  "p\r\r\r\r{clear}{alternatives}\r{clear}{traffic}\r{clear}{first_day}{save}"
}

fn read_if_there(name: Str) -> Text? {
  io.read_text("acme/{name}") catch io.Error { reason: :missing, .. } { return none }
}

const counts_a: Text = enter_counts("2026-12-07", [(2300, 690), (2300, 700), (2300, 760)])
const counts_b: Text = enter_counts("2026-12-14", [(5000, 1500), (5000, 1520), (5000, 1070)])
const counts_c: Text = enter_counts("2026-12-14", second_wins)

fn User.having_entered(keys: Str) -> User {
  var user = User.after_december(2)
  _ = user.press(keys)
  user
}

fn expect_c_wins(text: Str) {
  expect text.contains("Winner: Alternative 2.")
  expect unwrapped(text).contains("+4.00 +1.91 to +6.09")
}

test "y doesn't take back counts that another window entered after the question" {
  var first = User.having_entered(counts_a + counts_b)
  var second = User.new(first.today)
  _ = first.press("u")
  _ = second.press(counts_c)
  screen = first.press("y")
  expect screen.contains("Not saved: another window changed this experiment.")
  expect_c_wins(screen)
  expect_c_wins(first.press("y"))
  expect storage.load("acme")?.history.map(counts => counts.stands) == [true, true, true]
}

test "two windows that are asked about the same counts take back only those" {
  var first = User.having_entered(counts_a + counts_b)
  var second = User.new(first.today)
  _ = first.press("u")
  _ = second.press("uy" + each("", counts_b))
  before = storage.load("acme")
  _ = first.press("yy")
  expect storage.load("acme") == before and first.app.experiment == before
}

test "an edit becomes an amendment if another window enters counts first" {
  var counter = User.returning(day(8)), editor = User.new(day(8))
  _ = editor.press("p\r{clear}900")
  _ = counter.press("c\r{winning_counts}")
  expect editor.press(save).contains("Amend the plan")
  expect editor.press(save).contains("The amendment is saved.")
  expect storage.load("acme")?.original == usual_plan()
}

test "a window that opened on an empty folder can't replace an experiment that has counts" {
  var latecomer = User.new(day(8)), counter = User.returning(day(8))
  _ = counter.press("c\r{winning_counts}")
  expect latecomer.press("Icons\r500\r30\r10\r2{save}").contains("another window")
  expect storage.load("acme") == counter.app.experiment
  expect latecomer.press(save).contains("The amendment is saved.")
  saved = storage.load("acme") else panic("it was saved")
  expect saved.original == usual_plan() and saved.history == counter.app.saved().history
}

const spring_keys = "Spring\r1000\r30\r10\r2\r\r{clear}2026-12-01"

test "a window that opened on a new folder takes in the plan that another saves" {
  today = january_8
  var first = User.new(today), second = User.new(today)
  daily_visitors = each(1000, 2000)
  _ = first.press("\r{daily_visitors}\r30\r10\r2")
  _ = second.press(spring_keys + save + counts_c)
  theirs = copy second.app.saved()

  refused = unwrapped(first.press(save))
  expect refused.contains("Not saved: another window") and storage.load("acme") == theirs
  expect refused.contains("Name Spring") and refused.contains("First day 2026-12-01")

  expect first.press(save).contains("Winner: Alternative 2.")
  expect storage.load("acme")?.plan() == Plan { ..theirs.plan(), daily_visitors }
  expect (storage.load("acme") == theirs) == (daily_visitors == 1000)
}

test "a window that opened on a new folder keeps another's traffic, even after midnight" {
  var first = User.new(day(8)), second = User.new(day(1))
  _ = first.press("\r1000\r30\r10\r2")
  _ = second.press("Spring\r1000\r30\r10\r2\r50{save}")
  first.today = day(each(8, 9))
  expect first.press(save + save).contains("The plan is unchanged.")
  expect storage.load("acme") == second.app.experiment
}

test "the form for counts gains a page that another window has added" {
  var counter = User.returning(day(8)), editor = User.new(day(8))
  _ = editor.press("p\r\r\r\r{clear}3{save}")
  expect counter.press("c\r{winning_counts}{save}").contains("Alternative 3's visitors must be")
}

test "totals typed since one day aren't saved as since the day that another window chose" {
  var counter = User.returning(day(30))
  _ = counter.press("c\r{winning_counts}")
  var editor = User.new(day(30))
  _ = editor.press(move_first_day(day(8)))
  expect counter.press("c\r{winning_counts}").contains("totals since 2026-12-08")
  expect counter.press(save).contains("Current page's visitors must be")
  expect counter.press(winning_counts).contains("✓ Duration: 22 of 14")
}

test "renaming a plan doesn't undo the improvement that another window saved" {
  var editor = User.returning(day(1)), renamer = User.new(day(1))
  _ = editor.press("p\r\r\r{clear}5{save}")
  expect renamer.press("p{clear}Icons{save}").contains("Its changes are now loaded")
  _ = renamer.press(save)
  expect storage.load("acme")?.original == Plan { ..usual_plan(), name: "Icons", improvement: 5 }
}

test "whichever fields two windows change, the plan has the last value typed in each" {
  var first = User.returning(day(8))
  if each(true, false) {
    _ = first.press("c\r{winning_counts}" + amend(5, "2026-12-08"))
  }

  var second = User.new(day(8)), expected = PlanForm.filled(first.app.saved().plan())
  (mine, theirs) = (each(0..7), each(0..7))
  their_text = ["Icons", "900", "25", "5", "3", "40", "2026-12-09"][theirs]
  my_text = ["Video", "800", "20", "7.5", "4", "60", "2026-12-10"][mine]
  _ = first.press("p{"\r".repeat(theirs)}{clear}{their_text}{save}")
  _ = second.press("p{"\r".repeat(mine)}{clear}{my_text}{save}{save}")

  expected.texts[theirs] = their_text
  expected.texts[mine] = my_text
  expect storage.load("acme")?.plan() == expected.to_plan()
}

// Types a value that no other `number` gives, and returns it. It opens the form if need be.
fn User.type_into(edit self, field: Field, number: Int) -> Text {
  if @app.screen is :results { _ = @press("p") }
  value: Text = if field == :start { "{day(100 + number)}" } else { "{number + 1}" }
  _ = @press(up.repeat(7) + down.repeat(Int(field)) + clear + value)
  value
}

fn saved_fields() -> [Text; 7]? { PlanForm.filled((try storage.load("acme")).plan()).texts }

type Saves = Int where 1 <= it <= 2
data Turn { retyped: Field?, saves: Saves }

test "however two windows began, a save changes just the fields that its window edited" (
  turns: [Turn; 6],
) {
  first = if each(true, false) { User.new(day(1)) } else { User.returning(day(1)) }
  var users = [first, User.new(day(2))]
  var edited = [Map<Field, Text>(), Map<Field, Text>()]
  for window in 0..2 {
    for field in [Field.daily_visitors, :install_rate, :improvement, :alternatives] {
      if users[window].app.experiment is none {
        edited[window][field] = users[window].type_into(field, 20 + window)
      }
    }
  }

  // The windows take turns, on a new day each time.
  for number, turn in turns {
    edit user = users[number % 2]
    edit typed = edited[number % 2]
    user.today = day(3 + number)
    if turn.retyped is some(field) { typed[field] = user.type_into(field, number + 2) }
    for _ in 0..turn.saves {
      var expected = saved_fields()
      if not user.press(save).contains("Not saved") {
        if edit expected is some(texts) {
          for field, value in typed { texts[Int(field)] = value }
        }

        typed.clear()
      }

      expect expected is none or saved_fields() == expected
    }
  }
}

table Action | keys: Str {
  counts     | "c\r5000\r1500\r5000\r1520\r5000\r1700"
  plan       | "p"
  write      | "w"
  next       | "\r"
  back       | "\x1b[A"
  tab        | "\x1b[C"
  digit      | "3"
  erase      | "\x7f"
  submit     | "\x13"
  cancel     | "\x1b"
}

test "whatever two windows do, nothing saved is lost or rewritten" (steps: [(Bool, Action); 30]) {
  var users = [User.returning(day(8)), User.new(day(9))]
  for (is_second, action) in steps {
    before = storage.load("acme") else panic("it was saved")
    _ = users[Int(is_second)].press(action.keys)
    after = storage.load("acme") else panic("it was saved")
    expect after.history.first_items(before.history.size) == before.history
    expect after.amendments.first_items(before.amendments.size) == before.amendments
    expect not before.has_results() or after.original == before.original
  }
}

table Task | keys: Str {
  write    | "w"
  count    | "c\r5000\r1500\r5000\r1520\r5000\r1700\x13"
  rename   | "p!\x13"
  resave   | "p\x13"
  mistype  | "p\r!\x13"
  retract  | "uy"
}

test "whatever two windows save, summary.txt is current or gone, and each old one is kept" (
  steps: [(Bool, Task); 10],
) {
  var users = [User.returning(day(15)), User.new(day(16))], superseded = List<Text>()
  for (is_second, task) in steps {
    (before, old_summary) = (storage.load("acme"), read_if_there("summary.txt"))
    edit user = users[Int(is_second)]
    screen = user.press(task.keys)
    _ = user.press(escape)

    saved = storage.load("acme") else panic("it was saved")
    new_summary = read_if_there("summary.txt")
    expect new_summary is none or new_summary == summary.to_text(saved)
    if old_summary is some(text) {
      if saved == before {
        expect new_summary == text
      } else {
        superseded.push(text)
        expect screen.contains("summary-superseded-{superseded.size}.txt")
      }
    }

    for index in 0..=superseded.size {
      expect read_if_there("summary-superseded-{index + 1}.txt") == superseded.get(index)
    }
  }
}

type Move = enter | ask | agree | decline

test "whatever two windows do, just the counts that y answers for are taken back" (
  steps: [(Bool, Move); 16],
) {
  var users = [User.returning(day(30)), User.new(day(30))]
  for number, (is_second, move) in steps {
    edit user = users[Int(is_second)]
    question = user.press("")
    var expected = (storage.load("acme") else panic("it was saved")).history

    // Each set has its own day, so the question names just one.
    screen = user.press(match move {
      :enter => "n" + enter_counts("{day(number + 1)}", second_wins) + save
      :ask => "u"
      :agree => "y"
      :decline => "n"
    })

    if move == :enter {
      expected.push(Counts { ..counts_through(number + 1, second_wins), entered: day(30) })
    }

    for edit counts in expected {
      is_asked = question.contains("Take back the counts through {counts.through}?")
      if is_asked and move == :agree and not screen.contains("Not saved") { counts.stands = false }
    }

    expect storage.load("acme")?.history == expected
  }
}
