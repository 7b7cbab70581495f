// Two windows on one folder, each taking steps that are drawn at random.
import system { FakeDisk }
import ../counts { Counts }
import ../plan_form { Field, PlanForm }
import ../samples { counts_through, day, second_wins }
import ../storage
import ../summary
import ./user {
  User, change_plan, enter, enter_counts, escape, fill_counts, fill_plan, read_if_there, right,
  save, saved_experiment, up,
}

with Fs, Disk, FileInfo, FileControl = FakeDisk.new()

// Types a value that no other `number` gives, and returns it. It opens the form if need be.
fn User.type_new_value(edit self, field: Field, number: Int) -> Text {
  if @app.screen is :results { _ = @press("p") }
  value: Text = if field == :start { "{day(100 + number)}" } else { "{number + 1}" }
  _ = @press(fill_plan([(field, value)]))
  value
}

fn saved_fields() -> [Text; 7]? { PlanForm.filled((try storage.load("acme")).plan()).texts }

type Saves = Int where 1 <= it <= 2
data Turn { retyped: Field?, saves: Saves }

test "however two windows began, a save changes just the fields that its window edited" (
  turns: [Turn; 6],
) {
  first = if each(true, false) { User.new(day(1)) } else { User.returning(day(1)) }
  var users = [first, User.new(day(2))]
  var edited = [Map<Field, Text>(), Map<Field, Text>()]
  for window in 0..2 {
    for field in [Field.daily_visitors, :install_rate, :improvement, :alternatives] {
      if users[window].app.experiment is none {
        edited[window][field] = users[window].type_new_value(field, 20 + window)
      }
    }
  }

  // The windows take turns, on a new day each time.
  for number, turn in turns {
    edit user = users[number % 2]
    edit typed = edited[number % 2]
    user.today = day(3 + number)
    if turn.retyped is some(field) { typed[field] = user.type_new_value(field, number + 2) }
    for _ in 0..turn.saves {
      var expected = saved_fields()
      if not user.press(save).contains("Not saved") {
        if edit expected is some(texts) {
          for field, value in typed { texts[Int(field)] = value }
        }

        typed.clear()
      }

      expect expected is none or saved_fields() == expected
    }
  }
}

// These are pressed on whichever screen is open, even one that they make no sense on.
type Keystrokes = counts | plan | write | next | back | tab | digit | erase | submit | cancel

fn Keystrokes.keys(self) -> Text {
  match self {
    :counts => "c" + fill_counts(second_wins)
    :plan => "p"
    :write => "w"
    :next => enter
    :back => up
    :tab => right
    :digit => "3"
    :erase => "\x7f"
    :submit => save
    :cancel => escape
  }
}

test "whatever two windows do, nothing saved is lost or rewritten" (
  steps: [(Bool, Keystrokes); 30],
) {
  var users = [User.returning(day(8)), User.new(day(9))]
  for (is_second, pressed) in steps {
    before = saved_experiment()
    _ = users[Int(is_second)].press(pressed.keys())
    after = saved_experiment()
    expect after.history.first_items(before.history.size) == before.history
    expect after.amendments.first_items(before.amendments.size) == before.amendments
    expect not before.has_results() or after.original == before.original
  }
}

// Each is a whole job, which starts from the results page.
type Task = write | count | rename | resave | mistype | retract

fn Task.keys(self) -> Text {
  match self {
    :write => "w"
    :count => enter_counts(second_wins)
    :rename => "p!" + save  // It adds to the name, so that each time is a change.
    :resave => change_plan([])
    :mistype => change_plan([(:daily_visitors, "1000!")])
    :retract => "uy"
  }
}

test "whatever two windows save, summary.txt is current or gone, and each old one is kept" (
  steps: [(Bool, Task); 10],
) {
  var users = [User.returning(day(15)), User.new(day(16))], superseded = List<Text>()
  for (is_second, task) in steps {
    (before, old_summary) = (saved_experiment(), read_if_there("summary.txt"))
    edit user = users[Int(is_second)]
    screen = user.press(task.keys())
    _ = user.press(escape)

    saved = saved_experiment()
    new_summary = read_if_there("summary.txt")
    expect new_summary is none or new_summary == summary.to_text(saved)
    if old_summary is some(text) {
      if saved == before {
        expect new_summary == text
      } else {
        superseded.push(text)
        expect screen.contains("summary-superseded-{superseded.size}.txt")
      }
    }

    for index in 0..=superseded.size {
      expect read_if_there("summary-superseded-{index + 1}.txt") == superseded.get(index)
    }
  }
}

type Move = enter | ask | agree | decline

test "whatever two windows do, just the counts that y answers for are taken back" (
  steps: [(Bool, Move); 16],
) {
  var users = [User.returning(day(30)), User.new(day(30))]
  for number, (is_second, move) in steps {
    edit user = users[Int(is_second)]
    question = user.press("")
    var expected = saved_experiment().history

    // Each set has its own day, so the question names just one.
    screen = user.press(match move {
      :enter => "n" + enter_counts(second_wins, "{day(number + 1)}") + save
      :ask => "u"
      :agree => "y"
      :decline => "n"
    })

    if move == :enter {
      expected.push(Counts { ..counts_through(number + 1, second_wins), entered: day(30) })
    }

    for edit counts in expected {
      is_asked = question.contains("Take back the counts through {counts.through}?")
      if is_asked and move == :agree and not screen.contains("Not saved") { counts.stands = false }
    }

    expect saved_experiment().history == expected
  }
}
