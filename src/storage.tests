import system { FakeDisk }
import tasks
import ./samples { counts_through, experiment_through, second_wins }

with Fs, Disk, FileInfo, FileControl = FakeDisk.new()

fn first_week() -> Experiment { experiment_through(7, second_wins) }

fn continued_to(last_day: Int) -> Experiment {
  var experiment = first_week()
  experiment.record(counts_through(last_day, second_wins))
  experiment
}

test "an experiment is saved in a new folder, and a save can be repeated" {
  expect load("acme") is none
  for _ in 0..2 { _ = save("acme", none, first_week()) }
  expect load("acme") == first_week()
}

test "any experiment loads as it was saved, and its summary leaves it alone" (
  experiment: Experiment,
) {
  _ = save("acme", none, experiment)
  write_summary("acme", experiment)
  expect load("acme") == experiment
}

test "a window that's out of date can neither save nor write a summary" {
  _ = save("acme", none, continued_to(8))
  expect save("acme", each(none, some(first_week())), continued_to(9)) fails ChangedElsewhere { .. }
  expect write_summary("acme", first_week()) fails ChangedElsewhere { .. }
  expect load("acme") == continued_to(8) and not io.exists("acme/summary.txt")
}

test "of several saves at once, one is kept and the others are refused" {
  _ = save("acme", none, first_week())
  outcomes = tasks.map([8, 9, 10], last_day => {
    _ = save("acme", first_week(), continued_to(last_day)) catch ChangedElsewhere(_) { return none }
    some(last_day)
  })

  kept = outcomes.filter_map(outcome => outcome)
  expect kept.size == 1 and load("acme") == continued_to(kept[0])
}

test "a slow summary never brings back a winner that a later summary has withdrawn" {
  won = experiment_through(14, second_wins)
  var corrected = copy won
  corrected.record(counts_through(13, second_wins))
  _ = save("acme", none, won)
  simulate(only: [], () => {
    _ = tasks.map([false, true], corrects => {
      if corrects {
        _ = save("acme", won, corrected)
        write_summary("acme", corrected)
      } else {
        write_summary("acme", won) catch ChangedElsewhere(_) {}
      }
    })
  })

  expect io.read_text("acme/summary.txt") == summary.to_text(corrected)
}

test "a power cut leaves the old experiment or the new, and the new if the save had finished" {
  _ = save("acme", none, first_week())
  Disk.power_loss_after = each(0..12)
  var is_saved = true
  _ = save("acme", first_week(), continued_to(8)) catch io.Error(_) { is_saved = false }
  Disk.restart(each(0..4))
  expect load("acme") == continued_to(8) or (not is_saved and load("acme") == first_week())
}

// What every summary in the folder holds, whether or not it was set aside.
fn summaries() -> List<Text> {
  names = io.list_names("acme").filter(name => name.starts_with("summary"))
  names.map(name => io.read_text("acme/{name}"))
}

test "a summary takes the lowest free number, even in a folder that has no plan yet" {
  io.make_folders("acme/summary-superseded-1.txt")
  io.save("acme/summary-superseded-3.txt", "older")
  io.save("acme/summary.txt", "old")
  expect save("acme", none, first_week()) == "summary-superseded-2.txt"
  expect io.read_text("acme/summary-superseded-2.txt") == "old"
  expect io.read_text("acme/summary-superseded-3.txt") == "older"
}

test "a save that's out of date, or is already made, leaves the summary alone" {
  _ = save("acme", none, continued_to(8))
  write_summary("acme", continued_to(8))
  expect save("acme", first_week(), continued_to(9)) fails ChangedElsewhere { .. }
  expect save("acme", first_week(), continued_to(8)) is none
  expect io.list_names("acme") == ["experiment.json", "summary.txt"]
}

test "a summary that's written during a save is refused or set aside" {
  _ = save("acme", none, first_week())
  simulate(only: [], () => {
    is_written = tasks.map([false, true], saves => {
      if saves {
        _ = save("acme", first_week(), continued_to(8))
      } else {
        write_summary("acme", first_week()) catch ChangedElsewhere(_) { return false }
      }

      true
    })[0]

    expect not io.exists("acme/summary.txt") and summaries().size == Int(is_written)
  })
}

test "a power cut during a save neither loses the summary nor leaves it out of date" {
  _ = save("acme", none, first_week())
  write_summary("acme", first_week())
  Disk.power_loss_after = each(0..16)
  _ = save("acme", first_week(), continued_to(8)) catch _ {}
  Disk.restart(each(0..6))
  expect summaries() == [summary.to_text(first_week())]
  expect load("acme") == first_week() or not io.exists("acme/summary.txt")
}

test "a damaged file is refused, and left alone" {
  good = json.encode(first_week())
  damaged: Text = each(
    "",
    good.replace(`"installs":1500`, `"installs":5001`),
    good.replace(`"alternatives":2`, `"alternatives":3`),
    good.replace(`"improvement":10.00`, `"improvement":0`),
  )
  io.make_folders("acme")
  io.save("acme/experiment.json", damaged)
  expect load("acme") fails json.Error { .. }
  expect save("acme", none, first_week()) fails json.Error { .. }
  expect io.read_text("acme/experiment.json") == damaged
}

test "a file that can't be read isn't taken for a new experiment" {
  io.make_folders("acme/experiment.json")
  expect load("acme") fails io.Error { reason: :is_folder, .. }
}

test "a disk that has no locks still takes saves and summaries" {
  Fs.has_flock = false
  _ = save("acme", none, first_week())
  write_summary("acme", first_week())
  expect save("acme", first_week(), continued_to(8)) == "summary-superseded-1.txt"
}
