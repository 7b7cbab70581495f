// An experiment's folder, which holds the experiment and its summaries.
import io
import json
import ./experiment { Experiment }
import ./summary

pub const experiment_file = "experiment.json"
pub const summary_file = "summary.txt"

// How long to wait while another window is writing in the same folder.
const time_to_wait = 5s

// Another run of the program has saved `latest` since this one read the folder.
pub data ChangedElsewhere { latest: Experiment }

pub type SummaryError =
  | stuck(io.Error)             // it couldn't be set aside, so nothing was saved
  | left_aside(io.Error, Text)  // the save failed later, and it stays under this name

fn experiment_path(folder: Path) -> Path { "{folder}/{experiment_file}" }
fn summary_path(folder: Path) -> Path { "{folder}/{summary_file}" }

// Returns none if no plan has been saved.
pub fn load(folder: Path) -> Experiment? {
  contents = io.read(experiment_path(folder)) catch io.Error { reason: :missing, .. } {
    return none
  }

  json.decode_saved<Experiment>(contents)
}

fn encode(experiment: Experiment) -> List<u8> {
  (json.pretty(json.encode(experiment)) + "\n").into_bytes()
}

// Saves and summaries take turns, so that neither can come between the other's check and its write.
// A disk that has no locks goes without, since the folder couldn't be used at all otherwise.
fn take_turn(folder: Path) -> io.Lock? {
  io.lock("{folder}/", wait: time_to_wait) catch io.Error { reason: :unsupported, .. } {
    return none
  }
}

// Saves `changed` in place of `seen`, and fails rather than overwrite anything else. If that puts a
// summary out of date, it sets that aside and returns its new name.
pub fn save(folder: Path, seen: Experiment?, changed: Experiment) -> Text? {
  // It writes one file, and its renames replace nothing, so it can't destroy a summary.
  claim never uses files except [
    files.read,
    io.make_folders,
    io.lock,
    io.rename_new,
    io.sync,
    io.update,
  ]
  claim io.update.calls.size <= 1
  claim before io.update(path, _, _, _) { path == experiment_path(folder) }
  claim before io.rename_new(from, to, _) {
    from == summary_path(folder) or to == summary_path(folder)
  }

  claim if succeeds { io.update returned _ }

  // It changes the experiment only once summary.txt is gone.
  claim before io.update(_, _, _, _) {
    (last load returned latest and latest == changed)
      or io.exists(summary_path(folder)) returned false
      or (last io.rename_new(from, _, _) returned _ and from == summary_path(folder))
  }

  // A save that changes nothing leaves the summary alone.
  claim before set_summary_aside(_) { last load returned latest and latest != changed }

  io.make_folders(folder)
  _turn = take_turn(folder)
  found = load(folder)
  if found is some(latest) { check_replaceable(latest, seen, changed) }

  // The summary goes first, so that not even a power cut leaves it beside a newer experiment.
  superseded = if found == changed { none } else { set_summary_aside(folder) }
  {
    if superseded is not none { io.sync(folder) }
    replace_experiment(folder, seen, changed)
  } catch io.Error(problem) {
    if superseded is some(name) and not put_summary_back(folder, name, found) {
      fail SummaryError.left_aside(problem, name)
    }

    fail problem
  }

  superseded
}

// A save that reported a failure may have gone through, so a retry can find its own work.
fn check_replaceable(latest: Experiment, seen: Experiment?, changed: Experiment) {
  if latest != seen and latest != changed { fail ChangedElsewhere { latest } }
}

// It checks the file again, since an earlier version or another machine doesn't wait for its turn.
fn replace_experiment(folder: Path, seen: Experiment?, changed: Experiment) {
  io.update(experiment_path(folder), wait: time_to_wait, contents => {
    // The file is replaced just when it's missing, or holds `seen` or `changed`.
    claim if succeeds { result == encode(changed) }
    claim succeeds
      == if contents is some(bytes) {
        json.decode_saved<Experiment>(bytes) returns found and (found == seen or found == changed)
      } else {
        true
      }

    if contents is some(bytes) {
      check_replaceable(json.decode_saved<Experiment>(bytes), seen, changed)
    }

    encode(changed)
  })
}

// Returns its new name, or none if there's no summary. The caller syncs the folder, so that a
// failure here means that nothing has moved.
fn set_summary_aside(folder: Path) -> Text? {
  var number = 1
  loop {
    name = "summary-superseded-{number}.txt"
    {
      if not io.exists(summary_path(folder)) { return none }
      io.rename_new(summary_path(folder), "{folder}/{name}", durable: false)
      return name
    } catch problem {
      if problem.reason != :exists { fail SummaryError.stuck(problem) }
    }

    number += 1
  }
}

// Returns whether it did. It doesn't unless the experiment is still `found`, since a save that
// failed may have gone through.
fn put_summary_back(folder: Path, name: Str, found: Experiment?) -> Bool {
  {
    if load(folder) != found { return false }
    io.rename_new("{folder}/{name}", summary_path(folder), durable: false)
    true
  } catch _ {
    false
  }
}

// It checks `seen`, since a window that's out of date could name a winner that was withdrawn.
pub fn write_summary(folder: Path, seen: Experiment) {
  claim never uses files except [files.read, io.lock, io.update]
  claim io.update.calls.size <= 1
  claim before io.update(path, _, _, _) { path == summary_path(folder) }
  claim if succeeds { io.update returned _ }

  _turn = take_turn(folder)
  io.update(summary_path(folder), wait: time_to_wait, _ => {
    claim if succeeds {
      result == summary.to_text(seen).bytes
        and last load returned found
        and (found is none or found == seen)
    }

    if load(folder) is some(latest) and latest != seen { fail ChangedElsewhere { latest } }
    summary.to_text(seen).into_bytes()
  })
}
