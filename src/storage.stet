// An experiment's folder, which holds the experiment and its summary.
import io
import json
import ./experiment { Experiment }
import ./summary

pub const experiment_file = "experiment.json"
pub const summary_file = "summary.txt"

// How long to wait while another window is writing the same file.
const time_to_wait = 5s

// Another run of the program has saved `latest` since this one read the folder.
pub data ChangedElsewhere { latest: Experiment }

// Returns none if no plan has been saved.
pub fn load(folder: Path) -> Experiment? {
  contents = io.read("{folder}/{experiment_file}") catch io.Error { reason: :missing, .. } {
    return none
  }

  json.decode_saved<Experiment>(contents)
}

fn encode(experiment: Experiment) -> List<u8> {
  (json.pretty(json.encode(experiment)) + "\n").into_bytes()
}

// Saves `changed` in place of `seen`, and fails rather than overwrite anything else.
pub fn save(folder: Path, seen: Experiment?, changed: Experiment) {
  claim never uses files except [io.make_folders, io.update]
  claim io.update.calls.size <= 1
  claim if succeeds { io.update returned _ }

  io.make_folders(folder)
  io.update("{folder}/{experiment_file}", wait: time_to_wait, contents => {
    // The file is replaced just when it's missing, or holds `seen` or `changed`.
    claim if succeeds { result == encode(changed) }
    claim succeeds
      == if contents is some(bytes) {
        json.decode_saved<Experiment>(bytes) returns found and (found == seen or found == changed)
      } else {
        true
      }

    if contents is some(bytes) {
      latest = json.decode_saved<Experiment>(bytes)

      // A save that reported a failure may have gone through, so a retry can find its own work.
      if latest != seen and latest != changed { fail ChangedElsewhere { latest } }
    }

    encode(changed)
  })
}

fn summary_path(folder: Path) -> Path { "{folder}/{summary_file}" }

// It checks `seen`, since a window that's out of date could name a winner that was withdrawn. It
// does so during its turn at the file, so that a newer summary can't come between the check and the
// write.
pub fn write_summary(folder: Path, seen: Experiment) {
  claim never uses files except [files.read, io.update]
  claim io.update.calls.size <= 1
  claim before io.update(path, _, _, _) { path == summary_path(folder) }
  claim if succeeds { io.update returned _ }

  io.update(summary_path(folder), wait: time_to_wait, _ => {
    claim if succeeds {
      result == summary.to_text(seen).bytes
        and last load returned found
        and (found is none or found == seen)
    }

    if load(folder) is some(latest) and latest != seen { fail ChangedElsewhere { latest } }
    summary.to_text(seen).into_bytes()
  })
}
