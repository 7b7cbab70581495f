// An experiment's folder, which holds the experiment and its summary.
import io
import json
import ./experiment { Experiment }
import ./summary

pub const experiment_file = "experiment.json"
pub const summary_file = "summary.txt"

// Another run of the program has saved `latest` since this one read the folder.
pub data ChangedElsewhere { latest: Experiment }

// Returns none if no plan has been saved.
pub fn load(folder: Path) -> Experiment? {
  contents = io.read("{folder}/{experiment_file}") catch io.Error { reason: :missing, .. } {
    return none
  }

  json.decode_saved<Experiment>(contents)
}

fn encode(experiment: Experiment) -> List<u8> {
  (json.pretty(json.encode(experiment)) + "\n").into_bytes()
}

// Saves `changed` in place of `seen`, and fails rather than overwrite anything else.
pub fn save(folder: Path, seen: Experiment?, changed: Experiment) {
  claim never uses files except [io.make_folders, io.update]
  claim io.update.calls.size <= 1
  claim if succeeds { io.update returned _ }

  io.make_folders(folder)
  io.update("{folder}/{experiment_file}", wait: 5s, contents => {
    // The file is replaced just when it's missing, or holds `seen` or `changed`.
    claim if succeeds { result == encode(changed) }
    claim succeeds
      == if contents is some(bytes) {
        json.decode_saved<Experiment>(bytes) returns found and (found == seen or found == changed)
      } else {
        true
      }

    if contents is some(bytes) {
      latest = json.decode_saved<Experiment>(bytes)

      // A save that reported a failure may have gone through, so a retry can find its own work.
      if latest != seen and latest != changed { fail ChangedElsewhere { latest } }
    }

    encode(changed)
  })
}

fn summary_path(folder: Path) -> Path { "{folder}/{summary_file}" }

// It checks `seen` first, since a window that's out of date could name a winner that was withdrawn.
pub fn write_summary(folder: Path, seen: Experiment) {
  claim never uses files except [files.read, io.save]
  claim before io.save(path, text, _) {
    path == summary_path(folder) and text == summary.to_text(seen).bytes
  }

  if load(folder) is some(latest) and latest != seen { fail ChangedElsewhere { latest } }
  io.save(summary_path(folder), summary.to_text(seen))
}
