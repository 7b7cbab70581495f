// An experiment's folder, which holds the experiment and its summary.
import io
import json
import ./experiment { Experiment }
import ./summary

pub const experiment_file = "experiment.json"
pub const summary_file = "summary.txt"

// Another run of the program has saved `latest` since this one read the folder.
pub data ChangedElsewhere { latest: Experiment }

// Returns none if no plan has been saved.
pub fn load(folder: Path) -> Experiment? {
  contents = io.read("{folder}/{experiment_file}") catch io.Error { reason: :missing, .. } {
    return none
  }

  json.decode_saved<Experiment>(contents)
}

// Saves `changed` in place of `seen`, and fails rather than overwrite anything else.
pub fn save(folder: Path, seen: Experiment?, changed: Experiment) {
  io.make_folders(folder)
  io.update("{folder}/{experiment_file}", wait: 5s, contents => {
    if contents is some(bytes) {
      latest = json.decode_saved<Experiment>(bytes)

      // A save that reported a failure may have gone through, so a retry can find its own work.
      if latest != seen and latest != changed { fail ChangedElsewhere { latest } }
    }

    (json.pretty(json.encode(changed)) + "\n").into_bytes()
  })
}

// It checks `seen` first, since a window that's out of date could name a winner that was withdrawn.
pub fn write_summary(folder: Path, seen: Experiment) {
  if load(folder) is some(latest) and latest != seen { fail ChangedElsewhere { latest } }
  io.save("{folder}/{summary_file}", summary.to_text(seen))
}
