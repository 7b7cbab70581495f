// These tests run the real main on a fake terminal. Time is simulated, so waiting takes no time.
import sockets { FakeSignals }
import system { FakeDisk, FakeEnv, FakeLog, FakeStdin, FakeStdout }
import tasks
import unix { FakeTerminal }
import ./plan { Plan }
import ./samples { on_each_page, usual_plan }

with Env = FakeEnv { vars: Map(), arguments: ["acme"] },
  Fs, Disk, FileInfo, FileControl = FakeDisk.new(),
  Log = FakeLog.new(),
  Signals = FakeSignals.new(),
  Stdin = FakeStdin { input: [], stays_open: true },
  Stdout, Console = FakeStdout.new(),
  Terminal = FakeTerminal.new()

test "a plan is saved, q quits, and the terminal is put back" {
  // If the q were lost, the program would rightly keep running.
  run_as_written()
  Stdin.after(1s, "\r1000\r30\r10\r2\x13")
  Stdin.after(2s, "q")
  expect main() == 0 and Terminal.mode is :normal
  expect storage.load("acme")?.original.samples() == on_each_page(4558)
}

test "a window that's left open gives its winner only after local midnight on the last day" {
  run_as_written()
  start = Date { year: 2027, month: 3, day: 1 }  // where the simulated clock starts
  _ = storage.save("acme", none, Experiment.new(Plan { ..usual_plan(), start }, start))
  _ = tasks.sleep(24h * 13 + 14h + 58m)  // from 09:00 on day 1 to 23:58 on day 14, in UTC
  keys = "c\x152027-03-14\r5000\r1500\r5000\r1520\r5000\r1700\x13w"
  (pause, zone_rule, is_over) = each((1m, "UTC", false), (3m, "UTC", true), (3m, "EST5", false))
  Env.vars["TZ"] = zone_rule
  Stdin.after(pause, keys)
  Stdin.after(pause + 1s, "q")
  expect main() == 0
  expect io.read_text("acme/summary.txt").contains("Winner: Alternative 2.") == is_over
}

test "Ctrl-C isn't a success" {
  run_as_written()
  Stdin.after(1s, "\x03")
  expect main() == 130
}

test "the terminal is put back after SIGTERM" {
  run_as_written()  // If the signal were lost, the program would rightly keep running.
  Signals.after(1s, :term)
  _ = main()
  expect Terminal.mode is :normal and Signals.exit_signal == :term
}

test "it says so if there's no terminal" {
  Terminal.attached = false
  expect main() == 1 and Log.lines.any(line => line.contains("can't use the terminal"))
}

test "it doesn't start on a file that isn't an experiment" {
  run_as_written()
  io.make_folders("acme")
  io.save("acme/experiment.json", "to do")
  expect main() == 1 and Log.lines.any(line => line.contains("can't read experiment.json"))
}

test "it needs just one folder" {
  (arguments, complaint) = each((List<Text>(), "too few"), (["acme", "beta"], "too many"))
  Env.arguments = arguments
  expect main() == 2
  expect Log.lines.any(line => line.contains("{complaint} arguments") and line.contains("FOLDER"))
}
