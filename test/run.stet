// Types into the built program, PROGRAM, on a terminal of its own, and checks what it draws.
//
// It takes the largest plan and the largest counts through to a summary, and then supersedes that
// and takes the counts back. It does so with equal shares, and then with unequal ones.
import exec
import io
import net
import settings
import tasks
import extra/tui

const most_visitors = 1_000_000_000_000_000

// Plays the program's output on `screen`, which is a terminal emulator, until that shows `text`.
fn wait_for(terminal: net.Conn, edit screen: tui.Pane, text: Str) {
  while not screen.frame(0).text().contains(text) {
    output = tasks.limit_waits(10s, () => terminal.next()) catch _ { none }
    _ = screen.push(output else panic("it didn't show {text}, but {screen.frame(0).text()}"))
  }
}

// `current` is the current page's visitors, and `alternative` is each other page's.
fn run_largest(traffic: Str, needs: Str, current: Int, alternative: Int) {
  program = settings.program("PROGRAM") else panic("PROGRAM isn't set")
  options = exec.Start {
    input: :terminal,
    output: :terminal,
    rows: 24,
    columns: 80,
    input_permit: exec.any_input(),
  }

  :started(child) = exec.start("{program} acme", options) else panic("it didn't start")
  terminal = Exec.stream(child, :input) else panic("it has no terminal")
  var screen = tui.Pane.new(80, 24, 0)
  wait_for(terminal, edit screen, "Plan a comparison")
  terminal.add("Icons\r{most_visitors}\r0.01\r0.01\r99\r{traffic}\r\x152020-01-01\x13".bytes)
  wait_for(terminal, edit screen, needs)

  terminal.add("c\r".bytes)
  for page in 0..100 {
    visitors = if page == 0 { current } else { alternative }
    installs = visitors / 10_000 + page * 1_000_000
    terminal.add("{visitors}\r{installs}\r".bytes)
    wait_for(terminal, edit screen, " {installs} ")
  }

  terminal.add("\rw".bytes)
  wait_for(terminal, edit screen, "The summary is in summary.txt")
  if not io.read_text("acme/summary.txt").contains("Winner: Alternative 99.") {
    panic("the summary doesn't name the winner")
  }

  terminal.add("p again\x13".bytes)
  wait_for(terminal, edit screen, "The old summary is now summary-superseded-1.txt")
  if io.exists("acme/summary.txt") { panic("the old summary is still there") }

  terminal.add("u".bytes)
  wait_for(terminal, edit screen, "Take back the counts through")
  terminal.add("yw".bytes)
  wait_for(terminal, edit screen, "The summary is in summary.txt")
  summary = io.read_text("acme/summary.txt")
  if not summary.contains("1 set was taken back") or summary.contains("Alternative 99") {
    panic("the counts weren't taken back")
  }

  terminal.add("q".bytes)

  // Read to the end, since it can't end while the terminal's buffer is full.
  while tasks.limit_waits(10s, () => terminal.next()) is not none {}
  if not exec.wait_for_end(child) is :exited(0) { panic("it didn't end cleanly") }
}

fn main() {
  run_largest("", "visitors on each of 100 pages", most_visitors, most_visitors)
  io.remove_tree("acme")
  run_largest("90", "on each of the 99 alternatives", most_visitors, most_visitors / 11)
}
