// These tests run the real main on a fake terminal. Time is simulated, so waiting takes no time.
import sockets { FakeSignals }
import system { FakeEnv, FakeLog, FakeStdin, FakeStdout }
import unix { FakeTerminal }
import extra/tui

with Env = FakeEnv.new(),
  Log = FakeLog.new(),
  Signals = FakeSignals.new(),
  Stdin = FakeStdin { input: [], stays_open: true },
  Stdout, Console = FakeStdout.new(),
  Terminal = FakeTerminal.new()

test "q quits, and the terminal is put back" {
  // If the q were lost, the program would rightly keep running.
  run_as_written()
  Stdin.after(2s, "q")
  expect main() == 0 and Terminal.mode is :normal
  expect Stdout.out.contains("Brake")
}

test "Ctrl-C isn't a success" {
  run_as_written()
  Stdin.after(1s, "\x03")
  expect main() == 130
}

test "the terminal is put back after SIGTERM" {
  run_as_written()  // If the signal were lost, the program would rightly keep running.
  Signals.after(1s, :term)
  _ = main()
  expect Terminal.mode is :normal and Signals.exit_signal == :term
}

test "it says so if there's no terminal" {
  Terminal.attached = false
  expect main() == 1 and Log.lines.any(line => line.contains("can't use the terminal"))
}

test "a whole journey at full throttle ends in a record" {
  run_as_written()
  set_time_limit(120s)
  Env.arguments = ["--line", "42"]
  Stdin.after(1s, "\rddd")
  Stdin.after(120s, "q")
  expect main() == 0 and Stdout.out.contains("Journey record for line 42")
  expect Stdout.out.contains("asking about the bus")
}

test "a line's number is checked" {
  Env.arguments = ["--line", each("-1", "4294967296", "north")]
  expect main() == 2
}

test "it opens with the briefing, on a line that's picked at random" {
  run_as_written()
  Random.below.answer_next(31_415)
  Stdin.after(1s, "\rp")
  Stdin.after(2s, "q")
  expect main() == 0 and Stdout.out.contains("The Smallest Station")
  expect Stdout.out.contains("Paused on line 31415")
}

test "Esc pauses even if another key comes hard after it" {
  run_as_written()
  Stdin.after(1s, "\rdd")
  Stdin.after(2s, "\x1b")
  Stdin.after(2s + 30ms, " ")
  Stdin.after(3s, "\x03")
  expect main() == 130 and Stdout.out.contains("Paused on line")
}

// How a session stands at its last frame. `notches` has those that the levers are at.
data Standing { has_quit: Bool, is_paused: Bool = false, notches: List<Text> = [] }

fn standing_after(first: Str, gap: Duration, second: Str) -> Standing {
  (Stdin.scheduled, Stdout.out) = ([], [])
  Stdin.after(100ms, "\rds")
  Stdin.after(200ms, first)
  Stdin.after(200ms + gap, second)
  Stdin.after(600ms, "\x03")
  if main() == 0 { return Standing { has_quit: true } }

  leave_screen = "\x1b[?1049l"
  var pane = tui.Pane.new(80, 24, 0)
  _ = pane.push(Stdout.out.cut_bytes(leave_screen).0)
  screen = pane.frame(0).text()
  notches = screen.words().filter(word => word.starts_with("[")).map(word => copy word)
  expect notches.size == 2
  Standing { has_quit: false, is_paused: screen.contains("Paused"), notches }
}

test "any two keys do the same, however close together they come" {
  run_as_written()
  keys = [
    "\x1b", "\r", " ", "\x1b[A", "\x1b[B", "\x1b[C", "\x1b[D", "w", "a", "s", "d", "p", "q", "r",
  ]
  (first, second) = (each(keys), each(keys))
  apart = standing_after(first, 200ms, second)
  for gap in [0ms, 30ms] { expect standing_after(first, gap, second) == apart }
}
