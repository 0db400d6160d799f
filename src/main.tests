// These tests run the real main on a fake terminal. Time is simulated, so waiting takes no time.
import sockets { FakeSignals }
import system { FakeEnv, FakeLog, FakeStdin, FakeStdout }
import unix { FakeTerminal }

with Env = FakeEnv.new(),
  Log = FakeLog.new(),
  Signals = FakeSignals.new(),
  Stdin = FakeStdin { input: [], stays_open: true },
  Stdout, Console = FakeStdout.new(),
  Terminal = FakeTerminal.new()

test "q quits, and the terminal is put back" {
  // If the q were lost, the program would rightly keep running.
  run_as_written()
  Stdin.after(2s, "q")
  expect main() == 0 and Terminal.mode is :normal
  expect Stdout.out.contains("Brake")
}

test "Ctrl-C isn't a success" {
  run_as_written()
  Stdin.after(1s, "\x03")
  expect main() == 130
}

test "the terminal is put back after SIGTERM" {
  run_as_written()  // If the signal were lost, the program would rightly keep running.
  Signals.after(1s, :term)
  _ = main()
  expect Terminal.mode is :normal and Signals.exit_signal == :term
}

test "it says so if there's no terminal" {
  Terminal.attached = false
  expect main() == 1 and Log.lines.any(line => line.contains("can't use the terminal"))
}

test "a whole journey at full throttle ends in a record" {
  run_as_written()
  set_time_limit(120s)
  Env.arguments = ["--line", "42"]
  Stdin.after(1s, "\rddd")
  Stdin.after(120s, "q")
  expect main() == 0 and Stdout.out.contains("Journey record for line 42")
  expect Stdout.out.contains("asking about the bus")
}

test "a line's number is checked" {
  Env.arguments = ["--line", each("-1", "4294967296", "north")]
  expect main() == 2
}

test "it opens with the briefing, on a line that's picked at random" {
  run_as_written()
  Random.below.answer_next(31_415)
  Stdin.after(1s, "\rp")
  Stdin.after(2s, "q")
  expect main() == 0 and Stdout.out.contains("The Smallest Station")
  expect Stdout.out.contains("Paused on line 31415")
}

test "Esc pauses even if another key comes hard after it" {
  run_as_written()
  Stdin.after(1s, "\rdd")
  Stdin.after(2s, "\x1b")
  Stdin.after(2s + 30ms, " ")
  Stdin.after(3s, "\x03")
  expect main() == 130 and Stdout.out.contains("Paused on line")
}
