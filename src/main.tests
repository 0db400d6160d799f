// These tests run the real main on a fake terminal. Time is simulated, so waiting takes no time.
import sockets { FakeSignals }
import system { FakeEnv, FakeLog, FakeStdin, FakeStdout }
import unix { FakeTerminal }
import extra/tui

with Env = FakeEnv.new(),
  Log = FakeLog.new(),
  Signals = FakeSignals.new(),
  Stdin = FakeStdin { input: [], stays_open: true },
  Stdout, Console = FakeStdout.new(),
  Terminal = FakeTerminal.new()

test "q quits, and the terminal is put back" {
  // If the q were lost, the program would rightly keep running.
  run_as_written()
  Stdin.after(2s, "q")
  expect main() == 0 and Terminal.mode is :normal
  expect Stdout.out.contains("Brake")
}

test "Ctrl-C isn't a success" {
  run_as_written()
  Stdin.after(1s, "\x03")
  expect main() == 130
}

test "the terminal is put back after SIGTERM" {
  run_as_written()  // If the signal were lost, the program would rightly keep running.
  Signals.after(1s, :term)
  _ = main()
  expect Terminal.mode is :normal and Signals.exit_signal == :term
}

test "it says so if there's no terminal" {
  Terminal.attached = false
  expect main() == 1 and Log.lines.any(line => line.contains("can't use the terminal"))
}

test "a whole journey at full throttle ends in a record" {
  run_as_written()
  set_time_limit(120s)
  Env.arguments = ["--line", "42"]
  Stdin.after(1s, "\rddd")
  Stdin.after(120s, "q")
  expect main() == 0 and Stdout.out.contains("Journey record for line 42")
  expect Stdout.out.contains("asking about the bus")
}

test "a line's number is checked" {
  Env.arguments = ["--line", each("-1", "4294967296", "north")]
  expect main() == 2
}

test "it opens with the briefing, on a line that's picked at random" {
  run_as_written()
  Random.below.answer_next(31_415)
  Stdin.after(1s, "\rp")
  Stdin.after(2s, "q")
  expect main() == 0 and Stdout.out.contains("The Smallest Station")
  expect Stdout.out.contains("Paused on line 31415")
}

test "--hills starts on a hill line, with or without --line" {
  run_as_written()
  has_line = each(true, false)
  Env.arguments = if has_line { ["--line", "7", "--hills"] } else { ["--hills"] }
  if not has_line { Random.below.answer_next(31_415) }
  Stdin.after(1s, "\rp")
  Stdin.after(2s, "q")
  expect main() == 0
  expect last_screen().contains("Paused on hill line {if has_line { 7 } else { 31_415 }} ")
}

test "Esc pauses even if another key comes hard after it" {
  run_as_written()
  Stdin.after(1s, "\rdd")
  Stdin.after(2s, "\x1b")
  Stdin.after(2s + 30ms, " ")
  Stdin.after(3s, "\x03")
  expect main() == 130 and Stdout.out.contains("Paused on line")
}

const leave_screen = "\x1b[?1049l"

// What an 80 by 24 terminal showed just before the program last left it.
fn last_screen() -> Text {
  var pane = tui.Pane.new(80, 24, 0)
  _ = pane.push(Stdout.out.utf8_lossy().cut_last_text(leave_screen).0)
  pane.frame(0).text()
}

// How a session stands at its last frame. `notches` has those that the levers are at.
data Standing { has_quit: Bool, is_paused: Bool = false, notches: List<Text> = [] }

fn standing_after(first: Str, gap: Duration, second: Str) -> Standing {
  (Stdin.scheduled, Stdout.out) = ([], [])
  Stdin.after(100ms, "\rds")
  Stdin.after(200ms, first)
  Stdin.after(200ms + gap, second)
  Stdin.after(600ms, "\x03")
  if main() == 0 { return Standing { has_quit: true } }

  screen = last_screen()
  notches = screen.words().filter(word => word.starts_with("[")).map(word => copy word)
  expect notches.size == 2
  Standing { has_quit: false, is_paused: screen.contains("Paused"), notches }
}

test "any two keys do the same, however close together they come" {
  run_as_written()
  keys = [
    "\x1b", "\r", " ", "\x1b[A", "\x1b[B", "\x1b[C", "\x1b[D", "w", "a", "s", "d", "b", "p", "q",
    "r",
  ]
  (first, second) = (each(keys), each(keys))
  apart = standing_after(first, 200ms, second)
  for gap in [0ms, 30ms] { expect standing_after(first, gap, second) == apart }
}

fn resize_after(time: Duration, columns: Int, rows: Int) {
  Terminal.after(time, columns, rows)
  Signals.after(time, :winch)
}

test "Q and Ctrl-C end the program even at 1 by 1, and the terminal is put back" {
  run_as_written()
  (key, status) = each(("q", 0), ("Q", 0), ("\x03", 130))
  resize_after(1s, 1, 1)
  Stdin.after(2s, key)
  expect main() == status and Terminal.mode is :normal and Stdout.out.contains(leave_screen)
}

test "the request for room gives the terminal's present size" {
  run_as_written()
  (Terminal.columns, Terminal.rows) = (60, 24)
  resize_after(1s, 30, 8)
  Stdin.after(2s, "q")
  expect main() == 0
  expect last_screen().trim_end() == "More room, please.\nNeeds 80 by 20.\nThis is 30 by 8.\nQ quit"
}

test "a terminal that reports no size can be played on" {
  run_as_written()
  (Terminal.columns, Terminal.rows) = (0, 0)
  Env.arguments = ["--line", "7"]
  Stdin.after(1s, "\rdd")
  Stdin.after(4500ms, "\x03")
  expect main() == 130 and last_screen().contains("Due in 32 s")
}

test "Ctrl-Z leaves the screen only if there's room" {
  run_as_written()
  Terminal.rows = each(19, 20)
  Stdin.after(1s, "\x1a")
  Signals.after(1500ms, :cont)  // as `fg` sends
  Stdin.after(2s, "q")
  expect main() == 0
  expect Stdout.out.utf8_lossy().count(leave_screen) == if Terminal.rows == 20 { 2 } else { 1 }
}

fn expect_paused_a_second_down_line_7() {
  screen = last_screen()
  for text in ["Paused on line 7", "Due in 34 s", "[Half]", "[Off]"] {
    expect screen.contains(text)
  }
}

test "the game is held even before the signal of a resize arrives" {
  run_as_written()
  Env.arguments = ["--line", "7"]
  Stdin.after(500ms, "\rdd")
  if each(false, true) { Stdin.after(1900ms, "p") }
  Terminal.after(2010ms, 80, 12)
  Stdin.after(2020ms, each("x", "\r", "d", "a", "p", "r", " ", "\x1b[C"))
  Signals.after(4s, :winch)
  resize_after(5s, 80, 24)
  Stdin.after(7s, "\x03")
  expect main() == 130
  expect_paused_a_second_down_line_7()
}

// Drives line 7 on Half for a second and a half, and then has no room until 4 s from the start.
fn drive_out_of_room() {
  Env.arguments = ["--line", "7"]
  Stdin.after(500ms, "\rdd")
  resize_after(2s, 80, 12)
  resize_after(4s, 80, 24)
}

test "a key that's pressed just before there's room again does nothing" {
  run_as_written()
  drive_out_of_room()
  Stdin.after(4s - each(1ms, 30ms, 49ms, 1s), each("\r", "p", "r", "\x1b", "\x1b\x1b", "\x1b]"))
  Stdin.after(6s, "\x03")
  expect main() == 130
  expect_paused_a_second_down_line_7()
}

test "a key that's pressed just after the pause screen comes up carries on" {
  run_as_written()
  drive_out_of_room()
  Stdin.after(4s + 20ms, each("\r", "p", "\x1b"))
  Stdin.after(6s, "\x03")
  expect main() == 130 and last_screen().contains("Due in 32 s")
}

// Plays line 7, with each run of keys typed this long after the one before, and then interrupts.
fn screen_after(typed: [(Duration, Text)]) -> Text {
  (Env.arguments, Stdin.scheduled, Stdout.out) = (["--line", "7"], [], [])
  var time = 0s
  for (gap, keys) in typed {
    time += gap
    Stdin.after(time, keys)
  }

  Stdin.after(time + 210ms, "\x03")
  expect main() == 130
  last_screen()
}

test "Ctrl-Z gives the shell the terminal, and the journey comes back paused where it was" {
  run_as_written()
  screen = screen_after([(1s, "\rddd"), (5010ms, "\x1a"), (10s, "")])
  expect Terminal.set_input_mode(mode: :stopped) called
  for text in ["Paused on line 7", "Due in 30 s", "[Full]", "[Off]"] {
    expect screen.contains(text)
  }

  unbroken = screen_after([(1s, "\rddd"), (5s, "")])
  expect screen_after([(1s, "\rddd"), (5010ms, "\x1a"), (10s, "\r")]) == unbroken
}

test "a key that comes with the Ctrl-Z doesn't end the pause" {
  run_as_written()
  keys = each("\x1a\x1b", "\x1a\x1b\x1b", "\x1a\x1b]", "\x1afg\r", "\x1b\x1a", "p\x1b\x1a")
  _ = screen_after([(500ms, "\rdd"), (1510ms, keys), (2s, "")])
  expect_paused_a_second_down_line_7()
}

test "if the program can't be suspended, Ctrl-Z just pauses" {
  run_as_written()
  Terminal.set_input_mode.answer_next(:done(:normal))
  Terminal.set_input_mode.answer_next(:failed(:busy))
  _ = screen_after([(500ms, "\rdd"), (1510ms, "\x1a"), (2s, "")])
  expect Terminal.set_input_mode(mode: :stopped) returned :failed(_)
  expect_paused_a_second_down_line_7()
}

type Ticks = Int where 1 <= it <= 8

test "Ctrl-Z does just what a small terminal does, whatever keys come before it or hard behind it" (
  moves: List<(u8, Ticks)>,
  hard_behind: List<u8>,
) {
  run_as_written()
  set_time_limit(120s)
  keys = ["\r", "\x1b", "d", "\x1b[C", "s", " ", "b", "p", "r"]
  played = moves.first_items(6).map(((key, ticks)) => (50ms * ticks, copy keys[key % keys.size]))
  before = [(50ms, copy each("", "\rdd"))] + played
  behind = hard_behind.first_items(3).map(key => keys[key % keys.size]).join("")
  after = (1s, copy each("", "\r"))

  // This is between two ticks, and late enough for an Esc to have been reported.
  gap = 75ms
  left_at = Duration.from_ms(before.sum(((wait, _)) => wait.ms())) + gap
  back_at = left_at + 500ms
  Signals.after(back_at, :cont)
  suspended = screen_after(before + [(gap, "\x1a{behind}"), after])

  resize_after(left_at, 80, 12)
  resize_after(back_at, 80, 24)
  expect suspended == screen_after(before + [(gap, ""), after])
}
