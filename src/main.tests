// These tests run the real main on a fake terminal. Time is simulated, so waiting takes no time.
import sockets { FakeSignals }
import system { FakeEnv, FakeLog, FakeStdin, FakeStdout }
import unix { FakeTerminal }
import extra/tui

with Env = FakeEnv.new(),
  Log = FakeLog.new(),
  Signals = FakeSignals.new(),
  Stdin = FakeStdin { input: [], stays_open: true },
  Stdout, Console = FakeStdout.new(),
  Terminal = FakeTerminal.new()

const ctrl_c = "\x03"
const ctrl_z = "\x1a"
const leave_screen = "\x1b[?1049l"

// A session is a list of these. Each comes this long after the one before.
type Step =
  | keys(Duration, Text)
  | resize(Duration, Int, Int)
  | resize_without_signal(Duration, Int, Int)
  | signal(Duration, unix.SignalKind)
  | wait(Duration)

fn Step.gap(self) -> Duration {
  match self {
    :keys(gap, _) | :signal(gap, _) | :wait(gap) => gap
    :resize(gap, _, _) | :resize_without_signal(gap, _, _) => gap
  }
}

// Runs the program through a session, and returns its exit status.
fn play(arguments: Str, steps: [Step]) -> u8 {
  // If the key or the signal that ends a session were lost, the program would rightly keep running.
  if not steps.is_empty() { run_as_written() }

  Env.arguments = arguments.words().map(word => copy word)
  (Stdin.scheduled, Stdout.out) = ([], [])
  var time = 0s
  for step in steps {
    time += step.gap()
    match step {
      :keys(_, keys) => Stdin.after(time, keys)
      :resize(_, columns, rows) => {
        Terminal.after(time, columns, rows)
        Signals.after(time, :winch)
      }
      :resize_without_signal(_, columns, rows) => Terminal.after(time, columns, rows)
      :signal(_, signal) => Signals.after(time, signal)
      :wait(_) => {}
    }
  }

  main()
}

// What an 80 by 24 terminal showed just before the program last left it.
fn last_screen() -> Text {
  var pane = tui.Pane.new(80, 24, 0)
  _ = pane.push(Stdout.out.utf8_lossy().cut_last_text(leave_screen).0)
  pane.frame(0).text()
}

// Plays line 7, and interrupts it after the last step.
fn screen_after(steps: List<Step>) -> Text {
  expect play("--line 7", steps + [:keys(0s, ctrl_c)]) == 130
  last_screen()
}

// Starting and ending

test "it opens with the briefing, on a line that's picked at random" {
  Random.below.answer_next(31_415)
  expect play("", [:keys(1s, "\rp"), :keys(1s, "q")]) == 0
  expect Stdout.out.contains("The Smallest Station") and Stdout.out.contains("Paused on line 31415")
}

test "--hills starts on a hill line, with or without --line" {
  (arguments, line) = each(("--line 7 --hills", 7), ("--hills", 31_415))
  if arguments == "--hills" { Random.below.answer_next(line) }
  expect play(arguments, [:keys(1s, "\rp"), :keys(1s, "q")]) == 0
  expect last_screen().contains("Paused on hill line {line} ")
}

test "a command line that makes no sense is refused, with the reason" {
  (arguments, reason) = each(
    ("--bogus", "unknown option --bogus"),
    ("7", "it doesn't take any operands"),
    ("--line", "--line needs a value"),
  )
  expect play(arguments, []) == 2 and Log.lines.any(line => line.contains(reason))
}

test "a line's number is checked" {
  expect play("--line {each("-1", "4294967296", "north")}", []) == 2
}

test "it says so if there's no terminal" {
  Terminal.attached = false
  expect play("", []) == 1 and Log.lines.any(line => line.contains("can't use the terminal"))
}

test "q quits, and the terminal is put back" {
  expect play("", [:keys(2s, "q")]) == 0 and Terminal.mode is :normal
  expect Stdout.out.contains("Brake")
}

test "Ctrl-C isn't a success" { expect play("", [:keys(1s, ctrl_c)]) == 130 }

test "the terminal is put back after SIGTERM" {
  _ = play("", [:signal(1s, :term)])
  expect Terminal.mode is :normal and Signals.exit_signal == :term
}

test "a whole journey at full throttle ends in a record" {
  set_time_limit(120s)
  expect play("--line 42", [:keys(1s, "\rddd"), :keys(119s, "q")]) == 0
  expect Stdout.out.contains("Journey record for line 42")
  expect Stdout.out.contains("asking about the bus")
}

test "Ctrl-C on the record puts the terminal back" {
  set_time_limit(120s)
  expect play("--line 7", [:keys(1s, "\rddd"), :keys(80s, ctrl_c)]) == 130
  expect last_screen().contains("Journey record for line 7")
  expect Terminal.mode is :normal and Stdout.out.contains(leave_screen)
}

// Reading keys

test "the arrows work in their other encoding too" {
  var steps: List<Step> = [:keys(1s, "\r")]
  for (arrow, throttle, brake) in [
    ("\x1bOC", "[Crawl]", "[Off]"),
    ("\x1bOB", "[Crawl]", "[Light]"),
    ("\x1bOD", "[Shut]", "[Light]"),
    ("\x1bOA", "[Shut]", "[Off]"),
  ] {
    steps.append([:keys(0s, arrow), :wait(200ms)])
    screen = screen_after(steps)
    expect screen.contains(throttle) and screen.contains(brake) and not screen.contains("Paused")
  }
}

test "Ctrl with D, A, S, B or P moves no lever, and doesn't pause" {
  key = each("\x04", "\x01", "\x13", "\x02", "\x10")
  screen = screen_after([:keys(1s, "\rds"), :keys(200ms, key), :wait(200ms)])
  expect screen.contains("[Crawl]") and screen.contains("[Light]") and not screen.contains("Paused")
}

test "Esc pauses even if another key comes hard after it" {
  screen = screen_after([:keys(1s, "\rdd"), :keys(1s, "\x1b"), :keys(30ms, " "), :wait(970ms)])
  expect screen.contains("Paused on line")
}

// How a session stands at its last frame. `notches` has those that the levers are at.
data Standing { has_quit: Bool, is_paused: Bool = false, notches: List<Text> = [] }

fn Standing.at_exit(status: u8) -> Standing {
  if status == 0 { return Standing { has_quit: true } }

  screen = last_screen()
  notches = screen.words().filter(word => word.starts_with("[")).map(word => copy word)
  expect notches.size == 2
  Standing { has_quit: false, is_paused: screen.contains("Paused"), notches }
}

test "any two keys do the same, however close together they come" {
  keys = [
    "\x1b", "\r", " ", "\x1b[A", "\x1b[B", "\x1b[C", "\x1b[D", "w", "a", "s", "d", "b", "p", "q",
    "r",
  ]
  (first, second) = (each(keys), each(keys))
  standings = [200ms, 0ms, 30ms].map(gap => Standing.at_exit(play("", [
    :keys(100ms, "\rds"),
    :keys(100ms, first),
    :keys(gap, second),
    :keys(400ms - gap, ctrl_c),
  ])))

  expect standings[1] == standings[0] and standings[2] == standings[0]
}

// A small terminal

const start_on_half: List<Step> = [:keys(500ms, "\rdd")]

fn expect_paused_a_second_down_line_7(screen: Str) {
  for text in ["Paused on line 7", "Due in 34 s", "[Half]", "[Off]"] {
    expect screen.contains(text)
  }
}

test "Q and Ctrl-C end the program even at 1 by 1, and the terminal is put back" {
  (key, status) = each(("q", 0), ("Q", 0), (ctrl_c, 130))
  expect play("", [:resize(1s, 1, 1), :keys(1s, key)]) == status
  expect Terminal.mode is :normal and Stdout.out.contains(leave_screen)
}

test "the request for room gives the terminal's present size" {
  (Terminal.columns, Terminal.rows) = (60, 24)
  expect play("", [:resize(1s, 30, 8), :keys(1s, "q")]) == 0
  expect last_screen().trim_end() == "More room, please.\nNeeds 80 by 20.\nThis is 30 by 8.\nQ quit"
}

test "a terminal that reports no size can be played on" {
  (Terminal.columns, Terminal.rows) = (0, 0)
  expect screen_after([:keys(1s, "\rdd"), :wait(3500ms)]).contains("Due in 32 s")
}

test "the game is held even before the signal of a resize arrives" {
  (pause, key) = (each("", "p"), each("x", "\r", "d", "a", "p", "r", " ", "\x1b[C"))
  screen = screen_after(
    start_on_half + [
      :keys(1400ms, pause),
      :resize_without_signal(110ms, 80, 12),
      :keys(10ms, key),
      :signal(1980ms, :winch),
      :resize(1s, 80, 24),
      :wait(2s),
    ]
  )
  expect_paused_a_second_down_line_7(screen)
}

test "a key that's pressed just before there's room again does nothing" {
  (early, key) = (each(1ms, 30ms, 49ms, 1s), each("\r", "p", "r", "\x1b", "\x1b\x1b", "\x1b]"))
  screen = screen_after(
    start_on_half
      + [:resize(1500ms, 80, 12), :keys(2s - early, key), :resize(early, 80, 24), :wait(2s)]
  )
  expect_paused_a_second_down_line_7(screen)
}

test "a key that's pressed just after the pause screen comes up carries on" {
  key = each("\r", "p", "\x1b")
  screen = screen_after(
    start_on_half + [:resize(1500ms, 80, 12), :resize(2s, 80, 24), :keys(20ms, key), :wait(1980ms)]
  )
  expect screen.contains("Due in 32 s")
}

// Ctrl-Z

// The shell's `fg` sends this.
const fg = unix.SignalKind.cont

test "Ctrl-Z leaves the screen only if there's room" {
  Terminal.rows = each(19, 20)
  expect play("", [:keys(1s, ctrl_z), :signal(500ms, fg), :keys(500ms, "q")]) == 0
  expect Stdout.out.utf8_lossy().count(leave_screen) == if Terminal.rows == 20 { 2 } else { 1 }
}

test "Ctrl-Z does nothing without room, even before the signal of the resize arrives" {
  screen = screen_after([
    :resize_without_signal(1s, 80, 12),
    :keys(10ms, ctrl_z),
    :signal(500ms, :winch),
    :wait(2s),
  ])
  expect screen.contains("More room, please.")
    and Terminal.set_input_mode(mode: :stopped) never called
}

test "Ctrl-Z gives the shell the terminal, and the journey comes back paused where it was" {
  driven: List<Step> = [:keys(1s, "\rddd"), :wait(5s)]
  suspended = driven + [:keys(10ms, ctrl_z), :wait(10s)]
  screen = screen_after(suspended + [:wait(210ms)])
  expect Terminal.set_input_mode(mode: :stopped) called
  for text in ["Paused on line 7", "Due in 30 s", "[Full]", "[Off]"] {
    expect screen.contains(text)
  }

  unbroken = screen_after(driven + [:wait(210ms)])
  expect screen_after(suspended + [:keys(0s, "\r"), :wait(210ms)]) == unbroken
}

test "a key that comes with the Ctrl-Z doesn't end the pause" {
  keys = each("\x1a\x1b", "\x1a\x1b\x1b", "\x1a\x1b]", "\x1afg\r", "\x1b\x1a", "p\x1b\x1a")
  screen = screen_after(start_on_half + [:keys(1510ms, keys), :wait(2210ms)])
  expect_paused_a_second_down_line_7(screen)
}

test "if the program can't be suspended, Ctrl-Z just pauses" {
  Terminal.set_input_mode.answer_next(:done(:normal))
  Terminal.set_input_mode.answer_next(:failed(:busy))
  screen = screen_after(start_on_half + [:keys(1510ms, ctrl_z), :wait(2210ms)])
  expect Terminal.set_input_mode(mode: :stopped) returned :failed(_)
  expect_paused_a_second_down_line_7(screen)
}

test "neither a small terminal nor Ctrl-Z counts toward the time between two Spaces" {
  cramped: List<Step> = [:resize(200ms, 80, 12), :resize(10s, 80, 24)]
  suspended: List<Step> = [:keys(200ms, ctrl_z), :signal(10s, fg)]
  at_once = [Step.keys(1s, "\r ")] + each(cramped, suspended) + [:keys(200ms, "\r "), :wait(10ms)]
  screen = screen_after(at_once)
  expect screen.contains("[Shut]") and screen.contains("[Full]") and not screen.contains("Paused")
  expect screen_after(at_once + [:keys(1s, " "), :wait(10ms)]).contains("[Off]")
}

type Ticks = Int where 1 <= it <= 8

test "Ctrl-Z does just what a small terminal does, whatever keys come before it or hard behind it" (
  moves: List<(u8, Ticks)>,
  hard_behind: List<u8>,
) {
  set_time_limit(120s)
  keys = ["\r", "\x1b", "d", "\x1b[C", "s", " ", "b", "p", "r"]
  var before: List<Step> = [:keys(50ms, each("", "\rdd"))]
  for (key, ticks) in moves.first_items(6) {
    before.push(:keys(50ms * ticks, keys[key % keys.size]))
  }

  // This is between two ticks, and late enough for an Esc to have been reported.
  gap = 75ms
  behind = hard_behind.first_items(3).map(key => keys[key % keys.size]).join("")
  after: List<Step> = [:keys(500ms, each("", "\r")), :wait(210ms)]

  expect screen_after(before + [:keys(gap, "{ctrl_z}{behind}"), :signal(500ms, fg)] + after)
    == screen_after(before + [:resize(gap, 80, 12), :resize(500ms, 80, 24)] + after)
}
