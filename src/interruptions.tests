// What a small terminal and Ctrl-Z do to a game. main.tests tries them on a simulated terminal too.
import ./fixtures { halt }
import ./player { Player, ctrl_z, down, left, one_tick, right, up }

// A small terminal

fn request_for_room(size: (Int, Int)) -> Text {
  "More room, please.\nNeeds 80 by 20.\nThis is {size.0} by {size.1}.\nQ quit"
}

test "a game that starts too small asks for room, and then shows the briefing" {
  size = each((60, 24), (79, 20), (80, 19))
  var player = Player.new(7, phase: :briefing, size: size)
  expect player.screen().trim_end() == request_for_room(size)
  player.press("\rD ")
  player.resize((80, 24))
  player.expect_to_see(["The Smallest Station", "[Shut]", "[Off]", "Due in 35 s"])
}

test "the request for room follows each resize, and is cut off where it doesn't fit" {
  var player = Player.new(size: (60, 24))
  for size in [(30, 8), (18, 4), (200, 19), (79, 60)] {
    player.resize(size)
    expect player.screen().trim_end() == request_for_room(size)
  }

  player.resize((10, 3))
  expect player.screen().lines() == ["More room,", "Needs 80 b", "This is 10"]
  player.resize((1, 1))
  expect player.screen().lines() == ["M"]
}

test "without room, Q quits and no other key does anything, whichever screen was up" {
  (phase, phase_after) = each(
    (app.Phase.briefing, app.Phase.briefing),
    (:driving, :paused),
    (:paused, :paused),
    (:ending(5), :finished),
    (:finished, :finished),
  )
  keys: List<Str> = ["q", "Q", "\r", "\x1b", " ", "p", "r", "h", "w", "a", "s", "d", "b"]
  key = each(keys + [up, down, left, right])
  var player = Player.new(7), untouched = Player.new(7)
  player.get_under_way(phase)
  untouched.get_under_way(phase_after)
  player.resize(each((1, 1), (79, 24)))
  player.press(key)
  expect player.session.has_quit() == (key is "q" | "Q")
  if player.session.has_quit() { return }

  player.wait(3)
  player.resize((80, 24))
  player.wait(3)
  player.expect_app(untouched.app)
  expect player.screen() == untouched.screen()
}

test "a resize that leaves room doesn't pause" {
  var player = Player.new(7, size: (120, 40))
  player.resize((80, 20))
  player.wait(20)
  expect player.app.phase is :driving and player.screen().contains("Due in 34 s")
}

test "a tick that falls due just as the terminal shrinks doesn't happen" {
  var player = Player.new(7)
  player.get_under_way(:driving)
  before = player.app
  player.session.advance(one_tick)
  player.resize((80, 12))
  player.expect_app(App { ..before, phase: :paused })
}

test "a journey that ran out of room is paused, and carries on as if P had paused it" {
  var player = Player.new(7), paused = Player.new(7)
  player.press("dd")
  player.wait(60)
  player.resize((80, 12))
  player.press(" R\r")
  player.wait(60 * 20)
  player.resize((80, 24))
  player.wait(5 * 20)
  player.expect_to_see(["Paused on line 7", "Due in 32 s", "[Half]", "[Off]"])
  player.press("\r")

  paused.press("dd")
  paused.wait(60)
  paused.press("p")
  paused.press("\r")
  for _ in 0..100 {
    player.wait(1)
    paused.wait(1)
    player.expect_app(paused.app)
    expect player.screen() == paused.screen()
  }

  player.expect_to_see(["Due in 27 s"])
}

test "a passenger in an open door needs just the ticks that they had left" {
  var player = Player.new(only_station: halt(-9, [1, 3]))
  player.wait(10)
  player.resize((40, 10))
  player.wait(10 * 20)
  player.resize((80, 24))
  player.press("\r")
  for _ in 10..25 {
    player.expect_to_see(["Car 1's door is open."])
    player.wait(1)
  }

  player.expect_to_see(["✓ Car 1"])
}

test "running out of room just after the journey ends brings up its record" {
  var player = Player.new(only_station: halt(-9, [1]))
  player.wait(30)
  ended = player.app
  expect ended.phase is :ending(_)
  player.resize((40, 10))
  player.press(each("", "\r"))
  player.resize((80, 24))
  player.expect_to_see(["Journey record for line 1", "Flawless."])
  player.expect_app(App { ..ended, phase: :finished })
}

type Columns = Int where 1 <= it <= 160
type Rows = Int where 1 <= it <= 50

test "resizing never changes how a journey goes" (moves: List<(u8, u8, Columns, Rows)>) {
  set_time_limit(120s)

  // B's lock outlasts these short runs, so they're tried without it too.
  keys = each("ddasw ", "ddasw b").chars.map(key => "{key}")
  var player = Player.new(only_station: halt(-9, [1, 2, 3, 4]))
  var steady = Player.new(only_station: halt(-9, [1, 2, 3, 4]))
  for (key, ticks, columns, rows) in moves.first_items(12) {
    player.press(keys[key % keys.size])
    steady.press(keys[key % keys.size])
    player.wait(ticks % 8)
    steady.skip(ticks % 8)
    if steady.app.phase is not :driving { break }

    player.resize((columns, rows))
    if columns < 80 or rows < 20 {
      player.press(keys[ticks % keys.size])
      player.wait(2)
      player.resize((80, 20))
      player.wait(2)
      player.press("\r")
    }

    player.expect_app(steady.app)
  }

  player.expect_app(steady.app)
}

// Ctrl-Z

test "Ctrl-Z just after the journey ends brings up its record" {
  var player = Player.new(only_station: halt(-9, [1]))
  player.wait(30)
  ended = player.app
  expect ended.phase is :ending(_)
  player.press(ctrl_z)
  player.expect_to_see(["Journey record for line 1", "Flawless."])
  player.expect_app(App { ..ended, phase: :finished })
}

test "Ctrl-Z leaves the briefing, the pause and the record as they were" {
  var player = Player.new(7)
  player.get_under_way(each(app.Phase.briefing, :paused, :finished))
  before = player.app
  screen = player.screen()
  player.press(ctrl_z)
  player.wait(3)
  player.expect_app(before)
  expect player.screen() == screen
}
