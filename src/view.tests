// A Session runs the view with no terminal.

const up = "\x1b[A"
const down = "\x1b[B"
const right = "\x1b[C"
const left = "\x1b[D"

type Player { app: App, session: ui.Session }

fn Player.new(size: (Int, Int) = (80, 24)) -> Player {
  var player = Player { app: App {}, session: ui.Session.new(size) }
  _ = player.screen()
  player
}

fn Player.screen(edit self) -> Text {
  edit app = @app
  frame = @session.render((edit provider) => with ui.View = edit provider { show(edit app) })
  frame.text()
}

fn Player.press(edit self, keys: Str) {
  @session.send_keys(keys)
  _ = @screen()
}

fn Player.wait(edit self, ticks: Int) {
  for _ in 0..ticks {
    @session.advance(tick)
    _ = @screen()
  }
}

fn controls_after(keys: Str) -> Controls {
  var player = Player.new()
  player.press(keys)
  player.app.controls
}

test "the arrows and the letters move each lever a notch, as far as its stops" {
  expect controls_after("{right}{right}{down}") == Controls { throttle: :half, handle: :light }
  expect controls_after("dddddssssS{left}{up}") == Controls { throttle: :half, handle: :firm }
  expect controls_after("DSaaww") == Controls {}
}

test "Space shuts off and brakes hard, and then releases" {
  expect controls_after("dds ") == Controls { handle: :full }
  expect controls_after("dds  ") == Controls {}
  expect controls_after(" d ") == Controls { handle: :full }
}

test "the gauges show the brake on its way down the train" {
  var player = Player.new()
  player.press(" ")
  player.wait(15)
  expect player.screen().contains("··········  ··········  ━·········  ━━━·······  ━━━━━·····")
}

test "the couplings are drawn sagging at rest, taut under power and squashed under the brake" {
  var player = Player.new()
  expect player.screen().count("▀╰╯▀") == 4
  player.press("dd")
  player.wait(200)
  expect player.screen().count("▀───▀") == 4 and player.screen().contains("4.5 steps a second")
  player.press(" ")
  player.wait(45)
  expect player.screen().contains("▀╫▀")
}

test "a screen of any size can be drawn" (columns: u8, rows: u8) {
  _ = Player.new((Int(columns), Int(rows)))
}
