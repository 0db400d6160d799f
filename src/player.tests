// A player for the tests, who presses keys and reads the screen. A Session runs the view for them
// with no terminal.
import extra/term_ui as ui
import extra/tui
import ./app { App, Phase }
import ./consist
import ./journey { Journey }
import ./levers { Controls }
import ./route { Line, Station, Terrain }
import ./view

pub const up = "\x1b[A"
pub const down = "\x1b[B"
pub const right = "\x1b[C"
pub const left = "\x1b[D"
pub const ctrl_z = "\x1a"

pub const one_tick = 50ms

pub data Player { app: App, session: ui.Session, size: (Int, Int) }

// If there's an `only_station`, it takes the place of the line's own.
pub fn Player.new(
  line: u32 = 1,
  terrain: Terrain = :level,
  phase: Phase = :driving,
  size: (Int, Int) = (80, 24),
  only_station: Station? = none,
) -> Player {
  var game = App.new(line, terrain, phase)
  if only_station is some(station) {
    game.run = Journey.new(Line { terrain, stations: [station] })
  }

  var player = Player { app: game, session: ui.Session.new(size), size }
  _ = player.screen()
  player
}

pub fn Player.frame(edit self) -> tui.Frame {
  edit game = @app
  size = @size
  @session.render((edit provider) => with ui.View = edit provider { view.show(edit game, size) })
}

pub fn Player.screen(edit self) -> Text { @frame().text() }

pub fn Player.controls(self) -> Controls { @app.levers.controls() }

pub fn Player.press(edit self, keys: Str) {
  @session.send_keys(keys)
  _ = @screen()
}

pub fn Player.resize(edit self, size: (Int, Int)) {
  @size = size
  @session.resize(size)
  _ = @screen()
}

pub fn Player.wait(edit self, ticks: Int) {
  for _ in 0..ticks {
    @session.advance(one_tick)
    _ = @screen()
  }
}

// Moves the journey on without the view, which is much quicker than waiting.
pub fn Player.skip(edit self, ticks: Int) {
  for _ in 0..ticks { @app.tick() }
}

// Goes two seconds down the line with both levers moved, and brings up a screen there.
pub fn Player.get_under_way(edit self, phase: Phase) {
  @press("dddss")
  @skip(40)
  @app.phase = phase
  _ = @screen()
}

pub fn Player.expect_to_see(edit self, texts: [Str]) {
  screen = @screen()
  for text in texts { expect screen.contains(text) }
}

// An App has no `==`, because of the history that its brake keeps for the proofs.
pub fn Player.expect_app(self, expected: App) {
  expect (@app.line_number, @app.phase, @app.levers)
    == (expected.line_number, expected.phase, expected.levers)
  expect @app.run.terrain == expected.run.terrain and @app.run.track == expected.run.track
  expect @app.run.calls == expected.run.calls
  expect @app.run.train.fronts == expected.run.train.fronts
  for car in 1..=consist.car_count {
    expect @app.run.cup(car) == expected.run.cup(car)
    expect @app.run.train.brake.pressure(car) == expected.run.train.brake.pressure(car)
  }
}
