// The levers, worked by the keys.
import ./app { Phase }
import ./consist
import ./driver
import ./player { Player, ctrl_z, down, left, right, up }
import ./route { Terrain }

// Levers that have just been set so, with no wait for Space.
pub fn set_at(controls: Controls) -> Levers {
  emergency = Countdown { ticks_left: if controls.is_emergency { emergency_ticks } else { 0 } }
  Levers { throttle: controls.throttle, handle: controls.handle, emergency }
}

fn controls_after(keys: Str) -> Controls {
  var player = Player.new()
  player.press(keys)
  player.controls()
}

// The notches

test "the arrows and the letters move each lever a notch, as far as its stops" {
  expect controls_after("{right}{right}{down}") == Controls { throttle: :half, handle: :light }
  expect controls_after("dddddssssS{left}{up}") == Controls { throttle: :half, handle: :firm }
  expect controls_after("DSaaww") == Controls {}
}

test "the screen shows where the keys have put the levers" {
  var player = Player.new()
  player.press("dss")
  player.expect_to_see(["[Crawl]", "[Firm]"])
}

// Space

test "Space shuts off and brakes hard, or releases a brake that other keys put full on" {
  expect controls_after("dds ") == Controls { handle: :full }
  expect controls_after("dds  ") == Controls { handle: :full }
  expect controls_after("sss ") == Controls {}
  expect controls_after(" d ") == Controls { handle: :full }
}

test "Space releases only three quarters of a second after the last, and other keys work at once" {
  var player = Player.new(7)
  for (ticks, notch) in [
    (0, "[Full]"),
    (14, "[Full]"),
    (14, "[Full]"),
    (15, "[Off]"),
    (2, "[Full]"),
  ] {
    player.wait(ticks)
    player.press(" ")
    player.expect_to_see(["[Shut]", notch])
  }

  player.press(up)
  player.expect_to_see(["[Shut]", "[Firm]"])
}

test "a held Space keeps the brake on, and stops the train just where one tap does" {
  var player = Player.new(7)
  player.press("dd")
  player.wait(6 * 20)
  start = player.app.run.train.fronts[consist.engine]
  player.press(" ")
  var tapped = copy player.app
  for _ in 0..200 { tapped.tick() }

  // The key repeats after half a second, and then 30 times a second until 1 or 3 have gone by.
  player.wait(10)
  for _ in 0..each(15, 16, 75, 76) {
    player.press(" ")
    player.expect_to_see(["[Shut]", "[Full]"])
    player.session.advance(1s / 30)
  }

  player.wait(100)
  expect player.app.run.train.fronts == tapped.run.train.fronts
  expect (tapped.run.train.fronts[consist.engine] - start - 5 * units.step).abs() < units.step / 2
}

test "a pause doesn't count toward the time between two Spaces" {
  var player = Player.new(7)
  player.press(" ")
  player.wait(4)
  player.press("p")
  player.wait(10 * 20)
  player.press("\r ")
  expect player.app.phase is :driving and player.controls() == Controls { handle: :full }
}

test "a Space in the last journey doesn't hold up one in the next" {
  expect controls_after(" prsss ") == Controls {}
}

test "a Space that the lock refuses doesn't hold up the next" {
  var player = Player.new(7)
  player.press("b")
  player.wait(98)
  player.press(" ")
  expect player.is_locked_for(2)
  player.wait(4)
  player.press(" ")
  expect player.controls() == Controls {}
}

type Gap = Int where 0 <= it <= 20

test "whatever comes between them, only a Space that's 15 ticks after the last can release" (
  moves: List<(u8, Gap)>,
) {
  set_time_limit(120s)

  // B's lock outlasts most of these runs, so they're tried without it too.
  keys = each("    dawsp", "    dawspb").chars.map(key => "{key}")
  var player = Player.new(), ticks_driven = 0, last_space: Int? = none
  for (choice, gap) in moves.first_items(20) {
    (key, before) = (keys[choice % keys.size], player.controls())
    player.press(key)
    is_driving = player.app.phase is :driving
    if key == " " and is_driving and not before.is_emergency {
      is_soon = last_space is some(then) and ticks_driven - then < 15
      releases = before == Controls { handle: :full } and not is_soon
      expect player.controls() == Controls { handle: if releases { :off } else { :full } }
      last_space = ticks_driven
    }

    player.wait(gap)
    if is_driving { ticks_driven += gap }
  }
}

// The emergency brake

// Drives on Half for 3 seconds, and presses B.
fn Player.brake_in_emergency(edit self) {
  @press("dd")
  @wait(3 * 20)
  @press("b")
}

fn Player.is_locked_for(self, ticks: Int) -> Bool {
  @controls() == Controls { throttle: :shut, handle: :full, is_emergency: true }
    and @app.levers.emergency.ticks_left == ticks
}

fn Player.engine_pressure(self) -> Int { @app.run.train.brake.pressure(consist.engine) }

test "B shuts off and brakes at once, wherever the levers were, and even as the journey ends" {
  var player = Player.new(7, each(Terrain.all))
  player.get_under_way(each(Phase.driving, :ending(5)))
  player.app.levers = set_at(Controls { throttle: each(Throttle.all), handle: each(Handle.all) })

  player.press(each("b", "B"))
  expect player.is_locked_for(100) and player.engine_pressure() == 20
  player.wait(1)
  expect player.engine_pressure() == 30
}

test "B at rest leaves a door open, and the record as it would have been" {
  var player = Player.new(7, each(Terrain.all))
  car = player.app.run.calls[0].station.cars[0]
  while player.app.run.calls[0].door(car) is not :open(_)
      or player.app.run.train.speeds.any(speed => speed != 0) {
    player.app.levers = set_at(driver.choose_controls(player.app.run, player.controls()))
    player.skip(1)
  }

  var without = copy player.app
  expect without.levers.controls() == Controls { handle: :full }
  player.press("b")
  for _ in 0..120 {
    player.wait(1)
    without.tick()
    expect player.app.run.calls == without.run.calls
  }

  expect player.app.run.calls[0].door(car) is :alighted
}

test "B on the briefing or the pause does nothing once the journey goes on" {
  var player = Player.new(phase: :briefing)
  for keys in ["b\r", "pB\r"] {
    player.press(keys)
    player.wait(1)
    expect player.app.phase is :driving and player.controls() == Controls {}
  }
}

test "the lock refuses every lever's key for 100 ticks, and none of them counts later" {
  var player = Player.new(7)
  player.brake_in_emergency()
  key = each("w", "a", "s", "d", "W", "D", up, down, left, right, " ", "b", "B")
  for ticks_left in reverse 1..=100 {
    player.press(key)
    expect player.is_locked_for(ticks_left)
    player.wait(1)
  }

  player.wait(20)
  expect player.controls() == Controls { handle: :full } and player.engine_pressure() == 30
}

test "as soon as the lock ends, Space releases the brake, which takes 30 ticks to come off" {
  var player = Player.new(7)
  player.brake_in_emergency()
  player.wait(2 * 20)
  player.press("{right}{up} b")
  player.expect_to_see(["[Shut]", "[Full]", "Emergency 3 s"])
  player.wait(3 * 20)
  player.expect_to_see(["[Shut]", "[Full]"])
  player.press(" ")
  player.expect_to_see(["[Shut]", "[Off]"])
  for pressure in reverse 0..30 {
    player.wait(1)
    expect player.engine_pressure() == pressure
  }
}

test "once the lock is over, B starts another, and then Space releases the brake" {
  var player = Player.new(7)
  player.press("b")
  player.wait(102)
  player.press("b")
  player.expect_to_see(["Emergency 5 s"])
  player.wait(102)
  player.press(" ")
  player.expect_to_see(["[Shut]", "[Off]"])
}

test "the levers work as the journey ends, and the countdown then stands still below the record" {
  var player = Player.new(7)
  player.press("ddd")
  while player.app.phase is :driving { player.skip(1) }
  player.press("a")
  player.expect_to_see(["End of the line", "[Half]", "[Off]"])
  player.press(" ")
  player.expect_to_see(["[Shut]", "[Full]"])
  player.wait(10)
  player.press("b")
  player.wait(30)
  player.expect_to_see(["Journey record for line 7", "Emergency 4 s"])
  screen = player.screen()
  player.wait(10 * 20)
  expect player.screen() == screen
}

test "neither a pause nor a small terminal changes how long the lock lasts" {
  var player = Player.new(7)
  player.brake_in_emergency()
  player.wait(2 * 20)
  if each(true, false) { player.press("p") } else { player.resize((80, 12)) }
  player.wait(10 * 20)
  player.resize((80, 24))
  expect player.app.phase is :paused
  player.press("\r")
  expect player.is_locked_for(60) and player.screen().contains("Emergency 3 s")
  player.wait(59)
  player.press(right)
  expect player.is_locked_for(1)
  player.wait(1)
  player.press(right)
  expect player.controls().throttle is :crawl
}

test "after Ctrl-Z, the lock has just as long left" {
  var player = Player.new(7)
  player.brake_in_emergency()
  player.wait(2 * 20)
  player.press(ctrl_z)
  player.wait(5 * 20)
  player.press("\r")
  expect player.is_locked_for(60) and player.screen().contains("Emergency 3 s")
}

test "a new journey has no lock" {
  (phase, key) = each((Phase.paused, "r"), (:finished, "r"), (:finished, "\r"), (:finished, "h"))
  var player = Player.new(7)
  player.brake_in_emergency()
  player.wait(2 * 20)
  player.app.phase = phase
  _ = player.screen()
  player.press("{key}{right}")
  expect player.controls() == Controls { throttle: :crawl }
}

test "the screen counts the lock down from 5, and then shows no more of it" {
  var player = Player.new(7)
  player.brake_in_emergency()
  player.expect_to_see(["[Shut]", "[Full]", "Emergency 5 s"])
  player.wait(1)
  player.expect_to_see(["··········  ··········  ··········  ··········  ━━━━━━━━━━"])
  player.wait(19)
  player.expect_to_see(["Emergency 4 s"])
  player.wait(79)
  player.expect_to_see(["Emergency 1 s"])
  player.wait(1)
  expect not player.screen().contains("Emergency")
}

test "at 80 by 20 on a hill line, the countdown covers neither lever nor the speed" {
  var player = Player.new(7, :hills, size: (80, 20))
  player.brake_in_emergency()
  speed = units.in_steps(player.app.run.train.speeds[consist.engine] * 20)
  player.expect_to_see([
    " Throttle [Shut]    Crawl    Half     Full                {speed} steps a second",
    " Brake     Off      Light    Firm    [Full]  Emergency 5 s",
  ])
}
