// The screen that the train is driven by. The picture, the signs and the cab have closer tests of
// their own.
import extra/tui
import ./door
import ./fixtures { column_of, halt }
import ./levers { Controls }
import ./player { Player }
import ./route { Terrain }

test "a second of real time is 20 ticks" {
  var player = Player.new()
  player.press("d")
  var expected = copy player.app
  for _ in 0..20 { expected.tick() }
  for _ in 0..100 {
    player.session.advance(10ms)
    player.press("x")
  }

  player.expect_app(expected)
}

// The train and its instruments

test "the landscape slides by, and the engine smokes while it's working" {
  var player = Player.new()
  at_rest = player.screen()
  expect at_rest.contains("┬┼┬") and not at_rest.contains("()")
  player.press("dd")
  player.wait(60)
  expect player.screen().contains("()") and player.screen().lines()[2] != at_rest.lines()[2]
}

test "the couplings are drawn sagging at rest, taut under power and squashed under the brake" {
  var player = Player.new()
  expect player.screen().count("▀╰╯▀") == 4
  player.press("dd")
  player.wait(200)
  expect player.screen().count("▀───▀") == 4 and player.screen().contains("4.5 steps a second")
  player.press(" ")
  player.wait(45)
  player.expect_to_see(["▀╫▀"])
}

test "the gauges show the brake on its way down the train" {
  var player = Player.new()
  player.press(" ")
  player.wait(15)
  player.expect_to_see(["··········  ··········  ━·········  ━━━·······  ━━━━━·····"])
}

test "a cup splashes when it's jolted, and then shows what's left" {
  var player = Player.new()
  expect player.screen().count("│██├╮") == 4
  player.press("ddd")
  while not player.screen().contains("∴°") { player.wait(1) }
  player.wait(100)
  expect player.screen().count("│██├╮") < 4 and not player.screen().contains("∴°")
}

// Stations and doors

test "the signs say who gets off, how far it is and how the time stands" {
  var player = Player.new(only_station: halt(20, [1, 3]))
  screen = player.screen()
  expect screen.contains("1/1 Halt") and screen.contains("☺ Car 1   ☺ Car 3")
  expect screen.contains("Car 1's door has 28.5 steps to go.") and screen.contains("Due in 10 s")
  expect screen.count("▼▼") == 2
  player.wait(13 * 20)
  player.expect_to_see(["3 s late"])
}

fn Player.style_of(edit self, text: Str) -> tui.Style? {
  @frame().runs()[0].first_where(run => run.text.contains(text))?.style
}

test "the clock keeps its usual color until it's late, and is then bold red" {
  var player = Player.new(7)
  player.skip(35 * 20 + 10)
  expect player.style_of("Due in 0 s") == tui.Style {}
  player.wait(20)
  expect player.style_of("1 s late") == tui.Style { color: :red, bold: true }
}

test "a passenger is seen to get off, and then the next door is called" {
  var player = Player.new(only_station: halt(-9, [1, 3]))
  player.wait(1)
  player.expect_to_see(["Car 1's door is open.", "▀  ▀"])
  player.wait(24)
  screen = player.screen()
  expect screen.contains("✓ Car 1") and screen.contains("██ ☺") and screen.contains("Car 3's door")
}

test "an overshoot is shown, and a passenger who's carried past complains" {
  var player = Player.new(only_station: halt(-10, [1, 3]))
  player.expect_to_see(["Car 1's door is 0.1 steps past."])
  player.press("d")
  player.wait(40)
  player.expect_to_see(["My stop!", "✗ Car 1"])
}

test "a stopped door is drawn above the platform just when it overlaps" (ticks: u8, steps: u8) {
  var player = Player.new(only_station: halt(-10 + Int(steps) % 4, [2]))
  for _ in 0..ticks % 64 { player.app.run.tick(Controls { throttle: :crawl }) }
  for _ in 0..200 { player.app.run.tick(Controls { handle: :full }) }
  stopped = player.app.run.train
  expect stopped.is_still(1)

  // Car 1 has no passenger, so its door is shut, and it's the last one in the row.
  lines = player.screen().lines().map(line => copy line)
  floor = lines.find_where(line => line.contains("▀▒▒▀")) else panic("there's no train")
  (before_door, _) = lines[floor].cut_last_text("▒▒")
  gap = before_door.char_count() - column_of("██", lines[floor + 1])
  platform = player.app.run.calls[0].station.platform
  expect (gap.abs() < 2) == (door.alignment(stopped, 1, platform) is :beside)
}

// Sizes of terminal

test "a screen of any size can be drawn" (columns: u8, rows: u8, phase: app.Phase) {
  var player = Player.new(phase: phase, size: (Int(columns), Int(rows)))
  _ = player.screen()
}

test "a short terminal loses only sky" {
  var whole = Player.new(), short = Player.new(size: (80, 20))
  (whole_screen, short_screen) = (whole.screen(), short.screen())
  expect short_screen.lines() == whole_screen.lines()[..1] + whole_screen.lines()[5..]
}

test "the line of keys shows whole in the smallest terminal" {
  var player = Player.new(7, each(Terrain.all), size: (80, 20))
  player.expect_to_see([
    "←→ throttle   ↓↑ brake   Space stop/release   B emergency   P pause or quit",
  ])
}

test "any size with room shows the whole train, the clock, the ruler and both levers" {
  var player = Player.new(7, size: (each(80, 81, 133, 1000), each(20, 21, 24, 100)))

  // The train is longest when all four couplings are taut.
  player.press("dd")
  player.skip(200)
  screen = player.screen()
  expect screen.count("▀───▀") == 4
  expect screen.count("▗▄▄▄▄▄▄▄▄▖") == 4 and screen.contains("█░░█▄▟▄██▖")
  expect ["◐", "◓", "◑", "◒"].sum(wheel => screen.count(wheel)) == 12
  player.expect_to_see(["Due in 25 s", "steps a second"])
  player.expect_to_see(["Approach ☺·········50········40········30········20········10········█"])
  levers = screen.replace("[", " ").replace("]", " ")
  expect levers.contains("Throttle  Shut     Crawl    Half     Full")
  expect levers.contains("Brake     Off      Light    Firm     Full")
}

test "any size with room shows a hill line's slopes, beside all that's needed to drive" {
  var player = Player.new(7, :hills, size: (each(80, 81, 133, 1000), each(20, 21, 24, 100)))
  player.press("dd")

  // Car 2's middle has just gone from the fall to the steep climb.
  while player.app.run.train.fronts[2] < 173 * units.step { player.skip(1) }
  player.expect_to_see([
    "2/5 Thimble Green, steep climb",
    "Car 4 ↘     Car 3 ↘     Car 2 ↗↗    Car 1 ↗↗    Engine ↗↗",
    `\═══\═══//══//══`,
  ])

  screen = player.screen()
  expect screen.count("↗↗") == 4  // Three vehicles have it, and so does the post.
  expect screen.count("▗▄▄▄▄▄▄▄▄▖") == 4
  player.expect_to_see(["█░░█▄▟▄██▖", "Due in", "Approach", "[Half]", "[Off]"])
}
