import ./app { Terrain }
import ./briefing
import ./door
import ./fixtures { column_of, halt }
import ./journey { Journey }
import ./player { Player, ctrl_z, down, left, one_tick, right, up }
import ./record
import ./route
import ./train { Controls }

test "the gauges show the brake on its way down the train" {
  var player = Player.new()
  player.press(" ")
  player.wait(15)
  player.expect_to_see(["··········  ··········  ━·········  ━━━·······  ━━━━━·····"])
}

test "the couplings are drawn sagging at rest, taut under power and squashed under the brake" {
  var player = Player.new()
  expect player.screen().count("▀╰╯▀") == 4
  player.press("dd")
  player.wait(200)
  expect player.screen().count("▀───▀") == 4 and player.screen().contains("4.5 steps a second")
  player.press(" ")
  player.wait(45)
  player.expect_to_see(["▀╫▀"])
}

test "the signs say who gets off, how far it is and how the time stands" {
  var player = Player.new(only_station: halt(20, [1, 3]))
  screen = player.screen()
  expect screen.contains("1/1 Halt") and screen.contains("☺ Car 1   ☺ Car 3")
  expect screen.contains("Car 1's door has 28.5 steps to go.") and screen.contains("Due in 10 s")
  expect screen.count("▼▼") == 2
  player.wait(13 * 20)
  player.expect_to_see(["3 s late"])
}

test "a passenger is seen to get off, and then the next door is called" {
  var player = Player.new(only_station: halt(-9, [1, 3]))
  player.wait(1)
  player.expect_to_see(["Car 1's door is open.", "▀  ▀"])
  player.wait(24)
  screen = player.screen()
  expect screen.contains("✓ Car 1") and screen.contains("██ ☺") and screen.contains("Car 3's door")
}

test "an overshoot is shown, and a passenger who's carried past complains" {
  var player = Player.new(only_station: halt(-10, [1, 3]))
  player.expect_to_see(["Car 1's door is 0.1 steps past."])
  player.press("d")
  player.wait(40)
  player.expect_to_see(["My stop!", "✗ Car 1"])
}

test "a stopped door is drawn above the platform just when it overlaps" (ticks: u8, steps: u8) {
  var player = Player.new(only_station: halt(-10 + Int(steps) % 4, [2]))
  for _ in 0..ticks % 64 { player.app.run.tick(Controls { throttle: :crawl }) }
  for _ in 0..200 { player.app.run.tick(Controls { handle: :full }) }
  stopped = player.app.run.train
  expect stopped.is_still(1)

  // Car 1 has no passenger, so its door is shut, and it's the last one in the row.
  lines = player.screen().lines().map(line => copy line)
  floor = lines.find_where(line => line.contains("▀▒▒▀")) else panic("there's no train")
  (before_door, _) = lines[floor].cut_last_text("▒▒")
  gap = before_door.char_count() - column_of("██", lines[floor + 1])
  platform = player.app.run.calls[0].station.platform
  expect (gap.abs() < 2) == (door.alignment(stopped, 1, platform) is :beside)
}

test "a cup splashes when it's jolted, and then shows what's left" {
  var player = Player.new()
  expect player.screen().count("│██├╮") == 4
  player.press("ddd")
  while not player.screen().contains("∴°") { player.wait(1) }
  player.wait(100)
  expect player.screen().count("│██├╮") < 4 and not player.screen().contains("∴°")
}

test "the record comes up after the last station, and offers this line or the next" {
  var player = Player.new(only_station: halt(-9, [1]))
  player.wait(25 + 39)
  expect player.screen().contains("End of the line") and not player.screen().contains("record")
  player.wait(1)
  player.expect_to_see(["Journey record for line 1"])
  player.expect_to_see(["Flawless."])

  (key, line) = each(("r", 1), ("\r", 2))
  player.press(key)
  expect player.app.run.calls.map(call => call.station) == route.generate(u32(line))
  player.expect_to_see(["1/5"])
}

test "the landscape slides by, and the engine smokes while it's working" {
  var player = Player.new()
  at_rest = player.screen()
  expect at_rest.contains("┬┼┬") and not at_rest.contains("()")
  player.press("dd")
  player.wait(60)
  expect player.screen().contains("()") and player.screen().lines()[2] != at_rest.lines()[2]
}

test "nothing happens until the briefing has been read" {
  var player = Player.new(phase: :briefing)
  player.press("ddd")
  player.wait(100)
  expect player.screen().contains("spill the tea.") and player.app.controls == Controls {}
  expect player.app.run.calls == App.new(1, :briefing).run.calls
  player.press("\r")
  expect player.app.phase is :driving
}

test "each line of the briefing fits in its box" {
  var player = Player.new(phase: :briefing)
  screen = player.screen()
  for line in briefing.text(:level).lines() { expect screen.contains(line) }
}

test "a pause stops the train and the clock, and then they carry on" {
  var player = Player.new(), unpaused = Player.new()
  player.press("dd")
  player.wait(30)
  player.press(each("p", "q", "\x1b"))
  player.wait(100)
  player.expect_to_see(["Paused"])
  player.press("\r")
  player.wait(30)

  unpaused.press("dd")
  unpaused.wait(60)
  expect player.app.run.train.fronts == unpaused.app.run.train.fronts
  expect player.app.run.calls == unpaused.app.run.calls
}

// What a key does to the session, apart from working the levers.
type Outcome = stays | goes_to(app.Phase) | starts_line(u32) | swaps_terrain(app.Phase) | quits

table outcome_on_line_7(phase: app.Phase, key: Str) -> Outcome {
  :briefing                         | "\r"                  => :goes_to(:driving)
  :driving                          | "p" or "q" or "\x1b"  => :goes_to(:paused)
  :paused                           | "p" or "\r" or "\x1b" => :goes_to(:driving)
  :ending(_)                        | "p" or "q" or "\x1b"  => :goes_to(:finished)
  :paused or :finished              | "r"                   => :starts_line(7)
  :finished                         | "\r"                  => :starts_line(8)
  :briefing                         | "h"                   => :swaps_terrain(:briefing)
  :finished                         | "h"                   => :swaps_terrain(:driving)
  :briefing or :paused or :finished | "q"                   => :quits
  _                                 | _                     => :stays
}

fn at_the_start(line: u32, terrain: Terrain, phase: app.Phase) -> App {
  stations = if terrain is :hills { route.generate_hills(line) } else { route.generate(line) }
  App { line, terrain, run: Journey.new(stations), phase }
}

test "on each screen, each key does its own job and nothing else" {
  phase = each(app.Phase.briefing, :driving, :paused, :ending(5), :finished)
  key = each("\r", "\x1b", "p", "P", "q", "Q", "r", "R", "h", "H", "x")
  (terrain, other) = each((Terrain.level, Terrain.hills), (:hills, :level))
  var player = Player.new(7, terrain)
  player.get_under_way(phase)
  before = player.app
  player.press(key)

  outcome = outcome_on_line_7(phase, key.lower_ascii())
  expect player.session.has_quit() == (outcome is :quits)
  player.expect_app(match outcome {
    :stays | :quits => before
    :goes_to(next) => App { ..before, phase: next }
    :starts_line(line) => at_the_start(line, terrain, :driving)
    :swaps_terrain(next) => at_the_start(7, other, next)
  })
}

test "behind a notice, neither the levers nor the train nor the clock can move" {
  var player = Player.new(7)
  player.get_under_way(each(app.Phase.briefing, :paused, :finished))
  before = player.app
  player.press(each("a", "s", " ", "b", "B", up))
  player.wait(3)
  player.expect_app(before)
}

test "the line after the last number is line 0" {
  var player = Player.new(4_294_967_295, phase: :finished)
  player.press("\r")
  player.expect_app(App.new(0, :driving))
}

test "a second of real time is 20 ticks" {
  var player = Player.new()
  player.press("d")
  var expected = copy player.app
  for _ in 0..20 { expected.tick() }
  for _ in 0..100 {
    player.session.advance(10ms)
    player.press("x")
  }

  player.expect_app(expected)
}

test "it takes a second Q to quit a journey" {
  var player = Player.new()
  player.press("q")
  expect not player.session.has_quit()
  player.press("q")
  expect player.session.has_quit()
}

test "a screen of any size can be drawn" (columns: u8, rows: u8, phase: app.Phase) {
  var player = Player.new(phase: phase, size: (Int(columns), Int(rows)))
  _ = player.screen()
}

test "the whole record is on the screen" {
  var player = Player.new(size: (80, each(24, 20)))
  player.press("ddd")
  while player.app.phase is not :finished { player.skip(1) }
  screen = player.screen()
  for line in record.lines(player.app.run.calls) { expect screen.contains(line) }
  for station in route.generate(1) { expect screen.contains(station.name) }
}

test "a short terminal loses only sky" {
  var whole = Player.new(), short = Player.new(size: (80, 20))
  (whole_screen, short_screen) = (whole.screen(), short.screen())
  expect short_screen.lines() == whole_screen.lines()[..1] + whole_screen.lines()[5..]
}

test "at 80 by 20 the whole briefing shows, and Enter drives" {
  var player = Player.new(7, phase: :briefing, size: (80, 20))
  player.expect_to_see(briefing.text(:level).lines())
  player.expect_to_see(["The Smallest Station", "Enter drive   H hills   Q quit"])
  player.press("\r")
  expect player.app.phase is :driving
}

test "any size with room shows the whole train, the clock, the ruler and both levers" {
  var player = Player.new(7, size: (each(80, 81, 133, 1000), each(20, 21, 24, 100)))

  // The train is longest when all four couplings are taut.
  player.press("dd")
  player.skip(200)
  screen = player.screen()
  expect screen.count("▀───▀") == 4
  expect screen.count("▗▄▄▄▄▄▄▄▄▖") == 4 and screen.contains("█░░█▄▟▄██▖")
  expect ["◐", "◓", "◑", "◒"].sum(wheel => screen.count(wheel)) == 12
  player.expect_to_see(["Due in 25 s", "steps a second"])
  player.expect_to_see(["Approach ☺·········50········40········30········20········10········█"])
  levers = screen.replace("[", " ").replace("]", " ")
  expect levers.contains("Throttle  Shut     Crawl    Half     Full")
  expect levers.contains("Brake     Off      Light    Firm     Full")
}

test "H swaps the line on the briefing, and does nothing while driving or paused" {
  var player = Player.new(7, phase: :briefing)
  player.expect_to_see(["Due in 35 s", "H hills", "about 35 steps"])
  player.press("h")
  player.expect_to_see(["The Smallest Station", "Due in 39 s", "H level"])
  player.press("H")
  player.expect_to_see(["The Smallest Station", "Due in 35 s"])
  player.press("h\rhph")
  player.expect_to_see(["Paused on hill line 7"])
  player.press("r")
  player.expect_app(at_the_start(7, :hills, :driving))
}

test "at 80 by 20, a hill line's briefing and pause show whole, and are about slopes" {
  (phase, title, keys) = each(
    (app.Phase.briefing, "The Smallest Station", "Enter drive   H level   Q quit"),
    (:paused, "Paused on hill line 7", "Enter carry on   R start again   Q quit"),
  )
  var player = Player.new(7, :hills, phase, size: (80, 20))
  player.expect_to_see(briefing.text(:hills).lines())
  player.expect_to_see([title, keys, "25 steps up a steep climb", "╰{"─".repeat(62)}╯"])
  expect not player.screen().contains("35 steps")
}

test "at 80 by 20, a hill line's whole record shows, and H leaves no trace of the hills" {
  var player = Player.new(7, :hills, size: (80, 20))
  player.press("ddd")
  while player.app.phase is not :finished { player.skip(1) }
  player.expect_to_see(record.lines(player.app.run.calls))
  player.expect_to_see([
    "Journey record for hill line 7",
    "Narrowly ↘ ",
    "Thimble Green ↗↗ ",
    "Stamp End ↗ ",
    "Barely-on-Sea → ",
    "Great Smidgen ↘↘ ",
    "Enter next line   R this line again   H level   Q quit",
  ])

  player.press("h")
  var level = Player.new(7, size: (80, 20))
  expect player.screen() == level.screen() and player.screen().contains("Due in 35 s")
  for text in ["↗", "↘", " → ", "level"] { expect not player.screen().contains(text) }
}

test "any size with room shows a hill line's slopes, beside all that's needed to drive" {
  var player = Player.new(7, :hills, size: (each(80, 81, 133, 1000), each(20, 21, 24, 100)))
  player.press("dd")

  // Car 2's middle has just gone from the fall to the steep climb.
  while player.app.run.train.fronts[2] < 173 * units.step { player.skip(1) }
  player.expect_to_see([
    "2/5 Thimble Green, steep climb",
    "Car 4 ↘     Car 3 ↘     Car 2 ↗↗    Car 1 ↗↗    Engine ↗↗",
    `\═══\═══//══//══`,
  ])

  screen = player.screen()
  expect screen.count("↗↗") == 4  // Three vehicles have it, and so does the post.
  expect screen.count("▗▄▄▄▄▄▄▄▄▖") == 4
  player.expect_to_see(["█░░█▄▟▄██▖", "Due in", "Approach", "[Half]", "[Off]"])
}

test "at 80 by 20, the briefing, the pause and the line of keys each list B, and show whole" {
  terrain = each(Terrain.all)
  var player = Player.new(7, terrain, :briefing, size: (80, 20))
  for (keys, last_line) in [("", "Enter drive"), ("\rp", "Enter carry on")] {
    player.press(keys)
    player.expect_to_see(briefing.text(terrain).lines())
    player.expect_to_see(["B               emergency brake", last_line, "╰{"─".repeat(62)}╯"])
  }

  player.press("\r")
  player.expect_to_see([
    "←→ throttle   ↓↑ brake   Space stop/release   B emergency   P pause or quit",
  ])
}
