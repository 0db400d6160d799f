import ./fixtures { halt }
import ./journey { Journey }
import ./levers { Controls }
import ./player { Player, up }
import ./route { Terrain }

// The keys on every screen

// What a key does to the session, apart from working the levers.
type Outcome = stays | goes_to(app.Phase) | starts_line(u32) | swaps_terrain(app.Phase) | quits

table outcome_on_line_7(phase: app.Phase, key: Str) -> Outcome {
  :briefing                         | "\r"                  => :goes_to(:driving)
  :driving                          | "p" or "q" or "\x1b"  => :goes_to(:paused)
  :paused                           | "p" or "\r" or "\x1b" => :goes_to(:driving)
  :ending(_)                        | "p" or "q" or "\x1b"  => :goes_to(:finished)
  :paused or :finished              | "r"                   => :starts_line(7)
  :finished                         | "\r"                  => :starts_line(8)
  :briefing                         | "h"                   => :swaps_terrain(:briefing)
  :finished                         | "h"                   => :swaps_terrain(:driving)
  :briefing or :paused or :finished | "q"                   => :quits
  _                                 | _                     => :stays
}

fn at_the_start(line: u32, terrain: Terrain, phase: app.Phase) -> App {
  App { line_number: line, run: Journey.new(route.generate(line, terrain)), phase }
}

test "on each screen, each key does its own job and nothing else" {
  phase = each(app.Phase.briefing, :driving, :paused, :ending(5), :finished)
  key = each("\r", "\x1b", "p", "P", "q", "Q", "r", "R", "h", "H", "x")
  (terrain, other) = each((Terrain.level, Terrain.hills), (:hills, :level))
  var player = Player.new(7, terrain)
  player.get_under_way(phase)
  before = player.app
  player.press(key)

  outcome = outcome_on_line_7(phase, key.lower_ascii())
  expect player.session.has_quit() == (outcome is :quits)
  player.expect_app(match outcome {
    :stays | :quits => before
    :goes_to(next) => App { ..before, phase: next }
    :starts_line(line) => at_the_start(line, terrain, :driving)
    :swaps_terrain(next) => at_the_start(7, other, next)
  })
}

test "behind a notice, neither the levers nor the train nor the clock can move" {
  var player = Player.new(7)
  player.get_under_way(each(app.Phase.briefing, :paused, :finished))
  before = player.app
  player.press(each("a", "s", " ", "b", "B", up))
  player.wait(3)
  player.expect_app(before)
}

// The briefing and the pause

test "the briefing and the pause show whole, with B among the keys, and this terrain's advice" {
  (terrain, line, other, advice) = each(
    (Terrain.level, "line 7", "hills", "about 35 steps"),
    (:hills, "hill line 7", "level", "25 steps up a steep climb"),
  )
  var player = Player.new(7, terrain, :briefing, size: (80, each(20, 24)))
  for (pressed, title, choices) in [
    ("", "The Smallest Station", "Enter drive   H {other}   Q quit"),
    ("\rp", "Paused on {line}", "Enter carry on   R start again   Q quit"),
  ] {
    player.press(pressed)
    player.expect_to_see(briefing.text(terrain).lines())
    player.expect_to_see([title, "B               emergency brake", advice, choices])
    player.expect_to_see(["╰{"─".repeat(62)}╯"])
    expect player.screen().contains("35 steps") == (terrain is :level)
  }

  player.press("\r")
  expect player.app.phase is :driving
}

test "nothing happens until the briefing has been read" {
  var player = Player.new(phase: :briefing)
  player.press("ddd")
  player.wait(100)
  expect player.screen().contains("spill the tea.") and player.controls() == Controls {}
  expect player.app.run.calls == App.new(1, :level, :briefing).run.calls
  player.press("\r")
  expect player.app.phase is :driving
}

test "H swaps the line on the briefing, and does nothing while driving or paused" {
  var player = Player.new(7, phase: :briefing)
  player.expect_to_see(["Due in 35 s", "H hills", "about 35 steps"])
  player.press("h")
  player.expect_to_see(["The Smallest Station", "Due in 39 s", "H level"])
  player.press("H")
  player.expect_to_see(["The Smallest Station", "Due in 35 s"])
  player.press("h\rhph")
  player.expect_to_see(["Paused on hill line 7"])
  player.press("r")
  player.expect_app(at_the_start(7, :hills, :driving))
}

test "a pause stops the train and the clock, and then they carry on" {
  var player = Player.new(), unpaused = Player.new()
  player.press("dd")
  player.wait(30)
  player.press(each("p", "q", "\x1b"))
  player.wait(100)
  player.expect_to_see(["Paused"])
  player.press("\r")
  player.wait(30)

  unpaused.press("dd")
  unpaused.wait(60)
  expect player.app.run.train.fronts == unpaused.app.run.train.fronts
  expect player.app.run.calls == unpaused.app.run.calls
}

test "it takes a second Q to quit a journey" {
  var player = Player.new()
  player.press("q")
  expect not player.session.has_quit()
  player.press("q")
  expect player.session.has_quit()
}

// The record

test "the record comes up after the last station, and offers this line or the next" {
  var player = Player.new(only_station: halt(-9, [1]))
  player.wait(25 + 39)
  expect player.screen().contains("End of the line") and not player.screen().contains("record")
  player.wait(1)
  player.expect_to_see(["Journey record for line 1"])
  player.expect_to_see(["Flawless."])

  (key, line) = each(("r", 1), ("\r", 2))
  player.press(key)
  expect player.app.run.calls.map(call => call.station)
    == route.generate(u32(line), :level).stations
  player.expect_to_see(["1/5"])
}

test "the line after the last number is line 0" {
  var player = Player.new(4_294_967_295, phase: :finished)
  player.press("\r")
  player.expect_app(App.new(0, :level, :driving))
}

test "the whole record is on the screen" {
  var player = Player.new(size: (80, each(24, 20)))
  player.press("ddd")
  while player.app.phase is not :finished { player.skip(1) }
  screen = player.screen()
  for line in record.lines(player.app.run) { expect screen.contains(line) }
  for station in route.generate(1, :level).stations { expect screen.contains(station.name) }
}

test "at 80 by 20, a hill line's whole record shows, and H leaves no trace of the hills" {
  var player = Player.new(7, :hills, size: (80, 20))
  player.press("ddd")
  while player.app.phase is not :finished { player.skip(1) }
  player.expect_to_see(record.lines(player.app.run))
  player.expect_to_see([
    "Journey record for hill line 7",
    "Narrowly ↘ ",
    "Thimble Green ↗↗ ",
    "Stamp End ↗ ",
    "Barely-on-Sea → ",
    "Great Smidgen ↘↘ ",
    "Enter next line   R this line again   H level   Q quit",
  ])

  player.press("h")
  var level = Player.new(7, size: (80, 20))
  expect player.screen() == level.screen() and player.screen().contains("Due in 35 s")
  for text in ["↗", "↘", " → ", "level"] { expect not player.screen().contains(text) }
}
