// Stops and whole journeys, played from the start of a line.
import ./door
import ./driver
import ./fixtures { column_of, halt }
import ./levers { Controls, Levers }
import ./player { Player, down, left, right, up }
import ./record
import ./route { Terrain }
import ./units

// Following the advice

// The number that the screen shows just before these words.
fn Player.reading(edit self, words: Str) -> F64 {
  screen = @screen()
  (before, some(_)) = screen.cut_text(words) else panic("{words} isn't in {screen}")
  before.words().last()?.to_float() else panic("there's no number before {words}")
}

fn Player.wait_with_full_cups(edit self, ticks: Int) {
  for _ in 0..ticks {
    @wait(1)
    expect @screen().count("│██├╮") == 4
  }
}

// Waits until a reading is down to `limit`, and then takes some ticks to react.
fn Player.wait_for(edit self, limit: F64, words: Str, reaction: Int) {
  while @reading(words) > limit { @wait_with_full_cups(1) }
  @wait_with_full_cups(reaction)
}

test "README.md's first stop lets the passenger off in good time, and spills no tea" {
  (braking_point, reaction, seconds_in_hand) =
    each((37.0, 0, 9), (37.0, 4, 10), (37.0, 6, 10), (40.0, 0, 7))
  var player = Player.new(7, phase: :briefing)
  player.press("\rdd")
  player.wait_with_full_cups(2 * 20 + reaction)
  player.press("d")
  player.wait_for(braking_point, "steps to go", reaction)
  player.press("aaas")
  player.wait_for(1.9, "steps a second", reaction)
  player.press("wd")
  player.wait_for(0.5, "steps to go", reaction)
  player.press(" ")
  while player.app.run.next_call() == 0 { player.wait_with_full_cups(1) }

  call = player.app.run.calls[0]
  expect call.station.name == "Narrowly" and call.alighted() == 1 and call.spilled == 0
  expect call.seconds_in_hand() == seconds_in_hand
  player.expect_to_see(["2/5 Thimble Green"])
}

// Starts on Half, comes in to the first station at a steady Crawl, presses Space 0.4 seconds after
// the door reaches the platform, and waits 5 seconds.
fn Player.overshoot(edit self) {
  @press("dd")
  @wait(5 * 20)
  @press("a")
  station = @app.run.calls[0].station
  while door.alignment(@app.run.train, station.cars[0], station.platform) is :short(_) { @skip(1) }

  @wait(8)
  @press(" ")
  @wait(5 * 20)
}

test "on a climb, the screen says to roll a door back, and that lets its passenger off" {
  (line, overshoot, seconds) =
    each((u32(0), "Car 2's door is 0.7 steps past.", 8), (11, "Car 3's door is 0.6 steps past.", 6))
  var player = Player.new(line, :hills), ticks = 0
  player.overshoot()
  player.expect_to_see(["{overshoot} Stop, then release to roll it back."])
  player.press(" ")
  while player.app.run.next_call() == 0 and ticks < 20 * 20 {
    player.wait(1)
    ticks += 1
  }

  expect player.app.run.calls[0].alighted() == 1 and (ticks - seconds * 20).abs() <= 10
}

test "on the level, the screen says to drive on if a door won't spring back" {
  var player = Player.new(0)
  player.overshoot()
  player.expect_to_see(["Car 2's door is 0.9 steps past. If it won't spring back, drive on."])
}

// Whole journeys

// The one key that brings the levers nearer to where they're wanted.
fn key_toward(wanted: Controls, now: Levers) -> Text? {
  stopped = Controls { handle: :full }
  can_release = now.controls() == stopped and not now.release_wait.is_running()
  if wanted == now.controls() { return none }
  if wanted == stopped or can_release { return " " }
  if Int(wanted.throttle) < Int(now.throttle) { return left }
  if Int(wanted.handle) > Int(now.handle) { return down }
  if Int(wanted.handle) < Int(now.handle) { up } else { right }
}

test "a line can be driven flawlessly at the keyboard, with at most a key a tick" (line: u32) {
  set_time_limit(120s)
  var player = Player.new(line, each(Terrain.all))
  for _ in 0..600 * units.ticks_per_second {
    if player.app.phase is :finished { break }

    wanted = driver.choose_controls(player.app.run, player.controls())
    if key_toward(wanted, player.app.levers) is some(key) { player.press(key) }
    player.skip(1)
  }

  player.expect_to_see(["Demerits: 0", "Flawless."])
}

test "all down a line, each door opens over a platform that has its station's name" {
  var player = Player.new(), doors_opened = Set<(Int, Int)>()
  while player.app.run.next_call() is some(index) {
    player.app.levers = levers.set_at(driver.choose_controls(player.app.run, player.controls()))
    player.skip(1)
    call = player.app.run.calls[index]
    car = call.station.cars.first_where(car => call.door(car) == :open(1)) else continue
    doors_opened.add((index, car))  // A door that slams on the rebound opens more than once.

    screen = player.screen()
    lines = screen.lines()
    (heading, nameboard, floor, wheels, grass) =
      (lines[0], lines[5], lines[11], lines[12], lines[14])
    expect heading.contains("{index + 1}/5 {call.station.name}") and heading.contains("☺ Car {car}")
    expect nameboard.contains(call.station.name)
    expect (column_of("▀  ▀", floor) + 1 - column_of("██", wheels)).abs() < 2
    expect grass.count("☺") == call.station.cars.find(car)
  }

  expect doors_opened.size == 9
}

test "no run of keys breaks the game, or opens a door away from a platform" (
  moves: List<(u8, u8)>,
) {
  set_time_limit(120s)
  keys = ["d", "d", "a", "s", "w", " ", "b", "p", "r", "\r"]
  var player = Player.new(only_station: halt(each(-9, -7), [1, 2, 3, 4]))
  for (key, ticks) in moves.first_items(20) {
    player.press(keys[key % keys.size])
    if player.app.phase is :driving { player.skip(ticks % 64) }

    screen = player.screen()
    if player.app.phase is :driving and screen.contains("is open") {
      lines = screen.lines()
      floor = lines.find_where(line => line.contains("▀".repeat(10))) else panic("there's no train")
      platform = column_of("██", lines[floor + 1])
      expect lines[floor].char_list()[platform..platform + 2].any(char => char is ' ' | '☺')
    }
  }
}

// Presses these keys on line 7, one every half a second, over and over. Returns where the train
// ends up, and its record's totals.
fn outcome_of(keys: Str, terrain: Terrain) -> (List<Int>, Text) {
  var player = Player.new(7, terrain)
  while player.app.phase is :driving {
    for key in keys.chars {
      player.press("{key}")
      player.skip(10)
    }
  }

  lines = record.lines(player.app.run)
  totals = lines.first_where(line => line.starts_with("In all")) else panic("there are no totals")
  (copy player.app.run.train.fronts[..], totals.words().list().join(" "))
}

test "two recorded journeys end in the same place, with the same record" {
  keys = "dddxxxxxxxxxssswwwxxxx xxxxxxxx dxxxa"
  expect outcome_of(keys, :level)
    == ([14_402_145, 14_272_148, 14_142_148, 14_012_152, 13_882_156], "In all on time 9 100 spoons")
  expect outcome_of(keys, :hills)
    == ([14_450_027, 14_320_030, 14_190_038, 14_060_039, 13_930_045], "In all on time 9 89 spoons")
}
