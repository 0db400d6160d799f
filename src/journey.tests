import ./brake
import ./driver
import ./fixtures { emergency_brake, halt, hill_journey, level_journey }
import ./legs
import ./track { Slope }

fn Journey.run(edit self, controls: Controls, ticks: Int) {
  for _ in 0..ticks { @tick(controls) }
}

test "each passenger at a platform needs a stop of their own" {
  var journey = level_journey([halt(-9, [1, 3])])
  journey.run(Controls {}, 100)
  expect journey.calls[0].doors == [:alighted, :unwanted, :waiting, :unwanted]
  expect journey.next_call() == 0 and journey.calls[0].next_car() == 3
}

test "a train that never stops misses every door, and its journey ends" {
  var journey = Journey.new(route.generate(1, :level))
  journey.run(Controls { throttle: :full }, 2400)
  expect journey.next_call() is none
  expect journey.calls.map(call => call.missed_doors()) == [1, 1, 2, 2, 3]
}

test "lateness is counted against the next station only, and stops when it's done" {
  var journey = level_journey([halt(-9, [1]), halt(100, [1]), halt(200, [1])])
  journey.run(Controls {}, 25 + 11 * ticks_per_second - 1)
  expect journey.calls.map(call => call.seconds_in_hand()) == [9, 0, 10]
  expect journey.calls.all(call => call.seconds_late() == 0)
  journey.run(Controls {}, 1)
  expect journey.calls.map(call => call.seconds_late()) == [0, 1, 0]
}

test "a careful driver sets everyone down on time, and spills nothing" (seed: u32) {
  set_time_limit(120s)
  expect driver.drives_flawlessly(route.generate(seed, :level))
}

test "every leg that a line can have is driven flawlessly, with under 10 seconds in hand" {
  set_time_limit(120s)
  for line in legs.lines_with_every_leg() {
    journey = driver.driven_well(route.generate(line, :level))
    expect driver.is_flawless(journey)
    for call in journey.calls { expect 0 <= call.seconds_in_hand() < 10 }
  }
}

test "a careful driver makes no mistake on a hill line" (seed: u32) {
  set_time_limit(120s)
  expect driver.drives_flawlessly(route.generate(seed, :hills))
}

test "tea can be saved even when braking begins where a steep fall meets a climb" {
  expect driver.drives_flawlessly(route.generate(4_294_960_067, :hills))
}

test "every leg is driven flawlessly on a hill line that has it" {
  set_time_limit(120s)
  for line in legs.share_of_lines(each(0..4), 4) {
    expect driver.drives_flawlessly(route.generate(line, :hills))
  }
}

// These are the hardest, as braking begins on two slopes. slow/hill_legs.sh tries all the others.
test "the shortest legs are driven flawlessly on every slope, coming from every other" {
  set_time_limit(120s)
  for line in legs.share_of_lines(each(0..4), 4) {
    if not legs.of(route.generate(line, :level).stations).any(leg => leg.run == 70) { continue }

    expect legs.is_flawless_on_any_slopes(line)
  }
}

test "Space from a crawl, as early as the README advises, lets the passenger off" {
  (car, early) = each((1, units.step / 2), (4, 2 * units.step))
  station = halt(20, [car])
  var journey = level_journey([station])
  while door.alignment(journey.train, car, station.platform) is :short(gap) and gap > early {
    journey.tick(Controls { throttle: :crawl })
  }

  journey.run(Controls { handle: :full }, 200)
  expect journey.calls[0].door(car) is :alighted
}

test "Light stops a crawl and lets the passenger off, even if the throttle is left open" {
  station = halt(20, [1])
  var journey = level_journey([station])
  while door.alignment(journey.train, 1, station.platform) is :short(gap) and gap > 4 * units.step {
    journey.tick(Controls { throttle: :crawl })
  }

  journey.run(Controls { throttle: :crawl, handle: :light }, 400)
  expect door.alignment(journey.train, 1, station.platform) is :beside
  expect journey.calls[0].door(1) is :alighted
}

fn Journey.tea_left(self) -> Int { @cups.sum(cup => cup.spoons) }

test "snatching the slack spills tea, and so does braking hard, but not the light brake" {
  var snatched = level_journey([halt(1000, [1])])
  snatched.run(Controls { throttle: :full }, 100)
  expect snatched.calls[0].spilled > 0

  var journey = level_journey([halt(1000, [1])])
  journey.run(Controls { throttle: :half }, 100)
  journey.run(Controls { throttle: :full }, 200)
  expect journey.calls[0].spilled == 0
  handle = each(brake.Handle.light, :full)
  journey.run(Controls { handle }, 300)
  expect (journey.calls[0].spilled > 0) == (handle is :full)
}

test "the record counts just what left the cups" (moves: List<(Controls, u8)>) {
  var journey = level_journey([halt(1_000_000, [1])])
  for (controls, ticks) in moves {
    journey.run(controls, Int(ticks))
    expect journey.calls[0].spilled + journey.tea_left() == 32
  }
}

test "tea spills in just the cars that are jolted" (moves: List<(Controls, u8)>) {
  // The first move snatches the slack, so that every run spills something.
  snatch = (Controls { throttle: :full }, u8(100))
  var journey = level_journey([halt(1_000_000, [1])])
  for (controls, ticks) in [snatch] + moves {
    for _ in 0..ticks {
      before = journey
      journey.tick(controls)
      for car in 1..=car_count {
        is_jolted = (journey.train.speeds[car] - before.train.speeds[car]).abs() > 2200
        had = before.cup(car).spoons
        expect (journey.cup(car).spoons < had) == (is_jolted and had > 0)
      }
    }
  }

  expect journey.tea_left() < 32
}

test "the cups are topped up after each station, and a finished record stays as it is" {
  var journey = level_journey([halt(20, [1])])
  while journey.next_call() is not none { journey.tick(Controls { throttle: :full }) }
  finished = journey.calls
  expect finished[0].spilled > 0 and journey.tea_left() == 32
  journey.run(Controls { handle: :full }, 300)
  expect journey.calls == finished
}

test "a splash dies down even if the journey ends during it" {
  var journey = level_journey([halt(-9, [1])])
  while journey.next_call() is not none { journey.tick(Controls { throttle: :full }) }
  expect journey.cups.any(cup => cup.is_splashing())
  journey.run(Controls { throttle: :full }, ticks_per_second)
  expect not journey.cups.any(cup => cup.is_splashing())
}

// Crawls up to a station, and presses Space at the first tick that leaves its door this far past.
fn overshot(station: Station, distance: Int) -> Journey {
  var crawling = hill_journey([station])
  loop {
    crawling.tick(Controls { throttle: :crawl })
    var stopped = copy crawling
    stopped.run(Controls { handle: :full }, 100)
    alignment = door.alignment(stopped.train, station.cars[0], station.platform)
    if alignment is :past(past) and past >= distance { return stopped }
  }
}

test "on a steep climb, releasing the brake saves a door that's half a step past" {
  var journey = overshot(halt(70, [4], :steep_climb), units.step * 9 / 20)
  stopped = journey.train
  expect stopped.speeds == [0; vehicle_count] and journey.calls[0].door(4) is :waiting
  for _ in 0..10 * ticks_per_second {
    before = journey.train.fronts[4]
    journey.tick(Controls {})
    expect journey.train.fronts[consist.engine] == stopped.fronts[consist.engine]
    if journey.train.fronts[4] != before { expect journey.calls[0].door(4) is :waiting }
  }

  expect journey.calls[0].door(4) is :alighted and journey.calls[0].spilled == 0
  rolled_back = stopped.fronts[4] - journey.train.fronts[4]
  expect (rolled_back - units.step * 11 / 10).abs() < units.step / 10
  for car in 1..=car_count { expect journey.train.stretch(car) == consist.slack }
}

test "on either climb, cars that roll back come to rest, so that their doors can open" {
  var running = hill_journey([halt(1000, [4], each(Slope.climb, :steep_climb))])
  throttle = each(levers.Throttle.crawl, :half, :full)
  running.run(Controls { throttle }, 1000)
  for handle in [brake.Handle.light, :firm, :full] {
    for _ in 0..30 {
      running.tick(Controls { throttle })
      var journey = copy running
      journey.run(Controls { handle }, 300)
      journey.run(Controls {}, 30 * ticks_per_second)
      expect journey.train.speeds == [0; vehicle_count]
      for car in 1..=car_count { expect journey.train.stretch(car) == consist.slack }
    }
  }
}

test "after a hard stop on a climb, a release can edge the engine forward and lose a door" {
  var journey = Journey.new(route.generate(134, :hills))
  platform = journey.calls[0].station.platform
  while door.alignment(journey.train, 1, platform) is :short(gap) and gap > 86 * units.step / 10 {
    journey.tick(Controls { throttle: :full })
  }

  expect door.alignment(journey.train, 1, platform) is :short(gap) and units.in_steps(gap) == "8.6"
  journey.run(emergency_brake, 5 * 20)
  journey.run(Controls { handle: :full }, 5 * 20)
  expect door.alignment(journey.train, 1, platform) is :past(gap) and units.in_steps(gap) == "0.7"
  expect journey.calls[0].door(1) is :waiting

  stopped_at = journey.train.fronts[consist.engine]
  journey.run(Controls {}, 10 * 20)
  expect 0 < journey.train.fronts[consist.engine] - stopped_at < units.step / 10
  expect journey.calls[0].door(1) is :missed
}

// Returns how far the engine goes before it halts, and all the tea that's spilled in the stop.
fn stop_from(throttle: levers.Throttle, controls: Controls) -> (Int, Int) {
  var journey = level_journey([halt(1000, [1])])
  journey.run(Controls { throttle: :crawl }, 200)
  journey.run(Controls { throttle }, 400)
  expect journey.calls[0].spilled == 0
  start = journey.train.fronts[consist.engine]
  journey.run(controls, 100)
  expect journey.train.is_still(consist.engine)
  journey.run(Controls { handle: :full }, 200)
  (journey.train.fronts[consist.engine] - start, journey.calls[0].spilled)
}

test "from 9 steps a second, Space takes about 17 steps, and the emergency brake under 12" {
  (usual, _) = stop_from(:full, Controls { handle: :full })
  expect (usual - 17 * units.step).abs() < units.step / 2
  (distance, spilled) = stop_from(:full, emergency_brake)
  expect distance < 12 * units.step and spilled > 0
}

test "from a crawl, the emergency brake takes under 0.3 steps, and spills nothing" {
  (distance, spilled) = stop_from(:crawl, emergency_brake)
  expect distance < units.step * 3 / 10 and spilled == 0
}
