import ./fixtures { changing_at, emergency_brake, endless, level_track }
import ./route
import ./units

fn Train.run(edit self, controls: Controls, ticks: Int, track: Track = level_track) {
  for _ in 0..ticks { @tick(controls, track) }
}

fn cruising(throttle: Throttle) -> Train {
  var train = Train.new()
  train.run(Controls { throttle }, 400)
  train
}

test "a train that's left alone stays where it is" {
  var train = Train.new()
  train.run(Controls {}, 100)
  expect train.fronts == Train.new().fronts
}

test "the engine takes up the slack, and the cars start one by one" {
  var train = Train.new(), started = List<Int>()
  for _ in 0..100 {
    before = started.size
    train.tick(Controls { throttle: :crawl }, level_track)
    for vehicle in 0..vehicle_count {
      if not train.is_still(vehicle) { _ = started.push_unique(vehicle) }
    }

    expect started.size <= before + 1
  }

  expect started == [0, 1, 2, 3, 4]
}

test "each notch pulls the whole train, stretched out, up to its own speed" {
  throttle = each(Throttle.crawl, :half, :full)
  train = cruising(throttle)
  expect train.speeds.all(speed => (speed - throttle.top_speed).abs() < 50)
  for car in 1..=car_count { expect train.stretch(car) > slack - 100 }
}

test "the cars bunch up under the brake, and rebound after the engine halts" {
  var train = cruising(:full)
  while not train.is_still(engine) { train.tick(Controls { handle: :full }, level_track) }
  halted = train
  for car in 1..=car_count { expect halted.stretch(car) < buffer_travel }

  train.run(Controls { handle: :full }, 100)
  expect train.fronts[engine] == halted.fronts[engine]
  expect train.fronts[car_count] < halted.fronts[car_count] - slack / 2
}

// How far a vehicle goes, once the throttle is shut and the handle is moved, until all is still.
fn stopping_distance(take train: Train, handle: Handle, vehicle: Vehicle) -> Int {
  start = train.fronts[vehicle]
  train.run(Controls { handle }, 3000)
  expect train.speeds == [0; vehicle_count]
  train.fronts[vehicle] - start
}

test "each notch stops the train sooner, and Light takes the briefing's 35 steps or so" {
  steps = Handle.all.map(handle => stopping_distance(cruising(:full), handle, engine) / units.step)
  expect steps == [403, 33, 20, 16]
}

test "a car isn't slowed by its brake until the pressure reaches it" {
  var braked = cruising(:full), coasting = cruising(:full)
  for tick in 0..=2 * brake.ticks_apart {
    braked.tick(Controls { handle: :full }, level_track)
    coasting.tick(Controls {}, level_track)
    for vehicle in 0..vehicle_count {
      expect (braked.speeds[vehicle] < coasting.speeds[vehicle]) == (tick >= vehicle * 6)
    }
  }
}

// Returns the speed that each vehicle loses in each tick. The train is spread out afresh each time,
// so that no vehicle feels its neighbors.
fn speeds_lost(handles: [Handle]) -> List<List<Int>> {
  speed = 5000
  var train = Train.new(), fronts = train.fronts, lost = List<List<Int>>()
  for car in 1..=car_count { fronts[car] -= car * slack / 4 }
  for handle in handles {
    train = Train { fronts, speeds: [speed; vehicle_count], brake: train.brake }
    train.tick(Controls { handle }, level_track)
    lost.push(train.speeds.map(after => speed - after))
  }

  lost
}

test "every move of the handle, on or off, is felt by each car 6 ticks after the one ahead" {
  (from, to) = (each(Handle.all), each(Handle.all))
  settled = 60
  lost = speeds_lost(List.filled(settled, from) + List.filled(60, to))
  for vehicle in 0..vehicle_count {
    first_felt = lost[settled..].find_where(now => now[vehicle] != lost[settled - 1][vehicle])
    expect first_felt == if from == to { none } else { vehicle * 6 }
  }
}

test "each car is slowed as the one ahead was, however the handle is worked" (
  moves: List<(Handle, u8)>,
) {
  lost = speeds_lost(moves.flat_map(((handle, ticks)) => List.filled(ticks % 40, handle)))
  for tick in 6..lost.size {
    for car in 2..=car_count { expect lost[tick][car] == lost[tick - 6][car - 1] }
  }
}

test "a bump keeps the train's momentum" (speeds: [i16; vehicle_count]) {
  var after: PerVehicle = [0; vehicle_count]
  for vehicle, speed in speeds { after[vehicle] = speed }
  Train.new().bump(edit after)
  expect 2 * after[engine] + after.sum()
    == 2 * Int(speeds[engine]) + speeds.sum(speed => Int(speed))
}

test "however it was driven, the train never runs away, and any brake brings it to rest" (
  moves: List<(Controls, u8)>,
) {
  var train = Train.new()
  for (controls, ticks) in moves {
    for _ in 0..ticks {
      train.tick(controls, level_track)
      expect train.speeds.all(speed => speed.abs() < 2 * Throttle.full.top_speed)
    }
  }

  train.run(Controls { handle: each(Handle.light, :firm, :full) }, 400)
  expect train.speeds == [0; vehicle_count]
}

const vehicles = List.filled_by(vehicle_count, index => Vehicle(index))

const train_weight = vehicles.sum(vehicle => weight(vehicle))

// The momentum that the whole train loses in a tick while it's moving, by each vehicle's own brake.
fn Train.resistance(self) -> Int {
  vehicles.sum(vehicle => {
    weight(vehicle) * (rolling_drag + @brake.pressure(vehicle) * consist.brake_grip(vehicle))
  })
}

test "wherever the levers are left, the train comes to rest unless the pull beats the brakes" (
  moves: List<(Controls, u8)>,
) {
  var driven = Train.new()
  for (controls, ticks) in moves { driven.run(controls, ticks) }
  for throttle in Throttle.all {
    for handle in Handle.all {
      var train = copy driven
      train.run(Controls { throttle, handle }, 2000)
      if throttle.pull * weight(engine) > train.resistance() {
        expect train.speeds.all(speed => speed > throttle.top_speed / 2)
      } else {
        expect train.speeds == [0; vehicle_count]
      }
    }
  }
}

fn Train.momentum(self) -> Int { vehicles.sum(vehicle => weight(vehicle) * @speeds[vehicle]) }

test "bunched or stretched, a moving train gains just its pull and loses just its own brakes" {
  first = Controls { throttle: each(Throttle.all), handle: each(Handle.all) }
  second = Controls { throttle: each(Throttle.all), handle: each(Handle.all) }
  var train = cruising(each(Throttle.half, :full))
  for controls in List.filled(35, first) + List.filled(100, second) {
    // A vehicle that stops within a tick doesn't use all of its friction.
    if train.speeds.any(speed => speed < 1000) { break }

    before = train
    train.tick(controls, level_track)
    gain = (controls.throttle.top_speed - before.speeds[engine]).clamp(0, controls.throttle.pull)
    change = weight(engine) * gain - train.resistance()

    // Speeds are whole numbers, so the engine can't take up quite all of its buffer's push.
    push = max(buffer_travel - before.stretch(1), 0) / buffer_softness
    expect train.momentum() == before.momentum() + change - push % weight(engine)
  }
}

test "from 9 steps a second, Light stops the engine sooner on a climb and later on a fall" {
  (slope, steps) =
    each((Slope.steep_climb, 25), (:climb, 29), (:level, 34), (:fall, 40), (:steep_fall, 50))
  var train = cruising(:full)
  start = train.fronts[engine]
  train.run(Controls { handle: :light }, 3000, endless(slope))
  expect (train.fronts[engine] - start - steps * units.step).abs() <= 2 * units.step
}

test "the throttle never holds the train back, so a steep fall takes it from 9 to 12 in 10 s" {
  var train = cruising(:full)
  train.run(Controls { throttle: each(Throttle.all) }, 200, endless(:steep_fall))
  expect train.speeds.all(speed => (speed - 12_000).abs() < 50)
}

test "Light holds the train on a fall, and without it the train rolls away" {
  (slope, speed_reached) = each((Slope.steep_fall, 3000), (:fall, 1000))
  track = endless(slope)
  var train = cruising(each(Throttle.crawl, :half, :full))
  while not train.is_still(engine) { train.tick(Controls { handle: :full }, track) }
  train.run(Controls { handle: :full }, each(0, 20, 200), track)
  train.run(Controls { handle: :light }, 200, track)
  for _ in 0..1200 {
    train.tick(Controls { handle: :light }, track)
    expect train.speeds == [0; vehicle_count]
  }

  // It's not exact, as the brake is slow to let go, and the buffers push off the cars it still
  // holds.
  train.run(Controls {}, 200, track)
  expect (train.speeds[engine] - speed_reached).abs() < 300
}

// Each coupling is a quarter of a step from taut, and the middle of one vehicle is just here.
fn spread_out(vehicle: Vehicle, middle: Int, speed: Int) -> Train {
  var fronts: PerVehicle = [0; vehicle_count]
  for other in 0..vehicle_count {
    fronts[other] = middle + 50_000 + (vehicle - other) * 125_000
  }

  Train { fronts, speeds: [speed; vehicle_count], brake: Brake.new() }
}

test "each vehicle feels the slope under its own middle" {
  (vehicle, middle) = (Vehicle(each(0..vehicle_count)), each(-1, 0))
  (before, beyond) = (each(Slope.all), each(Slope.all))
  var train = spread_out(vehicle, middle, 5000)
  train.tick(Controls {}, changing_at(0, before, beyond))

  // A gain of 0.2 steps a second in a second is 10 in a tick, and the drag takes 5.
  speeds = [4975, 4985, 4995, 5005, 5015]
  for other in 0..vehicle_count {
    is_beyond = other < vehicle or (other == vehicle and middle == 0)
    expect train.speeds[other] == speeds[Int(if is_beyond { beyond } else { before })]
  }
}

test "from a settled start on a climb, the engine stands and the cars roll back until taut" {
  var train = Train.new()
  train.run(Controls {}, 600, endless(each(Slope.climb, :steep_climb)))
  expect train.fronts[engine] == 0 and train.speeds == [0; vehicle_count]
  for car in 1..=car_count { expect train.stretch(car) == slack }
}

fn Train.expect_to_stop_and_stay(edit self, handle: Handle, ticks_allowed: Int, track: Track) {
  @run(Controls { handle }, ticks_allowed, track)

  // The second tick changes nothing at all, so nor will any after it.
  for _ in 0..2 {
    @tick(Controls { handle }, track)
    expect @speeds == [0; vehicle_count]
  }
}

test "however it was driven on a slope, any brake brings the train to rest and holds it" (
  moves: List<(Controls, u8)>,
  change: u8,
  before: Slope,
  beyond: Slope,
) {
  track = changing_at(Int(change) - 30, before, beyond)
  var train = Train.new()
  for (controls, ticks) in moves { train.run(controls, ticks, track) }

  // Even on a steep fall, Light takes over 40 off the train's speed in a tick.
  ticks_allowed = 400 + train.speeds[engine] / 40
  train.expect_to_stop_and_stay(each(Handle.light, :firm, :full), ticks_allowed, track)
}

test "any brake stops and holds a train that's across any change of slope" {
  (before, beyond) = (each(Slope.all), each(Slope.all))
  for throttle in Throttle.all {
    running = cruising(throttle)
    for handle in [Handle.light, :firm, :full] {
      for steps_ahead in -30..50 {
        var train = copy running
        change = running.fronts[engine] / units.step + steps_ahead
        train.expect_to_stop_and_stay(handle, 500, changing_at(change, before, beyond))
      }
    }
  }
}

test "on a slope, the train comes to rest unless the pull and the slope beat the brakes" {
  (slope, throttle, handle) = (each(Slope.all), each(Throttle.all), each(Handle.all))
  var train = cruising(each(Throttle.shut, :crawl, :full))
  train.run(Controls { throttle, handle }, 20_000, endless(slope))
  push = throttle.pull * weight(engine) + slope.gain * train_weight
  if (slope, throttle, handle) is (:climb, :half, :light) {
    // These all but balance, and the couplings' rattle keeps the train just creeping.
    expect (push, train.resistance()) == (440, 445)
    start = train.fronts[engine]
    train.run(Controls { throttle, handle }, 1200, endless(slope))
    expect 0 < train.fronts[engine] - start < units.step / 2
  } else {
    expect (train.speeds == [0; vehicle_count]) == (push <= train.resistance())
  }
}

test "on a climb, Light against Half hardly slows a moving train" {
  // This line's first station is on a climb.
  track = route.lay_track(route.generate(0, :hills))
  var train = Train.new()
  train.run(Controls { throttle: :half }, 15 * 20, track)
  expect units.in_steps(train.speeds[engine] * 20) == "4.5"
  train.run(Controls { throttle: :half, handle: :light }, 20 * 20, track)
  expect units.in_steps(train.speeds[engine] * 20) == "4.1"
}

test "the emergency brake grips no harder than Full, once that has built up" {
  var full = cruising(:full)
  full.run(Controls { throttle: :full, handle: :full }, 54, endless(:steep_fall))
  var emergency = copy full
  expect not full.is_still(engine)
  for _ in 0..100 {
    full.tick(Controls { handle: :full }, level_track)
    emergency.tick(emergency_brake, level_track)
    expect emergency.fronts == full.fronts
  }
}
