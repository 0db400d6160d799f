import ./units

fn Train.run(edit self, controls: Controls, ticks: Int) {
  for _ in 0..ticks { @tick(controls) }
}

fn cruising(throttle: Throttle) -> Train {
  var train = Train.new()
  train.run(Controls { throttle }, 400)
  train
}

test "a train that's left alone stays where it is" {
  var train = Train.new()
  train.run(Controls {}, 100)
  expect train.fronts == Train.new().fronts
}

test "the engine takes up the slack, and the cars start one by one" {
  var train = Train.new(), started = List<Int>()
  for _ in 0..100 {
    before = started.size
    train.tick(Controls { throttle: :crawl })
    for vehicle in 0..vehicle_count {
      if not train.is_still(vehicle) { _ = started.push_unique(vehicle) }
    }

    expect started.size <= before + 1
  }

  expect started == [0, 1, 2, 3, 4]
}

test "each notch pulls the whole train, stretched out, up to its own speed" {
  throttle = each(Throttle.crawl, :half, :full)
  train = cruising(throttle)
  expect train.speeds.all(speed => (speed - throttle.top_speed).abs() < 50)
  for car in 1..=car_count { expect train.stretch(car) > slack - 100 }
}

test "the cars bunch up under the brake, and rebound after the engine halts" {
  var train = cruising(:full)
  while not train.is_still(engine) { train.tick(Controls { handle: :full }) }
  halted = train
  for car in 1..=car_count { expect halted.stretch(car) < buffer_travel }

  train.run(Controls { handle: :full }, 100)
  expect train.fronts[engine] == halted.fronts[engine]
  expect train.fronts[car_count] < halted.fronts[car_count] - slack / 2
}

// How far a vehicle goes, once the throttle is shut and the handle is moved, until all is still.
fn stopping_distance(take train: Train, handle: Handle, vehicle: Vehicle) -> Int {
  start = train.fronts[vehicle]
  train.run(Controls { handle }, 3000)
  expect train.speeds == [0; vehicle_count]
  train.fronts[vehicle] - start
}

test "each notch stops the train sooner, and Light takes the briefing's 35 steps or so" {
  steps = Handle.all.map(handle => stopping_distance(cruising(:full), handle, engine) / units.step)
  expect steps == [403, 33, 20, 16]
}

test "a car isn't slowed by its brake until the pressure reaches it" {
  var braked = cruising(:full), coasting = cruising(:full)
  for tick in 0..=2 * brake.ticks_apart {
    braked.tick(Controls { handle: :full })
    coasting.tick(Controls {})
    for vehicle in 0..vehicle_count {
      expect (braked.speeds[vehicle] < coasting.speeds[vehicle]) == (tick >= vehicle * 6)
    }
  }
}

// Returns the speed that each vehicle loses in each tick. The train is spread out afresh each time,
// so that no vehicle feels its neighbors.
fn speeds_lost(handles: [Handle]) -> List<List<Int>> {
  speed = 5000
  var train = Train.new(), fronts = train.fronts, lost = List<List<Int>>()
  for car in 1..=car_count { fronts[car] -= car * slack / 4 }
  for handle in handles {
    train = Train { fronts, speeds: [speed; vehicle_count], brake: train.brake }
    train.tick(Controls { handle })
    lost.push(train.speeds.map(after => speed - after))
  }

  lost
}

test "every move of the handle, on or off, is felt by each car 6 ticks after the one ahead" {
  (from, to) = (each(Handle.all), each(Handle.all))
  settled = 60
  lost = speeds_lost(List.filled(settled, from) + List.filled(60, to))
  for vehicle in 0..vehicle_count {
    first_felt = lost[settled..].find_where(now => now[vehicle] != lost[settled - 1][vehicle])
    expect first_felt == if from == to { none } else { vehicle * 6 }
  }
}

test "each car is slowed as the one ahead was, however the handle is worked" (
  moves: List<(Handle, u8)>,
) {
  lost = speeds_lost(moves.flat_map(((handle, ticks)) => List.filled(ticks % 40, handle)))
  for tick in 6..lost.size {
    for car in 2..=car_count { expect lost[tick][car] == lost[tick - 6][car - 1] }
  }
}

test "a bump keeps the train's momentum" (speeds: [i16; vehicle_count]) {
  var after: PerVehicle = [0; vehicle_count]
  for vehicle, speed in speeds { after[vehicle] = speed }
  Train.new().bump(edit after)
  expect 2 * after[engine] + after.sum()
    == 2 * Int(speeds[engine]) + speeds.sum(speed => Int(speed))
}

test "however it was driven, the train never runs away, and any brake brings it to rest" (
  moves: List<(Controls, u8)>,
) {
  var train = Train.new()
  for (controls, ticks) in moves {
    for _ in 0..ticks {
      train.tick(controls)
      expect train.speeds.all(speed => speed.abs() < 2 * Throttle.full.top_speed)
    }
  }

  train.run(Controls { handle: each(Handle.light, :firm, :full) }, 400)
  expect train.speeds == [0; vehicle_count]
}

const vehicles = List.filled_by(vehicle_count, index => Vehicle(index))

// The momentum that the whole train loses in a tick while it's moving, by each vehicle's own brake.
fn Train.resistance(self) -> Int {
  vehicles.sum(vehicle => {
    weight(vehicle) * (rolling_drag + @brake.pressure(vehicle) * consist.brake_grip(vehicle))
  })
}

test "wherever the levers are left, the train comes to rest unless the pull beats the brakes" (
  moves: List<(Controls, u8)>,
) {
  var driven = Train.new()
  for (controls, ticks) in moves { driven.run(controls, ticks) }
  for throttle in Throttle.all {
    for handle in Handle.all {
      var train = copy driven
      train.run(Controls { throttle, handle }, 2000)
      if throttle.pull * weight(engine) > train.resistance() {
        expect train.speeds.all(speed => speed > throttle.top_speed / 2)
      } else {
        expect train.speeds == [0; vehicle_count]
      }
    }
  }
}

fn Train.momentum(self) -> Int { vehicles.sum(vehicle => weight(vehicle) * @speeds[vehicle]) }

test "bunched or stretched, a moving train gains just its pull and loses just its own brakes" {
  first = Controls { throttle: each(Throttle.all), handle: each(Handle.all) }
  second = Controls { throttle: each(Throttle.all), handle: each(Handle.all) }
  var train = cruising(each(Throttle.half, :full))
  for controls in List.filled(35, first) + List.filled(100, second) {
    // A vehicle that stops within a tick doesn't use all of its friction.
    if train.speeds.any(speed => speed < 1000) { break }

    before = train
    train.tick(controls)
    gain = (controls.throttle.top_speed - before.speeds[engine]).clamp(0, controls.throttle.pull)
    change = weight(engine) * gain - train.resistance()

    // Speeds are whole numbers, so the engine can't take up quite all of its buffer's push.
    push = max(buffer_travel - before.stretch(1), 0) / buffer_softness
    expect train.momentum() == before.momentum() + change - push % weight(engine)
  }
}
