// How the train moves. Each vehicle has its own position and speed, and feels its neighbors only
// through the buffers and the couplings.
import ./brake { Brake, Handle }
import ./consist { Car, Vehicle, bunched_pitch, car_count, engine, slack, vehicle_count, weight }

// The engine gains `pull` in speed at each tick, until it reaches `top_speed`.
pub table Throttle | label: Str | pull: Int | top_speed: Int | wider: Throttle
    | narrower: Throttle {
  shut  | "Shut"  | 0   | 0    | :crawl | :shut
  crawl | "Crawl" | 120 | 1400 | :half  | :shut
  half  | "Half"  | 170 | 4500 | :full  | :crawl
  full  | "Full"  | 240 | 9000 | :full  | :half
}

// Each notch pulls harder and goes faster than the one before, and the lever skips none of them.
claim every throttle: Throttle {
  next = throttle.wider
  throttle is :full
    or (next.pull > throttle.pull
      and next.top_speed > throttle.top_speed
      and next.narrower == throttle)
}

pub data Controls { throttle: Throttle = :shut, handle: Handle = :off }

// Shuts the throttle and puts the brake full on, or releases the brake if that's done already.
pub fn Controls.stopped_or_released(self) -> Controls {
  stopped = Controls { throttle: :shut, handle: :full }
  if self == stopped { Controls {} } else { stopped }
}

const rolling_drag = 5

// The buffers' springs act over this much of the slack, and the rest is free.
const buffer_travel = slack / 2
const buffer_softness = 28

// The share of their closing speed with which two vehicles part after a bump.
const bounce_percent = 50

// A bump can set off another in the same tick, in either direction.
const bump_rounds = 4

type PerVehicle = [Int; vehicle_count]

pub type Train {
  // Where the front of each vehicle is.
  pub readonly fronts: PerVehicle,
  pub readonly speeds: PerVehicle,
  pub readonly brake: Brake,
}
  // No coupling stretches beyond its slack, and no car runs into the one ahead.
  claim every car in 1..=car_count {
    bunched_pitch <= @fronts[car - 1] - @fronts[car] <= bunched_pitch + slack
  }
  claim @speeds[engine] >= 0

// A train at rest, with its buffers just touching and the front of its engine at 0.
pub fn Train.new() -> Train {
  var fronts: PerVehicle = [0; vehicle_count]
  for car in 1..vehicle_count { fronts[car] = -car * (bunched_pitch + buffer_travel) }
  Train { fronts, speeds: [0; vehicle_count], brake: Brake.new() }
}

// How much of its slack the coupling ahead of this car has paid out.
pub fn Train.stretch(self, car: Car) -> Int { @fronts[car - 1] - @fronts[car] - bunched_pitch }

pub fn Train.is_still(self, vehicle: Vehicle) -> Bool { @speeds[vehicle] == 0 }

// A vehicle's speed after a tick of friction, to which only its own brake contributes.
spec fn slowed(speeds: PerVehicle, brakes: Brake, vehicle: Vehicle) -> Int {
  speed = speeds[vehicle]
  loss = rolling_drag + brakes.pressure(vehicle) * consist.brake_grip(vehicle)
  if speed > 0 { max(speed - loss, 0) } else { min(speed + loss, 0) }
}

spec fn Train.are_buffers_clear(self) -> Bool {
  every car in 1..=car_count { @stretch(car) >= buffer_travel }
}

// A tick at these speeds takes no coupling past either end.
spec fn Train.has_room_for(self, speeds: PerVehicle) -> Bool {
  every car in 1..=car_count { 0 <= @stretch(car) + speeds[car - 1] - speeds[car] <= slack }
}

// No buffer is pressed in, and a tick under these brakes takes no coupling past either end.
spec fn Train.runs_freely(self, brakes: Brake) -> Bool {
  @are_buffers_clear() and every car in 1..=car_count {
    parting = slowed(@speeds, brakes, car - 1) - slowed(@speeds, brakes, car)
    0 <= @stretch(car) + parting <= slack
  }
}

pub fn Train.tick(edit self, controls: Controls) {
  // A vehicle counts as still exactly when it hasn't moved.
  claim every vehicle: Vehicle {
    @is_still(vehicle) == (@fronts[vehicle] == (old @fronts)[vehicle])
  }

  // Speeds are real movements, so a jolt that's worked out from them is real too.
  claim every vehicle: Vehicle {
    @fronts[vehicle] == (old @fronts)[vehicle] + @speeds[vehicle]
  }

  claim @fronts[engine] >= (old @fronts)[engine]
  claim @brake.follows(old @brake, controls.handle)

  // When nothing else acts on the vehicles, each is slowed by just the pressure that it now has.
  claim if controls.throttle is :shut and (old self).runs_freely(@brake) {
    every vehicle: Vehicle { @speeds[vehicle] == slowed(old @speeds, @brake, vehicle) }
  }

  @brake.tick(controls.handle)

  var speeds = @speeds
  pull(edit speeds[engine], controls.throttle)
  @push_buffers(edit speeds)
  @slow_down(edit speeds)
  spec unbumped = speeds
  for _ in 0..bump_rounds {
    invariant if @has_room_for(unbumped) { speeds == unbumped }

    @bump(edit speeds)
  }

  @hold_together(edit speeds)

  @speeds = speeds
  for vehicle in 0..vehicle_count { @fronts[vehicle] += speeds[vehicle] }
}

fn pull(edit speed: Int, throttle: Throttle) {
  if speed < throttle.top_speed { speed = min(speed + throttle.pull, throttle.top_speed) }
}

fn Train.push_buffers(self, edit speeds: PerVehicle) {
  claim if @are_buffers_clear() { speeds == old speeds }

  for car in 1..=car_count {
    force = max(buffer_travel - @stretch(car), 0) / buffer_softness
    speeds[car - 1] += force / weight(car - 1)
    speeds[car] -= force / weight(car)
  }
}

// Friction can stop a vehicle, but never turns it round.
fn Train.slow_down(self, edit speeds: PerVehicle) {
  claim every vehicle: Vehicle { speeds[vehicle] == slowed(old speeds, @brake, vehicle) }

  for vehicle in 0..vehicle_count {
    friction = rolling_drag + @brake.pressure(vehicle) * consist.brake_grip(vehicle)
    speeds[vehicle] -= speeds[vehicle].clamp(-friction, friction)
  }
}

// Bounces each pair of vehicles that is about to reach either end of its coupling.
fn Train.bump(self, edit speeds: PerVehicle) {
  claim if @has_room_for(old speeds) { speeds == old speeds }

  for car in 1..=car_count {
    parting = speeds[car - 1] - speeds[car]
    if 0 <= @stretch(car) + parting <= slack { continue }

    share = parting * (100 + bounce_percent) / (100 * (weight(car - 1) + weight(car)))
    speeds[car - 1] -= share * weight(car)
    speeds[car] += share * weight(car - 1)
  }
}

// The bumps may not have died out within the tick, so this has the last word. The engine can't be
// dragged backward, and each car goes only as far as its coupling lets it.
fn Train.hold_together(self, edit speeds: PerVehicle) {
  claim speeds[engine] >= 0
  claim @has_room_for(speeds)

  speeds[engine] = max(speeds[engine], 0)
  for car in 1..vehicle_count {
    room = @stretch(car) + speeds[car - 1]
    speeds[car] = speeds[car].clamp(room - slack, room)
  }
}
