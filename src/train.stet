// How the train moves. Each vehicle has its own position and speed, and feels its neighbors only
// through the buffers and the couplings.
import ./brake { Brake, Handle }
import ./consist { Car, Vehicle, bunched_pitch, car_count, engine, slack, vehicle_count, weight }

// The engine gains `pull` in speed at each tick, until it reaches `top_speed`.
pub table Throttle | label: Str | pull: Int | top_speed: Int | wider: Throttle
    | narrower: Throttle {
  shut  | "Shut"  | 0   | 0    | :crawl | :shut
  crawl | "Crawl" | 120 | 1400 | :half  | :shut
  half  | "Half"  | 170 | 4500 | :full  | :crawl
  full  | "Full"  | 240 | 9000 | :full  | :half
}

pub data Controls { throttle: Throttle = :shut, handle: Handle = :off }

// Shuts the throttle and puts the brake full on, or releases the brake if that's done already.
pub fn Controls.stopped_or_released(self) -> Controls {
  stopped = Controls { throttle: :shut, handle: :full }
  if self == stopped { Controls {} } else { stopped }
}

const rolling_drag = 5

// The buffers' springs act over this much of the slack, and the rest is free.
const buffer_travel = slack / 2
const buffer_softness = 28

// The share of their closing speed with which two vehicles part after a bump.
const bounce_percent = 50

// A bump can set off another in the same tick, in either direction.
const bump_rounds = 4

type PerVehicle = [Int; vehicle_count]

pub type Train {
  // Where the front of each vehicle is.
  pub readonly fronts: PerVehicle,
  pub readonly speeds: PerVehicle,
  pub readonly brake: Brake,
}
  // No coupling stretches beyond its slack, and no car runs into the one ahead.
  claim every car in 1..=car_count {
    bunched_pitch <= @fronts[car - 1] - @fronts[car] <= bunched_pitch + slack
  }

// A train at rest, with its buffers just touching and the front of its engine at 0.
pub fn Train.new() -> Train {
  var fronts: PerVehicle = [0; vehicle_count]
  for car in 1..vehicle_count { fronts[car] = -car * (bunched_pitch + buffer_travel) }
  Train { fronts, speeds: [0; vehicle_count], brake: Brake.new() }
}

// How much of its slack the coupling ahead of this car has paid out.
pub fn Train.stretch(self, car: Car) -> Int { @fronts[car - 1] - @fronts[car] - bunched_pitch }

pub fn Train.is_still(self, vehicle: Vehicle) -> Bool { @speeds[vehicle] == 0 }

pub fn Train.tick(edit self, controls: Controls) {
  // A vehicle counts as still exactly when it hasn't moved.
  claim every vehicle: Vehicle {
    @is_still(vehicle) == (@fronts[vehicle] == (old @fronts)[vehicle])
  }

  claim @fronts[engine] >= (old @fronts)[engine]
  claim @brake.follows(old @brake, controls.handle)

  @brake.tick(controls.handle)

  var speeds = @speeds
  pull(edit speeds[engine], controls.throttle)
  @push_buffers(edit speeds)
  @slow_down(edit speeds)
  for _ in 0..bump_rounds { @bump(edit speeds) }
  @hold_together(edit speeds)

  @speeds = speeds
  for vehicle in 0..vehicle_count { @fronts[vehicle] += speeds[vehicle] }
}

fn pull(edit speed: Int, throttle: Throttle) {
  if speed < throttle.top_speed { speed = min(speed + throttle.pull, throttle.top_speed) }
}

fn Train.push_buffers(self, edit speeds: PerVehicle) {
  for car in 1..=car_count {
    force = max(buffer_travel - @stretch(car), 0) / buffer_softness
    speeds[car - 1] += force / weight(car - 1)
    speeds[car] -= force / weight(car)
  }
}

// Friction can stop a vehicle, but never turns it round.
fn Train.slow_down(self, edit speeds: PerVehicle) {
  for vehicle in 0..vehicle_count {
    friction = rolling_drag + @brake.pressure(vehicle) * consist.brake_grip(vehicle)
    speeds[vehicle] -= speeds[vehicle].clamp(-friction, friction)
  }
}

// Bounces each pair of vehicles that is about to reach either end of its coupling.
fn Train.bump(self, edit speeds: PerVehicle) {
  for car in 1..=car_count {
    parting = speeds[car - 1] - speeds[car]
    if 0 <= @stretch(car) + parting <= slack { continue }

    share = parting * (100 + bounce_percent) / (100 * (weight(car - 1) + weight(car)))
    speeds[car - 1] -= share * weight(car)
    speeds[car] += share * weight(car - 1)
  }
}

// The bumps may not have died out within the tick, so this has the last word. The engine can't be
// dragged backward, and each car goes only as far as its coupling lets it.
fn Train.hold_together(self, edit speeds: PerVehicle) {
  claim speeds[engine] >= 0
  claim every car in 1..=car_count { 0 <= @stretch(car) + speeds[car - 1] - speeds[car] <= slack }

  speeds[engine] = max(speeds[engine], 0)
  for car in 1..vehicle_count {
    room = @stretch(car) + speeds[car - 1]
    speeds[car] = speeds[car].clamp(room - slack, room)
  }
}
