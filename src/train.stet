// How the train moves. Each vehicle has its own position and speed, and feels its neighbors only
// through the buffers and the couplings.
import ./brake { Brake, Handle }
import ./consist { Car, Vehicle, bunched_pitch, car_count, engine, slack, vehicle_count, weight }
import ./levers { Controls, Throttle }
import ./track { Slope, Track }
import ./units

const rolling_drag = 5

// The buffers' springs act over this much of the slack, and the rest is free.
const buffer_travel = slack / 2
const buffer_softness = 28

// The share of their closing speed with which two vehicles part after a bump.
const bounce_percent = 50

// A bump can set off another in the same tick, in either direction, and it takes several for a
// braked car to bring up the heavier engine.
const bump_rounds = 8

type PerVehicle = [Int; vehicle_count]

// The most speed that friction can take from each vehicle in a tick, going either way.
type Friction = [Resistance; vehicle_count]
data Resistance { forward: Loss = 0, backward: Loss = 0 }
type Loss = Int where it >= 0

spec fn Resistance.against(self, speed: Int) -> Int {
  if speed > 0 { @forward } else { @backward }
}

pub type Train {
  // Where the front of each vehicle is.
  pub readonly fronts: PerVehicle,
  pub readonly speeds: PerVehicle,
  pub readonly brake: Brake,
}
  // No coupling stretches beyond its slack, and no car runs into the one ahead.
  claim every car in 1..=car_count {
    bunched_pitch <= @fronts[car - 1] - @fronts[car] <= bunched_pitch + slack
  }
  claim @speeds[engine] >= 0

// A train at rest, with its buffers just touching and the front of its engine at 0.
pub fn Train.new() -> Train {
  var fronts: PerVehicle = [0; vehicle_count]
  for car in 1..vehicle_count { fronts[car] = -car * (bunched_pitch + buffer_travel) }
  Train { fronts, speeds: [0; vehicle_count], brake: Brake.new() }
}

// How much of its slack the coupling ahead of this car has paid out.
pub fn Train.stretch(self, car: Car) -> Int { @fronts[car - 1] - @fronts[car] - bunched_pitch }

pub fn Train.is_still(self, vehicle: Vehicle) -> Bool { @speeds[vehicle] == 0 }

pub fn Train.slope_under(self, vehicle: Vehicle, track: Track) -> Slope {
  // It's the slope of a section that the vehicle's middle is in, or level if there's none.
  spec middle = (2 * @fronts[vehicle] - consist.vehicle_length).floor_div(2 * units.step)
  claim if track.sections.any(section => section.start <= middle < section.end) {
    track.sections.any(section => section.start <= middle < section.end and section.slope == result)
  } else {
    result is :level
  }

  track.slope_at(@fronts[vehicle] - consist.vehicle_length / 2)
}

// Only a vehicle's own brake contributes to its friction.
spec fn own_friction(brakes: Brake, vehicle: Vehicle) -> Int {
  rolling_drag + brakes.pressure(vehicle) * consist.brake_grip(vehicle)
}

spec fn toward_rest(speed: Int, loss: Int) -> Int {
  if speed > 0 { max(speed - loss, 0) } else { min(speed + loss, 0) }
}

// A vehicle's speed after a tick in which it feels neither of its neighbors.
spec fn Train.free_speed(
  self,
  throttle: Throttle,
  brakes: Brake,
  track: Track,
  vehicle: Vehicle,
) -> Int {
  speed = @speeds[vehicle]
  gain = if vehicle == engine { max(min(throttle.pull, throttle.top_speed - speed), 0) } else { 0 }
  toward_rest(speed + gain + @slope_under(vehicle, track).gain, own_friction(brakes, vehicle))
}

spec fn Train.are_buffers_clear(self) -> Bool {
  every car in 1..=car_count { @stretch(car) >= buffer_travel }
}

// A tick at these speeds takes no coupling past either end.
spec fn Train.has_room_for(self, speeds: PerVehicle) -> Bool {
  every car in 1..=car_count { 0 <= @stretch(car) + speeds[car - 1] - speeds[car] <= slack }
}

// No buffer is pressed in, and a tick at the free speeds takes no coupling past either end, nor the
// engine backward down a climb.
spec fn Train.runs_freely(self, throttle: Throttle, brakes: Brake, track: Track) -> Bool {
  @are_buffers_clear()
    and @free_speed(throttle, brakes, track, engine) >= 0
    and every car in 1..=car_count {
      ahead = @free_speed(throttle, brakes, track, car - 1)
      0 <= @stretch(car) + ahead - @free_speed(throttle, brakes, track, car) <= slack
    }
}

// If the vehicles of `before` don't feel each other, then only the engine is pulled, and each feels
// just the slope under it and the pressure that it now has.
pub spec fn Train.follows_if_free(self, before: Train, throttle: Throttle, track: Track) -> Bool {
  not before.runs_freely(throttle, @brake, track) or every vehicle: Vehicle {
    @speeds[vehicle] == before.free_speed(throttle, @brake, track, vehicle)
  }
}

spec fn is_on_throughout(brakes: Brake) -> Bool {
  every vehicle: Vehicle { brakes.pressure(vehicle) >= Handle.light.pressure }
}

spec fn Train.is_settled(self) -> Bool {
  @are_buffers_clear() and every vehicle: Vehicle { @speeds[vehicle] == 0 }
}

// With the throttle shut, even the lightest notch slows every vehicle on any slope.
pub proof fn no_slope_beats_the_brake(train: Train, track: Track, vehicle: Vehicle) {
  require is_on_throughout(train.brake)

  spec speed = train.speeds[vehicle]
  spec next = train.free_speed(:shut, train.brake, track, vehicle)
  claim next == 0 or 0 < next < speed or speed < next < 0
}

pub fn Train.tick(edit self, controls: Controls, track: Track) {
  // A vehicle counts as still exactly when it hasn't moved.
  claim every vehicle: Vehicle {
    @is_still(vehicle) == (@fronts[vehicle] == (old @fronts)[vehicle])
  }

  // Speeds are real movements, so a jolt that's worked out from them is real too.
  claim every vehicle: Vehicle {
    @fronts[vehicle] == (old @fronts)[vehicle] + @speeds[vehicle]
  }

  claim @fronts[engine] >= (old @fronts)[engine]
  claim @brake.follows(old @brake, controls.handle, controls.is_emergency)
  claim @follows_if_free(old self, controls.throttle, track)

  // No slope moves a standing train that has the lightest notch on. Only its own springs could.
  claim if controls.throttle is :shut and is_on_throughout(@brake) and (old self).is_settled() {
    every vehicle: Vehicle { @is_still(vehicle) }
  }

  @brake.tick(controls.handle, controls.is_emergency)

  var speeds = @speeds, friction_left = @friction()
  pull(edit speeds[engine], controls.throttle)
  @feel_slopes(edit speeds, edit friction_left, track)
  @push_buffers(edit speeds)
  slow_down(edit speeds, edit friction_left)
  spec unbumped = speeds
  prove if (old self).are_buffers_clear() {
    every vehicle: Vehicle {
      unbumped[vehicle] == (old self).free_speed(controls.throttle, @brake, track, vehicle)
    }
  }

  prove if (old self).runs_freely(controls.throttle, @brake, track) {
    @has_room_for(unbumped) and unbumped[engine] >= 0
  }

  for _ in 0..bump_rounds {
    invariant if @has_room_for(unbumped) { speeds == unbumped }
    invariant every vehicle: Vehicle {
      speeds[vehicle] == 0 or friction_left[vehicle].against(speeds[vehicle]) == 0
    }

    // A vehicle that its brake has stopped has friction to spare, with which it resists a bump.
    @bump(edit speeds)
    slow_down(edit speeds, edit friction_left)
  }

  @hold_together(edit speeds)

  @speeds = speeds
  for vehicle in 0..vehicle_count { @fronts[vehicle] += speeds[vehicle] }
}

fn pull(edit speed: Int, throttle: Throttle) {
  // The throttle never holds the engine back, however fast a fall has made it go.
  claim speed >= old speed

  if speed < throttle.top_speed { speed = min(speed + throttle.pull, throttle.top_speed) }
}

// The part of a slope that friction holds makes a vehicle easier to move downhill, and harder to
// move uphill. If it only used friction up, a train that should stall on a climb would creep on.
fn Train.feel_slopes(self, edit speeds: PerVehicle, edit friction: Friction, track: Track) {
  // Whichever way it's going, each vehicle is better off by just its own slope's gain.
  claim every vehicle: Vehicle {
    (had, left) = ((old friction)[vehicle], friction[vehicle])
    sped_up = (old speeds)[vehicle] + @slope_under(vehicle, track).gain
    speeds[vehicle] - left.forward == sped_up - had.forward
      and speeds[vehicle] + left.backward == sped_up + had.backward
  }

  for vehicle, edit resistance in friction {
    gain = @slope_under(vehicle, track).gain
    held = gain.clamp(-resistance.backward, resistance.forward)
    speeds[vehicle] += gain - held
    resistance.forward -= held
    resistance.backward += held
  }
}

fn Train.push_buffers(self, edit speeds: PerVehicle) {
  claim if @are_buffers_clear() { speeds == old speeds }

  for car in 1..=car_count {
    force = max(buffer_travel - @stretch(car), 0) / buffer_softness
    speeds[car - 1] += force / weight(car - 1)
    speeds[car] -= force / weight(car)
  }
}

fn Train.friction(self) -> Friction {
  claim every vehicle: Vehicle {
    own = own_friction(@brake, vehicle)
    result[vehicle].forward == own and result[vehicle].backward == own
  }

  var friction: Friction = [Resistance {}; vehicle_count]
  for vehicle in 0..vehicle_count {
    loss = rolling_drag + @brake.pressure(vehicle) * consist.brake_grip(vehicle)
    friction[vehicle] = Resistance { forward: loss, backward: loss }
  }

  friction
}

// Friction can stop a vehicle, but never turns it round. It's used up by the speed that it takes.
fn slow_down(edit speeds: PerVehicle, edit friction: Friction) {
  claim every vehicle: Vehicle {
    (speed, had) = ((old speeds)[vehicle], (old friction)[vehicle])
    taken = min(max(speed, -speed), had.against(speed))
    speeds[vehicle] == toward_rest(speed, had.against(speed))
      and friction[vehicle].forward == max(had.forward - taken, 0)
      and friction[vehicle].backward == max(had.backward - taken, 0)
  }

  for vehicle, edit resistance in friction {
    loss = speeds[vehicle].clamp(-resistance.backward, resistance.forward)
    speeds[vehicle] -= loss
    resistance.forward = max(resistance.forward - loss.abs(), 0)
    resistance.backward = max(resistance.backward - loss.abs(), 0)
  }
}

// Bounces each pair of vehicles that is about to reach either end of its coupling.
fn Train.bump(self, edit speeds: PerVehicle) {
  claim if @has_room_for(old speeds) { speeds == old speeds }

  for car in 1..=car_count {
    parting = speeds[car - 1] - speeds[car]
    if 0 <= @stretch(car) + parting <= slack { continue }

    // This rounds away from 0, or a slow enough engine could drag its cars without feeling them.
    both_weights = weight(car - 1) + weight(car)
    share = parting.sign() * (parting.abs() * (100 + bounce_percent)).ceil_div(100 * both_weights)
    speeds[car - 1] -= share * weight(car)
    speeds[car] += share * weight(car - 1)
  }
}

// The bumps may not have died out within the tick, so this has the last word. The engine can't be
// dragged backward, and each car goes only as far as its coupling lets it.
fn Train.hold_together(self, edit speeds: PerVehicle) {
  claim speeds[engine] >= 0
  claim @has_room_for(speeds)
  claim if (old speeds)[engine] >= 0 and @has_room_for(old speeds) { speeds == old speeds }

  speeds[engine] = max(speeds[engine], 0)
  for car in 1..vehicle_count {
    room = @stretch(car) + speeds[car - 1]
    speeds[car] = speeds[car].clamp(room - slack, room)
  }
}
