// What the train is made of: an engine, and the cars behind it.
import ./units { step }

pub const car_count = 4
pub const vehicle_count = car_count + 1

// A place in the train, counted from the front.
pub type Vehicle = Int where 0 <= it <= car_count
pub type Car = Int where 1 <= it <= car_count

pub const engine = 0

pub const vehicle_length = 5 * step

// From the front of one vehicle to the front of the next, with the buffers pushed right in.
pub const bunched_pitch = vehicle_length + step / 2

// How much further apart than that a coupling lets them go.
pub const slack = step

pub table weight(vehicle: Vehicle) -> Int {
  0    => 3
  else => 1
}

// The speed that a vehicle loses in a tick, for each unit of pressure in its brake. The engine's
// brake is much the stronger, which is why the cars pile into it and spring back once it halts.
pub table brake_grip(vehicle: Vehicle) -> Int {
  0    => 11
  else => 2
}
