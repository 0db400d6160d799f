// What the train is made of: an engine, and the cars behind it.

pub const car_count = 4
pub const vehicle_count = car_count + 1

// A place in the train, counted from the front.
pub type Vehicle = Int where 0 <= it <= car_count
pub type Car = Int where 1 <= it <= car_count

pub const engine = 0
