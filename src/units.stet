// Distances are whole numbers, small enough for a train to creep by. Time goes in ticks, and a
// speed is the distance covered in one tick. Forward is positive.

// The width of a platform.
pub const step = 20_000

pub const ticks_per_second = 20
