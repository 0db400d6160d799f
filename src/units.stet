// Distances are whole numbers, small enough for a train to creep by. Time goes in ticks, and a
// speed is the distance covered in one tick. Forward is positive.

// The width of a platform.
pub const step = 20_000

pub const ticks_per_second = 20

// A distance of 0 or more in steps, to one decimal place. It rounds up, so only 0 reads as 0.0.
pub fn in_steps(distance: Int) -> Text {
  require distance >= 0

  tenths = distance.ceil_div(step / 10)
  "{tenths / 10}.{tenths % 10}"
}

test in_steps {
  0      => "0.0"
  1      => "0.1"
  50_000 => "2.5"
}
