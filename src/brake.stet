// The slow-acting brake. The engine's pressure creeps toward what the handle asks for, or jumps to
// full in an emergency, and each change then travels down a pipe to the cars.
import ./consist { Vehicle, car_count, engine, vehicle_count }

// How many ticks after one vehicle the brake reaches the next.
pub const ticks_apart = 6

pub const full_pressure = 30
const pipe_size = car_count * ticks_apart + 1

pub type Pressure = Int where 0 <= it <= full_pressure

pub table Handle | label: Str | pressure: Pressure | harder: Handle | softer: Handle {
  off            | "Off"      | 0                  | :light         | :off
  light          | "Light"    | 10                 | :firm          | :off
  firm           | "Firm"     | 20                 | :full          | :light
  full           | "Full"     | full_pressure      | :full          | :firm
}

// Each notch asks for more pressure than the one before, and the handle skips none of them.
claim every handle: Handle {
  handle is :full or (handle.harder.pressure > handle.pressure and handle.harder.softer == handle)
}

pub type Brake {
  // pipe[n] is the pressure that the engine had n ticks ago.
  pipe: [Pressure; pipe_size] = [0; pipe_size],
  // The engine's pressure after each tick so far, with the latest first.
  history: ProofOnly<List<Pressure>> = proof_only([]),
}
  claim every age in 0..pipe_size { @pipe[age] == ticks_ago(@history, age) }

// The brake was off before the first tick.
spec fn ticks_ago(history: [Pressure], age: Int) -> Int { history.get(age) else 0 }

pub fn Brake.new() -> Brake {
  claim result.history.is_empty()

  Brake {}
}

pub fn Brake.pressure(self, vehicle: Vehicle) -> Pressure {
  // Each car has the pressure that the engine had, later by `ticks_apart` for each place back.
  claim result == ticks_ago(@history, vehicle * ticks_apart)

  @pipe[vehicle * ticks_apart]
}

// This is `before` one tick later. The engine's pressure is the Full notch's in an emergency, and
// otherwise has moved one unit toward the handle's.
pub spec fn Brake.follows(self, before: Brake, handle: Handle, is_emergency: Bool) -> Bool {
  now = ticks_ago(@history, 0)
  was = ticks_ago(before.history, 0)
  crept = if was < handle.pressure { was + 1 } else { max(was - 1, handle.pressure) }
  @history.size > 0
    and @history[1..] == before.history
    and now == if is_emergency { Handle.full.pressure } else { crept }
}

pub fn Brake.tick(edit self, handle: Handle, is_emergency: Bool) {
  claim @follows(old self, handle, is_emergency)

  for age in reverse 1..pipe_size { @pipe[age] = @pipe[age - 1] }
  @pipe[0] = if is_emergency {
    full_pressure
  } else {
    @pipe[0] + (handle.pressure - @pipe[0]).sign()
  }

  @history = proof_only([@pipe[0]] + @history)
}
