import ./consist { vehicle_count }

// Returns the pressure in each vehicle after each tick.
fn pressures(handles: [Handle]) -> List<List<Pressure>> {
  var brake = Brake.new(), seen = List<List<Pressure>>()
  for handle in handles {
    brake.tick(handle, is_emergency: false)
    seen.push(List.filled_by(vehicle_count, vehicle => brake.pressure(vehicle)))
  }

  seen
}

test "the brake takes 30 ticks to come fully on, and reaches a car every 6" {
  seen = pressures(List.filled(54, Handle.full))
  expect seen[0] == [1, 0, 0, 0, 0]
  expect seen[5] == [6, 0, 0, 0, 0]
  expect seen[6] == [7, 1, 0, 0, 0]
  expect seen[29] == [30, 24, 18, 12, 6]
  expect seen[53] == [30, 30, 30, 30, 30]
}

test "each car repeats the one ahead, however the handle is worked" (moves: List<(Handle, u8)>) {
  seen = pressures(moves.flat_map(((handle, ticks)) => List.filled(ticks % 40, handle)))
  for tick, now in seen {
    for car in 1..=car_count {
      expect now[car] == if tick < 6 { 0 } else { seen[tick - 6][car - 1] }
    }
  }
}

test "the notches give none, a third, two thirds and all of the pressure, from any other" {
  (handle, pressure) =
    each((Handle.off, 0), (Handle.light, 10), (Handle.firm, 20), (Handle.full, 30))
  seen = pressures(List.filled(60, each(Handle.all)) + List.filled(60, handle))
  expect seen[119].all(settled => settled == pressure)
}

test "the brake takes as long to come off, and the last car is the last to be freed" {
  seen = pressures(List.filled(54, Handle.full) + List.filled(54, Handle.off))
  expect seen[54] == [29, 30, 30, 30, 30]
  expect seen[54 + 29] == [0, 6, 12, 18, 24]
  expect seen[54 + 53] == [0, 0, 0, 0, 0]
}

test "in an emergency, each vehicle's brake jumps to full when its turn comes, and no sooner" {
  handle = each(Handle.all)
  var brake = Brake.new()
  for _ in 0..60 { brake.tick(handle, is_emergency: false) }
  for tick in 0..60 {
    brake.tick(:full, is_emergency: true)
    for vehicle in 0..vehicle_count {
      expect brake.pressure(vehicle) == if tick < vehicle * 6 { handle.pressure } else { 30 }
    }
  }
}
