import ./consist { Car }
import ./driver
import ./route { Station }
import ./track { Slope }

// A leg is all that a station's allowance depends on: the last door at the station before, the
// length of the run and this station's doors.
pub data Leg { last_car: Int, run: Int, cars: List<Car> }

pub fn of(stations: [Station]) -> List<Leg> {
  var found = List<Leg>(), last_car = 0, steps_along = 0
  for station in stations {
    found.push(Leg {
      last_car,
      run: station.platform.steps_along - steps_along,
      cars: station.cars,
    })

    last_car = station.cars[station.cars.size - 1]
    steps_along = station.platform.steps_along
  }

  found
}

// Lines that between them have every leg.
pub fn lines_with_every_leg() -> List<u32> {
  // The first station has 4 choices of doors. After it come 4 or 6, following any of 4 last cars,
  // and then 4, following any of 3. Each has 81 lengths of run.
  leg_count = (4 + 4 * 4 + 6 * 4 + 4 * 3) * 81
  var lines = List<u32>(), seen = Set<Leg>()
  for seed in 0..30_000 {
    its_legs = of(route.generate(u32(seed), :level).stations)
    if its_legs.all(leg => seen.has(leg)) { continue }

    seen.extend(its_legs)
    lines.push(u32(seed))
  }

  expect seen.size == leg_count
  lines
}

// One of several parts of those lines, so that the parts can be driven side by side.
pub fn share_of_lines(part: Int, parts: Int) -> List<u32> {
  lines_with_every_leg().filter(line => Int(line) % parts == part)
}

pub fn is_flawless_on_any_slopes(line_number: u32) -> Bool {
  var line = route.generate(line_number, :hills)

  // In these 20 orders, each two stations in a row have each two slopes once.
  for first in 0..5 {
    for stride in 1..5 {
      for at, edit station in line.stations { station.slope = Slope.all[(first + stride * at) % 5] }
      if not driver.drives_flawlessly(line) { return false }
    }
  }

  true
}
