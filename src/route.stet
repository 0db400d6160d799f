// The branch line: its stations, who gets off at each, the timetable and the slopes.
import random
import ./consist { Car, bunched_pitch, car_count, slack, vehicle_count }
import ./door { Platform }
import ./track { Section, Slope, Track }
import ./units { step }

pub table Terrain | title: Str  | other: Terrain {
  level           | "line"      | :hills
  hills           | "hill line" | :level
}

pub data Station {
  name: Text,
  platform: Platform,
  // The cars that have a passenger for this station, from the front.
  cars: List<Car>,
  // The time allowed, from finishing with the station before to finishing with this one.
  seconds_allowed: Int,
  slope: Slope,
}

// A hill line has a level station too, so only the terrain says whether a line has hills.
pub data Line { terrain: Terrain, stations: List<Station> }
  where terrain is :hills or stations.all(station => station.slope is :level)

pub fn generate(seed: u32, terrain: Terrain) -> Line {
  claim result.terrain == terrain
  claim result.stations
    == if terrain is :hills { hill_stations(seed) } else { level_stations(seed) }

  stations = match terrain {
    :level => level_stations(seed)
    :hills => hill_stations(seed)
  }

  Line { terrain, stations }
}

// The line gets busier as it goes.
const passenger_counts = [1, 1, 2, 2, 3]

const halt_names: List<Text> = [
  "Little Doormat", "Nether Inch", "Tiptoe Halt", "Great Smidgen", "Thimble Green",
  "Scant Crossing", "Upper Crumb", "Blink Lane", "Narrowly", "Wee Ledge", "Stamp End",
  "Barely-on-Sea",
]

// How far apart the platforms are, in steps.
const shortest_run = 70
const longest_run = 150

// Allows for the run at 7 steps a second, for starting and stopping, for each passenger, and for
// crawling from the first of their doors to the last. A careful driver has about 5 seconds in hand.
fn seconds_allowed(steps_driven: Int, cars: [Car]) -> Int {
  steps_driven / 7 + 11 + 4 * cars.size + 4 * (cars[cars.size - 1] - cars[0])
}

fn level_stations(seed: u32) -> List<Station> {
  // Each platform is further past the one before than the train is long. So no door can be carried
  // past a station while the train is still calling at the one before.
  claim result.size == 5
  claim every index in 1..result.size {
    (result[index].platform.steps_along - result[index - 1].platform.steps_along) * step
      > vehicle_count * (bunched_pitch + slack)
  }

  var rng = random.new(seed), stations = List<Station>(), steps_along = 0, last_car = 0
  names = rng.sample(halt_names, passenger_counts.size)
  every_car = List.filled_by(car_count, index => Car(index + 1))
  for index, passengers in passenger_counts {
    run = rng.between(shortest_run, longest_run)
    cars = rng.sample(every_car, passengers).sorted()
    steps_along += run

    // The further back the last door is, the further the engine has to go.
    steps_driven = run + (cars[passengers - 1] - last_car) * (bunched_pitch + slack) / step
    last_car = cars[passengers - 1]
    stations.push(Station {
      name: names[index],
      platform: Platform { steps_along },
      cars,
      seconds_allowed: seconds_allowed(steps_driven, cars),
      slope: :level,
    })
  }

  stations
}

// What a hill line allows at each station, on top of the level line's time.
const seconds_for_slope = 4

// The same line, with a different slope at each station.
fn hill_stations(seed: u32) -> List<Station> {
  claim result.size == 5
  claim every index, station in result {
    level = level_stations(seed)[index]
    station.name == level.name
      and station.platform == level.platform
      and station.cars == level.cars
      and station.seconds_allowed == level.seconds_allowed + 4
  }

  // This stream is apart from the one that chose the stations, so any line may have any order.
  var rng = random.stream(seed, 1), stations = level_stations(seed)
  slopes = rng.sample(Slope.all, stations.size)
  for index, edit station in stations {
    station.slope = slopes[index]
    station.seconds_allowed += seconds_for_slope
  }

  stations
}

// A station's slope goes on for this many steps past the start of its platform.
const slope_overrun = 30

spec fn is_section_of(stations: [Station], index: Int, section: Section) -> Bool {
  station = stations.get(index) else return false
  platform_before = if index == 0 { 0 } else { stations[index - 1].platform.steps_along }
  station.slope == section.slope
    and section.start == platform_before + 30
    and section.end == station.platform.steps_along + 30
}

// The first slope begins as if there were a platform at the engine's nose.
pub fn lay_track(line: Line) -> Track {
  claim if line.terrain is :level { result.sections.is_empty() }
  claim if line.terrain is :hills {
    result.sections.size == line.stations.size
      and every index, section in result.sections { is_section_of(line.stations, index, section) }
  }

  if line.terrain is :level { return Track { sections: [] } }

  var sections = List<Section>(), start = slope_overrun
  for station in line.stations {
    end = station.platform.steps_along + slope_overrun
    sections.push(Section { start, end, slope: station.slope })
    start = end
  }

  Track { sections }
}

test "a line has five different stations in order, and nine passengers" (seed: u32) {
  stations = generate(seed, :level).stations
  expect Set.of(stations.map(station => station.name)).size == 5
  expect stations.map(station => Set.of(station.cars).size) == [1, 1, 2, 2, 3]
  for index in 1..stations.size {
    expect stations[index].platform.steps_along - stations[index - 1].platform.steps_along >= 70
  }
}

expect generate(1, :level) == generate(1, :level) and generate(1, :level) != generate(2, :level)

// Players can pass a line's number on, so it shouldn't come to mean another line by accident.
test "line 7 stays the same" {
  timetable = generate(7, :level).stations.map(
    station => (station.name, station.platform.steps_along, station.cars, station.seconds_allowed)
  )
  expect timetable == [
    ("Narrowly", 140, [1], 35),
    ("Thimble Green", 218, [2], 27),
    ("Stamp End", 300, [3, 4], 36),
    ("Barely-on-Sea", 446, [3, 4], 43),
    ("Great Smidgen", 561, [1, 2, 3], 46),
  ]
}

test "a hill line is the level line with 4 more seconds and a slope at each station" (seed: u32) {
  hills = generate(seed, :hills).stations
  expect Set.of(hills.map(station => station.slope)).size == 5
  expect generate(seed, :level).stations == hills.map(station => {
    Station { ..station, seconds_allowed: station.seconds_allowed - 4, slope: :level }
  })

  expect lay_track(generate(seed, :level)).sections.is_empty()
}

test "the slopes can come in any of their 120 orders" {
  orders = List.filled_by(2000, seed => hill_stations(u32(seed)).map(station => station.slope))
  expect Set.of(orders).size == 120
}

test "hill line 7 stays the same" {
  line = generate(7, :hills)
  expect line.stations.map(station => (station.name, station.seconds_allowed)) == [
    ("Narrowly", 39),
    ("Thimble Green", 31),
    ("Stamp End", 40),
    ("Barely-on-Sea", 47),
    ("Great Smidgen", 50),
  ]

  expect lay_track(line).sections == [
    Section { start: 30, end: 170, slope: :fall },
    Section { start: 170, end: 248, slope: :steep_climb },
    Section { start: 248, end: 330, slope: :climb },
    Section { start: 330, end: 476, slope: :level },
    Section { start: 476, end: 591, slope: :steep_fall },
  ]
}
