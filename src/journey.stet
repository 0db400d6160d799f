// One run down the line: the train, and how its call at each station is going.
import arrays
import ./consist { Car, car_count }
import ./door { Door, is_safe_to_open }
import ./route { Station }
import ./tea { Cup }
import ./train { Controls, Train }
import ./units { ticks_per_second }

pub type Call {
  pub readonly station: Station,
  doors: [Door; car_count],
  // How long this has been the next station.
  ticks: Int = 0,
  // The spoons of tea that were spilled in that time.
  pub readonly spilled: Int = 0,
}

fn Call.new(take station: Station) -> Call {
  doors: [Door; car_count] = arrays.filled_by(index => {
    if station.cars.has(index + 1) { Door.waiting } else { Door.unwanted }
  })

  Call { station, doors }
}

pub fn Call.door(self, car: Car) -> Door { @doors[car - 1] }

// The foremost car that still has a passenger for this station.
pub fn Call.next_car(self) -> Car? {
  index = try @doors.find_where(door => door.has_passenger())
  index + 1
}

pub fn Call.alighted(self) -> Int { @doors.count(door => door is :alighted) }

pub fn Call.missed_doors(self) -> Int { @doors.count(door => door is :missed) }

// Whole seconds until the call is late, which are negative once it is.
pub fn Call.seconds_in_hand(self) -> Int { @station.seconds_allowed - @ticks / ticks_per_second }

pub fn Call.seconds_late(self) -> Int { max(-@seconds_in_hand(), 0) }

spec fn Call.is_safe(self, train: Train) -> Bool {
  every car in 1..=car_count {
    if @doors[car - 1] is :open(_) { is_safe_to_open(train, car, @station.platform) }
  }
}

fn Call.work_doors(edit self, train: Train) {
  claim @is_safe(train)

  @doors = arrays.filled_by(index => @doors[index].next(train, index + 1, @station.platform))
}

pub type Journey {
  pub readonly train: Train,
  pub readonly calls: List<Call>,
  cups: [Cup; car_count],
}
  // A door is open only while its own car is still and its doorway overlaps the platform.
  claim every call in @calls { call.is_safe(@train) }

pub fn Journey.new(stations: [Station]) -> Journey {
  Journey {
    train: Train.new(),
    calls: stations.map(station => Call.new(station)),
    cups: [Cup.new(); car_count],
  }
}

pub fn Journey.cup(self, car: Car) -> Cup { @cups[car - 1] }

// The position of the first call that still has a passenger, or none if the journey is over.
pub fn Journey.next_call(self) -> Size? { @calls.find_where(call => call.next_car() is not none) }

pub fn Journey.tick(edit self, controls: Controls) {
  // Every door takes one turn by `Door.next`, for the train as it now stands.
  claim @calls.size == (old @calls).size
  claim every index, call in @calls {
    every car: Car {
      call.door(car) == (old @calls)[index].door(car).next(@train, car, call.station.platform)
    }
  }

  next_call = @next_call()
  before = @train
  @train.tick(controls)
  for edit call in @calls { call.work_doors(@train) }

  // Once the journey is over, nothing more goes on its record.
  edit call = @calls[next_call else return]
  call.ticks += 1
  for index, edit cup in @cups {
    car = index + 1
    call.spilled += cup.shake(@train.speeds[car] - before.speeds[car])
  }

  // The trolley comes round between stations.
  if call.next_car() is none {
    for edit cup in @cups { cup.top_up() }
  }
}
