// One run down the line: the train, and how its call at each station is going.
import ./consist { Car, car_count, vehicle_count }
import ./door { Door, is_safe_to_open }
import ./levers { Controls }
import ./route { Line, Station, Terrain }
import ./tea { Cup }
import ./track { Track }
import ./train { Train }
import ./units { ticks_per_second }

pub type Call {
  pub readonly station: Station,
  doors: [Door; car_count],
  // How long this has been the next station.
  ticks: Int = 0,
  // The spoons of tea that were spilled in that time.
  pub readonly spilled: Int = 0,
}
  // There's a passenger for each car that the station lists, and for no other.
  claim every car in 1..=car_count { (@doors[car - 1] is not :unwanted) == @station.cars.has(car) }
  claim @ticks >= 0 and @spilled >= 0

fn Call.new(take station: Station) -> Call {
  claim every index in 0..car_count { result.doors[index] is :waiting | :unwanted }

  var doors = [Door.unwanted; car_count]
  for car in station.cars { doors[car - 1] = :waiting }
  Call { station, doors }
}

pub fn Call.door(self, car: Car) -> Door { @doors[car - 1] }

// The foremost car that still has a passenger for this station.
pub fn Call.next_car(self) -> Car? {
  claim if result is some(car) { @door(car) is :waiting | :open(_) }
  claim every car in 1..(result else vehicle_count) {
    @door(car) is :unwanted | :alighted | :missed
  }

  index = try @doors.find_where(door => door.has_passenger())
  index + 1
}

pub fn Call.alighted(self) -> Int { @doors.count(door => door is :alighted) }

pub fn Call.missed_doors(self) -> Int { @doors.count(door => door is :missed) }

pub proof fn a_finished_call_counts_everyone_once(call: Call) {
  require call.next_car() is none

  claim call.alighted() + call.missed_doors()
    == range_list(1, car_count + 1).count(car => call.station.cars.has(car))
}

// Whole seconds until the call is late, which are negative once it is.
pub fn Call.seconds_in_hand(self) -> Int { @station.seconds_allowed - @ticks / ticks_per_second }

pub fn Call.seconds_late(self) -> Int {
  claim result == @whole_seconds_over()

  max(-@seconds_in_hand(), 0)
}

pub spec fn Call.whole_seconds_over(self) -> Int {
  max(@ticks - @station.seconds_allowed * ticks_per_second, 0) / ticks_per_second
}

// It's less than a whole second late, with no tea spilled and no door missed.
pub spec fn Call.is_faultless(self) -> Bool {
  @ticks < (@station.seconds_allowed + 1) * ticks_per_second
    and @spilled == 0
    and not @doors.has(:missed)
}

spec fn Call.is_safe(self, train: Train) -> Bool {
  every car in 1..=car_count {
    if @doors[car - 1] is :open(_) { is_safe_to_open(train, car, @station.platform) }
  }
}

spec fn Call.follows(self, before: Call, train: Train) -> Bool {
  @station == before.station and every car in 1..=car_count {
    before.doors[car - 1].may_become(@doors[car - 1], train, car, @station.platform)
  }
}

fn Call.work_doors(edit self, train: Train) {
  claim @is_safe(train) and @follows(old self, train)

  for index, edit door in @doors { door = door.next(train, index + 1, @station.platform) }
}

type Cups = [Cup; car_count]

pub type Journey {
  pub readonly terrain: Terrain,
  pub readonly track: Track,
  pub readonly train: Train,
  pub readonly calls: List<Call>,
  cups: Cups,
}
  // A door is open only while its own car is still and its doorway overlaps the platform.
  claim every call in @calls { call.is_safe(@train) }

pub fn Journey.new(line: Line) -> Journey {
  // Everyone is aboard, the cups are full and the record is clean.
  claim result.calls.size == line.stations.size
  claim every index, call in result.calls {
    call.station == line.stations[index]
      and call.ticks == 0
      and call.spilled == 0
      and every car: Car { call.door(car) is :waiting | :unwanted }
  }

  claim every car: Car { result.cup(car).spoons == tea.cupful }
  claim result.terrain == line.terrain and result.track == route.lay_track(line)

  Journey {
    terrain: line.terrain,
    track: route.lay_track(line),
    train: Train.new(),
    calls: line.stations.map(station => Call.new(station)),
    cups: [Cup.new(); car_count],
  }
}

pub fn Journey.cup(self, car: Car) -> Cup { @cups[car - 1] }

// The position of the first call that still has a passenger, or none if the journey is over.
pub fn Journey.next_call(self) -> Size? {
  claim if result is some(index) { index < @calls.size and @calls[index].next_car() is not none }
  claim every index in 0..(result else @calls.size) { @calls[index].next_car() is none }

  @calls.find_where(call => call.next_car() is not none)
}

// The spoons that a car's cup spills as the train goes from `before` to `after` in one tick.
spec fn spill(cups: Cups, car: Car, before: Train, after: Train) -> Int {
  cups[car - 1].loss_at(after.speeds[car] - before.speeds[car])
}

spec fn total_spill(cups: Cups, before: Train, after: Train) -> Int {
  range_list(1, car_count + 1).sum(car => spill(cups, car, before, after))
}

pub fn Journey.tick(edit self, controls: Controls) {
  claim @train.brake.follows(old @train.brake, controls.handle, controls.is_emergency)

  // The train runs on the journey's own track, which is the one that's drawn.
  claim @track == old @track and @terrain == old @terrain
  claim @train.follows_if_free(old @train, controls.throttle, @track)

  // Every door changes only as it may, for the train as it now stands.
  claim @calls.size == (old @calls).size
  claim every index, call in @calls { call.follows((old @calls)[index], @train) }

  // Nobody is ever in the open doorway of a car that has just moved.
  claim every call in @calls {
    every car: Car {
      if call.door(car) is :open(_) { @train.fronts[car] == (old @train.fronts)[car] }
    }
  }

  // Each cup loses what its own car's jolt spills, and is filled only as a call ends.
  spec current = (old self).next_call()
  claim every car: Car {
    had = (old self).cup(car).spoons
    @cup(car).spoons == match current {
      none => had
      some(index) if @calls[index].next_car() is none => tea.cupful
      some(_) => had - spill(old @cups, car, old @train, @train)
    }
  }

  // The tick and all that it spills go on the current call's record, and on no other.
  claim every index, call in @calls {
    was = (old @calls)[index]
    if current == index {
      call.ticks == was.ticks + 1
        and call.spilled == was.spilled + total_spill(old @cups, old @train, @train)
    } else {
      call.ticks == was.ticks and call.spilled == was.spilled
    }
  }

  // No tea is lost in a car that rides smoothly, whatever happens to the others.
  claim every car: Car {
    jolt = @train.speeds[car] - (old @train.speeds)[car]
    if -tea.safe_jolt <= jolt <= tea.safe_jolt { @cup(car).spoons >= (old self).cup(car).spoons }
  }

  next_call = @next_call()
  before = @train
  @train.tick(controls, @track)
  for edit call in @calls { call.work_doors(@train) }

  // Once the journey is over, nothing more goes on its record.
  edit call = @calls[next_call else return settle_cups(edit @cups)]
  call.ticks += 1
  call.spilled += shake_cups(edit @cups, before, @train)

  // The trolley comes round between stations.
  if call.next_car() is none { top_up_cups(edit @cups) }
}

// Returns the spoons that are spilled as the train goes from `before` to `after` in one tick.
fn shake_cups(edit cups: Cups, before: Train, after: Train) -> Int {
  claim result == total_spill(old cups, before, after)
  claim every car: Car {
    cups[car - 1].spoons == (old cups)[car - 1].spoons - spill(old cups, car, before, after)
  }

  var spilled = 0
  for car in 1..=car_count {
    spilled += cups[car - 1].shake(after.speeds[car] - before.speeds[car])
  }

  spilled
}

// Lets a last splash die down.
fn settle_cups(edit cups: Cups) {
  for edit cup in cups { _ = cup.shake(0) }
}

fn top_up_cups(edit cups: Cups) {
  for edit cup in cups { cup.top_up() }
}
