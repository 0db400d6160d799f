// A car's one door, and the passenger who may be waiting behind it to get off.
import ./consist { Car, bunched_pitch, engine, slack, vehicle_length }
import ./train { Train }
import ./units { step }

// The doorway is in the middle of its car. It's a hair over half a step wide, so that wherever it
// is, it touches exactly the two columns that it's drawn in.
pub const doorway_width = step / 2 + 1
pub const doorway_setback = (vehicle_length + step) / 2

// A passenger needs the door to stay open for this long.
pub const ticks_to_alight = 24

// A platform is one step wide, and begins a whole number of steps along the line.
pub data Platform { steps_along: Int }

pub fn Platform.start(self) -> Int { @steps_along * step }

pub fn Platform.end(self) -> Int { @start() + step }

pub fn doorway_start(train: Train, car: Car) -> Int { train.fronts[car] - doorway_setback }

// Where a doorway is, with how far it would have to move to overlap the platform.
pub type Alignment = short(Int) | beside | past(Int)

pub fn alignment(train: Train, car: Car, platform: Platform) -> Alignment {
  claim (result is :beside) == overlaps(train, car, platform)

  // The distance is the least that would do.
  claim if result is :short(distance) {
    distance > 0
      and would_overlap(train, car, platform, distance)
      and not would_overlap(train, car, platform, distance - 1)
  }

  claim if result is :past(distance) {
    distance > 0
      and would_overlap(train, car, platform, -distance)
      and not would_overlap(train, car, platform, 1 - distance)
  }

  start = doorway_start(train, car)
  end = start + doorway_width
  if end <= platform.start() { return :short(platform.start() - end + 1) }
  if start >= platform.end() { return :past(start - platform.end() + 1) }
  :beside
}

pub spec fn overlaps(train: Train, car: Car, platform: Platform) -> Bool {
  would_overlap(train, car, platform, 0)
}

spec fn would_overlap(train: Train, car: Car, platform: Platform, moved_by: Int) -> Bool {
  doorway = train.fronts[car] + moved_by - doorway_setback
  edge = platform.steps_along * step
  max(doorway, edge) < min(doorway + doorway_width, edge + step)
}

pub spec fn is_safe_to_open(train: Train, car: Car, platform: Platform) -> Bool {
  train.speeds[car] == 0 and overlaps(train, car, platform)
}

// Whether the doorway would be past the platform even with every coupling at full stretch.
spec fn is_beyond_the_slack(train: Train, car: Car, platform: Platform) -> Bool {
  furthest_back = train.fronts[engine] - car * (bunched_pitch + slack) - doorway_setback
  furthest_back >= (platform.steps_along + 1) * step
}

fn is_out_of_reach(train: Train, car: Car, platform: Platform) -> Bool {
  train.fronts[engine] - car * (bunched_pitch + slack) - doorway_setback >= platform.end()
}

// The engine never moves backward, so no door is written off while it could still be used.
pub proof fn out_of_reach_is_for_good(now: Train, later: Train, car: Car, platform: Platform) {
  require later.fronts[engine] >= now.fronts[engine]

  claim if is_beyond_the_slack(now, car, platform) { not overlaps(later, car, platform) }
}

pub type Door =
  | unwanted
  | waiting
  | open(Int)  // for this many ticks
  | alighted
  | missed

pub fn Door.has_passenger(self) -> Bool { self is :waiting | :open(_) }

// What a tick may do to a door. No passenger appears, vanishes or is counted a second time.
pub spec fn Door.may_become(self, next: Door, train: Train, car: Car, platform: Platform) -> Bool {
  if self is :unwanted | :alighted | :missed { return next == self }

  is_safe = is_safe_to_open(train, car, platform)
  ticks_open = if self is :open(ticks) { ticks } else { 0 }
  match next {
    :unwanted => false
    :waiting => not is_safe and not is_beyond_the_slack(train, car, platform)
    :open(ticks) => is_safe and ticks == ticks_open + 1 and ticks <= ticks_to_alight
    :alighted => is_safe and self is :open(_) and ticks_open >= ticks_to_alight
    :missed => is_beyond_the_slack(train, car, platform)
  }
}

// The door one tick later. If its car moves, it slams shut and the passenger has to start again.
pub fn Door.next(self, train: Train, car: Car, platform: Platform) -> Door {
  claim @may_become(result, train, car, platform)

  if not @has_passenger() { return self }
  if is_out_of_reach(train, car, platform) { return :missed }
  if not train.is_still(car) or alignment(train, car, platform) is not :beside { return :waiting }

  :open(ticks_open) = self else return :open(1)
  if ticks_open < ticks_to_alight { :open(ticks_open + 1) } else { :alighted }
}
