// A careful driver for the tests, who knows every distance and speed exactly, and reacts within a
// tick. On a level line that's all that they need. On a hill line they also foresee where Space
// would stop the train, by running a copy of it.
//
// Speeds are in the train's own units, in which 1000 is a step a second.
import ./consist { Car, car_count, engine }
import ./door { Platform }
import ./journey { Journey }
import ./levers { Controls, Throttle }
import ./route { Line }
import ./track { Slope }
import ./units { step, ticks_per_second }

const stop = Controls { handle: :full }
const crawl = Controls { throttle: :crawl }

// The last stretch to a door is crawled, and Full is kept for further off still.
const crawling_distance = 18 * step
const full_throttle_distance = 30 * step

// Any slower, and Full would snatch the slack.
const full_throttle_speed = 3000

// This is a little over Crawl's top speed, so a train that's no faster needs no braking.
const fastest_crawl = 1700

// This near, a train that's still settling may yet bring the door in by itself.
const settling_distance = 3 * step

// The door that's wanted next is `distance` short of its platform.
data Approach { car: Car, platform: Platform, slope: Slope, distance: Int }

pub fn choose_controls(journey: Journey, current: Controls) -> Controls {
  call = journey.calls[journey.next_call() else return stop]
  car = call.next_car() else panic("the next call has a passenger")
  (platform, slope) = (call.station.platform, call.station.slope)
  is_settling = current == stop and journey.train.speeds.any(speed => speed != 0)
  match door.alignment(journey.train, car, platform) {
    :beside => stop
    :past(_) => if is_settling { stop } else { crawl }
    :short(distance) => {
      approach = Approach { car, platform, slope, distance }
      match journey.terrain {
        :level => on_the_level(journey, approach, is_settling)
        :hills => on_hills(journey, approach, is_settling, current.throttle)
      }
    }
  }
}

fn on_the_level(journey: Journey, approach: Approach, is_settling: Bool) -> Controls {
  (speeds, car) = (journey.train.speeds, approach.car)
  if approach.needs_braking(speeds[engine]) { return Controls { handle: :light } }
  if approach.distance > crawling_distance { return approach.cruise(speeds[engine]) }
  if is_settling and approach.distance < settling_distance { return stop }

  // From a steady crawl, a car runs on half a step for each place back, as the train closes up.
  run_on = car * step / 2 * speeds[car] / Throttle.crawl.top_speed
  if approach.distance < run_on { stop } else { crawl }
}

fn on_hills(
  journey: Journey,
  approach: Approach,
  is_settling: Bool,
  throttle: Throttle,
) -> Controls {
  speed = journey.train.speeds[engine]
  if approach.needs_braking(speed) { return dab_the_brake(journey) }
  if approach.distance > crawling_distance {
    is_held_to_crawl = throttle is :shut | :crawl and could_snatch(journey, approach)
    return if is_held_to_crawl { crawl } else { approach.cruise(speed) }
  }

  if is_settling and approach.distance < settling_distance { return stop }
  if would_reach(journey, approach) { stop } else { crawl }
}

fn Approach.cruise(self, speed: Int) -> Controls {
  is_clear_run = @distance > full_throttle_distance and speed > full_throttle_speed
  Controls { throttle: if is_clear_run { :full } else { :half } }
}

// How far from the door to put on Light.
fn Approach.braking_distance(self, speed: Int) -> Int {
  loss_per_tick = 55  // on the level, once Light has come on
  ticks_to_come_on = 15
  margin = 3 * step
  speed * speed / (2 * (loss_per_tick - @slope.gain)) + speed * ticks_to_come_on + margin
}

fn Approach.needs_braking(self, speed: Int) -> Bool {
  speed > fastest_crawl and @distance < @braking_distance(speed)
}

// On hills, more than Crawl can snatch the slack when starting, or soon after braking.
fn could_snatch(journey: Journey, approach: Approach) -> Bool {
  speeds = journey.train.speeds
  is_last_car_starting = speeds[car_count] < Throttle.crawl.top_speed / 2
  is_braking_near = approach.distance < approach.braking_distance(speeds[engine]) + 10 * step
  is_last_car_starting or is_braking_near
}

// Even Light can spill the tea while the slopes are bunching the train, so then it's only dabbed.
fn dab_the_brake(journey: Journey) -> Controls {
  (train, track) = (journey.train, journey.track)
  bunching = train.slope_under(car_count, track).gain - train.slope_under(engine, track).gain

  // This allows 7 of Light's 10 at the mildest change of slope, and 3 at
  // the sharpest.
  safe_pressure = 8 - bunching / 7
  is_too_hard = bunching > 0 and train.brake.pressure(engine) > safe_pressure
  Controls { handle: if is_too_hard { :off } else { :light } }
}

// Whether Space would now bring the door as far as the platform. On a hill line the slack may lie
// anywhere, so no rule of thumb gives the run-on. This stands for a practiced player's feel.
fn would_reach(journey: Journey, approach: Approach) -> Bool {
  longest_run_on = (approach.car + 1) * step
  if approach.distance >= longest_run_on { return false }

  var imagined = copy journey.train, ticks_still = 0

  // The whole train may be still for one tick just before it rebounds.
  while ticks_still < 2 {
    imagined.tick(stop, journey.track)
    ticks_still = if imagined.speeds.all(speed => speed == 0) { ticks_still + 1 } else { 0 }
  }

  door.alignment(imagined, approach.car, approach.platform) is not :short(_)
}

pub fn driven_well(line: Line) -> Journey {
  var journey = Journey.new(line), controls = Controls {}
  for _ in 0..600 * ticks_per_second {
    if journey.next_call() is none { break }
    controls = choose_controls(journey, controls)
    journey.tick(controls)
  }

  journey
}

// Everyone got off on time, and no tea was spilled.
pub fn is_flawless(journey: Journey) -> Bool {
  journey.calls.all(call => {
    call.alighted() == call.station.cars.size and call.spilled == 0 and call.seconds_late() == 0
  })
}

pub fn drives_flawlessly(line: Line) -> Bool { is_flawless(driven_well(line)) }
