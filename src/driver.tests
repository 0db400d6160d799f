// A careful driver for the tests, who goes by what the screen shows: distances, speeds and slopes.
import ./consist { Car, car_count, engine }
import ./door { Platform }
import ./journey { Journey }
import ./levers { Controls }
import ./route { Line }
import ./units { step, ticks_per_second }

const stop = Controls { handle: :full }
const crawl = Controls { throttle: :crawl }

pub fn choose_controls(journey: Journey, current: Controls) -> Controls {
  call = journey.calls[journey.next_call() else return stop]
  car = call.next_car() else panic("the next call has a passenger")
  (platform, slope) = (call.station.platform, call.station.slope)
  gain = slope.gain
  speeds = journey.train.speeds
  is_settling = current == stop and speeds.any(speed => speed != 0)
  match door.alignment(journey.train, car, platform) {
    :beside => stop
    :past(_) => if is_settling { stop } else { crawl }
    :short(distance) => {
      // On the level, the light brake takes about 55 off the speed in a tick, once it has come on.
      speed = speeds[engine]
      braking_distance = speed * speed / (2 * (55 - gain)) + speed * 15 + 3 * step
      if speed > 1700 and distance < braking_distance { return slow_down(journey) }

      // On hills, more than Crawl can snatch the slack when starting, or soon after braking.
      if journey.terrain is :hills and distance > 18 * step and current.throttle is :shut | :crawl {
        if speeds[car_count] < 700 or distance < braking_distance + 10 * step { return crawl }
      }

      if distance > 30 * step and speed > 3000 { return Controls { throttle: :full } }
      if distance > 18 * step { return Controls { throttle: :half } }
      if is_settling and distance < 3 * step { return stop }

      // The further back a car is, the further it runs on as the train closes up.
      run_on = car * step / 2 * speeds[car] / 1400
      is_time_to_stop = if journey.terrain is :level {
        distance < run_on
      } else {
        distance < (car + 1) * step and would_reach(journey, car, platform)
      }

      if is_time_to_stop { stop } else { crawl }
    }
  }
}

// Even Light can spill the tea while the slopes are bunching the train, so then it's only dabbed.
fn slow_down(journey: Journey) -> Controls {
  (train, track) = (journey.train, journey.track)
  bunching = train.slope_under(car_count, track).gain - train.slope_under(engine, track).gain
  is_too_hard = bunching > 0 and train.brake.pressure(engine) > 8 - bunching / 7
  Controls { handle: if is_too_hard { :off } else { :light } }
}

// On a hill line the slack may lie anywhere, so no rule of thumb gives the run-on. This stands for
// the feel that a player gains by practice.
fn would_reach(journey: Journey, car: Car, platform: Platform) -> Bool {
  var imagined = copy journey.train, ticks_still = 0

  // The whole train may be still for one tick just before it rebounds.
  while ticks_still < 2 {
    imagined.tick(stop, journey.track)
    ticks_still = if imagined.speeds.all(speed => speed == 0) { ticks_still + 1 } else { 0 }
  }

  door.alignment(imagined, car, platform) is not :short(_)
}

pub fn driven_well(line: Line) -> Journey {
  var journey = Journey.new(line), controls = Controls {}
  for _ in 0..600 * ticks_per_second {
    if journey.next_call() is none { break }
    controls = choose_controls(journey, controls)
    journey.tick(controls)
  }

  journey
}

pub fn drives_flawlessly(line: Line) -> Bool {
  driven_well(line).calls.all(call => {
    call.alighted() == call.station.cars.size and call.spilled == 0 and call.seconds_late() == 0
  })
}
