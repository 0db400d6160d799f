// A careful driver for the tests, who goes by what the screen shows: distances and speeds.
import ./consist { engine }
import ./door
import ./journey { Journey }
import ./train { Controls }
import ./units { step }

const stop = Controls { handle: :full }
const crawl = Controls { throttle: :crawl }

pub fn choose_controls(journey: Journey, current: Controls) -> Controls {
  call = journey.calls[journey.next_call() else return stop]
  car = call.next_car() else panic("the next call has a passenger")
  speeds = journey.train.speeds
  is_settling = current == stop and speeds.any(speed => speed != 0)
  match door.alignment(journey.train, car, call.station.platform) {
    :beside => stop
    :past(_) => if is_settling { stop } else { crawl }
    :short(distance) => {
      // The light brake takes about 55 off the speed in a tick, once it has come on.
      speed = speeds[engine]
      braking_distance = speed * speed / 110 + speed * 15 + 3 * step
      if speed > 1700 and distance < braking_distance { return Controls { handle: :light } }
      if distance > 30 * step and speed > 3000 { return Controls { throttle: :full } }
      if distance > 18 * step { return Controls { throttle: :half } }

      // The further back a car is, the further it runs on as the train closes up.
      run_on = car * step / 2 * speeds[car] / 1400
      if distance < run_on or (is_settling and distance < 3 * step) { stop } else { crawl }
    }
  }
}
