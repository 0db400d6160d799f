// The driver's two levers, and the rules for moving them. The brake's notches are in brake.stet.
import ./brake { Handle }
import ./units { ticks_per_second }

// The engine gains `pull` in speed at each tick, until it reaches `top_speed`.
pub table Throttle | label: Str | pull: Int | top_speed: Int | wider: Throttle
    | narrower: Throttle {
  shut  | "Shut"  | 0   | 0    | :crawl | :shut
  crawl | "Crawl" | 120 | 1400 | :half  | :shut
  half  | "Half"  | 170 | 4500 | :full  | :crawl
  full  | "Full"  | 240 | 9000 | :full  | :half
}

// Each notch pulls harder and goes faster than the one before, and the lever skips none of them.
claim every throttle: Throttle {
  next = throttle.wider
  throttle is :full
    or (next.pull > throttle.pull
      and next.top_speed > throttle.top_speed
      and next.narrower == throttle)
}

// How the levers are set, which is all that a journey knows of its driver.
pub data Controls { throttle: Throttle = :shut, handle: Handle = :off, is_emergency: Bool = false }
  where not is_emergency or (throttle is :shut and handle is :full)

// The emergency brake locks the levers for this long.
const emergency_ticks = 5 * ticks_per_second

// A held key can't be told from quick presses, so a Space that follows another by less than this
// never releases the brake. It's longer than most keyboards wait before they repeat.
const release_wait_ticks = 3 * ticks_per_second / 4

// It runs down by the journey's ticks, so it stands still whenever the journey does.
pub data Countdown { ticks_left: Size = 0 }

pub fn Countdown.is_running(self) -> Bool { @ticks_left > 0 }

fn Countdown.tick(edit self) {
  if @is_running() { @ticks_left -= 1 }
}

pub type Levers {
  pub readonly throttle: Throttle = :shut,
  pub readonly handle: Handle = :off,
  // While this runs, the emergency brake is on, and the levers are locked.
  pub readonly emergency: Countdown = Countdown {},
  // While this runs, Space can't release the brake.
  pub readonly release_wait: Countdown = Countdown {},
}
  claim if @emergency.is_running() { @throttle is :shut and @handle is :full }
  claim @emergency.ticks_left <= 5 * 20 and @release_wait.ticks_left <= 15

pub fn Levers.new() -> Levers { Levers {} }

pub fn Levers.controls(self) -> Controls {
  Controls { throttle: @throttle, handle: @handle, is_emergency: @emergency.is_running() }
}

pub fn Levers.tick(edit self) {
  @emergency.tick()
  @release_wait.tick()
}

pub type Move =
  | open_throttle
  | close_throttle
  | apply_brake
  | ease_brake
  | stop_or_release
  | emergency_stop

pub fn Levers.work(edit self, move: Move) {
  // A move that the lock refuses leaves no trace.
  claim if (old self).emergency.is_running() { self == old self }

  if @emergency.is_running() { return }

  match move {
    :open_throttle => @throttle = @throttle.wider
    :close_throttle => @throttle = @throttle.narrower
    :apply_brake => @handle = @handle.harder
    :ease_brake => @handle = @handle.softer
    :stop_or_release => {
      can_release = @throttle is :shut and @handle is :full and not @release_wait.is_running()
      (@throttle, @handle) = (:shut, if can_release { :off } else { :full })
      @release_wait = Countdown { ticks_left: release_wait_ticks }
    }
    :emergency_stop => {
      (@throttle, @handle) = (:shut, :full)
      @emergency = Countdown { ticks_left: emergency_ticks }
    }
  }
}
