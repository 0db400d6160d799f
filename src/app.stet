// The state of a session of play. There are no ports here, so the caller says when a tick is due.
import ./journey { Journey }
import ./route
import ./train { Controls }
import ./units { ticks_per_second }

// The last passenger's exit stays on the screen for this long before the record covers it.
const curtain_ticks = 2 * ticks_per_second

// A held key can't be told from quick presses, so a Space that follows another by less than this
// never releases the brake. It's longer than most keyboards wait before they repeat.
const release_delay = 3 * ticks_per_second / 4

type ReleaseWait = Int where 0 <= it <= release_delay

pub type Phase =
  | briefing
  | driving
  | paused
  | ending(Int)  // with this many ticks left
  | finished

pub table Terrain | title: Str  | other: Terrain {
  level           | "line"      | :hills
  hills           | "hill line" | :level
}

pub data App {
  // The number that the line was generated from.
  line: u32,
  terrain: Terrain = :level,
  run: Journey,
  controls: Controls = Controls {},
  // The ticks until Space can release the brake again.
  release_wait: ReleaseWait = 0,
  phase: Phase,
  // It's set until a moment after the terminal has room again, since Esc is reported late.
  ignores_escape: Bool = false,
}

pub fn App.new(line: u32, phase: Phase, terrain: Terrain = :level) -> App {
  claim result.controls == Controls { throttle: :shut, handle: :off, lock_ticks: 0 }

  stations = match terrain {
    :level => route.generate(line)
    :hills => route.generate_hills(line)
  }

  App { line, terrain, run: Journey.new(stations), phase }
}

// A journey that has ended has nothing to carry on with, so its record comes up instead.
pub fn App.pause(edit self) {
  match @phase {
    :driving => @phase = :paused
    :ending(_) => @phase = :finished
    :briefing | :paused | :finished => {}
  }
}

// Shuts the throttle and puts the brake full on. If that's done already, it releases the brake,
// unless it was last called too recently.
pub fn App.stop_or_release(edit self) {
  stopped = Controls { throttle: :shut, handle: :full }
  @controls = if @controls == stopped and @release_wait == 0 { Controls {} } else { stopped }
  @release_wait = release_delay
}

pub fn App.tick(edit self) {
  // The journey goes on until everyone is off or missed, however late it is, and no longer.
  claim if (old @phase) is :driving {
    if @run.next_call() is none { @phase is :ending(_) } else { @phase is :driving }
  }

  // The train doesn't freeze as the journey ends.
  spec levers = old @controls
  claim @run.train.brake.follows((old @run).train.brake, levers.handle, levers.is_locked())

  // Each tick of the journey takes one off the lock and off Space's wait, and moves neither lever.
  claim @controls.lock_ticks == max(levers.lock_ticks - 1, 0)
  claim @controls.throttle == levers.throttle and @controls.handle == levers.handle
  claim @release_wait == max(old @release_wait - 1, 0)

  @run.tick(@controls)
  @controls.tick()
  if @release_wait > 0 { @release_wait -= 1 }
  match @phase {
    :driving => if @run.next_call() is none { @phase = :ending(curtain_ticks) }
    :ending(ticks) => @phase = if ticks > 1 { :ending(ticks - 1) } else { :finished }
    :briefing | :paused | :finished => {}
  }
}
