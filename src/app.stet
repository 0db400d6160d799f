// The state of a session of play. There are no ports here, so the caller says when a tick is due.
import ./journey { Journey }
import ./levers { Controls, Levers }
import ./route { Terrain }
import ./units { ticks_per_second }

// The last passenger's exit stays on the screen for this long before the record covers it.
const curtain_ticks = 2 * ticks_per_second

pub type Phase =
  | briefing
  | driving
  | paused
  | ending(Int)  // with this many ticks left
  | finished

pub data App {
  line_number: u32,
  run: Journey,
  levers: Levers = Levers.new(),
  phase: Phase,
  // It's set until a moment after the terminal has room again, since Esc is reported late.
  ignores_escape: Bool = false,
}

pub fn App.new(line_number: u32, terrain: Terrain, phase: Phase) -> App {
  claim result.levers.controls() == Controls { throttle: :shut, handle: :off, is_emergency: false }
  claim result.run.terrain == terrain

  App { line_number, run: Journey.new(route.generate(line_number, terrain)), phase }
}

// A journey that has ended has nothing to carry on with, so its record comes up instead.
pub fn App.pause(edit self) {
  match @phase {
    :driving => @phase = :paused
    :ending(_) => @phase = :finished
    :briefing | :paused | :finished => {}
  }
}

pub fn App.tick(edit self) {
  // The journey goes on until everyone is off or missed, however late it is, and no longer.
  claim if (old @phase) is :driving {
    if @run.next_call() is none { @phase is :ending(_) } else { @phase is :driving }
  }

  // The train doesn't freeze as the journey ends.
  spec was = old @levers
  claim @run.train.brake.follows((old @run).train.brake, was.handle, was.emergency.is_running())

  // Each tick of the journey takes one off the lock and off Space's wait, and moves neither lever.
  claim @levers.emergency.ticks_left == max(was.emergency.ticks_left - 1, 0)
  claim @levers.release_wait.ticks_left == max(was.release_wait.ticks_left - 1, 0)
  claim @levers.throttle == was.throttle and @levers.handle == was.handle

  @run.tick(@levers.controls())
  @levers.tick()
  match @phase {
    :driving => if @run.next_call() is none { @phase = :ending(curtain_ticks) }
    :ending(ticks) => @phase = if ticks > 1 { :ending(ticks - 1) } else { :finished }
    :briefing | :paused | :finished => {}
  }
}
