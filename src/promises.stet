// What's proved of each run of `view.show`, which takes the game from `before` to `after`. The
// numbers are spelled out, so that they check the code's constants.
import extra/term_ui as ui
import ./app { App, Phase }
import ./interruptions
import ./levers { Countdown, Levers }

spec fn has_room(size: (Int, Int)) -> Bool { size.0 >= 80 and size.1 >= 20 }

spec fn halted(phase: Phase) -> Phase {
  match phase {
    :driving => :paused
    :ending(_) => :finished
    else => phase
  }
}

// Without room, the journey and the levers stay just as they were, and nothing is left running.
pub spec fn about_room(before: App, after: App, size: (Int, Int)) -> Bool {
  has_room(size)
    or (identical(after.run, before.run)
      and after.levers == before.levers
      and after.line_number == before.line_number
      and after.phase == halted(before.phase))
}

pub spec fn about_ctrl_z(before: App, after: App, size: (Int, Int)) -> Bool {
  suspends_just_when_there_is_room = interruptions.is_ctrl_z_pressed called
    and (ui.hand_over called) == (has_room(size) and interruptions.is_ctrl_z_pressed returned true)
  leaves_nothing_running =
    ui.hand_over never called or after.phase is :briefing | :paused | :finished

  // By itself, it halts the game as a small terminal does.
  changes_nothing_else = ui.hand_over never called
    or App.tick called
    or ui.is_pressed returned true
    or identical(after, App {
      ..before,
      phase: halted(before.phase),
      ignores_escape: after.ignores_escape,
    })

  suspends_just_when_there_is_room and leaves_nothing_running and changes_nothing_else
}

pub spec fn about_time(before: App, after: App, size: (Int, Int)) -> Bool {
  // This holds at any size.
  a_stopped_game_waits_for_a_key = if before.phase is :briefing | :paused | :finished {
    ui.is_pressed returned true
      or identical(after, App { ..before, ignores_escape: after.ignores_escape })
  }

  only_a_key_pauses = if has_room(size) and before.phase is :driving and after.phase is :paused {
    ui.is_pressed returned true or interruptions.is_ctrl_z_pressed returned true
  }

  only_ticks_move_the_journey =
    App.tick called or App.new called or identical(after.run, before.run)
  nobody_starts_again_while_driving = if before.phase is :driving | :ending(_) {
    App.new never called
  }

  a_stopped_game_waits_for_a_key
    and only_a_key_pauses
    and only_ticks_move_the_journey
    and nobody_starts_again_while_driving
}

// What this run's ticks leave of a countdown.
spec fn ticks_left_of(countdown: Countdown) -> Int {
  max(countdown.ticks_left - App.tick.calls.size, 0)
}

spec fn are_shut_and_full(levers: Levers) -> Bool {
  levers.throttle is :shut and levers.handle is :full
}

pub spec fn about_the_emergency_brake(before: App, after: App, size: (Int, Int)) -> Bool {
  lock_left = ticks_left_of(before.levers.emergency)

  // Whatever is pressed, the lock holds the levers, and runs down by just the journey's ticks.
  holds_the_levers = if App.new never called and lock_left > 0 {
    are_shut_and_full(after.levers) and after.levers.emergency.ticks_left == lock_left
  }

  // If the levers are free, B starts a lock of 5 seconds. Nothing else locks them for any longer.
  is_b_pressed = ui.is_pressed(:char('b')) returned true or ui.is_pressed(:char('B')) returned true
  only_b_locks = if is_b_pressed and lock_left == 0 {
    are_shut_and_full(after.levers) and after.levers.emergency.ticks_left == 5 * 20
  } else {
    after.levers.emergency.ticks_left <= lock_left
  }

  b_and_space_are_read = if has_room(size) and before.phase is :driving | :ending(_) {
    ui.is_pressed(:char('b')) called and ui.is_pressed(:char(' ')) called
  }

  holds_the_levers and only_b_locks and b_and_space_are_read
}

pub spec fn about_space(before: App, after: App) -> Bool {
  wait_left = ticks_left_of(before.levers.release_wait)

  // A Space that the lock refuses doesn't count.
  counts = ui.is_pressed(:char(' ')) returned true and ticks_left_of(before.levers.emergency) == 0

  // Each that counts starts a wait of three quarters of a second, which only the journey's ticks
  // run down.
  starts_a_wait = if counts {
    after.levers.release_wait.ticks_left == 15
  } else {
    App.new called or after.levers.release_wait.ticks_left == wait_left
  }

  // Until that's over, another Space leaves the brake full on.
  keeps_the_brake_on = if ui.is_pressed(:char(' ')) returned true and wait_left > 0 {
    are_shut_and_full(after.levers)
  }

  starts_a_wait and keeps_the_brake_on
}
