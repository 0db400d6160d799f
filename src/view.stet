// Puts the whole screen together, and keeps the journey going while it's being driven.
import extra/term_ui as ui
import ./app { App, Phase }
import ./cab
import ./interruptions
import ./keys { is_letter_pressed }
import ./notices
import ./scene
import ./signs
import ./units
import ./train

const tick = 1s / units.ticks_per_second

// This runs again after every key, timer or resize, so the state only changes inside a handler, or
// in a way that's safe to repeat. It's told the terminal's size because `ui.with_size` gives the
// last frame's, which would let through a tick that falls due just as the terminal shrinks.
pub fn show(edit game: App, size: (Int, Int)) {
  // Without room, the journey and the levers stay just as they were, and nothing is left running.
  spec has_room = size.0 >= 80 and size.1 >= 20
  spec before = old game
  claim if not has_room {
    identical(game.run, before.run)
      and game.controls == before.controls
      and game.line == before.line
      and game.terrain == before.terrain
  }

  spec halted_phase = match before.phase {
    :driving => Phase.paused
    :ending(_) => Phase.finished
    else => before.phase
  }

  claim if not has_room { game.phase == halted_phase }

  // Ctrl-Z suspends the program just when there's room, and never with the journey running.
  claim (interruptions.is_ctrl_z_pressed called) == has_room
  claim (ui.hand_over called) == (interruptions.is_ctrl_z_pressed returned true)
  claim if ui.hand_over called { game.phase is :briefing | :paused | :finished }

  // By itself, it halts the game as a small terminal does, and changes nothing else.
  claim ui.hand_over never called
    or App.tick called
    or ui.is_pressed returned true
    or identical(game, App { ..before, phase: halted_phase, was_cramped: game.was_cramped })

  // At any size, a game that has stopped stays as it is until a key is pressed.
  claim if before.phase is :briefing | :paused | :finished {
    ui.is_pressed returned true or identical(game, App { ..before, was_cramped: game.was_cramped })
  }

  // With room, only a key pauses it.
  claim if has_room and before.phase is :driving and game.phase is :paused {
    ui.is_pressed returned true or interruptions.is_ctrl_z_pressed returned true
  }

  // The journey's time passes only by its ticks, and nobody starts a new one while driving.
  claim App.tick called or App.new called or identical(game.run, before.run)
  claim if before.phase is :driving | :ending(_) { App.new never called }

  // Whatever is pressed, the lock holds the levers, and runs down by just those ticks.
  claim if App.new never called and before.controls.lock_ticks > App.tick.calls.size {
    game.controls.throttle is :shut
      and game.controls.handle is :full
      and game.controls.lock_ticks == before.controls.lock_ticks - App.tick.calls.size
  }

  // B starts a lock of 5 seconds. Without it, the driver is never locked out for any longer.
  claim if ui.is_pressed(:char('b')) returned true or ui.is_pressed(:char('B')) returned true {
    game.controls == train.Controls { throttle: :shut, handle: :full, lock_ticks: 5 * 20 }
  } else {
    game.controls.lock_ticks <= max(before.controls.lock_ticks - App.tick.calls.size, 0)
  }

  // B and Space count whenever the levers are free, and Space doesn't while they're locked.
  claim if has_room and before.phase is :driving | :ending(_) and before.controls.lock_ticks == 0 {
    ui.is_pressed(:char('b')) called and ui.is_pressed(:char(' ')) called
  }

  claim if before.controls.lock_ticks > App.tick.calls.size {
    ui.is_pressed(:char(' ')) never called
  }

  // Each Space starts a wait of three quarters of a second, which only the journey's ticks run
  // down.
  claim if ui.is_pressed(:char(' ')) returned true {
    game.release_wait == 15
  } else {
    App.new called or game.release_wait == max(before.release_wait - App.tick.calls.size, 0)
  }

  // Until that's over, another Space leaves the brake full on.
  claim if ui.is_pressed(:char(' ')) returned true and before.release_wait > App.tick.calls.size {
    game.controls.throttle is :shut and game.controls.handle is :full
  }

  if not interruptions.has_room(size) {
    game.pause()
    game.was_cramped = true
    return interruptions.ask_for_room(size)
  }

  if game.was_cramped { interruptions.drop_late_escape(edit game) }
  draw_journey(game)
  match game.phase {
    :briefing => notices.show_briefing(edit game)
    :paused => notices.show_pause(edit game)
    :driving | :ending(_) => drive(edit game)
    :finished => notices.show_record(edit game)
  }

  // Left to itself, the library would suspend the program without telling the view.
  if interruptions.is_ctrl_z_pressed() {
    game.pause()
    ui.hand_over()
  }
}

fn draw_journey(game: App) {
  ui.canvas(height: :fixed(1), (edit frame) => signs.draw_heading(edit frame, game.run))
  ui.canvas((edit frame) => scene.draw(edit frame, game.run, game.controls.throttle))
  ui.canvas(height: :fixed(signs.approach_rows), (edit frame) => {
    signs.draw_approach(edit frame, game.run)
  })

  ui.canvas(height: :fixed(cab.rows), (edit frame) => cab.draw(edit frame, game.run, game.controls))
  ui.label(
    " ←→ throttle   ↓↑ brake   Space stop/release   B emergency   P pause or quit",
    style: keys.style,
  )
}

fn drive(edit game: App) {
  if ui.every("tick", tick) { game.tick() }
  keys.work_levers(edit game)

  // Q is next to W and A, so it only pauses here, and a slip doesn't throw the journey away.
  if is_letter_pressed('p') or is_letter_pressed('q') or ui.is_pressed(:escape) { game.pause() }
}
