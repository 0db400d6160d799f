// Puts the whole screen together, and keeps the journey going while it's being driven.
import extra/term_ui as ui
import ./app { App }
import ./cab
import ./interruptions
import ./keys { is_letter_pressed }
import ./notices
import ./promises
import ./scene
import ./signs
import ./units

const tick = 1s / units.ticks_per_second

// This runs again after every key, timer or resize, so the state only changes inside a handler, or
// in a way that's safe to repeat. It's told the terminal's size because `ui.with_size` gives the
// last frame's, which would let through a tick that falls due just as the terminal shrinks.
pub fn show(edit game: App, size: (Int, Int)) {
  claim promises.about_room(old game, game, size)
  claim promises.about_ctrl_z(old game, game, size)
  claim promises.about_time(old game, game, size)
  claim promises.about_the_emergency_brake(old game, game, size)
  claim promises.about_space(old game, game)

  has_room = interruptions.has_room(size)
  if has_room { show_game(edit game) } else { interruptions.hold_for_room(edit game, size) }

  // Left to itself, the library would suspend the program without telling the view. So the key is
  // taken even without room, where it does nothing.
  if interruptions.is_ctrl_z_pressed() and has_room {
    game.pause()
    ui.hand_over()
  }
}

fn show_game(edit game: App) {
  if game.ignores_escape { interruptions.drop_late_escape(edit game) }
  draw_journey(game)
  match game.phase {
    :briefing => notices.show_briefing(edit game)
    :paused => notices.show_pause(edit game)
    :driving | :ending(_) => drive(edit game)
    :finished => notices.show_record(edit game)
  }
}

fn draw_journey(game: App) {
  ui.canvas(height: :fixed(1), (edit frame) => signs.draw_heading(edit frame, game.run))
  ui.canvas((edit frame) => scene.draw(edit frame, game.run, game.levers.throttle))
  ui.canvas(height: :fixed(signs.approach_rows), (edit frame) => {
    signs.draw_approach(edit frame, game.run)
  })

  ui.canvas(height: :fixed(cab.rows), (edit frame) => cab.draw(edit frame, game.run, game.levers))
  ui.label(
    " ←→ throttle   ↓↑ brake   Space stop/release   B emergency   P pause or quit",
    style: keys.style,
  )
}

fn drive(edit game: App) {
  if ui.every("tick", tick) { game.tick() }
  keys.work_levers(edit game.levers)

  // Q is next to W and A, so it only pauses here, and a slip doesn't throw the journey away.
  if is_letter_pressed('p') or is_letter_pressed('q') or ui.is_pressed(:escape) { game.pause() }
}
