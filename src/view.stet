// What the screen shows, and what each key does.
import extra/term_ui as ui
import ./cab
import ./scene
import ./train { Controls, Train }
import ./units

pub data App { controls: Controls = Controls {}, train: Train = Train.new() }

const tick = 1s / units.ticks_per_second

// This runs again after every key or timer, so the state only changes inside a handler.
pub fn show(edit app: App) {
  ui.canvas((edit frame) => scene.draw(edit frame, app.train))
  ui.canvas(height: :fixed(cab.rows), (edit frame) => cab.draw(edit frame, app.train, app.controls))
  ui.label(" ←→ throttle   ↓↑ brake   Space stop/release   Q quit")

  if ui.every("tick", tick) { app.train.tick(app.controls) }
  work_levers(edit app.controls)
  if is_letter_pressed('q') { ui.quit() }
}

fn work_levers(edit controls: Controls) {
  if ui.is_pressed(:right) or is_letter_pressed('d') { controls.throttle = controls.throttle.wider }
  if ui.is_pressed(:left) or is_letter_pressed('a') {
    controls.throttle = controls.throttle.narrower
  }

  if ui.is_pressed(:down) or is_letter_pressed('s') { controls.handle = controls.handle.harder }
  if ui.is_pressed(:up) or is_letter_pressed('w') { controls.handle = controls.handle.softer }
  if ui.is_pressed(:char(' ')) { controls = controls.stopped_or_released() }
}

// Caps Lock mustn't cost the player their brake.
fn is_letter_pressed(letter: Char) -> Bool {
  ui.is_pressed(:char(letter)) or ui.is_pressed(:char(letter.upper_ascii()))
}
