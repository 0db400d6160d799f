// What the screen shows, and what each key does.
import extra/term_ui as ui
import ./cab
import ./journey { Journey }
import ./route
import ./scene
import ./signs
import ./train { Controls }
import ./units

pub data App { controls: Controls = Controls {}, run: Journey }

pub fn App.new(seed: u32) -> App { App { run: Journey.new(route.generate(seed)) } }

const tick = 1s / units.ticks_per_second

// This runs again after every key or timer, so the state only changes inside a handler.
pub fn show(edit app: App) {
  ui.canvas(height: :fixed(1), (edit frame) => signs.draw_heading(edit frame, app.run))
  ui.canvas((edit frame) => scene.draw(edit frame, app.run))
  ui.canvas(height: :fixed(signs.approach_rows), (edit frame) => {
    signs.draw_approach(edit frame, app.run)
  })

  ui.canvas(height: :fixed(cab.rows), (edit frame) => cab.draw(edit frame, app.run, app.controls))
  ui.label(" ←→ throttle   ↓↑ brake   Space stop/release   Q quit")

  if ui.every("tick", tick) { app.run.tick(app.controls) }
  work_levers(edit app.controls)
  if is_letter_pressed('q') { ui.quit() }
}

fn work_levers(edit controls: Controls) {
  if ui.is_pressed(:right) or is_letter_pressed('d') { controls.throttle = controls.throttle.wider }
  if ui.is_pressed(:left) or is_letter_pressed('a') {
    controls.throttle = controls.throttle.narrower
  }

  if ui.is_pressed(:down) or is_letter_pressed('s') { controls.handle = controls.handle.harder }
  if ui.is_pressed(:up) or is_letter_pressed('w') { controls.handle = controls.handle.softer }
  if ui.is_pressed(:char(' ')) { controls = controls.stopped_or_released() }
}

// Caps Lock mustn't cost the player their brake.
fn is_letter_pressed(letter: Char) -> Bool {
  ui.is_pressed(:char(letter)) or ui.is_pressed(:char(letter.upper_ascii()))
}
