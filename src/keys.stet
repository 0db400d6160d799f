// The keys that work the levers, and how any letter is read.
import extra/term_ui as ui
import extra/tui { Style }
import ./app { App }
import ./train { Controls }

// The screen lists keys in this style.
pub const style = Style { color: :cyan }

pub fn work_levers(edit game: App) {
  edit controls = game.controls
  if controls.is_locked() { return }

  if ui.is_pressed(:right) or is_letter_pressed('d') { controls.throttle = controls.throttle.wider }
  if ui.is_pressed(:left) or is_letter_pressed('a') {
    controls.throttle = controls.throttle.narrower
  }

  if ui.is_pressed(:down) or is_letter_pressed('s') { controls.handle = controls.handle.harder }
  if ui.is_pressed(:up) or is_letter_pressed('w') { controls.handle = controls.handle.softer }
  if ui.is_pressed(:char(' ')) { game.stop_or_release() }
  if is_letter_pressed('b') { game.controls = Controls.emergency() }
}

// Caps Lock mustn't cost the player their brake.
pub fn is_letter_pressed(letter: Char) -> Bool {
  ui.is_pressed(:char(letter)) or ui.is_pressed(:char(letter.upper_ascii()))
}
