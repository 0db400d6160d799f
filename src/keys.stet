// The keys that work the levers, and how any letter is read.
import extra/term_ui as ui
import extra/tui { Style }
import ./levers { Levers }

// The screen lists keys in this style.
pub const style = Style { color: :cyan }

pub fn work_levers(edit levers: Levers) {
  if ui.is_pressed(:right) or is_letter_pressed('d') { levers.work(:open_throttle) }
  if ui.is_pressed(:left) or is_letter_pressed('a') { levers.work(:close_throttle) }
  if ui.is_pressed(:down) or is_letter_pressed('s') { levers.work(:apply_brake) }
  if ui.is_pressed(:up) or is_letter_pressed('w') { levers.work(:ease_brake) }
  if ui.is_pressed(:char(' ')) { levers.work(:stop_or_release) }
  if is_letter_pressed('b') { levers.work(:emergency_stop) }
}

// Caps Lock mustn't cost the player their brake.
pub fn is_letter_pressed(letter: Char) -> Bool {
  ui.is_pressed(:char(letter)) or ui.is_pressed(:char(letter.upper_ascii()))
}
