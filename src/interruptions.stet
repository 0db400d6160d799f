// The two things that halt a game from outside: a terminal that's too small, and Ctrl-Z.
import extra/term_ui as ui
import extra/tui { Style }
import ./app { App }
import ./keys { is_letter_pressed }

// At this size the picture has lost only sky.
const min_columns = 80
const min_rows = 20

// Esc is reported 50 ms late, in case it's the start of an arrow key. This allows a little more.
const escape_delay = 60ms

pub fn has_room(size: (Int, Int)) -> Bool { size.0 >= min_columns and size.1 >= min_rows }

// Halts the game and asks for room. Only Q and Ctrl-C do anything meanwhile.
pub fn hold_for_room(edit game: App, size: (Int, Int)) {
  game.pause()
  game.ignores_escape = true

  // A canvas cuts off what doesn't fit, where a label would end in an ellipsis.
  ui.canvas((edit frame) => {
    frame.put(0, 0, "More room, please.", Style {})
    frame.put(0, 1, "Needs {min_columns} by {min_rows}.", Style {})
    frame.put(0, 2, "This is {size.0} by {size.1}.", Style {})
    frame.put(0, 3, "Q quit", keys.style)
  })

  if is_letter_pressed('q') { ui.quit() }
}

// An Esc that was pressed just before there was room again would otherwise end the pause.
pub fn drop_late_escape(edit game: App) {
  ui.intercept_keys(event => event is :key(:escape, _))
  if ui.after("late escape", escape_delay) { game.ignores_escape = false }
}

// This sees the key even under a notice.
pub fn is_ctrl_z_pressed() -> Bool {
  var is_pressed = false
  ui.intercept_keys(event => {
    is_pressed = event is :key(:char('z'), :ctrl)
    is_pressed
  })

  is_pressed
}
