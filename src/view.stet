// What the screen shows, and what each key does.
import extra/term_ui as ui
import extra/tui { Style }
import ./app { App, Phase, Terrain }
import ./cab
import ./record
import ./scene
import ./signs
import ./train { Controls }
import ./units

const tick = 1s / units.ticks_per_second

// At this size the picture has lost only sky.
const min_columns = 80
const min_rows = 20

// Esc is reported 50 ms late, in case it's the start of an arrow key. This allows a little more.
const escape_delay = 60ms

const key_style = Style { color: :cyan }

const aim_and_keys = """
  Stop each waiting passenger's door at the platform, just
  one step wide, and keep that car still till they're off.
  There's no reverse, so take the doors front to back.

    → ←  or  D A    open and close the throttle
    ↓ ↑  or  S W    apply and ease the brake
    Space           shut off and brake hard, or release
    B               emergency brake, locked on for 5 s
  """

const level_advice = """
  The brake is slow, and reaches the last car last. From
  full speed, Light needs about 35 steps. Crawl up to the
  platform and stop a little early, as the cars run on.
  Harsh starts and stops spill the tea.
  """

// This has as many lines as fit in the shortest terminal.
const hill_advice = """
  The brake is slow, and reaches the last car last. From 9
  steps a second, Light needs 25 steps up a steep climb,
  and 50 down a steep fall. Crawl in, and stop early. On a
  fall, keep the brake on. On a climb, release it to roll
  the cars back. Harsh starts and stops spill the tea.
  """

fn briefing(terrain: Terrain) -> Text {
  match terrain {
    :level => "{aim_and_keys}\n\n{level_advice}"
    :hills => "{aim_and_keys}\n\n{hill_advice}"
  }
}

// This runs again after every key, timer or resize, so the state only changes inside a handler, or
// in a way that's safe to repeat. It's told the terminal's size because `ui.with_size` gives the
// last frame's, which would let through a tick that falls due just as the terminal shrinks.
pub fn show(edit game: App, size: (Int, Int)) {
  // Without room, the journey and the levers stay just as they were, and nothing is left running.
  spec has_room = size.0 >= 80 and size.1 >= 20
  spec before = old game
  claim if not has_room {
    identical(game.run, before.run)
      and game.controls == before.controls
      and game.line == before.line
      and game.terrain == before.terrain
  }

  spec halted_phase = match before.phase {
    :driving => Phase.paused
    :ending(_) => Phase.finished
    else => before.phase
  }

  claim if not has_room { game.phase == halted_phase }

  // Ctrl-Z suspends the program just when there's room, and never with the journey running.
  claim (is_ctrl_z_pressed called) == has_room
  claim (ui.hand_over called) == (is_ctrl_z_pressed returned true)
  claim if ui.hand_over called { game.phase is :briefing | :paused | :finished }

  // By itself, it halts the game as a small terminal does, and changes nothing else.
  claim ui.hand_over never called
    or App.tick called
    or ui.is_pressed returned true
    or identical(game, App { ..before, phase: halted_phase, was_cramped: game.was_cramped })

  // At any size, a game that has stopped stays as it is until a key is pressed.
  claim if before.phase is :briefing | :paused | :finished {
    ui.is_pressed returned true or identical(game, App { ..before, was_cramped: game.was_cramped })
  }

  // With room, only a key pauses it.
  claim if has_room and before.phase is :driving and game.phase is :paused {
    ui.is_pressed returned true or is_ctrl_z_pressed returned true
  }

  // The journey's time passes only by its ticks, and nobody starts a new one while driving.
  claim App.tick called or App.new called or identical(game.run, before.run)
  claim if before.phase is :driving | :ending(_) { App.new never called }

  // Whatever is pressed, the lock holds the levers, and runs down by just those ticks.
  claim if App.new never called and before.controls.lock_ticks > App.tick.calls.size {
    game.controls.throttle is :shut
      and game.controls.handle is :full
      and game.controls.lock_ticks == before.controls.lock_ticks - App.tick.calls.size
  }

  // B starts a lock of 5 seconds. Without it, the driver is never locked out for any longer.
  claim if ui.is_pressed(:char('b')) returned true or ui.is_pressed(:char('B')) returned true {
    game.controls == Controls { throttle: :shut, handle: :full, lock_ticks: 5 * 20 }
  } else {
    game.controls.lock_ticks <= max(before.controls.lock_ticks - App.tick.calls.size, 0)
  }

  // B and Space count whenever the levers are free, and Space doesn't while they're locked.
  claim if has_room and before.phase is :driving | :ending(_) and before.controls.lock_ticks == 0 {
    ui.is_pressed(:char('b')) called and ui.is_pressed(:char(' ')) called
  }

  claim if before.controls.lock_ticks > App.tick.calls.size {
    ui.is_pressed(:char(' ')) never called
  }

  // Each Space starts a wait of three quarters of a second, which only the journey's ticks run
  // down.
  claim if ui.is_pressed(:char(' ')) returned true {
    game.release_wait == 15
  } else {
    App.new called or game.release_wait == max(before.release_wait - App.tick.calls.size, 0)
  }

  // Until that's over, another Space leaves the brake full on.
  claim if ui.is_pressed(:char(' ')) returned true and before.release_wait > App.tick.calls.size {
    game.controls.throttle is :shut and game.controls.handle is :full
  }

  (columns, rows) = size
  if columns < min_columns or rows < min_rows {
    game.pause()
    game.was_cramped = true
    return ask_for_room(columns, rows)
  }

  if game.was_cramped { drop_late_escape(edit game) }
  draw_journey(game)
  match game.phase {
    :briefing => show_briefing(edit game)
    :paused => show_pause(edit game)
    :driving | :ending(_) => drive(edit game)
    :finished => show_record(edit game)
  }

  // Left to itself, the library would suspend the program without telling the view.
  if is_ctrl_z_pressed() {
    game.pause()
    ui.hand_over()
  }
}

// This sees the key even under a notice.
fn is_ctrl_z_pressed() -> Bool {
  var is_pressed = false
  ui.intercept_keys(event => {
    is_pressed = event is :key(:char('z'), :ctrl)
    is_pressed
  })

  is_pressed
}

fn ask_for_room(columns: Int, rows: Int) {
  // A canvas cuts off what doesn't fit, where a label would end in an ellipsis.
  ui.canvas((edit frame) => {
    frame.put(0, 0, "More room, please.", Style {})
    frame.put(0, 1, "Needs {min_columns} by {min_rows}.", Style {})
    frame.put(0, 2, "This is {columns} by {rows}.", Style {})
    frame.put(0, 3, "Q quit", key_style)
  })

  if is_letter_pressed('q') { ui.quit() }

  // Only Q and Ctrl-C do anything here, and Ctrl-Z suspends the program unless it's taken.
  _ = ui.is_pressed(:char('z'), mods: :ctrl)
}

// An Esc that was pressed just before there was room again would otherwise end the pause.
fn drop_late_escape(edit game: App) {
  ui.intercept_keys(event => event is :key(:escape, _))
  if ui.after("late escape", escape_delay) { game.was_cramped = false }
}

fn draw_journey(game: App) {
  ui.canvas(height: :fixed(1), (edit frame) => signs.draw_heading(edit frame, game.run))
  ui.canvas((edit frame) => scene.draw(edit frame, game.run, game.controls.throttle))
  ui.canvas(height: :fixed(signs.approach_rows), (edit frame) => {
    signs.draw_approach(edit frame, game.run)
  })

  ui.canvas(height: :fixed(cab.rows), (edit frame) => cab.draw(edit frame, game.run, game.controls))
  ui.label(
    " ←→ throttle   ↓↑ brake   Space stop/release   B emergency   P pause or quit",
    style: key_style,
  )
}

fn drive(edit game: App) {
  if ui.every("tick", tick) { game.tick() }
  work_levers(edit game)

  // Q is next to W and A, so it only pauses here, and a slip doesn't throw the journey away.
  if is_letter_pressed('p') or is_letter_pressed('q') or ui.is_pressed(:escape) { game.pause() }
}

fn work_levers(edit game: App) {
  edit controls = game.controls
  if controls.is_locked() { return }

  if ui.is_pressed(:right) or is_letter_pressed('d') { controls.throttle = controls.throttle.wider }
  if ui.is_pressed(:left) or is_letter_pressed('a') {
    controls.throttle = controls.throttle.narrower
  }

  if ui.is_pressed(:down) or is_letter_pressed('s') { controls.handle = controls.handle.harder }
  if ui.is_pressed(:up) or is_letter_pressed('w') { controls.handle = controls.handle.softer }
  if ui.is_pressed(:char(' ')) { game.stop_or_release() }
  if is_letter_pressed('b') { game.controls = Controls.emergency() }
}

fn show_briefing(edit game: App) {
  notice("The Smallest Station", () => {
    ui.text(briefing(game.terrain))
    show_keys("Enter drive   H {game.terrain.other}   Q quit")
    if ui.is_pressed(:enter) { game.phase = :driving }
    if is_letter_pressed('h') { game = App.new(game.line, :briefing, game.terrain.other) }
  })
}

fn show_pause(edit game: App) {
  notice("Paused on {game.terrain.title} {game.line}", () => {
    ui.text(briefing(game.terrain))
    show_keys("Enter carry on   R start again   Q quit")
    if ui.is_pressed(:enter) or is_letter_pressed('p') or ui.is_pressed(:escape) {
      game.phase = :driving
    }

    if is_letter_pressed('r') { game = App.new(game.line, :driving, game.terrain) }
  })
}

fn show_record(edit game: App) {
  notice("Journey record for {game.terrain.title} {game.line}", () => {
    for line in record.lines(game.run.calls) { ui.label(line) }
    show_keys("Enter next line   R this line again   H {game.terrain.other}   Q quit")
    if ui.is_pressed(:enter) { game = App.new(game.line +% 1, :driving, game.terrain) }
    if is_letter_pressed('r') { game = App.new(game.line, :driving, game.terrain) }
    if is_letter_pressed('h') { game = App.new(game.line, :driving, game.terrain.other) }
  })
}

// A box over the picture. It takes all the keys, so it has to handle Q itself.
fn notice(title: Str, contents: fn()) {
  ui.dialog(title, title, width: :fixed(64), () => ui.column(padding: (2, 1), () => {
    contents()
    if is_letter_pressed('q') { ui.quit() }
  }))
}

fn show_keys(keys: Str) {
  ui.label("")
  ui.label(keys, style: key_style)
}

// Caps Lock mustn't cost the player their brake.
fn is_letter_pressed(letter: Char) -> Bool {
  ui.is_pressed(:char(letter)) or ui.is_pressed(:char(letter.upper_ascii()))
}
