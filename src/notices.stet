// The boxes that cover the picture while the train isn't being driven, and the keys that they take.
import extra/term_ui as ui
import ./app { App }
import ./briefing
import ./keys { is_letter_pressed }
import ./record

pub fn show_briefing(edit game: App) {
  notice("The Smallest Station", () => {
    ui.text(briefing.text(game.run.terrain))
    show_keys("Enter drive   H {game.run.terrain.other}   Q quit")
    if ui.is_pressed(:enter) { game.phase = :driving }
    if is_letter_pressed('h') {
      game = App.new(game.line_number, game.run.terrain.other, :briefing)
    }
  })
}

pub fn show_pause(edit game: App) {
  notice("Paused on {game.run.terrain.title} {game.line_number}", () => {
    ui.text(briefing.text(game.run.terrain))
    show_keys("Enter carry on   R start again   Q quit")
    if ui.is_pressed(:enter) or is_letter_pressed('p') or ui.is_pressed(:escape) {
      game.phase = :driving
    }

    if is_letter_pressed('r') { game = App.new(game.line_number, game.run.terrain, :driving) }
  })
}

pub fn show_record(edit game: App) {
  notice("Journey record for {game.run.terrain.title} {game.line_number}", () => {
    for line in record.lines(game.run) { ui.label(line) }
    show_keys("Enter next line   R this line again   H {game.run.terrain.other}   Q quit")
    if ui.is_pressed(:enter) {
      game = App.new(game.line_number +% 1, game.run.terrain, :driving)
    }

    if is_letter_pressed('r') { game = App.new(game.line_number, game.run.terrain, :driving) }
    if is_letter_pressed('h') {
      game = App.new(game.line_number, game.run.terrain.other, :driving)
    }
  })
}

// A box over the picture. It takes all the keys, so it has to handle Q itself.
fn notice(title: Str, contents: fn()) {
  ui.dialog(title, title, width: :fixed(64), () => ui.column(padding: (2, 1), () => {
    contents()
    if is_letter_pressed('q') { ui.quit() }
  }))
}

fn show_keys(choices: Str) {
  ui.label("")
  ui.label(choices, style: keys.style)
}
