// What the screen shows, and what each key does.
import extra/term_ui as ui
import ./brake { Brake, Handle }
import ./consist { vehicle_count }

pub data App { handle: Handle = :off, brake: Brake = Brake.new() }

// This runs again after every key or timer, so the state only changes inside a handler.
pub fn show(edit app: App) {
  ui.label("Brake: {app.handle.label}")
  for vehicle in 0..vehicle_count {
    ui.progress_bar(app.brake.pressure(vehicle), brake.full_pressure)
  }

  if ui.every("tick", 50ms) { app.brake.tick(app.handle) }
  if ui.is_pressed(:down, help: "brake") { app.handle = app.handle.harder }
  if ui.is_pressed(:up, help: "release") { app.handle = app.handle.softer }
  if ui.is_pressed(:char('q'), help: "quit") { ui.quit() }
  ui.key_help()
}
