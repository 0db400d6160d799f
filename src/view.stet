// What the screen shows, and what each key does.
import extra/term_ui as ui
import ./brake
import ./consist { vehicle_count }
import ./train { Controls, Train }
import ./units

pub data App { controls: Controls = Controls {}, train: Train = Train.new() }

// This runs again after every key or timer, so the state only changes inside a handler.
pub fn show(edit app: App) {
  ui.label("Brake: {app.controls.handle.label}")
  ui.label("Throttle: {app.controls.throttle.label}")
  for vehicle in 0..vehicle_count {
    ui.label("Speed {app.train.speeds[vehicle]}")
    ui.progress_bar(app.train.brake.pressure(vehicle), brake.full_pressure)
  }

  if ui.every("tick", 1s / units.ticks_per_second) { app.train.tick(app.controls) }
  if ui.is_pressed(:right, help: "faster") { app.controls.throttle = app.controls.throttle.wider }
  if ui.is_pressed(:left, help: "slower") { app.controls.throttle = app.controls.throttle.narrower }
  if ui.is_pressed(:down, help: "brake") { app.controls.handle = app.controls.handle.harder }
  if ui.is_pressed(:up, help: "release") { app.controls.handle = app.controls.handle.softer }
  if ui.is_pressed(:char('q'), help: "quit") { ui.quit() }
  ui.key_help()
}
