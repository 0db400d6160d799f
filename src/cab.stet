// The driver's instruments: gauges below the vehicles, the two levers and the speed.
import extra/tui { Frame, Style }
import ./brake { Handle }
import ./camera
import ./consist { Vehicle, car_count, engine, vehicle_count }
import ./journey { Journey }
import ./levers { Levers, Throttle }
import ./tea { Cup }
import ./units

pub const rows = 6

const muted = Style { dim: true }

// A vehicle and its coupling take this many columns, at rest.
const gauge_pitch = 12
const gauge_columns = 10

// This is just past the last notch of the brake's lever.
const countdown_column = 45

const tea_levels = ["_", "▁", "▂", "▃", "▄", "▅", "▆", "▇", "█"]

pub fn draw(edit frame: Frame, run: Journey, levers: Levers) {
  train = run.train
  frame.put(1, 1, "Brakes", muted)
  for vehicle in 0..vehicle_count {
    column = gauge_column(vehicle)
    draw_label(edit frame, column + 2, run, vehicle)
    frame.put(column, 1, pressure_bar(train.brake.pressure(vehicle)), Style { color: :cyan })
  }

  frame.put(1, 2, "Tea", muted)
  for car in 1..=car_count { draw_cup(edit frame, gauge_column(car), 2, run.cup(car)) }

  throttles = Throttle.all.map(notch => notch.label)
  draw_lever(edit frame, 4, "Throttle", throttles, Int(levers.throttle), :green)
  draw_lever(
    edit frame,
    5,
    "Brake",
    Handle.all.map(notch => notch.label),
    Int(levers.handle),
    :cyan,
  )

  if levers.emergency.is_running() {
    seconds = levers.emergency.ticks_left.ceil_div(units.ticks_per_second)
    frame.put(countdown_column, 5, "Emergency {seconds} s", Style { color: :red, bold: true })
  }

  speed = units.in_steps(train.speeds[engine] * units.ticks_per_second)
  frame.put(gauge_column(engine), 4, "{speed} steps a second", Style {})
}

fn gauge_column(vehicle: Vehicle) -> Int {
  camera.nose_column - gauge_columns - vehicle * gauge_pitch
}

fn draw_label(edit frame: Frame, column: Int, run: Journey, vehicle: Vehicle) {
  name = if vehicle == engine { "Engine" } else { "Car {vehicle}" }
  frame.put(column, 0, name, muted)
  if run.terrain is :hills {
    frame.put(column + name.size + 1, 0, run.train.slope_under(vehicle, run.track).mark, Style {})
  }
}

// Any pressure at all shows, so that the player can see the brake arrive.
fn pressure_bar(pressure: brake.Pressure) -> Text {
  filled = (pressure * gauge_columns).ceil_div(brake.full_pressure)
  "━".repeat(filled) + "·".repeat(gauge_columns - filled)
}

fn draw_cup(edit frame: Frame, column: Int, row: Int, cup: Cup) {
  level = tea_levels[cup.spoons]
  frame.put(column + 2, row, "│  ├╮", Style {})
  frame.put(column + 3, row, level.repeat(2), Style { color: :yellow })
  if cup.is_splashing() {
    splash = Style { color: :red, bold: true }
    frame.put(column, row, "°∴", splash)
    frame.put(column + 7, row, "∴°·", splash)
  }
}

fn draw_lever(edit frame: Frame, row: Int, title: Str, notches: [Str], at: Int, color: tui.Color) {
  frame.put(1, row, title, muted)
  for index, notch in notches {
    column = 10 + 9 * index
    if index == at {
      frame.put(column, row, "[{notch}]", Style { color, bold: true, reverse: true })
    } else {
      frame.put(column + 1, row, notch, muted)
    }
  }
}
