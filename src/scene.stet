// The picture of the train on the line, seen from the side. It's drawn up from the rail, so a
// short terminal loses only sky.
import extra/tui { Frame, Style }
import ./camera { Camera }
import ./consist { Car, Vehicle, car_count, engine, vehicle_length }
import ./train { Train }

const vehicle_columns = vehicle_length / camera.column

// How far above the rail each part of a vehicle is.
const roof_height = 5
const floor_height = 2
const wheel_height = 1

const engine_art = [
  "▄▄▄▄▄  ▄▄ ",
  "█░░█▄▟▄██▖",
  "█████████▌",
  "▀▀▀▀▀▀▀▀▀▀",
]

const car_art = [
  "▗▄▄▄▄▄▄▄▄▖",
  "█░░█░░█░░█",
  "████▒▒████",
  "▀▀▀▀▒▒▀▀▀▀",
]

const wheel_turns = ["◐", "◓", "◑", "◒"]

pub fn draw(edit frame: Frame, train: Train) {
  view = Camera.following(train)
  draw_track(edit frame, view)
  draw_vehicle(edit frame, view, train, engine, engine_art, Style { color: :green })
  for car in 1..=car_count {
    draw_vehicle(edit frame, view, train, car, car_art, Style { color: :red })
    draw_coupling(edit frame, view, train, car)
  }
}

// Draws at a height above the rail, which has one row of foreground below it.
fn put(edit frame: Frame, column: Int, height: Int, text: Str, style: Style) {
  frame.put(column, frame.rows - 2 - height, text, style)
}

fn draw_track(edit frame: Frame, view: Camera) {
  for column in 0..frame.columns {
    is_sleeper = (column - view.column_of(0)).floor_mod(4) == 0
    put(edit frame, column, 0, if is_sleeper { "╤" } else { "═" }, Style { dim: true })
  }
}

fn rear_column(view: Camera, train: Train, vehicle: Vehicle) -> Int {
  view.column_of(train.fronts[vehicle]) - vehicle_columns
}

fn draw_vehicle(
  edit frame: Frame,
  view: Camera,
  train: Train,
  vehicle: Vehicle,
  art: [Str],
  paint: Style,
) {
  rear = rear_column(view, train, vehicle)
  for row, line in art { put(edit frame, rear, roof_height - row, line, paint) }

  wheel = wheel_turns[train.fronts[vehicle].floor_div(camera.column).floor_mod(wheel_turns.size)]
  axles: List<Int> = if vehicle == engine { [1, 3, 5, 8] } else { [1, 8] }
  for axle in axles { put(edit frame, rear + axle, wheel_height, wheel, Style {}) }
}

// A coupling is squashed, sagging or taut, according to the gap that it spans.
fn draw_coupling(edit frame: Frame, view: Camera, train: Train, car: Car) {
  front = view.column_of(train.fronts[car])
  chain = match rear_column(view, train, car - 1) - front {
    1 => "╫"
    2 => "╰╯"
    else => "───"
  }

  put(edit frame, front, floor_height, chain, Style { color: :yellow })
}
