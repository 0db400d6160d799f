// The picture of the train on the line, seen from the side. It's drawn up from the rail, so a
// short terminal loses only sky.
import extra/tui { Frame, Style }
import ./camera { Camera }
import ./consist { Car, Vehicle, car_count, engine, vehicle_length }
import ./door { Door }
import ./journey { Call, Journey }
import ./landscape
import ./levers { Throttle }
import ./track { Slope, Track }
import ./train { Train }
import ./units

const vehicle_columns = vehicle_length / camera.column

// How far above the rail each part of a vehicle is.
const speech_height = 6
const roof_height = 5
const window_height = 4
const floor_height = 2
const wheel_height = 1

const nameboard_height = 8
const slope_sign_height = 7

const engine_art = [
  "▄▄▄▄▄  ▄▄ ",
  "█░░█▄▟▄██▖",
  "█████████▌",
  "▀▀▀▀▀▀▀▀▀▀",
]

const car_art = [
  "▗▄▄▄▄▄▄▄▄▖",
  "█░░█░░█░░█",
  "████▒▒████",
  "▀▀▀▀▒▒▀▀▀▀",
]

const wheel_turns = ["◐", "◓", "◑", "◒"]

// A passenger who has been carried past keeps shouting until the platform is this far behind.
const shouting_distance = 20 * units.step

pub fn draw(edit frame: Frame, run: Journey, throttle: Throttle) {
  view = Camera.following(run.train)
  landscape.draw(edit frame, rail_row(frame), view)
  draw_smoke(edit frame, view, throttle)
  draw_track(edit frame, view, run.track)
  draw_slope_posts(edit frame, view, run.track)
  for call in run.calls { draw_nameboard(edit frame, view, call) }
  draw_train(edit frame, view, run.train)
  for call in run.calls { draw_platform(edit frame, view, call) }
  if run.next_call() is some(index) {
    for car in 1..=car_count {
      draw_door(edit frame, view.doorway_column(run.train, car), run.calls[index].door(car))
    }
  }

  // These come last, or the arrows of the same car's next passenger would cut the shout in two.
  for call in run.calls {
    for car in 1..=car_count {
      draw_missed_passenger(edit frame, view, run.train, call, car)
    }
  }
}

fn draw_train(edit frame: Frame, view: Camera, train: Train) {
  draw_vehicle(edit frame, view, train, engine, engine_art, Style { color: :green })
  for car in 1..=car_count {
    draw_vehicle(edit frame, view, train, car, car_art, Style { color: :red })
    draw_coupling(edit frame, view, train, car)
  }
}

// There's one row of foreground below the rail.
fn rail_row(frame: Frame) -> Int { frame.rows - 2 }

// Draws at a height above the rail.
fn put(edit frame: Frame, column: Int, height: Int, text: Str, style: Style) {
  frame.put(column, rail_row(frame) - height, text, style)
}

// The track is drawn flat, and its sleepers lean with the slope.
table rail_art(slope: Slope, columns_past_sleeper: Int) -> Str {
  :steep_climb | 0 or 1 => `/`
  :climb       | 0      => `/`
  :level       | 0      => "╤"
  :fall        | 0      => `\`
  :steep_fall  | 0 or 1 => `\`
  _            | _      => "═"
}

fn draw_track(edit frame: Frame, view: Camera, track: Track) {
  for column in 0..frame.columns {
    slope = track.slope_at(view.position_of(column))
    art = rail_art(slope, (column - view.column_of(0)).floor_mod(4))
    put(edit frame, column, 0, art, Style { dim: true })
  }
}

// A post stands behind the train, with its sign high enough that nothing on the train hides it.
fn draw_slope_posts(edit frame: Frame, view: Camera, track: Track) {
  for change in track.changes() {
    post = view.column_of(change)
    for height in wheel_height..slope_sign_height { put(edit frame, post, height, "┃", Style {}) }

    sign = " {track.slope_at(change).mark} "
    put(edit frame, post - 1, slope_sign_height, sign, Style { bold: true, reverse: true })
  }
}

data Puff { column: Int, height: Int, art: Text }

// The puffs hang in the air as the engine leaves them behind, and more throttle makes more.
fn smoke(view: Camera, throttle: Throttle) -> List<Puff> {
  chimney = camera.nose_column - 3
  wisp = if throttle is :shut { "°" } else { "o" }
  var puffs: List<Puff> = [Puff { column: chimney, height: roof_height + 1, art: wisp }]
  for behind in 1..8 * Int(throttle) {
    if (chimney - behind - view.column_of(0)).floor_mod(4) != 0 { continue }

    art = if behind < 5 { "O" } else if behind < 14 { "()" } else { "(  )" }
    puffs.push(Puff { column: chimney - behind, height: roof_height + 2 + behind.isqrt() / 2, art })
  }

  puffs
}

// Each puff has clear air on both sides. That's all drawn first, as the largest puffs touch.
fn draw_smoke(edit frame: Frame, view: Camera, throttle: Throttle) {
  puffs = smoke(view, throttle)
  for puff in puffs {
    put(edit frame, puff.column - 1, puff.height, " ".repeat(puff.art.char_count() + 2), Style {})
  }

  for puff in puffs {
    put(edit frame, puff.column, puff.height, puff.art, Style {})
  }
}

fn rear_column(view: Camera, train: Train, vehicle: Vehicle) -> Int {
  view.front_column(train, vehicle) - vehicle_columns
}

fn draw_vehicle(
  edit frame: Frame,
  view: Camera,
  train: Train,
  vehicle: Vehicle,
  art: [Str],
  paint: Style,
) {
  rear = rear_column(view, train, vehicle)
  for row, line in art { put(edit frame, rear, roof_height - row, line, paint) }

  wheel = wheel_turns[train.fronts[vehicle].floor_div(camera.column).floor_mod(wheel_turns.size)]
  axles: List<Int> = if vehicle == engine { [1, 3, 5, 8] } else { [1, 8] }
  for axle in axles { put(edit frame, rear + axle, wheel_height, wheel, Style {}) }
}

// A coupling is squashed, sagging or taut, according to the gap that it spans.
fn draw_coupling(edit frame: Frame, view: Camera, train: Train, car: Car) {
  front = view.front_column(train, car)
  chain = match rear_column(view, train, car - 1) - front {
    1 => "╫"
    2 => "╰╯"
    else => "───"
  }

  put(edit frame, front, floor_height, chain, Style { color: :yellow })
}

// The board stands behind the train, on a post that rises from the platform.
fn draw_nameboard(edit frame: Frame, view: Camera, call: Call) {
  post = view.platform_column(call.station.platform)
  for height in floor_height..nameboard_height { put(edit frame, post, height, "▕▏", Style {}) }

  board = " {call.station.name} "
  style = Style { bold: true, reverse: true }
  put(edit frame, post + 1 - board.size / 2, nameboard_height, board, style)
}

// There's no room on the platform, so those who have got off stand on the grass beside it.
fn draw_platform(edit frame: Frame, view: Camera, call: Call) {
  column = view.platform_column(call.station.platform)
  for height in -1..=wheel_height { put(edit frame, column, height, "██", Style {}) }
  put(edit frame, column + 2, -1, " ☺".repeat(call.alighted()), Style { color: :green, bold: true })
}

// Draws over the car's own picture, which has the door shut and nobody behind it.
fn draw_door(edit frame: Frame, column: Int, state: Door) {
  match state {
    :waiting => {
      style = Style { color: :yellow, bold: true }
      put(edit frame, column, speech_height, "▼▼", style)
      put(edit frame, column, window_height, "☺ ", Style { ..style, reverse: true })
      for height in floor_height..window_height { put(edit frame, column, height, "▓▓", style) }
    }
    :open(ticks) => {
      style = Style { color: :green, bold: true }
      for height in floor_height..=window_height { put(edit frame, column, height, "  ", style) }
      stairs_taken = (ticks - 1) * (window_height - floor_height + 1) / door.ticks_to_alight
      put(edit frame, column, window_height - stairs_taken, "☺", style)
    }
    :unwanted | :alighted | :missed => {}
  }
}

fn draw_missed_passenger(edit frame: Frame, view: Camera, train: Train, call: Call, car: Car) {
  if call.door(car) is not :missed { return }
  :past(distance) = door.alignment(train, car, call.station.platform) else return
  if distance > shouting_distance { return }

  column = view.doorway_column(train, car)
  style = Style { color: :red, bold: true }
  put(edit frame, column, window_height, "☹ ", style)
  put(edit frame, column - 3, speech_height, "My stop!", style)
}
