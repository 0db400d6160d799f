// What the driver is told about the next station, and about the next door to stop for.
import extra/tui { Frame, Style }
import ./consist { Car }
import ./door { Alignment, Door }
import ./journey { Call, Journey }
import ./route { Station, Terrain }
import ./track { Slope }
import ./units { in_steps, step }

pub const approach_rows = 2

// The approach is a ruler with a column to a step, which ends at the platform.
const ruler_start = 10
const ruler_steps = 60

const muted = Style { dim: true }

// The heading has the station's title, then its doors, and then the clock. The doors begin just
// past the longest title, which on a hill line has a slope in it.
table first_door_column(terrain: Terrain) -> Int {
  :level => 25
  :hills => 35
}

const door_columns = 10
const clock_column = 65

fn title(station: Station, terrain: Terrain) -> Text {
  if terrain is :hills { "{station.name}, {station.slope.label}" } else { station.name }
}

pub fn draw_heading(edit frame: Frame, run: Journey) {
  index = run.next_call() else return frame.put(1, 0, "End of the line", Style { bold: true })
  call = run.calls[index]
  station = title(call.station, run.terrain)
  frame.put(1, 0, "{index + 1}/{run.calls.size} {station}", Style { bold: true })
  for place, car in call.station.cars {
    (mark, color) = door_mark(call.door(car))
    column = first_door_column(run.terrain) + door_columns * place
    frame.put(column, 0, "{mark} Car {car}", Style { color })
  }

  seconds = call.seconds_in_hand()
  if seconds >= 0 {
    frame.put(clock_column, 0, "Due in {seconds} s", Style {})
  } else {
    frame.put(clock_column, 0, "{call.seconds_late()} s late", Style { color: :red, bold: true })
  }
}

pub table door_mark(state: Door) -> (Str, tui.Color) {
  :unwanted => (" ", :usual)
  :waiting  => ("☺", :yellow)
  :open(_)  => ("☺", :green)
  :alighted => ("✓", :green)
  :missed   => ("✗", :red)
}

pub fn draw_approach(edit frame: Frame, run: Journey) {
  call = run.calls[run.next_call() else return]
  car = call.next_car() else panic("the next call has a passenger")
  alignment = door.alignment(run.train, car, call.station.platform)
  draw_ruler(edit frame, alignment)

  (_, color) = door_mark(call.door(car))
  frame.put(ruler_start, 1, advice(call, car, alignment), Style { color, bold: true })
}

fn draw_ruler(edit frame: Frame, alignment: Alignment) {
  platform_column = ruler_start + ruler_steps
  frame.put(1, 0, "Approach", muted)
  frame.put(ruler_start, 0, "·".repeat(ruler_steps), muted)
  frame.put(platform_column, 0, "█", Style {})

  // A door that's further off than the ruler is long waits at its start.
  column = match alignment {
    :short(distance) => platform_column - min(distance.ceil_div(step), ruler_steps)
    :beside => platform_column
    :past(distance) => platform_column + distance.ceil_div(step)
  }

  for steps in 10..ruler_steps by 10 {
    (number, left) = ("{steps}", platform_column - steps)
    is_under_marker = left <= column < left + number.size
    if not is_under_marker { frame.put(left, 0, number, muted) }
  }

  frame.put(column, 0, "☺", Style { color: :yellow, bold: true })
}

fn advice(call: Call, car: Car, alignment: Alignment) -> Text {
  if call.door(car) is :open(_) { return "Car {car}'s door is open. Hold still!" }

  match alignment {
    :short(distance) => "Car {car}'s door has {in_steps(distance)} steps to go."
    :beside => "Car {car}'s door is at the platform, but the car is moving."
    :past(distance) => {
      "Car {car}'s door is {in_steps(distance)} steps past. {overshoot_advice(call.station.slope)}"
    }
  }
}

fn overshoot_advice(slope: Slope) -> Text {
  if slope is :climb | :steep_climb { return "Stop, then release to roll it back." }

  "If it won't spring back, drive on."
}
