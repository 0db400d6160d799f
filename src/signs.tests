import ./fixtures { column_of, endless, halt, hill_journey, level_journey }
import ./levers { Controls }
import ./train { Train }

fn ruler(alignment: Alignment) -> Text {
  var frame = Frame.new((80, 1))
  draw_ruler(edit frame, alignment)
  frame.text().trim_end()
}

// How many columns the marker is past the platform's.
fn marker_offset(alignment: Alignment) -> Int {
  column_of("☺", ruler(alignment)) - column_of("█", ruler(:short(step)))
}

// Only a door that's at the platform has its marker there.
test marker_offset {
  :short(500 * step) => -60
  :short(60 * step)  => -60
  :short(59 * step)  => -59
  :short(7 * step)   => -7
  :short(step + 1)   => -2
  :short(step)       => -1
  :short(1)          => -1
  :beside            => 0
  :past(1)           => 1
  :past(step)        => 1
  :past(step + 1)    => 2
  :past(4 * step)    => 4
}

test "the marker comes to each of the ruler's numbers with that many steps to go" {
  steps = each(10, 20, 30, 40, 50)
  expect column_of("☺", ruler(:short(steps * step))) == column_of("{steps}", ruler(:beside))
}

test ruler {
  :short(61 * step / 2) => " Approach ··········50········40·······☺30········20········10········█"
  :short(59 * step / 2) => " Approach ··········50········40········☺·········20········10········█"
  :short(57 * step / 2) => " Approach ··········50········40·········☺········20········10········█"
  :short(55 * step / 2) => " Approach ··········50········40········30☺·······20········10········█"
}

test "the marker never leaves half a number, and hides none that it isn't on" {
  steps = each(1..=61)
  shown = ruler(:short(steps * step)).replace("·", " ").replace("☺", " ")
  expect shown.words().filter_map(word => word.to_int())
    == [50, 40, 30, 20, 10].filter(number => number != steps and number != steps + 1)
}

fn approach(run: Journey) -> List<Text> {
  var frame = Frame.new((80, approach_rows))
  draw_approach(edit frame, run)
  frame.text().lines().map(line => copy line)
}

test "the ruler and the advice both follow the foremost door that has a passenger" {
  var run = level_journey([halt(-9, [1]), halt(-15, [2, 4])])
  for _ in 0..25 { run.tick(Controls {}) }
  expect approach(run) == [
    " Approach ··········50········40········30········20······☺·10········█",
    "          Car 4's door has 11.5 steps to go.",
  ]
}

test "the advice says why a door at the platform has shut" {
  var run = level_journey([halt(-9, [1])])
  run.tick(Controls {})
  expect approach(run)[1].trim() == "Car 1's door is open. Hold still!"
  while run.train.is_still(1) { run.tick(Controls { throttle: :crawl }) }
  expect approach(run)[1].trim() == "Car 1's door is at the platform, but the car is moving."
}

fn do_cars_roll_back(slope: Slope) -> Bool {
  var released = Train.new()
  for _ in 0..200 { released.tick(Controls {}, endless(slope)) }
  released.fronts[1] < Train.new().fronts[1]
}

test "a door that's past is to be rolled back just where the cars would, and the advice is whole" {
  (terrain, slope) =
    each([(Terrain.level, Slope.level)] + Slope.all.map(slope => (Terrain.hills, slope)))
  (car, steps) = (Car(each(1..=4)), each(0..4))
  run = Journey.new(route.Line { terrain, stations: [halt(-4 - 6 * car - steps, [car], slope)] })
  remedy = if do_cars_roll_back(slope) {
    "Stop, then release to roll it back."
  } else {
    "If it won't spring back, drive on."
  }

  expect approach(run)[1].trim() == "Car {car}'s door is {steps}.1 steps past. {remedy}"
}

fn heading(run: Journey) -> Text {
  var frame = Frame.new((80, 1))
  draw_heading(edit frame, run)
  frame.text().words().list().join(" ")
}

test "the heading has the next station's doors, and is late just when the record would be" {
  var run = level_journey([halt(-9, [1]), halt(-21, [2, 3, 4]), halt(90, [1])])
  for _ in 0..25 + 11 * 20 - 1 { run.tick(Controls {}) }
  expect heading(run) == "2/3 Halt ✗ Car 2 ✓ Car 3 ☺ Car 4 Due in 0 s"
  run.tick(Controls {})
  expect heading(run) == "2/3 Halt ✗ Car 2 ✓ Car 3 ☺ Car 4 1 s late"
}

test "the heading names the next station's slope all the way there, even with the longest name" {
  words = ["steep climb", "climb", "level", "fall", "steep fall"]
  var run = hill_journey(Slope.all.map(slope => {
    Station { ..halt(70 + 70 * Int(slope), [1, 2, 4], slope), name: "Little Doormat" }
  }))

  while run.next_call() is some(index) {
    shown = heading(run).replace("✗", "☺")
    expect shown.starts_with(
      "{index + 1}/5 Little Doormat, {words[index]} ☺ Car 1 ☺ Car 2 ☺ Car 4 "
    )
    run.tick(Controls { throttle: :full })
  }
}
