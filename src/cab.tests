import ./fixtures { emergency_brake, halt, hill_journey, level_journey }
import ./levers { Controls }
import ./route

fn panel(run: Journey, shown: Levers = Levers.new()) -> List<Text> {
  var frame = Frame.new((80, rows))
  draw(edit frame, run, shown)
  frame.text().lines().map(line => line.pad_end(80))
}

// The ten columns of a row that are under a vehicle's name.
fn under(name: Str, lines: [Text], row: Int) -> List<Char> {
  left = (lines[0].find_bytes(name) else panic("{name} has no gauges")) - 2
  copy lines[row].char_list()[left..left + 10]
}

test "the gauges under a vehicle's name show its own brake and its own cup" {
  levels = "_▁▂▃▄▅▆▇█".char_list()
  var run = level_journey([halt(1000, [1])]), have_cups_differed = false
  for tick in 0..600 {
    // Snatching and hard braking by turns empty the cups at different rates.
    run.tick(
      if tick % 200 < 140 { Controls { throttle: :full } } else { Controls { handle: :full } }
    )
    if run.cup(1).spoons != run.cup(4).spoons { have_cups_differed = true }
    lines = panel(run)
    for vehicle, name in ["Engine", "Car 1", "Car 2", "Car 3", "Car 4"] {
      bars = under(name, lines, 1).count(char => char == '━')
      expect bars == (run.train.brake.pressure(vehicle) + 2) / 3
      if vehicle == engine { continue }

      cup = under(name, lines, 2)
      expect cup[3] == levels[run.cup(vehicle).spoons]
      expect cup.has('∴') == run.cup(vehicle).is_splashing()
    }
  }

  expect have_cups_differed and run.cup(4).spoons == 0
}

test "each lever marks just the notch that it's at" {
  (throttle, handle) = (each(Throttle.all), each(Handle.all))
  shown = levers.set_at(Controls { throttle, handle })
  lines = panel(level_journey([]), shown).map(line => line.lower_ascii())
  expect lines[4].starts_with(" throttle") and lines[4].contains("[{throttle.name}]")
  expect lines[5].starts_with(" brake") and lines[5].contains("[{handle.name}]")
  expect lines.sum(line => line.count("[")) == 2
}

test "the speed is the engine's, even before the cars have started" {
  var run = level_journey([])
  run.tick(Controls { throttle: :full })
  expect run.train.is_still(1) and panel(run)[4].contains(" 0.3 steps a second")
}

fn labels(run: Journey) -> Text { panel(run)[0].words().list().join(" ") }

test "each vehicle's mark changes just as its own middle reaches the change" {
  // The climb gives way to the steep fall 100 steps along.
  var run = hill_journey([halt(70, [1], :climb), halt(200, [1], :steep_fall)])
  expected = [
    "Car 4 ↗ Car 3 ↗ Car 2 ↗ Car 1 ↗ Engine ↗",
    "Car 4 ↗ Car 3 ↗ Car 2 ↗ Car 1 ↗ Engine ↘↘",
    "Car 4 ↗ Car 3 ↗ Car 2 ↗ Car 1 ↘↘ Engine ↘↘",
    "Car 4 ↗ Car 3 ↗ Car 2 ↘↘ Car 1 ↘↘ Engine ↘↘",
    "Car 4 ↗ Car 3 ↘↘ Car 2 ↘↘ Car 1 ↘↘ Engine ↘↘",
    "Car 4 ↘↘ Car 3 ↘↘ Car 2 ↘↘ Car 1 ↘↘ Engine ↘↘",
  ]

  expect labels(run) == "Car 4 → Car 3 → Car 2 → Car 1 → Engine →"
  for vehicle in 0..vehicle_count {
    var just_before = ""
    while run.train.fronts[vehicle] < 205 * units.step / 2 {
      just_before = labels(run)
      run.tick(Controls { throttle: :crawl })
    }

    expect just_before == expected[vehicle] and labels(run) == expected[vehicle + 1]
  }
}

test "a level line's labels have no marks" {
  expect labels(Journey.new(route.generate(7, :level))) == "Car 4 Car 3 Car 2 Car 1 Engine"
}

test "the lock counts down in red beside the brake's lever, and changes nothing else" {
  (ticks_left, seconds) = each((100, 5), (81, 5), (80, 4), (41, 3), (21, 2), (20, 1), (1, 1))
  (run, countdown) = (level_journey([]), "Emergency {seconds} s")
  var emergency = levers.set_at(emergency_brake)
  for _ in ticks_left..100 { emergency.tick() }
  locked = panel(run, emergency)
  free = panel(run, levers.set_at(Controls { handle: :full }))
  expect locked[..5] == free[..5] and free[5].trim_end().ends_with("[Full]")
  expect locked[5].trim_end() == "{free[5].trim_end()}  {countdown}"

  var frame = Frame.new((80, rows))
  draw(edit frame, run, emergency)
  expect frame.runs()[5].any(part => part.text == countdown and part.style.color is :red)
}
