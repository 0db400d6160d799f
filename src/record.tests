import ./fixtures { halt, hill_journey, level_journey }
import ./levers { Controls }
import ./track

test "the record has a row for each station, and adds them up" {
  var run = level_journey([
    Station { ..halt(-9, [1]), name: "Here", seconds_allowed: 5 },
    Station { ..halt(9, [1, 2]), name: "Near", seconds_allowed: 1 },
    Station { ..halt(90, [4]), name: "Far", seconds_allowed: 2 },
  ])

  for _ in 0..25 { run.tick(Controls {}) }
  while run.next_call() is not none { run.tick(Controls { throttle: :full }) }
  expect lines(run) == [
    "Station           Lateness   Missed doors   Spilled tea",
    "───────────────────────────────────────────────────────",
    "Here               on time              0      0 spoons",
    "Near                   4 s              2      3 spoons",
    "Far                    8 s              1      0 spoons",
    "───────────────────────────────────────────────────────",
    "In all                12 s              3      3 spoons",
    "",
    "Demerits: 105",
    "Letters will be written to the parish newsletter.",
  ]
}

test "a very bad call goes on the record in full" {
  var run = level_journey([halt(70, [1, 2, 3])]), ticks = 0
  while run.next_call() is not none {
    run.tick(Controls { throttle: if ticks < 3600 * 20 { :shut } else { :full } })
    ticks += 1
  }

  expect ticks / 20 == 3612
  rows = lines(run).map(line => line.words().list().join(" "))
  expect rows[2] == "Halt 3602 s 3 3 spoons" and rows[4] == "In all 3602 s 3 3 spoons"
  expect rows[6] == "Demerits: 3695"
}

test "on a hill line each station has its mark, and the columns still line up" {
  stations =
    track.Slope.all.map(slope => Station { ..halt(70, [1], slope), name: "Little Doormat" })
  expect lines(hill_journey(stations))[..7] == [
    "Station           Lateness   Missed doors   Spilled tea",
    "───────────────────────────────────────────────────────",
    "Little Doormat ↗↗  on time              0      0 spoons",
    "Little Doormat ↗   on time              0      0 spoons",
    "Little Doormat →   on time              0      0 spoons",
    "Little Doormat ↘   on time              0      0 spoons",
    "Little Doormat ↘↘  on time              0      0 spoons",
  ]
}

test "one second late isn't on time" {
  marks = Marks { seconds_late: 1, missed_doors: 0, spoons_spilled: 1 }
  expect marks.as_row("Here") == "Here                   1 s              0       1 spoon"
}

test verdict {
  0   => "Flawless. The stationmaster has had to sit down."
  1   => "A credit to the branch line."
  20  => "A credit to the branch line."
  21  => "Respectable, though there has been some tutting."
  60  => "Respectable, though there has been some tutting."
  61  => "Letters will be written to the parish newsletter."
  150 => "Letters will be written to the parish newsletter."
  151 => "The passengers are asking about the bus."
  270 => "The passengers are asking about the bus."
}
