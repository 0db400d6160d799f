// These tests read the picture as a player does, and don't ask the camera where anything is.
import ./fixtures { halt, hill_journey, level_journey }
import ./levers { Controls }
import ./route

type Picture { rows: List<List<Char>> }

fn Picture.of(run: Journey, throttle: Throttle = :shut) -> Picture {
  var frame = Frame.new((80, 14))
  draw(edit frame, run, throttle)
  Picture { rows: frame.text().lines().map(line => line.pad_end(80).char_list()) }
}

fn Picture.row(self, height: Int) -> [Char] { @rows[12 - height] }

fn Picture.columns_of(self, char: Char, height: Int) -> List<Int> {
  List.filled_by(80, column => Int(column)).filter(column => @row(height)[column] == char)
}

// A car is found by the corner of its roof.
fn Picture.rear_of(self, car: Car) -> Int { @columns_of('▗', roof_height)[car_count - car] }

// Its doorway is the gap in its floor, whether the door is open or shut.
fn Picture.doorway(self, car: Car) -> List<Int> {
  rear = @rear_of(car)
  List.filled_by(10, offset => rear + offset).filter(column => @row(floor_height)[column] != '▀')
}

fn Picture.platform(self) -> List<Int> { @columns_of('█', wheel_height) }

// What's in a doorway's columns, from above the roof down to the floor.
fn Picture.door(self, car: Car) -> List<Text> {
  columns = @doorway(car)
  [6, 5, 4, 3, 2].map(height => columns.map(column => "{@row(height)[column]}").join(""))
}

// Checks the picture of a journey that has one station.
fn check_doors(run: Journey) {
  picture = Picture.of(run)
  call = run.calls[0]
  var arrows = List<Int>()
  for car in 1..=car_count {
    doorway = picture.doorway(car)
    expect doorway == [picture.rear_of(car) + 4, picture.rear_of(car) + 5]

    drawn = picture.door(car)
    match call.door(car) {
      :waiting => {
        expect drawn == ["▼▼", "▄▄", "☺ ", "▓▓", "▓▓"]
        arrows.extend(doorway)
      }
      :open(_) => expect drawn[2..].sorted() == ["  ", "  ", "☺ "]
      :unwanted | :alighted | :missed => expect drawn[3..] == ["▒▒", "▒▒"]
    }

    if run.train.is_still(car) {
      expect picture.platform().any(column => doorway.has(column))
        == (door.alignment(run.train, car, call.station.platform) is :beside)
    }
  }

  expect picture.columns_of('▼', speech_height) == arrows.sorted()
}

test "each car's door is drawn truly, from just short of the platform to just past it" {
  car = Car(each(1, 2, 3, 4))
  passengers: List<Car> = if each(true, false) { [car] } else { [] }
  var approaching = level_journey([halt(2 - 6 * car, passengers)]), gaps = Set<Int>()
  for _ in 0..70 {
    for _ in 0..3 { approaching.tick(Controls { throttle: :crawl }) }
    var run = copy approaching
    for _ in 0..60 { run.tick(Controls { handle: :full }) }
    while not run.train.is_still(car) { run.tick(Controls { handle: :full }) }
    check_doors(run)

    picture = Picture.of(run)
    if picture.platform().first() is some(edge) { gaps.add(picture.doorway(car)[0] - edge) }
  }

  expect [-2, -1, 0, 1, 2].all(gap => gaps.has(gap))
}

test "the doors are drawn truly however the train is driven" (moves: List<(Controls, u8)>) {
  var run = level_journey([halt(-9, [1, 2, 4])])
  for (controls, ticks) in moves {
    for _ in 0..ticks % 64 { run.tick(controls) }
    check_doors(run)
  }
}

test "a passenger goes down the steps of their own doorway, and then stands by the platform" {
  car = Car(each(1, 2, 3, 4))
  var run = level_journey([halt(-3 - 6 * car, [car])])
  for tick in 0..24 {
    run.tick(Controls {})
    check_doors(run)
    expect Picture.of(run).door(car).find("☺ ") == 2 + tick / 8
    expect Picture.of(run).columns_of('☺', -1).is_empty()
  }

  run.tick(Controls {})
  check_doors(run)
  picture = Picture.of(run)
  expect picture.columns_of('☺', -1) == [picture.platform()[0] + 3]
}

test "the platform is two columns wide all the way down, under its nameboard's post" {
  picture = Picture.of(level_journey([halt(2, [1])]))
  for height in -1..=1 { expect picture.columns_of('█', height) == [72, 73] }
  for height in 2..8 { expect picture.row(height)[72..74] == ['▕', '▏'] }
  expect picture.row(8)[70..76] == " Halt ".char_list()
}

test "only the next station's passengers are pointed out" {
  var run = level_journey([halt(-9, [1]), halt(70, [3]), halt(140, [4])])
  expect Picture.of(run).columns_of('▼', speech_height) == Picture.of(run).doorway(1)
  for _ in 0..25 { run.tick(Controls {}) }
  expect Picture.of(run).columns_of('▼', speech_height) == Picture.of(run).doorway(3)
}

test "a passenger who's carried past shouts for 20 steps, even if another waits at that door" {
  (car, next_car) = (Car(each(1, 4)), Car(each(1, 4)))
  station = halt(10, [car])
  var run = level_journey([halt(-70, [2]), station, halt(80, [next_car])])
  for _ in 0..100 {
    for _ in 0..4 { run.tick(Controls { throttle: :half }) }
    picture = Picture.of(run)
    column = picture.doorway(car)[0]
    is_shouting = run.calls[1].door(car) is :missed
      and door.alignment(run.train, car, station.platform) is :past(distance)
      and distance <= 20 * units.step

    expect (picture.row(speech_height)[column - 3..column + 5] == "My stop!".char_list())
      == is_shouting
    expect (picture.row(window_height)[column] == '☹') == is_shouting
    expect picture.columns_of('☺', -1).is_empty()
  }

  expect door.alignment(run.train, car, station.platform) is :past(far) and far > 20 * units.step
}

test "at speed the train holds its place in the picture, and the country goes by backward" {
  var run = level_journey([])
  for _ in 0..400 { run.tick(Controls { throttle: :half }) }
  for _ in 0..20 {
    pole = Picture.of(run).columns_of('┼', 7).first_where(column => column > 10)
      else panic("there's no pole")
    for _ in 0..3 { run.tick(Controls { throttle: :half }) }
    picture = Picture.of(run)
    expect picture.columns_of('▗', roof_height) == [6, 19, 32, 45]
    expect picture.columns_of('┼', 7).any(column => pole - 2 <= column < pole)
  }
}

test "the platform only comes nearer as the train slows down for it" {
  var run = level_journey([halt(70, [1])]), columns = List<Int>()
  for _ in 0..each(300..305) { run.tick(Controls { throttle: :half }) }
  while not run.train.is_still(engine) {
    run.tick(Controls { handle: :light })
    if Picture.of(run).platform().first() is some(column) { columns.push(column) }
  }

  columns.dedup()
  expect columns.size > 5
  expect columns == columns.sorted().reversed()
}

test "a waiting passenger's door is yellow, which no other door is" {
  var frame = Frame.new((80, 14))
  draw(edit frame, level_journey([halt(70, [2])]), :shut)
  yellow = frame.runs()[12 - 3].filter(run => run.style.color is :yellow)
  expect yellow.map(run => run.text) == ["▓▓"]
}

test "each puff of smoke is whole, and no scenery touches it" {
  throttle = each(Throttle.all)
  var run = level_journey([])
  for _ in 0..600 {
    run.tick(Controls { throttle: :full })
    picture = Picture.of(run, throttle)
    puffs = smoke(Camera.following(run.train), throttle)
    expect puffs.size >= max(2 * Int(throttle), 1)
    for puff in puffs {
      (row, end) = (picture.row(puff.height), puff.column + puff.art.char_count())
      expect row[puff.column..end] == puff.art.char_list()
      expect row[puff.column - 1] is ' ' | ')' and row[end] is ' ' | '('
    }
  }
}

fn Picture.text(self, height: Int) -> Text { @row(height).map(char => "{char}").join("") }

test "each slope's track looks different, with no post in view" {
  (slope, pattern) = each(
    (Slope.steep_climb, `//══`),
    (:climb, `/═══`),
    (:level, "╤═══"),
    (:fall, `\═══`),
    (:steep_fall, `\\══`),
  )
  var run = hill_journey([halt(1000, [1], slope)])
  for _ in 0..600 { run.tick(Controls { throttle: :half }) }
  picture = Picture.of(run)
  expect pattern.repeat(21).contains(picture.text(0)) and not picture.text(1).contains("┃")
}

test "with car 2's middle at a change, the post stands over it, and the track changes under it" {
  var run = hill_journey([halt(70, [1], :climb), halt(200, [1], :steep_fall)])
  while run.train.fronts[2] < 205 * units.step / 2 { run.tick(Controls { throttle: :crawl }) }
  picture = Picture.of(run, each(Throttle.all))
  middle = picture.rear_of(2) + 5
  expect picture.columns_of('┃', 1) == [middle] and picture.columns_of('┃', 6) == [middle]
  expect picture.row(7)[middle - 1..middle + 3] == " ↘↘ ".char_list()
  expect picture.row(0)[middle - 8..middle + 8] == `/═══/═══\\══\\══`.char_list()
}

// The posts that pass the engine's chimney, each with how many steps along it is and its mark.
fn posts_passed(line: route.Line) -> List<(Int, Text)> {
  var run = Journey.new(line), posts = List<(Int, Text)>()
  while run.train.fronts[engine] < 650 * units.step {
    run.tick(Controls { throttle: :full })
    picture = Picture.of(run, :full)
    column = picture.columns_of('┃', 6).first_where(column => 60 <= column < 70) else continue
    half_steps = run.train.fronts[engine] / (units.step / 2) + column - 68
    mark = "{picture.row(7)[column]}{picture.row(7)[column + 1]}"
    _ = posts.push_unique((half_steps / 2, mark.trim()))
  }

  posts
}

test "a post with the new mark stands at each change, and nowhere else" {
  expect posts_passed(route.generate(7, :hills))
    == [(30, "↘"), (170, "↗↗"), (248, "↗"), (330, "→"), (476, "↘↘"), (591, "→")]
  stations: List<route.Station> = [
    halt(70, [1], :level),
    halt(140, [1], :fall),
    halt(210, [1], :level),
  ]
  expect posts_passed(route.Line { terrain: :hills, stations }) == [(100, "↘"), (170, "→")]
  expect posts_passed(route.generate(7, :level)).is_empty()
}
