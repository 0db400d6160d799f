import ./fixtures { level_track }
import ./levers { Controls }

// A new train stands with car 1's doorway from 9 to 8.5 steps behind the engine's nose.
const at_first_door = Platform { steps_along: -9 }

test "a doorway is beside the platform if any of it overlaps" {
  train = Train.new()
  expect alignment(train, 1, at_first_door) is :beside
  expect alignment(train, 1, Platform { steps_along: -8 }) == :short(step / 2)
  expect alignment(train, 1, Platform { steps_along: -10 }) == :past(1)
  expect alignment(train, 2, at_first_door) is :short(_)
}

test "a passenger steps off once the door has been open for long enough" {
  var door = Door.waiting
  for ticks in 1..=24 {
    door = door.next(Train.new(), 1, at_first_door)
    expect door == :open(ticks)
  }

  expect door.next(Train.new(), 1, at_first_door) is :alighted
}

test "a door stays open while only other vehicles move, and slams when its own car does" {
  var train = Train.new(), door = Door.waiting
  train.tick(Controls { throttle: :full }, level_track)
  while train.is_still(1) {
    door = door.next(train, 1, at_first_door)
    expect door is :open(_) and not train.is_still(engine)
    train.tick(Controls { throttle: :full }, level_track)
  }

  expect alignment(train, 1, at_first_door) is :beside
  expect door.next(train, 1, at_first_door) is :waiting
}

test "an overshoot isn't a miss while the slack could still bring the door back" {
  expect Door.waiting.next(Train.new(), 1, Platform { steps_along: -11 }) is :missed
  expect Door.waiting.next(Train.new(), 1, Platform { steps_along: -10 }) is :waiting
}

test "a door that nobody wants stays shut" {
  expect Door.unwanted.next(Train.new(), 1, at_first_door) is :unwanted
}

test "a passenger whose door slams has to start again" {
  var moving = Train.new()
  while moving.is_still(1) { moving.tick(Controls { throttle: :full }, level_track) }
  slammed = Door.open(each(1, 23, 24)).next(moving, 1, at_first_door)
  expect slammed is :waiting and slammed.next(Train.new(), 1, at_first_door) == :open(1)
}
