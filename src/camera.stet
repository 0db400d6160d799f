// Which column of the screen shows each place on the line.
import ./consist { Car, Vehicle, engine, vehicle_length }
import ./door { Platform }
import ./train { Train }
import ./units { step }

// The distance that one column shows.
pub const column = step / 2

// The engine's nose stays here, which leaves room for the whole train at full stretch.
pub const nose_column = 68

const walking_pace = 2000

// The place on the line that's at the left of the screen, for the ground and for the train.
pub type Camera { ground_edge: Int, train_edge: Int }

// The ground goes by in whole columns. At speed the train is drawn as seen from the engine, so that
// the cars don't flicker. Once it matters just where a door is, it keeps to the ground's columns.
pub fn Camera.following(train: Train) -> Camera {
  left_edge = train.fronts[engine] - nose_column * column
  ground_edge = left_edge.floor_div(column) * column
  is_slow = train.speeds[engine] <= walking_pace or train.speeds.has(0)
  Camera { ground_edge, train_edge: if is_slow { ground_edge } else { left_edge - column / 2 } }
}

// The column of a place on the ground.
pub fn Camera.column_of(self, position: Int) -> Int { (position - @ground_edge).floor_div(column) }

// The place on the ground that's at the left edge of a column.
pub fn Camera.position_of(self, screen_column: Int) -> Int { @ground_edge + screen_column * column }

fn Camera.train_column(self, position: Int) -> Int { (position - @train_edge).floor_div(column) }

pub fn Camera.front_column(self, train: Train, vehicle: Vehicle) -> Int {
  @train_column(train.fronts[vehicle])
}

// A doorway and a platform are each drawn two columns wide, from these columns.
pub fn Camera.doorway_column(self, train: Train, car: Car) -> Int {
  @train_column(door.doorway_start(train, car))
}

pub fn Camera.platform_column(self, platform: Platform) -> Int { @column_of(platform.start()) }

// A stopped car's door shares a column with the platform if, and only if, the two really overlap.
pub proof fn stopped_doors_are_shown_truly(train: Train, car: Car, platform: Platform) {
  require train.is_still(car)

  claim door.overlaps(train, car, platform)
    == ((
      Camera.following(train).doorway_column(train, car)
        - Camera.following(train).platform_column(platform)
    ).abs() < 2)
}

// Slopes change at whole steps, so the track that's drawn under a stopped vehicle's middle has the
// slope that it feels.
pub proof fn stopped_vehicles_are_over_their_own_track(train: Train, vehicle: Vehicle) {
  require train.is_still(vehicle)

  spec view = Camera.following(train)
  spec middle_column = view.front_column(train, vehicle) - vehicle_length / column / 2
  claim view.position_of(middle_column).floor_div(step)
    == (train.fronts[vehicle] - vehicle_length / 2).floor_div(step)
}

// However the train is stretched, no door is off the side of the picture.
pub proof fn every_door_is_in_view(train: Train, car: Car) {
  claim 0 <= Camera.following(train).doorway_column(train, car) < nose_column
}

// Nor is either end of any vehicle, even in the narrowest terminal that the game can be played in.
pub proof fn the_whole_train_is_in_view(train: Train, vehicle: Vehicle) {
  claim vehicle_length / column <= Camera.following(train).front_column(train, vehicle) <= 80
}

// Whatever its speed does, the engine is never seen to lurch backward. The ground slides by as far
// as the engine has gone, to within a column, and the platforms slide with it.
pub proof fn the_ground_keeps_pace_with_the_engine(now: Train, later: Train, platform: Platform) {
  require later.fronts[engine] >= now.fronts[engine]

  spec before = Camera.following(now)
  spec after = Camera.following(later)
  spec slid = before.column_of(0) - after.column_of(0)
  claim before.front_column(now, engine) == after.front_column(later, engine)
  claim slid >= 0
  claim -column < slid * column - (later.fronts[engine] - now.fronts[engine]) < column
  claim before.platform_column(platform) - after.platform_column(platform) == slid
}
