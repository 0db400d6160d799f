// Where the track climbs and falls.
import ./units { step }

// A vehicle on a slope has `gain` added to its speed at each tick.
pub table Slope | label: Str    | mark: Str | gain: Int {
  steep_climb   | "steep climb" | "↗↗"      | -20
  climb         | "climb"       | "↗"       | -10
  level         | "level"       | "→"       | 0
  fall          | "fall"        | "↘"       | 10
  steep_fall    | "steep fall"  | "↘↘"      | 20
}

// Its ends are whole numbers of steps along the line.
pub data Section { start: Int, end: Int, slope: Slope }

// A point of change belongs to the slope beyond it.
fn Section.covers(self, position: Int) -> Bool { @start * step <= position < @end * step }

// The track is level outside its sections, and a level line has none.
pub data Track { sections: List<Section> }

pub fn Track.slope_at(self, position: Int) -> Slope {
  @sections.first_where(section => section.covers(position))?.slope else :level
}

// The positions where the slope changes, in order.
pub fn Track.changes(self) -> List<Int> {
  var ends = @sections.flat_map(section => [section.start * step, section.end * step])
  ends.dedup()
  ends.filter(position => @slope_at(position) != @slope_at(position - 1))
}

test "a point of change belongs to the slope beyond it, and the rest of the track is level" {
  track = Track {
    sections: [
      Section { start: 30, end: 50, slope: :climb },
      Section { start: 50, end: 90, slope: :steep_fall },
    ],
  }

  expect [30, 50, 90].map(steps => (track.slope_at(steps * step - 1), track.slope_at(steps * step)))
    == [(:level, :climb), (:climb, :steep_fall), (:steep_fall, :level)]
}
