// Short lines and small helpers that the tests share.
import ./consist { Car }
import ./door { Platform }
import ./journey { Journey }
import ./levers { Controls }
import ./route { Line, Station }
import ./track { Section, Slope, Track }

// A new train stands with car 1's door at a platform that's -9 steps along, and each other car's is
// 6 steps behind the one before.
pub fn halt(steps_along: Int, cars: List<Car>, slope: Slope = :level) -> Station {
  Station { name: "Halt", platform: Platform { steps_along }, cars, seconds_allowed: 10, slope }
}

pub fn level_journey(stations: [Station]) -> Journey {
  Journey.new(Line { terrain: :level, stations })
}

pub fn hill_journey(stations: [Station]) -> Journey {
  Journey.new(Line { terrain: :hills, stations })
}

pub const emergency_brake = Controls { throttle: :shut, handle: :full, is_emergency: true }

pub const level_track = Track { sections: [] }

// One slope as far as this many steps along, and another from there on.
pub fn changing_at(steps: Int, before: Slope, beyond: Slope) -> Track {
  far = 1_000_000_000
  Track {
    sections: [
      Section { start: -far, end: steps, slope: before },
      Section { start: steps, end: far, slope: beyond },
    ],
  }
}

pub fn endless(slope: Slope) -> Track { changing_at(0, slope, slope) }

// Where some text begins in a line of the screen.
pub fn column_of(text: Str, line: Str) -> Int {
  line[..line.find_bytes(text) else panic("{text} isn't in {line}")].char_count()
}
