// Short lines for the tests. A new train stands with car 1's door at a platform that's -9 steps
// along, and each other car's is 6 steps behind the one before.
import ./consist { Car }
import ./door { Platform }
import ./route { Station }

pub fn halt(steps_along: Int, cars: List<Car>) -> Station {
  Station { name: "Halt", platform: Platform { steps_along }, cars, seconds_allowed: 10 }
}
