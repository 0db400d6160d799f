// What a player is told before a journey, and again whenever they pause.
import ./route { Terrain }

const aim_and_keys = """
  Stop each waiting passenger's door at the platform, just
  one step wide, and keep that car still till they're off.
  There's no reverse, so take the doors front to back.

    → ←  or  D A    open and close the throttle
    ↓ ↑  or  S W    apply and ease the brake
    Space           shut off and brake hard, or release
    B               emergency brake, locked on for 5 s
  """

const level_advice = """
  The brake is slow, and reaches the last car last. From
  full speed, Light needs about 35 steps. Crawl up to the
  platform and stop a little early, as the cars run on.
  Harsh starts and stops spill the tea.
  """

// This has as many lines as fit in the shortest terminal.
const hill_advice = """
  The brake is slow, and reaches the last car last. From 9
  steps a second, Light needs 25 steps up a steep climb,
  and 50 down a steep fall. Crawl in, and stop early. On a
  fall, keep the brake on. On a climb, release it to roll
  the cars back. Harsh starts and stops spill the tea.
  """

pub fn text(terrain: Terrain) -> Text {
  match terrain {
    :level => "{aim_and_keys}\n\n{level_advice}"
    :hills => "{aim_and_keys}\n\n{hill_advice}"
  }
}
