// Each car has a cup of tea on a table. A jolt is a change in the car's speed within one tick.

pub const cupful = 8

pub type Spoons = Int where 0 <= it <= cupful

// Careful driving stays within this. Snatching the slack at full throttle, or braking hard with
// the train stretched out, goes beyond it.
pub const safe_jolt = 2200
const jolt_per_spoon = 200

const splash_ticks = 20

pub type Cup { pub readonly spoons: Spoons = cupful, splash_ticks_left: Int = 0 }

pub fn Cup.new() -> Cup { Cup {} }

// What a jolt takes from this cup: a spoon for each `jolt_per_spoon` over the limit, or part of it.
pub spec fn Cup.loss_at(self, jolt: Int) -> Int {
  excess = max(jolt, -jolt) - safe_jolt
  if excess <= 0 { 0 } else { min(1 + (excess - 1) / jolt_per_spoon, @spoons) }
}

// Whether it has spilled in the last second.
pub fn Cup.is_splashing(self) -> Bool { @splash_ticks_left > 0 }

pub fn Cup.top_up(edit self) { @spoons = cupful }

// Takes one tick's jolt, in either direction, and returns what's spilled.
pub fn Cup.shake(edit self, jolt: Int) -> Spoons {
  claim result == (old self).loss_at(jolt)
  claim @spoons + result == old @spoons
  claim (result > 0) == (jolt.abs() > safe_jolt and old @spoons > 0)

  spilled = min(max(jolt.abs() - safe_jolt, 0).ceil_div(jolt_per_spoon), @spoons)
  @spoons -= spilled
  @splash_ticks_left = if spilled > 0 { splash_ticks } else { max(@splash_ticks_left - 1, 0) }
  spilled
}

test "a harder jolt spills more, up to what's in the cup" {
  var cup = Cup.new()
  expect cup.shake(2200) == 0 and not cup.is_splashing()
  expect cup.shake(2201) == 1 and cup.is_splashing()
  expect cup.shake(-2800) == 3
  expect cup.shake(9000) == 4 and cup.shake(9000) == 0
  for _ in 0..splash_ticks { _ = cup.shake(0) }
  expect not cup.is_splashing()
}

test "a splash shows for 20 ticks" {
  var cup = Cup.new()
  for tick in 0..=20 {
    _ = cup.shake(if tick == 0 { 2201 } else { 0 })
    expect cup.is_splashing() == (tick < 20)
  }
}
