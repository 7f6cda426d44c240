// How fat and fiber get from the water to the wall, and back again.
import shading { smoothstep }
import ../rules/berg { Berg }
import ../rules/grid { Cell, Direction }
import ../rules/load { Load }
import ../rules/muck { goes_on_from }
import ./dice { Dice }
import ./layout { cell_under }
import ./sewage { Sewage }
import ./water { Drop }

// Fat that's any warmer than this is liquid.
pub const melting_warmth: F32 = 0.4

// Nothing settles from water that's any quicker than this, in cells a second.
const settling_speed: F32 = 12

// A lump is soft until it has more fat than this, and hardens until it's full.
pub const soft_lump = 4
pub const full_lump = 12

// How often a drop of cold, still water would leave its load, in times a second.
const fat_on_rag: F32 = 14
const fat_on_fat: F32 = 3
const fat_on_brick: F32 = 0.12
const fiber_on_muck: F32 = 2.5
const fiber_on_brick: F32 = 0.25

const buoyancy: F32 = 12

pub fn step(edit sewage: Sewage, edit dice: Dice, seconds: F32) {
  claim goes_on_from(old sewage.muck, sewage.muck)

  for index in 0..sewage.water.drops.size {
    (drop, load) = (sewage.water.drops[index], sewage.muck.afloat[index])
    if load.fat > 0 { sewage.water.drops[index].velocity.y -= buoyancy * seconds }
    if not load.is_empty() { settle(edit sewage, edit dice, index, seconds) }
    rate = wear_rate(drop)
    if rate > 0 and dice.chance(rate * seconds) { wear(edit sewage, edit dice, index) }
  }
}

fn settle(edit sewage: Sewage, edit dice: Dice, index: Size, seconds: F32) {
  (drop, load) = (sewage.water.drops[index], sewage.muck.afloat[index])
  cell = cell_under(drop.at)
  if not sewage.muck.berg.has_hold(cell) { return }

  calm = smoothstep(settling_speed, 2, drop.velocity.length())
    * smoothstep(melting_warmth, 0.1, drop.warmth)
  (fat_rate, fiber_rate) = grip(sewage.muck.berg, cell)
  if load.fiber > 0 and dice.chance(fiber_rate * calm * seconds) {
    sewage.muck.settle(index, cell, Load { fiber: 1 })
  }

  if load.fat > 0 and dice.chance(fat_rate * calm * seconds) {
    // Fat spreads into a nook more readily than off a tip, so it grows in lumps and not as lace.
    spreads = dice.chance(if is_nook(sewage.muck.berg, cell) { F32(0.8) } else { 0.15 })
    thickest = if spreads { soft_lump } else { full_lump }
    target = thin_lump_beside(sewage.muck.berg, cell, thickest) else cell
    room = full_lump - sewage.muck.berg.stuck[target].fat
    sewage.muck.settle(index, target, Load { fat: max(room, 0) })
  }
}

// How readily fat and fiber stick in a cell. Bare rag catches fat best, and brick worst.
fn grip(berg: Berg, cell: Cell) -> (F32, F32) {
  var rates = (fat_on_brick, fiber_on_brick)
  for near in [Int(cell), cell - 1, cell + 1, cell - grid.columns, cell + grid.columns] {
    if not berg.is_stuck(near) { continue }
    if berg.stuck[near].fat == 0 { return (fat_on_rag, fiber_on_muck) }
    rates = (fat_on_fat, fiber_on_muck)
  }

  rates
}

fn is_nook(berg: Berg, cell: Cell) -> Bool {
  Direction.all.count(
    way => berg.is_stuck(cell + way.offset) or berg.plan[cell + way.offset] == :wall
  ) >= 2
}

// Fat thickens what's there before it spreads into the open.
fn thin_lump_beside(berg: Berg, cell: Cell, thickest: Int) -> Cell? {
  if berg.is_stuck(cell) { return none }
  for direction in Direction.all {
    near = cell + direction.offset
    if berg.is_stuck(near) and berg.stuck[near].fat < thickest { return near }
  }

  none
}

// How often a drop takes fat off a lump beside it, in times a second. Hot water melts fat, and a
// flush tears it away.
fn wear_rate(drop: Drop) -> F32 {
  smoothstep(melting_warmth, 1, drop.warmth) * 2 + smoothstep(15, 28, drop.velocity.length()) * 6
}

// Cool water only wears down soft fat, and no water takes rags.
fn wear(edit sewage: Sewage, edit dice: Dice, index: Size) {
  drop = sewage.water.drops[index]
  direction = Direction.all[(dice.roll() * 4).to_int_clamped(0, 3)]
  near = cell_under(drop.at) + direction.offset
  hardest = if drop.warmth > melting_warmth { full_lump } else { soft_lump }
  if sewage.muck.berg.is_stuck(near) and 0 < sewage.muck.berg.stuck[near].fat <= hardest {
    sewage.muck.scour(index, near, Load { fat: 2 })
  }
}
