// What a sewer has in it when work begins: years of old fat, and the water that's held up behind
// it.
import shading { Vec2, abs, noise, sin, smoothstep, vec2 }
import ../rules/grid { Cell, cell_count }
import ../rules/load { Load }
import ./dice { Dice }
import ./flow { drops_per_cell }
import ./layout { Building, Ring, middle_of, tunnel_clearance }
import ./sewage { Sewage }
import ./street { Mound, Street }
import ./water { Drop }

pub const pool_level: F32 = 35

pub fn fill(street: Street, edit dice: Dice) -> Sewage {
  rings = street.rings()
  var sewage = Sewage(layout.plan(rings))
  for mound in street.mounds() { lay_mound(edit sewage, rings, mound, dice.scatter(100)) }
  for cell in 0..cell_count {
    berg = sewage.muck.berg
    if berg.plan[cell] == :wall or berg.is_stuck(cell) { continue }
    if not starts_wet(rings, street.mounds()[0], middle_of(cell)) { continue }
    for _ in 0..dice.about(drops_per_cell) {
      at = middle_of(cell) + dice.scatter(0.45)
      sewage.pour(Drop { at, velocity: Vec2.zero(), luck: dice.roll() })
    }
  }

  sewage
}

// There's a pool behind the first mound, and a trickle along the floor beyond it.
fn starts_wet(rings: [Ring], mound: Mound, at: Vec2) -> Bool {
  if at.x < mound.x and pool_level < at.y < layout.outfall.top - 1 { return true }
  tunnel_clearance(rings, at) > 0 and tunnel_clearance(rings, at + vec2(0, 2)) < 0
}

// Muck only sticks to what's already there, so a mound is built outward from the wall. `grain`
// chooses its lumps and hollows.
fn lay_mound(edit sewage: Sewage, rings: [Ring], mound: Mound, grain: Vec2) {
  var waiting = List
    .filled_by(cell_count, cell => Cell(cell))
    .filter(cell => is_in_mound(rings, mound, grain, middle_of(cell)))
  loop {
    left = waiting.filter(cell => not sewage.muck.lay(cell, old_muck(middle_of(cell) + grain)))
    if left.size == waiting.size { return }
    waiting = left
  }
}

fn is_in_mound(rings: [Ring], mound: Mound, grain: Vec2, at: Vec2) -> Bool {
  if abs(at.y - mound.y) > 9 or abs(at.x - mound.x) > mound.reach { return false }

  // The stream has kept a winding channel open through the middle.
  channel = mound.y + 0.6 + sin(at.x * 0.3 + grain.x) * 1.3
  if abs(at.y - channel) < mound.gap / 2 - 0.4 + noise(at * 0.55 + grain).powi(2) * 1.6 {
    return false
  }

  // Hot water has kept a chimney open under each drain.
  wander = sin(at.y * 0.8 + grain.y) * smoothstep(mound.y - 7, mound.y - 3, at.y)
  is_under_drain = Building.all.any(building => abs(at.x + wander - building.drain) < 1.1)
  if is_under_drain and at.y < mound.y + 1 and mound.y < layout.outfall.top { return false }

  swelling = smoothstep(mound.reach, mound.reach * 0.2, abs(at.x - mound.x))

  // Fat floats, so more of it is on the roof than on the floor.
  roof_bias = if at.y < mound.y { F32(1.2) } else { 0.8 }
  lumps = 0.55 + noise(at * vec2(0.3, 0.2) + grain) * 0.9
  0 < tunnel_clearance(rings, at) < mound.thickness * swelling * roof_bias * lumps
}

// Old fat is hard, and has seams of rag running through it.
fn old_muck(at: Vec2) -> Load {
  is_in_seam = abs(noise(at * vec2(0.16, 0.3)) - 0.5) < 0.035
  Load {
    fat: (3 + noise(at * 0.25) * 9).to_int_clamped(1, 12),
    fiber: if is_in_seam { 1 } else { 0 },
  }
}
