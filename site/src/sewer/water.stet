// The water, as a few thousand drops.
import shading { Vec2, mix, saturate, vec2 }
import ../rules/grid { Cell, Direction, cell_count }
import ./flow { Flow }
import ./layout { cell_under, middle_of }

// At 60 steps a second, a drop this fast still can't jump over a cell.
const top_speed: F32 = 55

// Drops that are closer than this push each other apart.
const spacing: F32 = 0.55

// That's three times as many drops as fill a cell.
const crammed = 9

const cooling_seconds: F32 = 3

// `warmth` and `foam` go from 0 to 1. `luck` is a random number that a drop keeps for life.
pub data Drop { at: Vec2, velocity: Vec2, warmth: F32 = 0, foam: F32 = 0, luck: F32 = 0 }

pub type Water { pub drops: List<Drop> = [], pub readonly flow: Flow = Flow() }

pub fn Water.new() -> Water { Water {} }

// `openness` says how freely water passes through each cell, from 0 to 1.
pub fn Water.step(edit self, openness: [F32], seconds: F32) {
  @overflow(openness)
  @jostle(openness)
  @flow.clear()
  for edit drop in @drops {
    drop.slide(drop.velocity * seconds, openness)
    @flow.lend(drop.at, drop.velocity)
  }

  @flow.solve(openness, seconds)
  for edit drop in @drops {
    drop.steer(@flow.give_back(drop.at, drop.velocity), seconds)
    drop.warmth -= drop.warmth * seconds / cooling_seconds
  }
}

// A sharp change of velocity whips up foam, which then fades.
inline fn Drop.steer(edit self, velocity: Vec2, seconds: F32) {
  jolt = (velocity - @velocity).length()
  @foam = max(@foam - seconds * 1.6, saturate((jolt - 2.5) / 7))
  @velocity = velocity * (top_speed / max(velocity.length(), top_speed))
}

// Moves along one axis at a time, so that a drop can't slip between two cells that meet at a
// corner.
pub inline fn Drop.slide(edit self, shift: Vec2, openness: [F32]) {
  here = cell_under(@at)
  if openness[here] == 0 {
    match nearest_way_out(here, openness) {
      some(way_out) => @at = @at.mix(way_out, 0.3)
      none => @velocity = Vec2.zero()
    }

    return
  }

  across = vec2(@at.x + shift.x, @at.y)
  if openness[cell_under(across)] > 0 { @at = across } else { @velocity.x = 0 }
  down = vec2(@at.x, @at.y + shift.y)
  if openness[cell_under(down)] > 0 { @at = down } else { @velocity.y = 0 }
}

// Fat can set around a drop, and the gate can shut on one. It's then squeezed out, or else lies
// still.
fn nearest_way_out(cell: Cell, openness: [F32]) -> Vec2? {
  for direction in Direction.all {
    next = Cell.of(cell + direction.offset) else continue
    if openness[next] > 0 { return middle_of(next) }
  }

  none
}

// Pressure has a limit, so it can't keep the water in a sealed pocket from sinking into one cell.
// A crammed cell passes its spare drops on, and so a blocked pipe backs up.
fn Water.overflow(edit self, openness: [F32]) {
  var counts = List.filled(cell_count, 0)
  for drop in @drops { counts[cell_under(drop.at)] += 1 }
  for edit drop in @drops {
    here = cell_under(drop.at)
    if counts[here] <= crammed { continue }
    next = emptier_neighbor(here, counts, openness) else continue

    // It lands clear of the cell's edges, so that rounding can't put it in a wall.
    drop.at = middle_of(next) + (drop.at - middle_of(here)) * 0.9
    counts[here] -= 1
    counts[next] += 1
  }
}

// The open neighbor with the fewest drops, if it has fewer than this cell. Up wins a tie, or a
// spare drop would go from side to side for ever.
fn emptier_neighbor(cell: Cell, counts: [Int], openness: [F32]) -> Cell? {
  var emptiest = cell
  for direction in [Direction.up, :left, :right, :down] {
    next = Cell.of(cell + direction.offset) else continue
    if openness[next] > 0 and counts[next] < counts[emptiest] { emptiest = next }
  }

  if emptiest == cell { none } else { emptiest }
}

// The grid can't tell where in a cell its drops are, so they'd bunch up. Each one here meets the
// last that was seen in its cell, shares its warmth, and moves off if it's too close.
fn Water.jostle(edit self, openness: [F32]) {
  var last_seen = List.filled(cell_count, -1)
  for index in 0..@drops.size {
    cell = cell_under(@drops[index].at)
    other = replace(edit last_seen[cell], index)
    if other < 0 { continue }

    passed = (@drops[other].warmth - @drops[index].warmth) * 0.01
    @drops[index].warmth += passed
    @drops[other].warmth -= passed

    apart = @drops[index].at - @drops[other].at
    overlap = spacing - apart.length()
    if overlap <= 0 { continue }
    push = apart.normalize_or_zero() * (overlap * 0.15)
    @drops[index].slide(push, openness)
    @drops[other].slide(push * -1, openness)
  }
}
