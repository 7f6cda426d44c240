// How high the water stands in the manhole and in the cistern, and whether the street is flooding.
// Each gauge looks down a strip of cells that's as wide as the manhole.
import shading { Vec2, mix, saturate, vec2 }
import ../rules/grid { cell_at, columns }
import ./layout { cell_under, cistern, manhole, manhole_width, street_level, weir }
import ./opening { pool_level }
import ./sewage { Sewage }
import ./sewer { step_seconds, steps_per_second }

// The `flush_saved` at which the cistern counts as full.
pub const full_cistern: F32 = 0.95

const meters_per_cell: F32 = 0.2

// Water comes out of the manhole in gulps, so a flood lasts this long after the latest.
const flood_steps = 3 * steps_per_second

// A spout can leave the top of the manhole partly empty, to a depth of this many rows.
const spout_rows: F32 = 3

// Standing water takes up more than this share of every row down to its bed. Spray or a fall may
// wet a few rows, but has thinner ones beneath it.
const pool_share: F32 = 0.5

// A spout has air in it, so it need only take up this share of a row. That's as much as makes one
// cell wet.
const spout_share: F32 = 0.3

// At each step, a level goes this share of the way to what the gauge finds.
const smoothing: F32 = 0.05

// How far each of a strip's columns is from its left.
const strip = List.filled_by(manhole_width, across => across)

// The two levels are the water's surface, smoothed over the waves.
pub type Gauges {
  pub readonly manhole_level: F32 = pool_level,
  cistern_level: F32 = pool_level,
  pub readonly flooded_seconds: F32 = 0,
  flood_steps_left: Size = 0,
}

pub fn Gauges.new() -> Gauges { Gauges {} }

// How far the water in the manhole is below the street, in meters.
pub fn Gauges.headroom(self) -> F32 { max(@manhole_level - street_level, 0) * meters_per_cell }

// How full the cistern is, from 0 to 1.
pub fn Gauges.flush_saved(self) -> F32 {
  saturate((cistern.bottom - @cistern_level) / (cistern.bottom - weir.bottom))
}

pub fn Gauges.is_flooding(self) -> Bool { @flood_steps_left > 0 }

pub fn Gauges.step(edit self, sewage: Sewage) {
  in_manhole = surface_at(sewage, manhole.left)
  in_cistern = surface_at(sewage, cistern.right - F32(manhole_width))
  @manhole_level = mix(@manhole_level, in_manhole, smoothing)
  @cistern_level = mix(@cistern_level, in_cistern, smoothing)
  @flood_steps_left = if is_overflowing(sewage, in_manhole) {
    flood_steps
  } else {
    max(@flood_steps_left - 1, 0)
  }

  if @is_flooding() { @flooded_seconds += step_seconds }
}

// Whether the manhole is full, or all but, and its water reaches on up to the street without a gap.
fn is_overflowing(sewage: Sewage, surface: F32) -> Bool {
  full_level = street_level + spout_rows
  surface <= full_level
    and is_filled(sewage, vec2(manhole.left, street_level - 1), full_level, spout_share)
}

// The water's surface above the upper gallery's floor, in the strip from `left`. It's the highest
// place where two rows are wet all the way across, so a splash or a fall doesn't count. Nor does
// spray that the jet holds in the air, since water has to stand on the floor or on muck.
fn surface_at(sewage: Sewage, left: F32) -> F32 {
  var surface = street_level - 2
  while surface < cistern.bottom and not is_pool(sewage, vec2(left, surface)) { surface += 1 }
  surface
}

fn is_pool(sewage: Sewage, top_left: Vec2) -> Bool {
  corner = cell_under(top_left)
  flow = sewage.water.flow
  is_wet_across =
    strip.all(across => flow.is_wet(corner + across) and flow.is_wet(corner + across + columns))

  is_wet_across
    and is_filled(sewage, top_left + vec2(0, 2), bed_under(sewage, top_left), pool_share)
}

// Going down a strip, the first row that has any stuck muck, or else the floor.
fn bed_under(sewage: Sewage, top_left: Vec2) -> F32 {
  var bed = top_left
  while bed.y < cistern.bottom {
    if strip.any(across => sewage.muck.berg.is_stuck(cell_under(bed) + across)) { break }
    bed.y += 1
  }

  bed.y
}

// Whether water takes up more than this share of each row of a strip, down as far as `bottom`.
fn is_filled(sewage: Sewage, top_left: Vec2, bottom: F32, share: F32) -> Bool {
  every row in top_left.y.to_int_clamped()..bottom.to_int_clamped() {
    first = cell_at(top_left.x.to_int_clamped(), row)
    strip.sum(across => sewage.water.flow.fullness(first + across)) > share * F32(manhole_width)
  }
}
