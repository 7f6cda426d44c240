// The water and the muck together. A drop's load is at the same index in `muck.afloat` as the drop
// is in `water.drops`, so drops only come and go through this module.
import shading { Vec2, vec2 }
import ../rules/grid { cell_at, columns }
import ../rules/ground { Plan }
import ../rules/load { Load }
import ../rules/muck { Exit, Muck, goes_on_from }
import ./layout { manhole, river_level, street_level }
import ./water { Drop, Water }

// A spout can leave the top of the manhole partly empty, to a depth of this many rows.
const spout_rows: F32 = 3

pub type Sewage { pub water: Water, pub muck: Muck }

pub fn Sewage.new(plan: Plan) -> Sewage { Sewage { water: Water(), muck: Muck(plan) } }

// Returns the new drop's index.
pub fn Sewage.pour(edit self, drop: Drop, load: Load = Load {}) -> ignorable Size {
  @water.drops.push(drop)
  @muck.pour(load)
  @water.drops.size - 1
}

// Pours a drop unless its cell is too full, since a pipe that's backed up can't force any more in.
pub fn Sewage.admit(edit self, drop: Drop, load: Load = Load {}) {
  if @water.flow.fullness(layout.cell_under(drop.at)) < 1.5 { @pour(drop, load: load) }
}

// Removes the drops that have reached the river, or have run off along the street.
pub fn Sewage.drain(edit self) {
  require @water.drops.size == @muck.afloat.size
  spec drops = old @water.drops
  spec loads = old @muck.afloat

  claim @muck.hauled == old @muck.hauled + fat_leaving(drops, loads, :street, 0)
  claim @muck.past_outlet == old @muck.past_outlet + fat_leaving(drops, loads, :outlet, 0)
  claim @water.drops.size == @muck.afloat.size and goes_on_from(old @muck, @muck)

  for index in reverse 0..@water.drops.size {
    invariant every i in 0..index {
      identical(@water.drops[i], drops[i]) and @muck.afloat[i] == loads[i]
    }

    invariant @muck.hauled == old @muck.hauled + fat_leaving(drops, loads, :street, index)
    invariant @muck.past_outlet == old @muck.past_outlet + fat_leaving(drops, loads, :outlet, index)

    exit = exit_of(@water.drops[index]) else continue
    _ = @water.drops.swap_remove(index)
    @muck.drain(index, exit)
  }
}

// The fat in the drops that have reached this exit, counting from the drop at `first`.
spec fn fat_leaving(drops: [Drop], loads: [Load], exit: Exit, first: Int) -> Int {
  range_list(first, min(drops.size, loads.size))
    .sum(i => if exit_of(drops[i]) == exit { loads[i].fat } else { 0 })
}

// The water's surface above the upper gallery's floor, in the four columns from `left`. It's the
// highest place where two rows are wet all the way across, so a splash or a fall doesn't count.
// Nor does spray that the jet holds in the air, since water has to stand on the floor or on muck.
pub fn Sewage.surface_at(self, left: F32) -> F32 {
  var surface = street_level - 2
  while surface < layout.cistern.bottom and not @is_pool(vec2(left, surface)) { surface += 1 }
  surface
}

fn Sewage.is_pool(self, top_left: Vec2) -> Bool {
  corner = layout.cell_under(top_left)
  is_wet_across = every across in 0..4 {
    @water.flow.is_wet(corner + across) and @water.flow.is_wet(corner + across + columns)
  }

  is_wet_across and @is_filled(top_left + vec2(0, 2), @bed_under(top_left), 0.5)
}

// Going down four columns, the first row that has any stuck muck, or else the floor.
fn Sewage.bed_under(self, top_left: Vec2) -> F32 {
  var bed = top_left
  while bed.y < layout.cistern.bottom {
    if any across in 0..4 { @muck.berg.is_stuck(layout.cell_under(bed) + across) } { break }
    bed.y += 1
  }

  bed.y
}

// Whether the manhole is full, or all but, and its water reaches on up to the street without a gap.
pub fn Sewage.is_overflowing(self) -> Bool {
  full_level = street_level + spout_rows
  @surface_at(manhole.left) <= full_level
    and @is_filled(vec2(manhole.left, street_level - 1), full_level, 0.3)
}

// Whether water takes up more than this share of each row of four cells, down as far as `bottom`.
fn Sewage.is_filled(self, top_left: Vec2, bottom: F32, share: F32) -> Bool {
  every row in top_left.y.to_int_clamped()..bottom.to_int_clamped() {
    first = cell_at(top_left.x.to_int_clamped(), row)
    [0, 1, 2, 3].sum(across => @water.flow.fullness(first + across)) > share * 4
  }
}

fn exit_of(drop: Drop) -> Exit? {
  // Only what's in the river is past the outlet, and only what's on the street is shoveled up.
  claim if result == :outlet { drop.at.y > river_level and drop.at.x < layout.outfall.right }
  claim if result == :street { drop.at.y < street_level }

  if drop.at.y > river_level + 0.5 and drop.at.x < layout.outfall.right { return :outlet }

  // Each drop finds a gutter at its own distance from the manhole, so a flood thins out.
  has_run_off = (drop.at.x - layout.manhole.right).abs() > 8 + drop.luck * 20
  if drop.at.y < street_level and has_run_off { :street } else { none }
}
