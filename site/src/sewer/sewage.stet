// The water and the muck together. A drop's load is at the same index in `muck.afloat` as the drop
// is in `water.drops`, so drops only come and go through this module.
import ../rules/ground { Plan }
import ../rules/load { Load }
import ../rules/muck { Exit, Muck, goes_on_from }
import ./layout { river_level, street_level }
import ./water { Drop, Water }

pub type Sewage { pub water: Water, pub muck: Muck }

pub fn Sewage.new(plan: Plan) -> Sewage { Sewage { water: Water(), muck: Muck(plan) } }

// Returns the new drop's index.
pub fn Sewage.pour(edit self, drop: Drop, load: Load = Load {}) -> ignorable Size {
  @water.drops.push(drop)
  @muck.pour(load)
  @water.drops.size - 1
}

// Pours a drop unless its cell is too full, since a pipe that's backed up can't force any more in.
pub fn Sewage.admit(edit self, drop: Drop, load: Load = Load {}) {
  if @water.flow.fullness(layout.cell_under(drop.at)) < 1.5 { @pour(drop, load: load) }
}

// Removes the drops that have reached the river, or have run off along the street.
pub fn Sewage.drain(edit self) {
  require @water.drops.size == @muck.afloat.size
  spec drops = old @water.drops
  spec loads = old @muck.afloat

  claim @muck.hauled == old @muck.hauled + fat_leaving(drops, loads, :street, 0)
  claim @muck.past_outlet == old @muck.past_outlet + fat_leaving(drops, loads, :outlet, 0)
  claim @water.drops.size == @muck.afloat.size and goes_on_from(old @muck, @muck)

  for index in reverse 0..@water.drops.size {
    invariant every i in 0..index {
      identical(@water.drops[i], drops[i]) and @muck.afloat[i] == loads[i]
    }

    invariant @muck.hauled == old @muck.hauled + fat_leaving(drops, loads, :street, index)
    invariant @muck.past_outlet == old @muck.past_outlet + fat_leaving(drops, loads, :outlet, index)

    exit = exit_of(@water.drops[index]) else continue
    _ = @water.drops.swap_remove(index)
    @muck.drain(index, exit)
  }
}

// The fat in the drops that have reached this exit, counting from the drop at `first`.
spec fn fat_leaving(drops: [Drop], loads: [Load], exit: Exit, first: Int) -> Int {
  range_list(first, min(drops.size, loads.size))
    .sum(i => if exit_of(drops[i]) == exit { loads[i].fat } else { 0 })
}

fn exit_of(drop: Drop) -> Exit? {
  // Only what's in the river is past the outlet, and only what's on the street is shoveled up.
  claim if result == :outlet { drop.at.y > river_level and drop.at.x < layout.outfall.right }
  claim if result == :street { drop.at.y < street_level }

  if drop.at.y > river_level + 0.5 and drop.at.x < layout.outfall.right { return :outlet }

  // Each drop finds a gutter at its own distance from the manhole, so a flood thins out.
  has_run_off = (drop.at.x - layout.manhole.right).abs() > 8 + drop.luck * 20
  if drop.at.y < street_level and has_run_off { :street } else { none }
}
