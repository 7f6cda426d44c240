// What each cell of the world is, before any muck gets there.
import ./grid { Cell, are_neighbors, cell_count, columns }

// Muck can stick only in the tunnel. A chunk can also be in the outlet. A waterway, such as a
// drain, a shaft or the street, takes nothing but water and what floats in it.
pub type Ground = wall | tunnel | outlet | waterway

pub type Plan = List<Ground> where it.size == cell_count

// Nothing that's off the grid counts as a wall.
pub fn is_by_wall(plan: [Ground], cell: Cell) -> Bool {
  claim result == any near in 0..plan.size { are_neighbors(cell, near) and plan[near] == :wall }

  plan.get(cell - 1) == :wall
    or plan.get(cell + 1) == :wall
    or plan.get(cell - columns) == :wall
    or plan.get(cell + columns) == :wall
}

pub fn takes_chunks(plan: [Ground], cell: Int) -> Bool {
  plan.get(cell) == :tunnel or plan.get(cell) == :outlet
}
