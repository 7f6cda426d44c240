// Where a sensible worker would cut next.
import ../rules/berg { Berg }
import ../rules/chains
import ../rules/grid { Cell, Direction, cell_count, column_of, columns, row_of }
import ../rules/ground { is_by_wall }
import ../sewer/layout { downstream, middle_of }

// The slabs that are cut out reach this many cells each way from their middle. That's small enough
// for every street.
const slab_reach = 2

// `edge` has the cells to cut, and `fat` is all that goes once they're cut.
pub data Slab { middle: Cell, edge: List<Cell>, fat: Int }

// The slab that's most worth cutting, of those that have open water between them and the outlet.
pub fn best_slab(berg: Berg) -> Slab? {
  open = List.filled_by(cell_count, cell => berg.plan[cell] != :wall and not berg.is_stuck(cell))
  reachable = chains.joined(open, berg.plan.map(ground => ground == :outlet))
  var slabs = List<Slab>()
  for cell in 0..cell_count {
    if berg.is_stuck(cell) and Direction.all.any(way => reachable[cell + way.offset]) {
      slabs.push(slab_behind(berg, cell))
    }
  }

  slabs.max_by(slab => worth(berg, slab))
}

// The slab that has this cell on its downstream side.
fn slab_behind(berg: Berg, face: Cell) -> Slab {
  middle = Cell(face - downstream(middle_of(face)).x.to_int_clamped(-1, 1) * slab_reach)
  var edge = List<Cell>(), fat = 0
  for down in -slab_reach - 1..=slab_reach + 1 {
    for across in -slab_reach - 1..=slab_reach + 1 {
      cell = middle + down * columns + across
      if not berg.is_stuck(cell) { continue }
      is_inside = is_within(middle, cell)
      touches_slab = Direction.all.any(
        way => is_within(middle, cell + way.offset) and berg.is_stuck(cell + way.offset)
      )
      if is_inside or touches_slab { fat += berg.stuck[cell].fat }
      if (if is_inside { is_by_wall(berg.plan, cell) } else { touches_slab }) { edge.push(cell) }
    }
  }

  Slab { middle, edge, fat }
}

fn is_within(middle: Cell, cell: Cell) -> Bool {
  (column_of(cell) - column_of(middle)).abs() <= slab_reach
    and (row_of(cell) - row_of(middle)).abs() <= slab_reach
}

// Plenty of fat for few blows is best, and what's downstream has to go first, or chunks jam on it.
fn worth(berg: Berg, slab: Slab) -> Int {
  is_upper = downstream(middle_of(slab.middle)).x > 0
  distance = if is_upper { column_of(slab.middle) } else { columns }
  (slab.fat - slab.edge.sum(cell => berg.stuck[cell].fat) / 2) * distance * distance
}

// A line across the middle of a chunk's longer side.
pub fn halving(cells: [Cell]) -> List<Cell> {
  (across, down) = (cells.map(column_of).sorted(), cells.map(row_of).sorted())
  (middle, last) = (cells.size / 2, cells.size - 1)
  is_wide = across[last] - across[0] > down[last] - down[0]
  cells.filter(cell => if is_wide {
    column_of(cell) == across[middle]
  } else {
    row_of(cell) == down[middle]
  })
}
