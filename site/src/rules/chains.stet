// Finds what is joined to what. A set of cells is a list with a Bool for each cell.
import ./grid { Cell, are_neighbors, cell_count, columns }

part lemmas/chains

pub spec data Chain { cells: List<Cell> }

// A chain starts at a root, and goes from neighbor to neighbor without leaving the members.
pub spec fn is_chain(members: [Bool], roots: [Bool], chain: [Cell]) -> Bool {
  chain.size > 0
    and roots.get(chain[0]) == true
    and (every i in 0..chain.size { members.get(chain[i]) == true })
    and (every i in 1..chain.size { are_neighbors(chain[i - 1], chain[i]) })
}

pub spec fn is_joined(members: [Bool], roots: [Bool], cell: Int) -> Bool {
  any chain: Chain {
    is_chain(members, roots, chain.cells) and chain.cells[chain.cells.size - 1] == cell
  }
}

// Whether every member beside this cell has been reached.
pub spec fn has_spread(members: [Bool], reached: [Bool], cell: Int) -> Bool {
  every next in 0..cell_count {
    if are_neighbors(cell, next) and members[next] { reached[next] }
  }
}

// The members that a chain joins to a root.
pub fn joined(members: [Bool], roots: [Bool]) -> List<Bool> {
  require members.size == cell_count and roots.size == cell_count
  claim result.size == cell_count
  claim every cell in 0..cell_count { result[cell] == is_joined(members, roots, cell) }
  claim every cell in 0..cell_count {
    if result[cell] { has_spread(members, result, cell) }
  }

  var reached = List.filled(cell_count, false), waiting = List<Cell>()
  for cell in 0..cell_count {
    if members[cell] and roots[cell] {
      reached[cell] = true
      waiting.push(cell)
    }
  }

  prove every c in 0..cell_count {
    if reached[c] { is_joined(members, roots, c) }
  } by {
    root_is_joined(members, roots, c)
  }

  while waiting.pop() is some(cell) {
    invariant every c in 0..cell_count {
      if reached[c] { is_joined(members, roots, c) }
    }

    invariant every c in waiting { reached[c] }
    invariant every c in 0..cell_count {
      if reached[c] { waiting.has(c) or has_spread(members, reached, c) }
    }

    prove every next in 0..cell_count {
      if are_neighbors(cell, next) and members[next] { is_joined(members, roots, next) }
    } by {
      neighbor_is_joined(members, roots, cell, next)
    }

    reach(members, edit reached, edit waiting, cell - 1)
    reach(members, edit reached, edit waiting, cell + 1)
    reach(members, edit reached, edit waiting, cell - columns)
    reach(members, edit reached, edit waiting, cell + columns)
  }

  proof joined_is_reached(members, roots, reached)
  reached
}

fn reach(members: [Bool], edit reached: List<Bool>, edit waiting: List<Cell>, cell: Int) {
  if 0 <= cell < cell_count and members[cell] and not reached[cell] {
    reached[cell] = true
    waiting.push(cell)
  }
}
