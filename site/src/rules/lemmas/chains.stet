// What the proof of `joined` needs.
part of chains

pub spec fn has_roots(members: [Bool], roots: [Bool], reached: [Bool]) -> Bool {
  every cell in 0..cell_count {
    if members[cell] and roots[cell] { reached[cell] }
  }
}

pub proof fn root_is_joined(members: [Bool], roots: [Bool], cell: Cell) {
  require members.size == cell_count and roots.size == cell_count
  require members[cell] and roots[cell]
  claim is_joined(members, roots, cell)

  spec chain = Chain { cells: [cell] }
  prove is_chain(members, roots, chain.cells)
}

pub proof fn neighbor_is_joined(members: [Bool], roots: [Bool], from: Cell, to: Cell) {
  require members.size == cell_count and roots.size == cell_count
  require is_joined(members, roots, from) and are_neighbors(from, to) and members[to]
  claim is_joined(members, roots, to)

  prove every chain: Chain {
    if is_chain(members, roots, chain.cells) and chain.cells[chain.cells.size - 1] == from {
      is_joined(members, roots, to)
    }
  } by {
    spec longer = Chain { cells: chain.cells + [to] }
    prove is_chain(members, roots, longer.cells)
  }
}

// A set that has the roots, and has spread to all its neighbors, has all that's joined to them.
pub proof fn joined_is_reached(members: [Bool], roots: [Bool], reached: [Bool]) {
  require members.size == cell_count and roots.size == cell_count and reached.size == cell_count
  require has_roots(members, roots, reached)
  require every cell in 0..cell_count {
    if reached[cell] { has_spread(members, reached, cell) }
  }

  claim every cell in 0..cell_count {
    if is_joined(members, roots, cell) { reached[cell] }
  }
}

// What was joined still is, if all of it is among the new members.
pub proof fn stays_joined(before: [Bool], after: [Bool], roots: [Bool]) {
  require before.size == cell_count and after.size == cell_count and roots.size == cell_count
  require every cell in 0..cell_count {
    if is_joined(before, roots, cell) { after[cell] }
  }

  claim every cell in 0..cell_count {
    if is_joined(before, roots, cell) { is_joined(after, roots, cell) }
  }

  prove every chain: Chain {
    if is_chain(before, roots, chain.cells) { is_chain(after, roots, chain.cells) }
  } by {
    prove every i in 0..chain.cells.size { is_joined(before, roots, chain.cells[i]) } by {
      spec shorter = Chain { cells: chain.cells[..i + 1] }
      prove is_chain(before, roots, shorter.cells)
    }
  }
}

// Of the cells that are joined to `start`, either all or none are joined to some other roots, by
// way of a wider set of members.
pub proof fn joined_are_alike(
  members: [Bool],
  starts: [Bool],
  wider: [Bool],
  roots: [Bool],
  start: Cell,
) {
  require members.size == cell_count and starts.size == cell_count
  require wider.size == cell_count and roots.size == cell_count
  require every cell in 0..cell_count {
    starts[cell] == (cell == start) and (wider[cell] or not members[cell])
  }

  claim every cell in 0..cell_count {
    if is_joined(members, starts, cell) {
      is_joined(wider, roots, cell) == is_joined(wider, roots, start)
    }
  }

  spec alike = List.filled_by(
    cell_count,
    cell => members[cell] and is_joined(wider, roots, cell) == is_joined(wider, roots, start),
  )
  prove every a in 0..cell_count {
    every b in 0..cell_count {
      if are_neighbors(a, b) and wider[b] and is_joined(wider, roots, a) {
        is_joined(wider, roots, b)
      }
    }
  } by {
    neighbor_is_joined(wider, roots, a, b)
  }

  joined_is_reached(members, starts, alike)
}
