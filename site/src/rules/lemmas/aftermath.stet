// Why a forecast comes true: neither a blow of the pick nor a chunk's drifting changes it.
part of aftermath

// Whether all the muck has the same end ahead of it, in the same cells.
pub spec fn ends_the_same(before: Muck, after: Muck) -> Bool {
  every a in 0..cell_count {
    will_hold(after, a) == will_hold(before, a)
      and will_be_loose(after, a) == will_be_loose(before, a)
      and every b in 0..cell_count { will_be_bonded(after, a, b) == will_be_bonded(before, a, b) }
  }
}

pub proof fn a_blow_changes_no_end(before: Muck, after: Muck, cell: Cell, bite: Load) {
  require has_mark(before.marks, cell) and after.berg.plan == before.berg.plan
  require is_cut(before.berg, after.berg, cell, bite)
  require after.marks == marks_left(before.marks, after.berg, cell)
  require moves_nothing(before.berg, after.berg)
  require keep_their_bonds(before.berg.loose, after.berg.loose)
  claim ends_the_same(before, after)

  spec walls = cells_by_wall(before.berg.plan)
  spec left = before.berg.stuck.with_item_at(cell, before.berg.stuck[cell].without(bite))
  prove every c in 0..cell_count {
    c == cell or has_mark(after.marks, c) == has_mark(before.marks, c)
  }

  prove has_mark(after.marks, cell) == after.berg.has_muck(cell)
  prove every c in 0..cell_count {
    c == cell or after.berg.has_muck(c) == before.berg.has_muck(c)
  }

  // What the blow frees wasn't going to hold anyway.
  chains.stays_joined(unchalked(before), cells_with_muck(left), walls)
  chains.stays_joined(unchalked(before), unchalked(after), walls)
  chains.stays_joined(unchalked(after), unchalked(before), walls)
  prove every a in 0..cell_count {
    every b in 0..cell_count {
      if are_neighbors(a, b) and after.berg.has_muck(a) and after.berg.has_muck(b) {
        are_one_body(after.berg, a, b) == are_one_body(before.berg, a, b)
      }
    }
  } by {
    a_cut_parts_no_neighbors(before.berg, after.berg, cell, bite, a, b)
  }
}

// Neighbors that outlast a cut are one body just if they were before.
proof fn a_cut_parts_no_neighbors(
  before: Berg,
  after: Berg,
  cell: Cell,
  bite: Load,
  a: Cell,
  b: Cell,
) {
  require after.plan == before.plan and is_cut(before, after, cell, bite)
  require moves_nothing(before, after) and keep_their_bonds(before.loose, after.loose)
  require are_neighbors(a, b) and after.has_muck(a) and after.has_muck(b)
  claim are_one_body(after, a, b) == are_one_body(before, a, b)

  if before.stuck[cell] == Load {} { return }

  // Stuck muck that's side by side stays stuck, or comes free, together.
  spec left = cells_with_muck(before.stuck.with_item_at(cell, before.stuck[cell].without(bite)))
  spec walls = cells_by_wall(before.plan)
  if left[b] and is_joined(left, walls, a) { chains.neighbor_is_joined(left, walls, a, b) }
  if left[a] and is_joined(left, walls, b) { chains.neighbor_is_joined(left, walls, b, a) }
  spec freed = after.loose[before.loose.size..]
  prove after.loose == before.loose + freed
  prove every piece in freed { left[piece.cell] }
  if before.stuck[a] != Load {} and before.stuck[b] != Load {} {
    prove are_one_body(after, a, b)
  } else if before.stuck[a] != Load {} or before.stuck[b] != Load {} {
    prove not are_one_body(after, a, b)
  }
}

// The same, of muck that's followed from its old cell to its new one.
pub proof fn drifting_changes_no_end(before: Muck, after: Muck, chunk: Int, offset: Int) {
  require after.berg.plan == before.berg.plan and after.berg.stuck == before.berg.stuck
  require has_drifted(before, after, chunk, offset)
  claim every cell in 0..cell_count { will_hold(after, cell) == will_hold(before, cell) }
  claim every cell in 0..cell_count {
    before.berg.stuck[cell] == Load {} or will_be_loose(after, cell) == will_be_loose(before, cell)
  }

  claim every i, piece in before.berg.loose {
    will_be_loose(after, after.berg.loose[i].cell) == will_be_loose(before, piece.cell)
  }

  prove unchalked(after) == unchalked(before)
  prove every cell in 0..cell_count {
    if will_hold(before, cell) { unchalked(before)[cell] }
  }

  prove every i, piece in before.berg.loose {
    has_mark(after.marks, after.berg.loose[i].cell) == has_mark(before.marks, piece.cell)
  }
}
