// Why stuck muck always has a hold.
part of berg

// What was held still is, so long as none of it has been taken away.
proof fn holds_remain(plan: Plan, before: [Load], after: [Load]) {
  require before.size == cell_count and after.size == cell_count
  require every cell in 0..cell_count {
    if before[cell] != Load {} and is_held(plan, before, cell) { after[cell] != Load {} }
  }

  claim every cell in 0..cell_count {
    if is_held(plan, before, cell) { is_held(plan, after, cell) }
  }

  chains.stays_joined(cells_with_muck(before), cells_with_muck(after), cells_by_wall(plan))
}

// Muck that's put beside the wall, or beside muck that's held, is held too.
proof fn hold_is_taken(plan: Plan, before: [Load], after: [Load], cell: Cell) {
  require before.size == cell_count and after.size == cell_count
  require every near in 0..cell_count { before[near] == Load {} or is_held(plan, after, near) }
  require any near in 0..cell_count {
    are_neighbors(cell, near) and (plan[near] == :wall or before[near] != Load {})
  }

  claim after[cell] == Load {} or is_held(plan, after, cell)

  if after[cell] == Load {} { return }
  if touches_wall(plan, cell) {
    chains.root_is_joined(cells_with_muck(after), cells_by_wall(plan), cell)
  }

  prove every near in 0..cell_count {
    if are_neighbors(cell, near) and before[near] != Load {} { is_held(plan, after, cell) }
  } by {
    chains.neighbor_is_joined(cells_with_muck(after), cells_by_wall(plan), near, cell)
  }
}

// A chunk is in one piece, so when it sets, one hold does for all of it.
proof fn chunk_is_held(plan: Plan, stuck: [Load], loose: [Piece], chunk: Int, anchor: Cell) {
  require stuck.size == cell_count and is_whole(loose, chunk)
  require is_in(loose, chunk, anchor) and is_held(plan, stuck, anchor)
  require every piece in loose { piece.chunk != chunk or stuck[piece.cell] != Load {} }
  claim every piece in loose { piece.chunk != chunk or is_held(plan, stuck, piece.cell) }

  spec held = List.filled_by(cell_count, cell => is_held(plan, stuck, cell))
  prove every a in loose {
    every b in loose {
      if a.chunk == chunk and pieces.are_bonded(a, b) and held[a.cell] { held[b.cell] }
    }
  } by {
    chains.neighbor_is_joined(cells_with_muck(stuck), cells_by_wall(plan), a.cell, b.cell)
  }

  pieces.whole_is_in_one_half(loose, chunk, held)
}
