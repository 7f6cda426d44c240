// All the solid muck: what's stuck to the walls, and the chunks that have come free.
import ./chains { is_joined }
import ./grid { Cell, Direction, are_neighbors, cell_count, columns }
import ./ground { Ground, Plan, is_by_wall, takes_chunks }
import ./load { Load }
import ./pieces {
  Piece, are_apart, fat_in, fat_in_chunk, is_all_but, is_in, is_whole, keep_their_bonds,
}

part lemmas/berg

pub type Berg {
  pub readonly plan: Plan,
  pub readonly stuck: List<Load>,
  pub readonly loose: List<Piece> = [],
  next_chunk: Int = 0,
} where stuck.size == cell_count
  claim every cell in 0..cell_count { @stuck[cell].is_empty() or @plan[cell] == :tunnel }
  // Stuck muck always has a hold.
  claim is_all_held(@plan, @stuck)
  // No chunk ever overlaps a wall, stuck muck or another chunk.
  claim every piece in @loose {
    takes_chunks(@plan, piece.cell) and @stuck[piece.cell].is_empty()
  }
  claim are_apart(@loose)
  claim every piece in @loose { piece.load != Load {} }
  // Each chunk is in one piece, and has a number of its own.
  claim every chunk: Int { is_whole(@loose, chunk) }
  claim every piece in @loose { piece.chunk < @next_chunk }
  claim every method { @plan == old @plan }
  // Only a cut can take away stuck muck.
  claim every method except [cut, cut_stuck] { keeps_stuck_muck(old @stuck, @stuck) }
  // A chunk never splits where it's still joined, and never merges with one that it touches.
  claim every method except [move_chunk] { keep_their_bonds(old @loose, @loose) }
  // Only `move_chunk` takes loose muck to another cell.
  claim every method except [move_chunk] { moves_nothing(old self, self) }

pub spec fn keeps_stuck_muck(before: [Load], after: [Load]) -> Bool {
  every cell in 0..cell_count {
    after[cell].fat >= before[cell].fat and after[cell].fiber >= before[cell].fiber
  }
}

pub spec fn moves_nothing(before: Berg, after: Berg) -> Bool {
  every piece in after.loose {
    before.stuck[piece.cell] != Load {} or any was in before.loose { was.cell == piece.cell }
  }
}

pub spec fn Berg.fat(self) -> Int { @stuck.sum(load => load.fat) + fat_in(@loose) }

// Whether a chain of fat or rag joins this cell to the wall.
spec fn is_held(plan: Plan, stuck: [Load], cell: Int) -> Bool {
  is_joined(cells_with_muck(stuck), cells_by_wall(plan), cell)
}

spec fn is_all_held(plan: Plan, stuck: [Load]) -> Bool {
  every cell in 0..cell_count { stuck[cell] == Load {} or is_held(plan, stuck, cell) }
}

pub spec fn cells_with_muck(stuck: [Load]) -> [Bool] { stuck.map(load => load != Load {}) }

pub spec fn cells_by_wall(plan: Plan) -> [Bool] {
  List.filled_by(cell_count, cell => touches_wall(plan, cell))
}

spec fn touches_wall(plan: Plan, cell: Int) -> Bool {
  any near in 0..cell_count { are_neighbors(cell, near) and plan[near] == :wall }
}

pub fn Berg.new(plan: Plan) -> Berg {
  claim result.fat() == 0

  Berg { plan, stuck: List.filled(cell_count, Load {}) }
}

pub fn Berg.is_stuck(self, cell: Int) -> Bool {
  0 <= cell < cell_count and not @stuck[cell].is_empty()
}

// Whether muck in this cell would touch the wall, or muck that's stuck.
pub fn Berg.has_hold(self, cell: Cell) -> Bool {
  claim result == any near in 0..cell_count {
    are_neighbors(cell, near) and (@plan[near] == :wall or @stuck[near] != Load {})
  }

  is_by_wall(@plan, cell)
    or @is_stuck(cell - 1)
    or @is_stuck(cell + 1)
    or @is_stuck(cell - columns)
    or @is_stuck(cell + columns)
}

// Returns false if the cell has nothing to stick to, or a chunk is in it.
pub fn Berg.stick(edit self, cell: Cell, load: Load) -> Bool {
  spec before = (old @stuck)[cell]

  claim @fat() == old @fat() + (if result { load.fat } else { 0 })
  claim result
    == (@plan[cell] == :tunnel
      and (old self).has_hold(cell)
      and every piece in old @loose { piece.cell != cell })
  claim @loose == old @loose and @stuck == (old @stuck).with_item_at(cell, @stuck[cell])
  claim @stuck[cell].fiber == before.fiber + (if result { load.fiber } else { 0 })

  if @plan[cell] != :tunnel or not @has_hold(cell) { return false }
  if @loose.any(piece => piece.cell == cell) { return false }
  @stuck[cell].add(load)
  proof holds_remain(@plan, old @stuck, @stuck)
  proof hold_is_taken(@plan, old @stuck, @stuck, cell)
  true
}

pub spec fn Berg.has_muck(self, cell: Cell) -> Bool {
  @stuck[cell] != Load {} or any piece in @loose { piece.cell == cell }
}

pub fn Berg.cells_of(self, chunk: Int) -> List<Cell> {
  claim every cell: Cell { result.has(cell) == is_in(@loose, chunk, cell) }

  @loose.filter(piece => piece.chunk == chunk).map(piece => piece.cell)
}

pub fn Berg.fat_of(self, chunk: Int) -> Int {
  claim result == fat_in_chunk(@loose, chunk)

  @loose.filter(piece => piece.chunk == chunk).sum(piece => piece.load.fat)
}

// What's in a cell, whether it's stuck or loose.
pub fn Berg.load_at(self, cell: Cell) -> Load {
  claim result.is_empty() == not @has_muck(cell)

  @loose.first_where(piece => piece.cell == cell)?.load else @stuck[cell]
}

// Of the muck that a cut has `left`, all that a chain of muck joins to the wall stays as it is, and
// none of the rest is stuck any more.
spec fn is_what_holds(plan: Plan, left: [Load], stuck: [Load]) -> Bool {
  every cell in 0..cell_count {
    stuck[cell] == if is_held(plan, left, cell) { left[cell] } else { Load {} }
  }
}

// What's no longer stuck is loose where it was, in new chunks, and neighbors come away together.
spec fn is_what_comes_free(left: [Load], stuck: [Load], before: [Piece], after: [Piece]) -> Bool {
  before.is_prefix_of(after)
    and (every cell in 0..cell_count {
      stuck[cell] == left[cell] or any piece in after[before.size..] { piece.cell == cell }
    })
    and every piece in after[before.size..] {
      piece.load == left[piece.cell]
        and (every other in before { other.chunk != piece.chunk })
        and every other in after[before.size..] {
          if are_neighbors(piece.cell, other.cell) { other.chunk == piece.chunk }
        }
    }
}

// Whether this is what becomes of a berg when a bite is taken out of one cell.
pub spec fn is_cut(before: Berg, after: Berg, cell: Cell, bite: Load) -> Bool {
  left = before.stuck.with_item_at(cell, before.stuck[cell].without(bite))
  if before.stuck[cell] != Load {} {
    is_what_holds(before.plan, left, after.stuck)
      and is_what_comes_free(left, after.stuck, before.loose, after.loose)
  } else {
    after.stuck == before.stuck and is_bitten(before.loose, after.loose, cell, bite)
  }
}

// Takes a bite out of whatever is in a cell, and returns it.
pub fn Berg.cut(edit self, cell: Cell, bite: Load) -> Load {
  spec left = (old @stuck).with_item_at(cell, (old @stuck)[cell].without(bite))

  claim @fat() == old @fat() - result.fat
  claim is_cut(old self, self, cell, bite)

  // A cut that doesn't go right through frees nothing.
  claim if left[cell] != Load {} { @stuck == left and @loose == old @loose } by {
    holds_remain(@plan, old @stuck, left)
  }

  // Nothing falls off a wall that it's touching, unless it's cut itself.
  claim every c in 0..cell_count {
    if c != cell and is_by_wall(@plan, c) { @stuck[c] == (old @stuck)[c] }
  } by {
    chains.root_is_joined(cells_with_muck(left), cells_by_wall(@plan), c)
  }

  if @is_stuck(cell) { @cut_stuck(cell, bite) } else { @cut_loose(cell, bite) }
}

// After the bite, whatever has lost its hold comes free.
fn Berg.cut_stuck(edit self, cell: Cell, bite: Load) -> Load {
  spec left = (old @stuck).with_item_at(cell, (old @stuck)[cell].without(bite))

  claim @fat() == old @fat() - result.fat
  claim is_what_holds(@plan, left, @stuck) and is_what_comes_free(left, @stuck, old @loose, @loose)

  removed = @stuck[cell].remove(bite)
  chunk = @next_chunk
  var freed = release(@plan, edit @stuck, chunk)
  @next_chunk += 1
  pieces.split(edit freed, chunk, edit @next_chunk)
  proof pieces.stay_whole_together(@loose, freed)
  @loose.append(freed)
  removed
}

// Takes away all the muck that has no hold, and returns it as pieces that have this number.
fn release(plan: Plan, edit stuck: List<Load>, chunk: Int) -> List<Piece> {
  require stuck.size == cell_count
  claim stuck.size == cell_count and is_what_holds(plan, old stuck, stuck)
  claim stuck.sum(load => load.fat) + fat_in(result) == (old stuck).sum(load => load.fat)
  claim is_all_held(plan, stuck) by { holds_remain(plan, old stuck, stuck) }
  claim are_apart(result)
  claim every cell in 0..cell_count {
    stuck[cell] == (old stuck)[cell] or is_in(result, chunk, cell)
  }

  claim every piece in result {
    piece.chunk == chunk
      and piece.load == (old stuck)[piece.cell]
      and not piece.load.is_empty()
      and stuck[piece.cell].is_empty()
  }

  held = chains.joined(filled(stuck), by_wall(plan))
  var freed = List<Piece>()
  for cell in 0..cell_count {
    if held[cell] or stuck[cell].is_empty() { continue }
    freed.push(Piece { chunk, cell, home: cell, load: stuck[cell] })
    stuck[cell] = Load {}
  }

  freed
}

// Every piece is where it was, and only the one in this cell has lost anything.
spec fn is_bitten(before: [Piece], after: [Piece], cell: Cell, bite: Load) -> Bool {
  every piece in before {
    load = if piece.cell == cell { piece.load.without(bite) } else { piece.load }
    load == Load {} or any now in after { now.cell == piece.cell and now.load == load }
  }
}

// After the bite, the chunk may fall apart.
fn Berg.cut_loose(edit self, cell: Cell, bite: Load) -> Load {
  claim @fat() == old @fat() - result.fat
  claim is_bitten(old @loose, @loose, cell, bite)

  at = @loose.find_where(piece => piece.cell == cell) else return Load {}
  removed = @loose[at].load.remove(bite)
  if @loose[at].load.is_empty() {
    gone = @loose.swap_remove(at)

    // Only the chunk that has lost a piece can have fallen apart.
    proof pieces.others_stay_whole(old @loose, @loose, gone.chunk)
    pieces.split(edit @loose, gone.chunk, edit @next_chunk)
  }

  removed
}

// Whether a piece of this chunk could be in the cell.
spec fn Berg.has_room(self, chunk: Int, cell: Int) -> Bool {
  0 <= cell < cell_count
    and @plan[cell] is :tunnel | :outlet
    and @stuck[cell] == Load {}
    and every other in @loose { other.chunk == chunk or other.cell != cell }
}

// Whether there's room for all of a chunk, if it's shifted by this many cells.
pub fn Berg.fits(self, chunk: Int, offset: Int) -> Bool {
  claim result == every piece in @loose {
    if piece.chunk == chunk { @has_room(chunk, piece.cell + offset) }
  }

  for piece in @loose {
    if piece.chunk != chunk { continue }
    cell = piece.cell + offset
    if not takes_chunks(@plan, cell) or @is_stuck(cell) { return false }
    if @loose.any(other => other.cell == cell and other.chunk != chunk) { return false }
  }

  true
}

// Moves a chunk by one cell, or returns false if it doesn't fit there.
pub fn Berg.move_chunk(edit self, chunk: Int, direction: Direction) -> Bool {
  claim result == (old self).fits(chunk, direction.offset)
  claim @fat() == old @fat() and @loose.size == old @loose.size

  // The chunk moves as one rigid thing, and nothing else moves.
  claim every i, before in old @loose {
    step = if result and before.chunk == chunk { direction.offset } else { 0 }
    @loose[i].cell == before.cell + step
      and @loose[i].chunk == before.chunk
      and @loose[i].load == before.load
  }

  claim @stuck == old @stuck

  if not @fits(chunk, direction.offset) { return false }
  for edit piece in @loose {
    if piece.chunk == chunk { piece.cell += direction.offset }
  }

  proof pieces.stays_whole(old @loose, @loose, chunk, direction.offset)
  proof pieces.others_stay_whole(old @loose, @loose, chunk)

  true
}

// Makes a chunk stick where it is, or returns false if it has nothing to stick to.
pub fn Berg.set_chunk(edit self, chunk: Int) -> Bool {
  claim @fat() == old @fat()
  claim result
    == ((old self).lies_in(chunk, :tunnel)
      and any piece in old @loose { piece.chunk == chunk and (old self).has_hold(piece.cell) })
  claim if result { is_all_but(chunk, old @loose, @loose) } else { identical(self, old self) }

  // Each piece sets in the cell where it was, and no other cell changes.
  claim every piece in old @loose {
    if result and piece.chunk == chunk { @stuck[piece.cell] == piece.load }
  }

  claim every cell in 0..cell_count {
    @stuck[cell] == (old @stuck)[cell] or is_in(old @loose, chunk, cell)
  }

  if not @loose.any(piece => piece.chunk == chunk and @has_hold(piece.cell)) { return false }
  if not @is_all_in(chunk, :tunnel) { return false }
  setting = pieces.remove_chunk(edit @loose, chunk)
  for at, piece in setting {
    invariant every done in setting[..at] { @stuck[done.cell] == done.load }
    invariant @stuck.sum(load => load.fat)
      == (old @stuck).sum(load => load.fat) + fat_in(setting[..at])
    invariant every cell in 0..cell_count {
      @stuck[cell] == (old @stuck)[cell] or is_in(setting[..at], chunk, cell)
    }

    @stuck[piece.cell] = piece.load
  }

  // The piece that was touching something is held, and the rest are held through it.
  proof holds_remain(@plan, old @stuck, @stuck)
  prove every piece in old @loose {
    if piece.chunk == chunk and (old self).has_hold(piece.cell) { is_all_held(@plan, @stuck) }
  } by {
    hold_is_taken(@plan, old @stuck, @stuck, piece.cell)
    chunk_is_held(@plan, @stuck, old @loose, chunk, piece.cell)
  }

  true
}

// Removes a chunk if all of it has reached the outlet, and returns its pieces.
pub fn Berg.discharge(edit self, chunk: Int) -> List<Piece> {
  claim @fat() == old @fat() - fat_in(result)
  claim every piece in result { @plan[piece.cell] == :outlet }
  claim @stuck == old @stuck

  // What leaves is the whole of that chunk and nothing else, from the cells where it was.
  claim if (old self).lies_in(chunk, :outlet) {
    is_permutation(result, old @loose.filter(piece => piece.chunk == chunk))
      and is_all_but(chunk, old @loose, @loose)
  } else {
    result.is_empty() and identical(self, old self)
  }

  if @is_all_in(chunk, :outlet) { pieces.remove_chunk(edit @loose, chunk) } else { [] }
}

// Removes a chunk from wherever it is, and returns its pieces.
pub fn Berg.hoist(edit self, chunk: Int) -> List<Piece> {
  claim @fat() == old @fat() - fat_in(result)
  claim is_permutation(result, old @loose.filter(piece => piece.chunk == chunk))
  claim is_all_but(chunk, old @loose, @loose) and @stuck == old @stuck

  pieces.remove_chunk(edit @loose, chunk)
}

spec fn Berg.lies_in(self, chunk: Int, ground: Ground) -> Bool {
  every piece in @loose {
    if piece.chunk == chunk { @plan[piece.cell] == ground }
  }
}

fn Berg.is_all_in(self, chunk: Int, ground: Ground) -> Bool {
  @loose.all(piece => piece.chunk != chunk or @plan[piece.cell] == ground)
}

pub fn filled(stuck: [Load]) -> List<Bool> {
  claim result == cells_with_muck(stuck)

  stuck.map(load => not load.is_empty())
}

pub fn by_wall(plan: Plan) -> List<Bool> {
  claim result == cells_by_wall(plan)

  List.filled_by(cell_count, cell => is_by_wall(plan, cell))
}
