// All the solid muck: what's stuck to the walls, and the chunks that have come free.
import ./chains { Chain, is_chain, is_joined }
import ./grid { Cell, cell_count, columns }
import ./ground { Plan, is_by_wall, takes_chunks }
import ./load { Load }
import ./pieces { Piece, are_apart, fat_in }

pub type Berg {
  pub readonly plan: Plan,
  pub readonly stuck: List<Load>,
  pub readonly loose: List<Piece> = [],
  next_chunk: Int = 0,
} where stuck.size == cell_count
  claim every cell in 0..cell_count { @stuck[cell].is_empty() or @plan[cell] == :tunnel }
  // No chunk ever overlaps a wall, stuck muck or another chunk.
  claim every piece in @loose {
    takes_chunks(@plan, piece.cell) and @stuck[piece.cell].is_empty()
  }
  claim are_apart(@loose)

pub spec fn Berg.fat(self) -> Int { @stuck.sum(load => load.fat) + fat_in(@loose) }

pub fn Berg.new(plan: Plan) -> Berg {
  claim result.fat() == 0

  Berg { plan, stuck: List.filled(cell_count, Load {}) }
}

pub fn Berg.is_stuck(self, cell: Int) -> Bool {
  0 <= cell < cell_count and not @stuck[cell].is_empty()
}

// Whether muck in this cell would touch the wall, or muck that's stuck.
pub fn Berg.has_hold(self, cell: Cell) -> Bool {
  is_by_wall(@plan, cell)
    or @is_stuck(cell - 1)
    or @is_stuck(cell + 1)
    or @is_stuck(cell - columns)
    or @is_stuck(cell + columns)
}

// Returns false if the cell has nothing to stick to, or a chunk is in it.
pub fn Berg.stick(edit self, cell: Cell, load: Load) -> Bool {
  claim @fat() == old @fat() + (if result { load.fat } else { 0 })

  if @plan[cell] != :tunnel or not @has_hold(cell) { return false }
  if @loose.any(piece => piece.cell == cell) { return false }
  @stuck[cell].add(load)
  true
}

// Takes a bite out of stuck muck, and returns it. Whatever has then lost its hold comes free.
pub fn Berg.cut_stuck(edit self, cell: Cell, bite: Load) -> Load {
  spec left = (old @stuck).with_item_at(cell, (old @stuck)[cell].without(bite))

  claim @fat() == old @fat() - result.fat

  // Muck stays where it is if a chain of muck still joins it to the wall. Otherwise it comes free.
  claim every c in 0..cell_count {
    @stuck[c] == if is_joined(filled(left), by_wall(@plan), c) { left[c] } else { Load {} }
  }

  removed = @stuck[cell].remove(bite)
  prove @stuck == left
  @release()
  removed
}

fn Berg.release(edit self) {
  claim @fat() == old @fat() and @plan == old @plan
  claim every c in 0..cell_count {
    @stuck[c]
      == if is_joined(filled(old @stuck), by_wall(@plan), c) { (old @stuck)[c] } else { Load {} }
  }

  held = chains.joined(filled(@stuck), by_wall(@plan))
  chunk = @next_chunk
  for cell in 0..cell_count {
    invariant @stuck.size == cell_count
    invariant every c in 0..cell_count {
      @stuck[c] == if c >= cell or held[c] { (old @stuck)[c] } else { Load {} }
    }

    invariant every piece in @loose {
      takes_chunks(@plan, piece.cell) and @stuck[piece.cell].is_empty()
    }

    invariant are_apart(@loose)
    invariant @stuck.sum(load => load.fat) + fat_in(@loose) == old @fat()

    if held[cell] or @stuck[cell].is_empty() { continue }
    @loose.push(Piece { chunk, cell, home: cell, load: @stuck[cell] })
    @stuck[cell] = Load {}
  }

  @next_chunk += 1
  pieces.split(edit @loose, chunk, edit @next_chunk)
}

fn filled(stuck: [Load]) -> List<Bool> { stuck.map(load => not load.is_empty()) }

fn by_wall(plan: Plan) -> List<Bool> { List.filled_by(cell_count, cell => is_by_wall(plan, cell)) }
