// What the muck would be once all its chalk was cut, with everything in the cell where it is now.
//
// This is worked out on every frame. Cutting a copy of the berg would search the whole grid once
// for each mark and each chunk, so it has its own way, which takes no longer for more chalk.
import ./berg { Berg, by_wall, cells_by_wall, cells_with_muck, filled, is_cut, moves_nothing }
import ./chains { is_joined }
import ./chalk { has_mark }
import ./grid { Cell, are_neighbors, cell_count, columns }
import ./load { Load }
import ./muck { Muck, has_drifted, marks_left }
import ./pieces { is_in, keep_their_bonds }

part lemmas/aftermath

// `stuck` says of each cell whether it would still have stuck muck, and `chunks` has the cells of
// each chunk that would be loose.
pub data Aftermath { stuck: List<Bool>, chunks: List<List<Cell>> }

// What a cell's muck would come from, if it would be loose. Muck from two sources never joins.
type Source = nothing | stuck_muck | chunk(Int)

// Whether each cell has stuck muck that isn't chalked.
spec fn unchalked(muck: Muck) -> [Bool] {
  List.filled_by(
    cell_count,
    cell => muck.berg.stuck[cell] != Load {} and not has_mark(muck.marks, cell),
  )
}

// Whether a chain of muck that isn't chalked joins this cell to the wall.
pub spec fn will_hold(muck: Muck, cell: Cell) -> Bool {
  is_joined(unchalked(muck), cells_by_wall(muck.berg.plan), cell)
}

pub spec fn will_be_loose(muck: Muck, cell: Cell) -> Bool {
  muck.berg.has_muck(cell) and not has_mark(muck.marks, cell) and not will_hold(muck, cell)
}

// Whether the muck in two cells is all stuck, or all in one chunk.
spec fn are_one_body(berg: Berg, a: Cell, b: Cell) -> Bool {
  (berg.stuck[a] != Load {} and berg.stuck[b] != Load {})
    or any piece in berg.loose { piece.cell == a and is_in(berg.loose, piece.chunk, b) }
}

// Whether the muck in two cells will be loose, and still joined.
pub spec fn will_be_bonded(muck: Muck, a: Cell, b: Cell) -> Bool {
  are_neighbors(a, b)
    and will_be_loose(muck, a)
    and will_be_loose(muck, b)
    and are_one_body(muck.berg, a, b)
}

// Whether these cells are a chunk that will be loose: they're in one piece, and have all that's
// bonded to them.
pub spec fn will_be_chunk(muck: Muck, cells: [Cell]) -> Bool {
  cells.size > 0
    and will_be_loose(muck, cells[0])
    and (every i in 1..cells.size {
      any j in 0..i { will_be_bonded(muck, cells[j], cells[i]) }
    })
    and every cell in cells {
      every near in 0..cell_count {
        if will_be_bonded(muck, cell, near) { cells.has(near) }
      }
    }
}

// Whether no cell is in two of these chunks.
pub spec fn are_separate(chunks: [List<Cell>]) -> Bool {
  every later in 0..chunks.size {
    every earlier in 0..later {
      every cell in chunks[later] { not chunks[earlier].has(cell) }
    }
  }
}

pub fn aftermath_of(muck: Muck) -> Aftermath {
  claim result.stuck.size == cell_count
  claim every cell in 0..cell_count { result.stuck[cell] == will_hold(muck, cell) }
  claim every cells in result.chunks { will_be_chunk(muck, cells) }
  claim are_separate(result.chunks)
  claim every cell in 0..cell_count {
    if will_be_loose(muck, cell) {
      any cells in result.chunks { cells.has(cell) }
    }
  }

  var uncut = filled(muck.berg.stuck)
  for mark in muck.marks { uncut[mark.cell] = false }
  prove uncut == unchalked(muck)
  stuck = chains.joined(uncut, by_wall(muck.berg.plan))

  Aftermath { chunks: chunks_in(sources_in(muck, stuck)), stuck }
}

fn sources_in(muck: Muck, holds: [Bool]) -> List<Source> {
  proved require holds.size == cell_count
  proved require every cell in 0..cell_count { holds[cell] == will_hold(muck, cell) }
  claim result.size == cell_count
  claim every cell in 0..cell_count { (result[cell] != :nothing) == will_be_loose(muck, cell) }
  claim every a in 0..cell_count {
    every b in 0..cell_count { are_linked(result, a, b) == will_be_bonded(muck, a, b) }
  }

  berg = muck.berg
  var sources = List.filled_by(cell_count, cell => {
    if berg.is_stuck(cell) and not holds[cell] { Source.stuck_muck } else { :nothing }
  })

  spec falling = sources
  for at, piece in berg.loose {
    invariant sources.size == cell_count
    invariant every done in berg.loose[..at] { sources[done.cell] == :chunk(done.chunk) }
    invariant every cell in 0..cell_count {
      sources[cell] == falling[cell] or any done in berg.loose[..at] { done.cell == cell }
    }

    sources[piece.cell] = :chunk(piece.chunk)
  }

  spec uncut = sources
  for at, mark in muck.marks {
    invariant sources.size == cell_count
    invariant every cell in 0..cell_count {
      sources[cell] == if has_mark(muck.marks[..at], cell) { :nothing } else { uncut[cell] }
    }

    sources[mark.cell] = :nothing
  }

  prove every cell in 0..cell_count {
    if holds[cell] { unchalked(muck)[cell] }
  }

  sources
}

spec fn are_linked(sources: [Source], a: Cell, b: Cell) -> Bool {
  are_neighbors(a, b) and sources[a] != :nothing and sources[a] == sources[b]
}

// Whether each cell but the first is linked to one that comes before it.
spec fn is_grown(sources: [Source], cells: [Cell]) -> Bool {
  cells.size > 0 and sources[cells[0]] != :nothing and every i in 1..cells.size {
    any j in 0..i { are_linked(sources, cells[j], cells[i]) }
  }
}

spec fn is_closed(sources: [Source], cells: [Cell]) -> Bool {
  every cell in cells {
    every near in 0..cell_count {
      if are_linked(sources, cell, near) { cells.has(near) }
    }
  }
}

spec fn has_all_links(sources: [Source], is_taken: [Bool]) -> Bool {
  every a in 0..cell_count {
    every b in 0..cell_count {
      if are_linked(sources, a, b) { is_taken[a] == is_taken[b] }
    }
  }
}

fn chunks_in(sources: [Source]) -> List<List<Cell>> {
  require sources.size == cell_count
  claim every cells in result { is_grown(sources, cells) and is_closed(sources, cells) }
  claim are_separate(result)
  claim every cell in 0..cell_count {
    if sources[cell] != :nothing {
      any cells in result { cells.has(cell) }
    }
  }

  var is_taken = List.filled(cell_count, false), chunks = List<List<Cell>>()
  for cell in 0..cell_count {
    invariant every c in 0..cell_count {
      is_taken[c] == any cells in chunks { cells.has(c) }
    }

    if sources[cell] == :nothing or is_taken[cell] { continue }
    chunks.push(take_chunk(sources, edit is_taken, cell))
  }

  chunks
}

// The cells that have the same source as `start`, and are joined to it.
fn take_chunk(sources: [Source], edit is_taken: List<Bool>, start: Cell) -> List<Cell> {
  proved require sources.size == cell_count and is_taken.size == cell_count
  proved require sources[start] != :nothing and not is_taken[start]
  proved require has_all_links(sources, is_taken)
  claim result.has(start) and is_grown(sources, result) and is_closed(sources, result)
  claim every cell in result { not (old is_taken)[cell] }
  claim is_taken.size == cell_count
  claim every cell in 0..cell_count { is_taken[cell] == ((old is_taken)[cell] or result.has(cell)) }

  var cells: List<Cell> = [start], done = 0
  is_taken[start] = true
  while done < cells.size {
    invariant every c in cells { sources[c] != :nothing and not (old is_taken)[c] }
    invariant every c in 0..cell_count { is_taken[c] == ((old is_taken)[c] or cells.has(c)) }

    // All that's linked to the cells that are done has been taken.
    invariant every i in 0..done {
      every near in 0..cell_count {
        if are_linked(sources, cells[i], near) { is_taken[near] }
      }
    }

    take_neighbor(sources, edit is_taken, edit cells, done, -1)
    take_neighbor(sources, edit is_taken, edit cells, done, 1)
    take_neighbor(sources, edit is_taken, edit cells, done, -columns)
    take_neighbor(sources, edit is_taken, edit cells, done, columns)
    done += 1
  }

  cells
}

fn take_neighbor(
  sources: [Source],
  edit is_taken: List<Bool>,
  edit cells: List<Cell>,
  of: Int,
  step: Int,
) {
  near = cells[of] + step
  if 0 <= near < cell_count and sources[near] == sources[cells[of]] and not is_taken[near] {
    is_taken[near] = true
    cells.push(near)
  }
}
