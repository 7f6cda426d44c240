// What the muck would be once all its chalk was cut, with everything in the cell where it is now.
//
// This is worked out on every frame. Cutting a copy of the berg would search the whole grid once
// for each mark and each chunk, so it has its own way, which takes no longer for more chalk.
import ./berg { by_wall, cells_by_wall, filled }
import ./chains { is_joined }
import ./chalk { has_mark }
import ./grid { Cell, are_neighbors, cell_count, columns }
import ./muck { Muck }

// `stuck` says of each cell whether it would still have stuck muck, and `chunks` has the cells of
// each chunk that would be loose.
pub data Aftermath { stuck: List<Bool>, chunks: List<List<Cell>> }

// What a cell's muck would come from, if it would be loose. Muck from two sources never joins.
type Source = nothing | stuck_muck | chunk(Int)

pub fn aftermath_of(muck: Muck) -> Aftermath {
  var uncut = filled(muck.berg.stuck)
  for mark in muck.marks { uncut[mark.cell] = false }
  stuck = chains.joined(uncut, by_wall(muck.berg.plan))

  var sources = List.filled_by(cell_count, cell => {
    if uncut[cell] and not stuck[cell] { Source.stuck_muck } else { :nothing }
  })

  for piece in muck.berg.loose { sources[piece.cell] = :chunk(piece.chunk) }
  for mark in muck.marks { sources[mark.cell] = :nothing }
  Aftermath { stuck, chunks: chunks_in(sources) }
}

fn chunks_in(sources: [Source]) -> List<List<Cell>> {
  var is_taken = List.filled(cell_count, false), chunks = List<List<Cell>>()
  for cell in 0..cell_count {
    if sources[cell] == :nothing or is_taken[cell] { continue }
    chunks.push(take_chunk(sources, edit is_taken, cell))
  }

  chunks
}

// The cells that have the same source as `start`, and are joined to it.
fn take_chunk(sources: [Source], edit is_taken: List<Bool>, start: Cell) -> List<Cell> {
  var cells: List<Cell> = [start], done = 0
  is_taken[start] = true
  while done < cells.size {
    cell = cells[done]
    for near in [cell - 1, cell + 1, cell - columns, cell + columns] {
      if 0 <= near < cell_count and sources[near] == sources[start] and not is_taken[near] {
        is_taken[near] = true
        cells.push(near)
      }
    }

    done += 1
  }

  cells
}
