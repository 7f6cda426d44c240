// What would come free once all the chalk was cut, and whether it could get away.
import ../rules/aftermath { aftermath_of, are_separate, will_be_chunk, will_be_loose, will_hold }
import ../rules/grid { Cell, cell_count }
import ../rules/muck { Muck }
import ./escape { DeadEnd, Prospect, Scout, prospect_at, shape_of }

// A chunk that would be loose, in the cells where its muck is now.
pub data Foreseen { cells: List<Cell>, prospect: Prospect }

// `stuck` says of each cell whether it would still have stuck muck. Chunks of one shape that would
// jam in the same place share one of the `dead_ends`.
pub type Forecast {
  pub readonly chunks: List<Foreseen>,
  pub readonly stuck: List<Bool>,
  pub readonly dead_ends: List<DeadEnd>,
}

pub fn Forecast.new(muck: Muck) -> Forecast {
  // It has just the chunks that will be loose, and each of them once.
  claim every chunk in result.chunks { will_be_chunk(muck, chunk.cells) }
  claim every cell in 0..cell_count {
    if will_be_loose(muck, cell) {
      any chunk in result.chunks { chunk.cells.has(cell) }
    }
  }

  claim are_separate(result.chunks.map(chunk => chunk.cells))

  // Each is judged by the muck that will still be stuck.
  claim result.stuck.size == cell_count
  claim every cell in 0..cell_count { result.stuck[cell] == will_hold(muck, cell) }
  claim every chunk in result.chunks {
    chunk.prospect
      == prospect_at(muck.berg.plan, result.stuck, shape_of(chunk.cells), chunk.cells[0])
  }

  after = aftermath_of(muck)
  var scout = Scout(muck.berg.plan, after.stuck), chunks = List<Foreseen>()
  for cells in after.chunks {
    chunks.push(Foreseen { cells, prospect: scout.judge(cells) })
  }

  Forecast { chunks, stuck: scout.stuck, dead_ends: scout.dead_ends }
}

// The solid fat that there would be without the chips and the chunks that can get away.
pub fn Forecast.fat_left(self, muck: Muck) -> Int {
  var stays = copy @stuck
  for chunk in @chunks {
    if chunk.prospect == :gets_away { continue }
    for cell in chunk.cells { stays[cell] = true }
  }

  var fat = muck.berg.loose.sum(piece => if stays[piece.cell] { piece.load.fat } else { 0 })
  for cell, load in muck.berg.stuck {
    if stays[cell] { fat += load.fat }
  }

  fat
}
