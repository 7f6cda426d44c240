// What would come free once all the chalk was cut, and whether it could get away.
import ../rules/aftermath { aftermath_of }
import ../rules/grid { Cell }
import ../rules/muck { Muck }
import ./escape { DeadEnd, Prospect, Scout }

// A chunk that would be loose, in the cells where its muck is now.
pub data Foreseen { cells: List<Cell>, prospect: Prospect }

// `stuck` says of each cell whether it would still have stuck muck. Chunks of one shape that would
// jam in the same place share one of the `dead_ends`.
pub type Forecast {
  pub readonly chunks: List<Foreseen>,
  pub readonly stuck: List<Bool>,
  pub readonly dead_ends: List<DeadEnd>,
}

pub fn Forecast.new(muck: Muck) -> Forecast {
  after = aftermath_of(muck)
  var scout = Scout(muck.berg.plan, after.stuck), chunks = List<Foreseen>()
  for cells in after.chunks {
    chunks.push(Foreseen { cells, prospect: scout.judge(cells) })
  }

  Forecast { chunks, stuck: scout.stuck, dead_ends: scout.dead_ends }
}

// The solid fat that there would be without the chips and the chunks that can get away.
pub fn Forecast.fat_left(self, muck: Muck) -> Int {
  var stays = copy @stuck
  for chunk in @chunks {
    if chunk.prospect == :gets_away { continue }
    for cell in chunk.cells { stays[cell] = true }
  }

  var fat = muck.berg.loose.sum(piece => if stays[piece.cell] { piece.load.fat } else { 0 })
  for cell, load in muck.berg.stuck {
    if stays[cell] { fat += load.fat }
  }

  fat
}
