import ../rules/grid { cell_at }
import ../rules/pieces { Piece }
import ../rules/sketch { berg_of }
import ./flotsam

test "stuck fat is drawn in its own cell, and a bare rag isn't drawn as fat" {
  lumps = stuck_lumps(berg_of("####\n#o~#\n#.o#\n####"))
  expect lumps.map(lump => lump.at) == [vec2(1.5, 1.5), vec2(2.5, 2.5)]
}

test "a chunk's fat and rags are drawn where they're seen, and not where they came from" {
  piece = Piece {
    chunk: 0,
    cell: cell_at(40, 30),
    home: cell_at(9, 9),
    load: Load { fat: 4, fiber: 1 },
  }

  seen = Sighting { piece, at: vec2(40.75, 30.25) }
  expect loose_lumps([seen]).map(lump => lump.at) == [seen.at]

  rags = flotsam.rags_in_chunks([seen])
  expect rags.size == 1 and (rags[0].root + rags[0].span / 2 - seen.at).length() < 0.001
}

// All that the painter is given for one piece of a chunk.
fn drawing_of(load: Load, prospect: Prospect) -> (List<Lump>, List<flotsam.Rag>) {
  piece = Piece { chunk: 0, cell: cell_at(40, 30), home: cell_at(9, 9), load }
  seen = Sighting { piece, at: vec2(40.5, 30.5), prospect }
  (loose_lumps([seen]), flotsam.rags_in_chunks([seen]))
}

test "a rope of bare rag shows that it's too big to get away" {
  expect drawing_of(Load { fiber: 1 }, :too_big) != drawing_of(Load { fiber: 1 }, :gets_away)
}

test "whatever a piece is made of, it shows if its chunk is too big" (fat: u8, fiber: u8) {
  load = Load { fat: Size(fat), fiber: Size(fiber) }
  expect load.is_empty() or drawing_of(load, :too_big) != drawing_of(load, :gets_away)
}
