// Loose chunks. A chunk is all the pieces that have its number, and each piece fills one cell.
import ./chains
import ./grid { Cell, are_neighbors, cell_count }
import ./load { Load }

part lemmas/pieces

// `home` is the cell that the piece broke away from.
pub data Piece { chunk: Int, cell: Cell, home: Cell, load: Load }

pub spec fn fat_in(pieces: [Piece]) -> Int { pieces.sum(piece => piece.load.fat) }

pub spec fn fat_in_chunk(pieces: [Piece], chunk: Int) -> Int {
  fat_in(pieces.filter(piece => piece.chunk == chunk))
}

pub spec fn are_apart(pieces: [Piece]) -> Bool {
  every j in 0..pieces.size {
    every i in 0..j { pieces[i].cell != pieces[j].cell }
  }
}

// Whether a piece of this chunk is in the cell.
pub spec fn is_in(pieces: [Piece], chunk: Int, cell: Int) -> Bool {
  any piece in pieces { piece.chunk == chunk and piece.cell == cell }
}

// A way to divide the grid in two, which says of each cell which half it's in.
pub spec data Division { half: List<Bool> }

// Whether a chunk is in one piece: any division that parts none of its neighbors leaves all of it
// in the same half.
pub spec fn is_whole(pieces: [Piece], chunk: Int) -> Bool {
  opaque
  every division: Division {
    if division.half.size == cell_count and parts_no_neighbors(pieces, chunk, division.half) {
      is_in_one_half(pieces, chunk, division.half)
    }
  }
}

pub spec fn parts_no_neighbors(pieces: [Piece], chunk: Int, half: [Bool]) -> Bool {
  every a in pieces {
    every b in pieces {
      if a.chunk == chunk and are_bonded(a, b) { half[a.cell] == half[b.cell] }
    }
  }
}

pub spec fn is_in_one_half(pieces: [Piece], chunk: Int, half: [Bool]) -> Bool {
  every a in pieces {
    every b in pieces {
      if a.chunk == chunk and b.chunk == chunk { half[a.cell] == half[b.cell] }
    }
  }
}

// Whether this chunk has gone, and every other piece is just as it was.
pub spec fn is_all_but(chunk: Int, before: [Piece], after: [Piece]) -> Bool {
  (every piece in after { piece.chunk != chunk and before.has(piece) })
    and every piece in before { piece.chunk == chunk or after.has(piece) }
}

// Takes a chunk's pieces out of the list, and returns them.
pub fn remove_chunk(edit pieces: List<Piece>, chunk: Int) -> List<Piece> {
  proved require are_apart(pieces)
  proved require every number: Int { is_whole(pieces, number) }
  claim every number: Int { is_whole(pieces, number) }
  claim is_permutation(result, old pieces.filter(piece => piece.chunk == chunk))
  claim is_all_but(chunk, old pieces, pieces)
  claim are_apart(pieces) and are_apart(result)
  claim fat_in(pieces) + fat_in(result) == fat_in(old pieces)

  var removed = List<Piece>()
  while pieces.find_where(piece => piece.chunk == chunk) is some(at) {
    invariant is_permutation(removed + pieces, old pieces)
    invariant every piece in removed { piece.chunk == chunk }

    removed.push(pieces.swap_remove(at))
  }

  proof others_stay_whole(old pieces, pieces, chunk)
  proof nothing_is_whole(pieces, chunk)
  removed
}

// Gives a new number to each part of a chunk that may have been cut apart.
pub fn split(edit pieces: List<Piece>, chunk: Int, edit next_number: Int) {
  proved require chunk < next_number and every piece in pieces { piece.chunk < next_number }
  proved require every other: Int { other == chunk or is_whole(pieces, other) }
  claim every number: Int { is_whole(pieces, number) }
  claim next_number >= old next_number and every piece in pieces { piece.chunk < next_number }
  claim every i, before in old pieces {
    if before.chunk == chunk {
      pieces[i].chunk >= old next_number
    } else {
      pieces[i].chunk == before.chunk
    }
  }

  claim pieces.size == old pieces.size and fat_in(pieces) == fat_in(old pieces)
  claim every i in 0..pieces.size {
    pieces[i].cell == (old pieces)[i].cell and pieces[i].load == (old pieces)[i].load
  }

  // Pieces that are side by side are in one chunk exactly if they were before.
  claim every i in 0..pieces.size {
    every j in 0..pieces.size {
      are_bonded(pieces[i], pieces[j]) == are_bonded((old pieces)[i], (old pieces)[j])
    }
  }

  while pieces.first_where(piece => piece.chunk == chunk) is some(first) {
    invariant pieces.size == old pieces.size and fat_in(pieces) == fat_in(old pieces)
    invariant every other: Int { other == chunk or is_whole(pieces, other) }

    part = part_around(pieces, chunk, first.cell)
    spec before = pieces
    for edit piece in pieces {
      if piece.chunk == chunk and part[piece.cell] { piece.chunk = next_number }
    }

    proof part_is_whole(before, pieces, chunk, next_number, part, first.cell)

    next_number += 1
  }
}

pub spec fn are_bonded(a: Piece, b: Piece) -> Bool {
  a.chunk == b.chunk and are_neighbors(a.cell, b.cell)
}

// Neighbors that are still in their cells are in one chunk exactly if they were before.
pub spec fn keep_their_bonds(before: [Piece], after: [Piece]) -> Bool {
  every a in before {
    every b in before {
      every a_now in after {
        every b_now in after {
          if a_now.cell == a.cell and b_now.cell == b.cell {
            are_bonded(a_now, b_now) == are_bonded(a, b)
          }
        }
      }
    }
  }
}

// The cells of a chunk that are joined to `start`.
fn part_around(pieces: [Piece], chunk: Int, start: Cell) -> List<Bool> {
  proved require is_in(pieces, chunk, start)
  claim result.size == cell_count
  claim parts_no_neighbors(pieces, chunk, result)
  claim is_tied_to(pieces, chunk, start, result)

  var members = List.filled(cell_count, false), roots = List.filled(cell_count, false)
  for piece in pieces {
    if piece.chunk == chunk { members[piece.cell] = true }
  }

  roots[start] = true
  part = chains.joined(members, roots)
  proof joined_is_tied(pieces, chunk, start, members, roots, part)
  part
}
