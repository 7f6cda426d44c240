// Why each chunk stays in one piece.
part of pieces

pub proof fn nothing_is_whole(pieces: [Piece], chunk: Int) {
  require every piece in pieces { piece.chunk != chunk }
  claim is_whole(pieces, chunk)
}

// Whether each piece of the chunk in `from` is in `to` as well, this many cells on.
pub spec fn is_carried(from: [Piece], to: [Piece], chunk: Int, shift: Int) -> Bool {
  every piece in from {
    if piece.chunk == chunk { is_in(to, chunk, piece.cell + shift) }
  }
}

// A chunk that keeps its shape is still whole.
pub proof fn stays_whole(before: [Piece], after: [Piece], chunk: Int, shift: Int) {
  require is_whole(before, chunk)
  require is_carried(before, after, chunk, shift) and is_carried(after, before, chunk, -shift)
  claim is_whole(after, chunk)

  prove every division: Division {
    if division.half.size == cell_count and parts_no_neighbors(after, chunk, division.half) {
      is_in_one_half(after, chunk, division.half)
    }
  } by {
    // The same division, moved back to where the chunk was.
    spec earlier = List.filled_by(cell_count, cell => division.half.get(cell + shift) == true)
    prove parts_no_neighbors(before, chunk, earlier)
  }
}

pub proof fn whole_is_in_one_half(pieces: [Piece], chunk: Int, half: [Bool]) {
  require is_whole(pieces, chunk)
  require half.size == cell_count and parts_no_neighbors(pieces, chunk, half)
  claim is_in_one_half(pieces, chunk, half)
}

// A change to one chunk leaves the others whole.
pub proof fn others_stay_whole(before: [Piece], after: [Piece], chunk: Int) {
  require every number: Int { is_whole(before, number) }
  require every piece in before {
    piece.chunk == chunk or is_in(after, piece.chunk, piece.cell)
  }

  require every piece in after {
    piece.chunk == chunk or is_in(before, piece.chunk, piece.cell)
  }

  claim every other: Int {
    if other != chunk { is_whole(after, other) }
  }
}

pub proof fn stay_whole_together(some_pieces: [Piece], others: [Piece]) {
  require every chunk: Int { is_whole(some_pieces, chunk) and is_whole(others, chunk) }
  require every a in some_pieces {
    every b in others { a.chunk != b.chunk }
  }

  claim every chunk: Int { is_whole(some_pieces + others, chunk) }
}

// Whether `part` has `start`, and nothing that could be divided from it without parting neighbors.
spec fn is_tied_to(pieces: [Piece], chunk: Int, start: Cell, part: [Bool]) -> Bool {
  opaque
  part[start] and every division: Division {
    if division.half.size == cell_count and parts_no_neighbors(pieces, chunk, division.half) {
      every cell in 0..cell_count {
        if part[cell] { division.half[cell] == division.half[start] }
      }
    }
  }
}

proof fn joined_is_tied(
  pieces: [Piece],
  chunk: Int,
  start: Cell,
  members: [Bool],
  roots: [Bool],
  part: [Bool],
) {
  require members.size == cell_count and roots.size == cell_count and part.size == cell_count
  require every cell in 0..cell_count {
    members[cell] == is_in(pieces, chunk, cell)
      and roots[cell] == (cell == start)
      and part[cell] == chains.is_joined(members, roots, cell)
  }

  require members[start]
  claim is_tied_to(pieces, chunk, start, part)

  chains.root_is_joined(members, roots, start)
  prove every division: Division {
    if division.half.size == cell_count and parts_no_neighbors(pieces, chunk, division.half) {
      every cell in 0..cell_count {
        if part[cell] { division.half[cell] == division.half[start] }
      }
    }
  } by {
    spec with_start = List.filled_by(
      cell_count,
      cell => members[cell] and division.half[cell] == division.half[start],
    )
    chains.joined_is_reached(members, roots, with_start)
  }
}

// A part that's given a new number is whole.
proof fn part_is_whole(
  before: [Piece],
  after: [Piece],
  chunk: Int,
  number: Int,
  part: [Bool],
  start: Cell,
) {
  require part.size == cell_count and after.size == before.size
  require parts_no_neighbors(before, chunk, part) and is_tied_to(before, chunk, start, part)
  require every i, piece in before {
    after[i].cell == piece.cell
      and (after[i].chunk == number) == (piece.chunk == chunk and part[piece.cell])
  }

  claim is_whole(after, number)

  prove every division: Division {
    if division.half.size == cell_count and parts_no_neighbors(after, number, division.half) {
      is_in_one_half(after, number, division.half)
    }
  } by {
    spec with_start = Division {
      half: List.filled_by(
        cell_count,
        cell => part[cell] and division.half[cell] == division.half[start],
      ),
    }

    prove parts_no_neighbors(before, chunk, with_start.half)
    prove every cell in 0..cell_count {
      if part[cell] { with_start.half[cell] }
    }
  }
}
