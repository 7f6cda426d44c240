// The marks that tell the pick where to cut. The Muck keeps them, since they're on it.
import ./grid { Cell }

// What made a mark: the crew, or one of the player's strokes, each of which has its own number.
pub type Maker = crew | stroke(Int)

// `cell` is where the marked muck is now.
pub data Mark { cell: Cell, maker: Maker }

pub spec fn has_mark(marks: [Mark], cell: Int) -> Bool {
  any mark in marks { mark.cell == cell }
}

pub spec fn are_distinct(marks: [Mark]) -> Bool {
  every later in 0..marks.size {
    every earlier in 0..later { marks[earlier].cell != marks[later].cell }
  }
}

// Moves the marks that are in these cells.
pub fn carry(edit marks: List<Mark>, cells: [Cell], offset: Int) {
  claim marks.size == old marks.size
  claim every i, before in old marks {
    step = if any cell in cells { cell == before.cell } { offset } else { 0 }
    marks[i].cell == before.cell + step and marks[i].maker == before.maker
  }

  for edit mark in marks {
    if cells.has(mark.cell) { mark.cell += offset }
  }
}
