// The marks that tell the pick where to cut. The Muck keeps them, since they're on it.
import ./grid { Cell }

// What made a mark: the crew, or one of the player's strokes, each of which has its own number.
pub type Maker = crew | stroke(Int)

// `cell` is where the marked muck is now.
pub data Mark { cell: Cell, maker: Maker }

pub spec fn has_mark(marks: [Mark], cell: Int) -> Bool {
  any mark in marks { mark.cell == cell }
}

pub spec fn are_distinct(marks: [Mark]) -> Bool {
  every later in 0..marks.size {
    every earlier in 0..later { marks[earlier].cell != marks[later].cell }
  }
}
