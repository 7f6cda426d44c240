// The world is a grid of square cells, which are numbered in rows from the top left.

pub const columns = 128
pub const rows = 72
pub const cell_count = columns * rows

pub type Cell = Int where 0 <= it < cell_count

// `offset` is what a step adds to a cell's number.
pub table Direction | offset: Int {
  left              | -1
  right             | 1
  up                | -columns
  down              | columns
}

pub fn cell_at(column: Int, row: Int) -> Cell { row * columns + column }

pub fn column_of(cell: Cell) -> Int { cell % columns }

pub fn row_of(cell: Cell) -> Int { cell / columns }

// Cells that only meet at a corner aren't neighbors. By their numbers, the end of one row is next
// to the start of another, but a tunnel always has a wall there.
pub spec fn are_neighbors(a: Int, b: Int) -> Bool {
  a == b - 1 or a == b + 1 or a == b - columns or a == b + columns
}

// Away from the grid's sides, neighbors are just the cells that share an edge.
pub proof fn neighbors_share_an_edge(a: Cell, b: Cell) {
  require 0 < column_of(a) < columns - 1
  claim are_neighbors(a, b)
    == ((column_of(a) - column_of(b)).abs() + (row_of(a) - row_of(b)).abs() == 1)
}

// A step never jumps over a cell, or cuts a corner.
claim every direction: Direction { are_neighbors(0, direction.offset) }
