// The world is a grid of square cells, which are numbered in rows from the top left.

pub const columns = 128
pub const rows = 72
pub const cell_count = columns * rows

pub type Cell = Int where 0 <= it < cell_count

// `offset` is what a step adds to a cell's number.
pub table Direction | offset: Int {
  left              | -1
  right             | 1
  up                | -columns
  down              | columns
}

pub fn cell_at(column: Int, row: Int) -> Cell { row * columns + column }

pub fn column_of(cell: Cell) -> Int { cell % columns }

pub fn row_of(cell: Cell) -> Int { cell / columns }

// Cells that only meet at a corner aren't neighbors. By their numbers, the end of one row is next
// to the start of another, but a tunnel always has a wall there.
pub fn are_neighbors(a: Int, b: Int) -> Bool {
  a == b - 1 or a == b + 1 or a == b - columns or a == b + columns
}
