// Cuts that are laid out at the start of Dripping Lane, and what comes of them.
import ./game { Game }
import ./rules/grid { Cell, cell_at }
import ./sewer/layout { middle_of }
import ./sewer/sewer { steps_per_second }

// A and B cut a lump off the roof, and C slices it. D cuts off one that's walled in.
table Stroke | from: Cell      | to: Cell {
  a          | cell_at(84, 31) | cell_at(93, 31)
  b          | cell_at(94, 32) | cell_at(94, 32)
  c          | cell_at(89, 31) | cell_at(89, 36)
  d          | cell_at(52, 30) | cell_at(61, 30)
}

fn drag(edit game: Game, from: Cell, to: Cell) {
  game.obey(:press(middle_of(from)))
  game.obey(:point(middle_of(to)))
  game.obey(:release)
}

fn chalk(edit game: Game, strokes: [Stroke]) {
  for stroke in strokes { drag(edit game, stroke.from, stroke.to) }
}

fn run(edit game: Game, seconds: Int) {
  for _ in 0..seconds * steps_per_second { game.step() }
}

// The cells that the marks on loose muck were made in.
fn riders(game: Game) -> List<Cell> {
  loose = game.sewer.sewage.muck.berg.loose
  game.sewer.chalked().filter_map(cell => loose.first_where(piece => piece.cell == cell)?.home)
}

test "a lump that's cut off the wall first falls with its slice chalked on it, and is sliced" {
  var game = Game(:dripping_lane, 1)
  chalk(edit game, [:a, :b, :c])
  while game.sewer.chalked().size > 4 { game.step() }
  slice = List.filled_by(4, k => cell_at(89, 32 + k))
  expect game.sewer.sewage.muck.berg.loose.size == 42 and riders(game) == slice

  while game.sewer.chalked().size > 1 { game.step() }
  expect riders(game) == slice[3..] and game.sewer.chalked() != slice[3..]

  while game.sewer.seconds() < 6 { game.step() }
  expect game.sewer.chalked().is_empty() and not game.report().is_jammed
  berg = game.sewer.sewage.muck.berg
  expect game.sewer.chunks.by_number.keys().map(chunk => berg.cells_of(chunk).size).sorted()
    == [15, 23]
}
