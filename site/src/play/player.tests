// Helps a test to play the game without the page. The tests in this folder play whole games, and
// each file has one subject.
import shading { Vec2 }
import ../game { Game }
import ../rules/grid { Cell, cell_at, cell_count }
import ../sewer/dice { Dice }
import ../sewer/escape { Prospect }
import ../sewer/layout { middle_of }
import ../sewer/sewer { steps_per_second }
import ../sewer/street { Street }

pub fn run(edit game: Game, seconds: Int) {
  for _ in 0..seconds * steps_per_second { game.step() }
}

pub fn left_alone(street: Street, seed: Int, seconds: Int) -> Game {
  var game = Game(street, seed)
  run(edit game, seconds)
  game
}

// Presses at the first place, goes through the rest, and lets go.
pub fn drag(edit game: Game, path: [Vec2]) {
  game.obey(:press(path[0]))
  for at in path[1..] { game.obey(:point(at)) }
  game.obey(:release)
}

// Drags a tool across some stuck muck, and keeps it pressed until the next stroke.
pub fn stroke_at_random(edit game: Game, edit dice: Dice) {
  stuck = stuck_cells(game)
  middle = middle_of(stuck[(dice.roll() * F32(stuck.size)).to_int_clamped(0, stuck.size - 1)])
  reach = dice.scatter(10)
  if dice.chance(0.15) { game.obey(:swing_gate) }
  game.obey(:choose(if dice.chance(0.2) { :jet } else { :pick }))
  game.obey(:press(middle - reach))
  game.obey(:point(middle + reach))
}

// ## What a test reads back

// "Floating", "Stuck", "Hauled out" and "Past the outlet".
pub fn four_figures(game: Game) -> (Int, Int, Int, Int) {
  tally = game.report().tally
  (tally.floating, tally.stuck, tally.hauled, tally.past_outlet)
}

pub fn stuck_cells(game: Game) -> List<Cell> {
  List
    .filled_by(cell_count, cell => Cell(cell))
    .filter(cell => game.sewer.sewage.muck.berg.is_stuck(cell))
}

// The cells and the fat of each loose chunk, from the smallest.
pub fn loose_chunks(game: Game) -> List<(Int, Int)> {
  berg = game.sewer.sewage.muck.berg
  numbers = Set.of(berg.loose.map(piece => piece.chunk))
  var chunks = List<(Int, Int)>()
  for chunk in numbers { chunks.push((berg.cells_of(chunk).size, berg.fat_of(chunk))) }
  chunks.sorted()
}

// The cells that the marks on loose muck were made in.
pub fn riders(game: Game) -> List<Cell> {
  loose = game.sewer.sewage.muck.berg.loose
  game.sewer.chalked().filter_map(cell => loose.first_where(piece => piece.cell == cell)?.home)
}

// The number of marks, the size and kind of each chunk in the forecast, and what would be left.
pub fn forecast_of(game: Game) -> (Int, List<(Int, Prospect)>, Int?) {
  chunks = game.sewer.forecast()?.chunks else []
  (
    game.sewer.chalked().size,
    chunks.map(chunk => (Int(chunk.cells.size), chunk.prospect)),
    game.report().outlook?.fat_left,
  )
}

// ## Cuts in the roof of Dripping Lane, with seed 1

// The fatberg's nose is its upstream end, and its tail is its downstream end. The nose comes off
// with one stroke, and is then walled in by the rest. The tail takes two, and is too big unless
// it's sliced. The dot is on the larger part of a nose that's sliced.
pub table Stroke    | from: Cell      | to: Cell {
  above_nose        | cell_at(52, 30) | cell_at(61, 30)
  through_nose      | cell_at(58, 30) | cell_at(58, 33)
  dot_on_nose       | cell_at(61, 34) | cell_at(61, 34)
  above_tail        | cell_at(84, 31) | cell_at(93, 31)
  last_link_of_tail | cell_at(94, 32) | cell_at(94, 32)
  through_tail      | cell_at(89, 31) | cell_at(89, 36)
}

// This frees two chunks, and the winch can lift the fatter.
pub const sliced_nose: List<Stroke> = [:through_nose, :above_nose]

pub const whole_tail: List<Stroke> = [:above_tail, :last_link_of_tail]

// The slice comes last, so it's cut after the tail has fallen.
pub const sliced_tail: List<Stroke> = whole_tail + [Stroke.through_tail]

pub fn chalk(edit game: Game, strokes: [Stroke]) {
  for stroke in strokes {
    drag(edit game, [middle_of(stroke.from), middle_of(stroke.to)])
  }
}

// Chalks a way out for the nose.
pub fn clear_the_channel(edit game: Game) {
  for row in 39..=41 {
    drag(edit game, [cell_at(50, row), cell_at(95, row)].map(middle_of))
  }
}

// A game that's being planned, with these strokes chalked.
pub fn planned(strokes: [Stroke], seed: Int = 1) -> Game {
  var game = Game(:dripping_lane, seed)
  game.obey(:plan)
  chalk(edit game, strokes)
  game
}

// Ends planning, and lets the pick work.
pub fn carry_out(take game: Game, marks_left: Int = 0) -> Game {
  game.obey(:plan)
  while game.sewer.chalked().size > marks_left { game.step() }
  game
}
