// What a drag chalks, how a mark stays on its muck, and what rubs it out.
import shading { vec2 }
import ../game { Game, Order }
import ../rules/grid { Cell, Direction, cell_at, columns, rows }
import ../sewer/layout { middle_of }
import ./player {
  Stroke, carry_out, chalk, drag, forecast_of, planned, riders, run, sliced_tail, stuck_cells,
}

test "a drag with the pick is cut, and pointing alone does nothing" {
  var game = Game(:dripping_lane, 1)
  for at in [vec2(72, 28), vec2(72, 46)] { game.obey(:point(at)) }
  run(edit game, 1)
  expect game.report().tally.hauled == 0

  drag(edit game, [vec2(72, 28), vec2(72, 46)])
  run(edit game, 3)
  expect game.report().tally.hauled > 30 and game.sewer.chalked().is_empty()
}

// The first brick above or below the middle of the upper gallery, in each column but the drains'.
fn gallery_bricks(game: Game, way: Direction) -> List<Cell> {
  plan = game.sewer.sewage.muck.berg.plan
  List.filled_by(78, k => cell_at(36 + k, 37)).filter_map(middle => {
    var cell = middle
    while plan[cell] == :tunnel { cell += way.offset }
    if plan[cell] == :wall { cell } else { none }
  })
}

test "one drag along the roof and back along the floor chalks all that touches those bricks" {
  var game = Game(:lard_street, 1)
  bricks = gallery_bricks(game, :up) + gallery_bricks(game, :down).reversed()
  drag(edit game, bricks.map(middle_of))

  touching =
    stuck_cells(game).filter(cell => Direction.all.any(way => bricks.has(cell + way.offset)))
  expect touching.size > 100 and game.sewer.chalked().sorted() == touching
}

test "a drag across every row chalks all the muck, and choosing the pick again rubs it out" {
  var game = Game(:tallow_row, 1)
  for row in 0..rows {
    drag(edit game, [middle_of(cell_at(0, row)), middle_of(cell_at(columns - 1, row))])
  }

  expect stuck_cells(game).size > 450 and game.sewer.chalked().sorted() == stuck_cells(game)

  game.obey(:choose(:pick))
  expect game.sewer.chalked().is_empty()
  run(edit game, 1)
  expect game.report().tally.hauled == 0
}

test "a lump that's cut off the wall first falls with its slice chalked on it, and is sliced" {
  var game = carry_out(planned(sliced_tail), marks_left: 4)
  slice = List.filled_by(4, k => cell_at(89, 32 + k))
  expect game.sewer.sewage.muck.berg.loose.size == 42 and riders(game) == slice

  while game.sewer.chalked().size > 1 { game.step() }
  expect riders(game) == slice[3..] and game.sewer.chalked() != slice[3..]

  while game.sewer.seconds() < 6 { game.step() }
  expect game.sewer.chalked().is_empty() and not game.report().loose.has(:too_big)
  berg = game.sewer.sewage.muck.berg
  expect game.sewer.chunks.by_number.keys().map(chunk => berg.cells_of(chunk).size).sorted()
    == [15, 23]
}

test "calling the crew rubs out my chalk, and neither dismissing it nor undo brings that back" {
  var game = planned([:above_tail])
  game.obey(:plan)
  expect game.sewer.chalked().size == 10
  for order in [Order.call_crew, :call_crew, :undo] {
    game.obey(order)
    expect game.sewer.chalked().is_empty()
  }

  run(edit game, 5)
  expect game.report().tally.hauled == 0
}

test "undo rubs out a stroke at a time, and a mark belongs to the first stroke that made it" {
  var game = planned(sliced_tail)
  expect game.sewer.chalked().size == 15
  game.obey(:undo)
  expect game.sewer.chalked().size == 11 and game.sewer.chalked().has(cell_at(89, 31))
  expect forecast_of(game) == (11, [(42, :too_big)], 96)
  for left in [10, 0, 0] {
    game.obey(:undo)
    expect game.sewer.chalked().size == left and game.report().can_undo == (left > 0)
    expect (game.report().outlook is none) == (left == 0)
  }
}

test "undo passes over strokes that have no marks, and takes all of one that has turned a corner" {
  var game = Game(:dripping_lane, 1)
  chalk(edit game, [:above_nose])
  bent = [Stroke.above_tail.from, Stroke.through_tail.from, Stroke.through_tail.to]
  drag(edit game, bent.map(middle_of))
  chalk(edit game, [:through_tail])
  drag(edit game, [cell_at(60, 57), cell_at(70, 57)].map(middle_of))
  game.obey(:undo)
  expect game.sewer.chalked() == List.filled_by(10, k => cell_at(52 + k, 30))
}

test "undo stops a cut that has begun, and puts no fat back" {
  var game = Game(:dripping_lane, 1)
  chalk(edit game, [:above_tail])
  run(edit game, 1)
  tally = game.report().tally
  expect tally.hauled > 0 and not game.sewer.chalked().is_empty()
  game.obey(:undo)
  expect game.sewer.chalked().is_empty() and game.report().tally == tally
}

test "undo leaves the crew's chalk, even when a stroke went on after the crew was called" {
  var game = Game(:dripping_lane, 1)
  for order in [Order.press(middle_of(Stroke.above_nose.from)), :call_crew] { game.obey(order) }
  game.step()
  crews = game.sewer.chalked()
  game.obey(:point(middle_of(Stroke.above_nose.to)))
  expect crews.size > 0 and game.sewer.chalked().size == crews.size + 10
  for _ in 0..2 {
    game.obey(:undo)
    expect game.sewer.chalked() == crews
  }
}
