import ./grid { Direction, cell_at }
import ./load { Load }
import ./muck { Muck, Tally }
import ./sketch { chalked, everything, lump, muck_of }

// A plank that has just been cut off the roof, in columns 2 to 4 of row 2, and a lump on the floor.
fn plank_and_lump() -> Muck {
  var muck = muck_of("##########\n#..~..>>>#\n#.ooo.>>>#\n#.....>>>#\n#o....>>>#\n##########")
  _ = muck.chip(cell_at(3, 1), everything)
  muck
}

fn mark_all(edit muck: Muck, cells: [Cell]) {
  for cell in cells { muck.mark(Mark { cell, maker: :crew }) }
}

fn push(edit muck: Muck, cell: Cell, ways: [Direction]) -> ignorable Int {
  chunk = muck.berg.loose.first_where(piece => piece.cell == cell)?.chunk else panic("it's loose")
  for way in ways { expect muck.move_chunk(chunk, way) }
  chunk
}

test "a mark keeps its muck and its turn as the chunk moves, splits and sets" {
  var muck = plank_and_lump()
  mark_all(edit muck, [cell_at(4, 2), cell_at(1, 4), cell_at(3, 2), cell_at(2, 2)])
  push(edit muck, cell_at(2, 2), [:right, :down])
  expect chalked(muck) == [cell_at(5, 3), cell_at(1, 4), cell_at(4, 3), cell_at(3, 3)]

  _ = muck.chip(cell_at(4, 3), everything)
  expect muck.set_chunk(push(edit muck, cell_at(3, 3), [:down]))
  expect chalked(muck) == [cell_at(5, 3), cell_at(1, 4), cell_at(3, 4)]
}

test "a mark goes with the last of its muck, and doesn't pass to what takes its place" {
  var muck = plank_and_lump()
  mark_all(edit muck, [cell_at(1, 4)])
  muck.pour(Load {})
  muck.scour(0, cell_at(1, 4), Load { fat: 3 })
  expect chalked(muck) == [cell_at(1, 4)]

  muck.scour(0, cell_at(1, 4), Load { fat: 3 })
  muck.settle(0, cell_at(1, 4), lump)
  expect muck.berg.is_stuck(cell_at(1, 4)) and muck.marks.is_empty()
}

test "the marks on a chunk leave by the outlet with it" {
  var muck = plank_and_lump()
  mark_all(edit muck, [cell_at(3, 2), cell_at(1, 4)])
  chunk = push(edit muck, cell_at(2, 2), [:right, :right, :right, :right])
  expect muck.discharge(chunk).size == 3 and chalked(muck) == [cell_at(1, 4)]
}

test "a chunk that's hoisted is hauled out whole, and takes just its own marks" {
  var muck = plank_and_lump()
  mark_all(edit muck, [cell_at(3, 2), cell_at(1, 4), cell_at(2, 2)])
  expect muck.hoist(muck.berg.loose[0].chunk).size == 3 and chalked(muck) == [cell_at(1, 4)]
  expect muck.tally() == Tally { floating: 0, stuck: 4, hauled: 12, past_outlet: 0 }
}
