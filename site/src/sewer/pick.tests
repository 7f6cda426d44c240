import shading { vec2 }
import ../rules/grid { cell_at, cell_count, column_of, row_of }
import ../rules/ground { is_by_wall }
import ../rules/sketch { chalked, lump, muck_of }
import ./dice { Dice }
import ./layout { cell_under, line }
import ./sewage { Sewage }
import ./sewer { step_seconds }
import ./street { Street }
import ./tank { add_block, empty_tank }

fn work(edit pick: Pick, edit tank: Sewage, steps: Int) {
  for _ in 0..steps { pick.step(edit tank.muck, step_seconds) }
}

fn tank_with_block(load: Load) -> Sewage {
  var tank = empty_tank()
  add_block(edit tank, 5, 9, 6, load)
  tank
}

test "a chalked line is cut in order, and frees what's above it only at the last blow" {
  var tank = tank_with_block(Load { fat: 4 }), pick = Pick()
  chalk(edit tank.muck, line(vec2(2.5, 9.5), vec2(12.5, 9.5)), :crew)
  expect chalked(tank.muck) == List.filled_by(5, k => cell_at(5 + k, 9))

  while tank.muck.hauled < 20 {
    expect tank.muck.berg.loose.is_empty()
    work(edit pick, edit tank, 1)
  }

  expect tank.muck.berg.loose.size == 15 and tank.muck.tally().stuck == 20
}

test "a slanting line leaves no two marks that only meet at a corner" {
  var tank = tank_with_block(Load { fat: 4 })
  chalk(edit tank.muck, line(vec2(9.5, 10.5), vec2(5.5, 6.5)), :crew)
  expect chalked(tank.muck).size == 9
  for k in 1..9 {
    expect (middle_of(chalked(tank.muck)[k]) - middle_of(chalked(tank.muck)[k - 1])).length() == 1
  }
}

test "a line in the brickwork marks the muck beside it" {
  var tank = tank_with_block(Load { fat: 4 })
  chalk(edit tank.muck, line(vec2(2.5, 12.5), vec2(12.5, 12.5)), :crew)
  expect chalked(tank.muck) == List.filled_by(5, k => cell_at(5 + k, 10))
}

test "a line in the roof marks the muck on both sides of a drain" {
  var muck = muck_of("####|####\n####|####\n####|####\n#ooo.ooo#\n#.......#")
  chalk(edit muck, line(vec2(1.5, 1.5), vec2(7.5, 1.5)), :crew)
  expect chalked(muck).map(column_of) == [1, 2, 3, 5, 6, 7]
}

// The bricks that touch any of these cells, and aren't among them.
fn next_course(berg: Berg, cells: Set<Cell>) -> List<Cell> {
  List.filled_by(cell_count, cell => Cell(cell)).filter(cell => {
    berg.plan[cell] == :wall
      and not cells.has(cell)
      and Direction.all.any(way => Cell.of(cell + way.offset) is some(near) and cells.has(near))
  })
}

test "following either course of bricks round a tunnel marks all that's stuck to it" {
  var muck = Muck(layout.plan(each(Street.all).rings()))
  berg = copy muck.berg
  tunnel = List.filled_by(cell_count, cell => Cell(cell)).filter(cell => berg.plan[cell] == :tunnel)
  coat = tunnel.filter(cell => is_by_wall(berg.plan, cell))
  for cell in coat { expect muck.lay(cell, lump) }

  first = next_course(berg, Set.of(tunnel))
  second = next_course(berg, Set.of(tunnel + first))
  (depth, course) = each((1, first), (2, second))
  chalk(edit muck, course, :crew)
  marked = chalked(muck)

  // The tip of the bend is too thin to have a second course.
  backed = coat.filter(cell => Direction.all.any(way => course.has(cell + way.offset * depth)))
  expect backed.size >= coat.size - 3
  missed = backed.filter(cell => not marked.has(cell))
  expect missed.map(cell => (column_of(cell), row_of(cell))) == []
}

test "hard fat and rags take longer to cut" {
  expect seconds_to_cut(Load { fat: 1 }) < seconds_to_cut(Load { fat: 12 })
  expect seconds_to_cut(Load { fat: 12 }) < seconds_to_cut(Load { fat: 12, fiber: 1 })
}

test "a line can start and end anywhere" (ends: [F32; 4]) {
  var tank = tank_with_block(Load { fat: 4 })
  chalk(edit tank.muck, line(vec2(ends[0], ends[1]), vec2(ends[2], ends[3])), :crew)
  expect chalked(tank.muck).all(cell => tank.muck.berg.is_stuck(cell))
}

test "every place under a scribble is chalked, and cut in the order of chalking" (seed: u8) {
  var tank = empty_tank(), pick = Pick(), dice = Dice(seed), from = vec2(16, 6)
  add_block(edit tank, 1, 30, 1, Load { fat: 1 })
  for _ in 0..10 {
    to = vec2(16, 6) + dice.scatter(1) * vec2(20, 8)
    chalk(edit tank.muck, line(from, to), :crew)
    for k in 0..=100 {
      under = cell_under(from.mix(to, F32(k) / 100))
      expect chalked(tank.muck).has(under) or not tank.muck.berg.is_stuck(under)
    }

    from = to
  }

  // A step of a second is a whole blow.
  for cell in chalked(tank.muck) {
    expect not tank.muck.berg.load_at(cell).is_empty()
    pick.step(edit tank.muck, 1)
    expect tank.muck.berg.load_at(cell).is_empty()
  }
}
