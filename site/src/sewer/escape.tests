import ../rules/grid { cell_at }
import ../rules/sketch { plan_of }

const bend = """
  #######
  #.....#
  #.....#
  ####..#
  #>>>..#
  #>>>..#
  #######
  """

test "a chunk escapes only if it fits round the bend" {
  square = [cell_at(1, 1), cell_at(2, 1), cell_at(1, 2), cell_at(2, 2)]
  plank = [cell_at(1, 1), cell_at(2, 1), cell_at(3, 1)]
  expect clears_the_walls(plan_of(bend), square)
  expect not clears_the_walls(plan_of(bend), plank)
}

fn stuck_in(cells: [Cell]) -> List<Bool> { List.filled_by(cell_count, cell => cells.has(cell)) }

test "stuck muck blocks a chunk that it leaves no room for, and the walls come first" {
  square = [cell_at(1, 1), cell_at(2, 1), cell_at(1, 2), cell_at(2, 2)]
  plank = [cell_at(1, 1), cell_at(2, 1), cell_at(3, 1)]
  stuck = stuck_in([cell_at(5, 3)])
  expect prospect_of(plan_of(bend), stuck, [cell_at(1, 1), cell_at(1, 2)]) == :gets_away
  expect prospect_of(plan_of(bend), stuck, square) == :blocked
  expect prospect_of(plan_of(bend), stuck, plank) == :too_big
}

test "a way out may go back upstream, but never between two corners" {
  plan = plan_of("######\n#....#\n#....#\n#...>#\n######")
  crumb = [cell_at(2, 2)]
  cup = [cell_at(2, 1), cell_at(3, 2), cell_at(3, 1)]
  expect prospect_of(plan, stuck_in(cup), crumb) == :gets_away
  expect prospect_of(plan, stuck_in(cup + [cell_at(2, 3)]), crumb) == :blocked
}
