import ../rules/grid { cell_at, column_of, row_of }
import ../rules/sketch { plan_of }
import ./street { Street }

const bend = """
  #######
  #.....#
  #.....#
  ####..#
  #>>>..#
  #>>>..#
  #######
  """

test "a chunk escapes only if it fits round the bend" {
  square = [cell_at(1, 1), cell_at(2, 1), cell_at(1, 2), cell_at(2, 2)]
  plank = [cell_at(1, 1), cell_at(2, 1), cell_at(3, 1)]
  expect prospect_if_clean(plan_of(bend), square) == :gets_away
  expect prospect_if_clean(plan_of(bend), plank) == :too_big
}

fn stuck_in(cells: [Cell]) -> List<Bool> { List.filled_by(cell_count, cell => cells.has(cell)) }

fn prospect_of(plan: Plan, stuck: List<Bool>, cells: [Cell]) -> Prospect {
  var scout = Scout(plan, stuck)
  scout.judge(cells)
}

fn jam_of(plan: Plan, stuck: List<Bool>, cells: [Cell], distances: [Int]) -> List<Cell>? {
  var scout = Scout(plan, stuck)
  _ = scout.judge(cells)
  scout.dead_ends.first()?.jam(distances).cells
}

test "stuck muck blocks a chunk that it leaves no room for, and the walls come first" {
  square = [cell_at(1, 1), cell_at(2, 1), cell_at(1, 2), cell_at(2, 2)]
  plank = [cell_at(1, 1), cell_at(2, 1), cell_at(3, 1)]
  stuck = stuck_in([cell_at(5, 3)])
  expect prospect_of(plan_of(bend), stuck, [cell_at(1, 1), cell_at(1, 2)]) == :gets_away
  expect prospect_of(plan_of(bend), stuck, square) == :blocked
  expect prospect_of(plan_of(bend), stuck, plank) == :too_big
}

test "a way out may go back upstream, but never between two corners" {
  plan = plan_of("######\n#....#\n#....#\n#...>#\n######")
  crumb = [cell_at(2, 2)]
  cup = [cell_at(2, 1), cell_at(3, 2), cell_at(3, 1)]
  expect prospect_of(plan, stuck_in(cup), crumb) == :gets_away
  expect prospect_of(plan, stuck_in(cup + [cell_at(2, 3)]), crumb) == :blocked
}

test "a chunk jams as far along as it can get, even where the tunnel has doubled back" {
  plan = layout.plan(Street.lard_street.rings())
  distances = layout.distances_along(Street.lard_street.rings(), plan)
  pillar = List.filled_by(9, k => cell_at(40, 31 + k))
  pinch = jam_of(plan, nothing_stuck, pillar, distances) else panic("it's too tall")
  expect pinch.all(cell => 62 < column_of(cell) < 72 and row_of(cell) > 50)

  dam = stuck_in(List.filled_by(20, k => cell_at(80, 27 + k)))
  expect jam_of(plan, dam, pillar, distances)?.map(column_of) == List.filled(9, 79)
}

test "chunks share a search only if they have one shape, and are behind the same muck" {
  var scout = Scout(plan_of(bend), stuck_in([cell_at(3, 1), cell_at(3, 2)]))
  crumbs: List<List<Cell>> = [[cell_at(1, 1)], [cell_at(2, 2)], [cell_at(4, 1)]]
  var kinds = List<Prospect>()
  for crumb in crumbs { kinds.push(scout.judge(crumb)) }
  expect kinds == [:blocked, :blocked, :gets_away] and scout.dead_ends.size == 1
  expect scout.judge([cell_at(1, 1), cell_at(2, 1)]) == :blocked and scout.dead_ends.size == 2
}
