import ../rules/grid { cell_at }
import ../rules/sketch { plan_of }

const bend = """
  #######
  #.....#
  #.....#
  ####..#
  #>>>..#
  #>>>..#
  #######
  """

test "a chunk escapes only if it fits round the bend" {
  square = [cell_at(1, 1), cell_at(2, 1), cell_at(1, 2), cell_at(2, 2)]
  plank = [cell_at(1, 1), cell_at(2, 1), cell_at(3, 1)]
  expect can_escape(plan_of(bend), square)
  expect not can_escape(plan_of(bend), plank)
}
