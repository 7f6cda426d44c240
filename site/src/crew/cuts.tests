import ../rules/grid { cell_at }
import ../rules/load { Load }
import ../rules/sketch { berg_of }
import ../sewer/escape { prospect_if_clean }
import ../sewer/layout
import ../sewer/street { Street }

test "a whole slab fits through every street, and one twice as wide and high fits through none" {
  for street in Street.all {
    plan = layout.plan(street.rings())
    expect prospect_if_clean(plan, List.filled_by(25, k => cell_at(50 + k % 5, 34 + k / 5)))
      == :gets_away
    expect prospect_if_clean(plan, List.filled_by(100, k => cell_at(50 + k % 10, 31 + k / 10)))
      == :too_big
  }
}

test "cutting a slab's edge frees the rest of it" {
  var berg = berg_of("#\n" + "#ooooooooo...>\n".repeat(3) + "#............>")
  slab = best_slab(berg) else panic("there's fat to cut")
  for cell in slab.edge { _ = berg.cut(cell, Load { fat: 99 }) }
  expect berg.loose.size == 10
}

test "a chunk is halved across its longer side" {
  wide = List.filled_by(10, k => cell_at(20 + k % 5, 30 + k / 5))
  expect halving(wide) == [cell_at(22, 30), cell_at(22, 31)]
}
