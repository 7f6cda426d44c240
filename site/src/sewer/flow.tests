import ../rules/grid { cell_at }
import ./sewer { step_seconds }

test "the pressure in a sealed and overfull pocket stops rising" {
  var flow = Flow(), openness = zeros()
  for column in 5..7 { openness[cell_at(column, 5)] = 1 }
  for _ in 0..200 {
    flow.clear()
    for k in 0..40 { flow.lend(vec2(5.5 + F32(k % 2), 5.5), Vec2.zero()) }
    flow.solve(openness, step_seconds)
  }

  expect 0 < flow.pressure[cell_at(5, 5)] <= 80
}
