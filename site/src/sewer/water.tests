import shading { random }
import ../rules/grid { cell_at }
import ../rules/sketch { plan_of }
import ./sewer { step_seconds, steps_per_second }

fn openness_of(sketch: Str) -> List<F32> {
  plan_of(sketch).map(ground => if ground == :wall { F32(0) } else { 1 })
}

// Fills these columns and rows with still water.
fn pool(left: Int, right: Int, top: Int, bottom: Int) -> Water {
  var water = Water()
  for row in top..bottom {
    for column in left..right {
      for _ in 0..3 {
        seed = water.drops.size * 2
        at = vec2(F32(column) + random(seed), F32(row) + random(seed + 1))
        water.drops.push(Drop { at, velocity: Vec2.zero(), warmth: 1 })
      }
    }
  }

  water
}

fn run(edit water: Water, openness: [F32], seconds: Int) {
  for _ in 0..seconds * steps_per_second { water.step(openness, step_seconds) }
}

fn depth_in(water: Water, column: Int) -> Int {
  List.filled_by(21, row => cell_at(column, row)).count(cell => water.flow.is_wet(cell))
}

test "water goes under a wall, and finds the same level on the other side" {
  openness = openness_of("#\n" + "#......#......#\n".repeat(16) + "#.............#\n".repeat(4))
  var water = pool(1, 7, 1, 21)
  run(edit water, openness, 12)

  // Of 120 cells of water, four are under the wall. That leaves a depth of 9.7 on each side.
  expect 9 <= depth_in(water, 3) <= 11 and 9 <= depth_in(water, 11) <= 11
  expect water.drops.all(drop => drop.warmth < 0.05)
}

test "water doesn't leak between cells that meet at a corner" {
  openness = openness_of("#\n#....#....#\n#....#....#\n#.....#...#\n#......#..#")
  var water = pool(1, 5, 1, 5)
  run(edit water, openness, 3)
  expect water.drops.all(drop => drop.at.x < 7 and openness[cell_under(drop.at)] > 0)
}
