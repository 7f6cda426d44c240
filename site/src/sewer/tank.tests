// A small, closed tank to try things in.
import shading { Vec2, vec2 }
import ../rules/grid { Cell, cell_at }
import ../rules/load { Load }
import ../rules/sketch { plan_of }
import ./layout { middle_of }
import ./passage
import ./sewage { Sewage }
import ./sewer { step_seconds }
import ./water { Drop }

// It's 30 cells wide and 10 high, from column 1 and row 1.
pub fn empty_tank() -> Sewage { Sewage(plan_of("#\n" + "#{".".repeat(30)}\n".repeat(10))) }

pub fn add_drop(edit tank: Sewage, cell: Cell, load: Load, warmth: F32 = 0, speed: F32 = 0) {
  tank.pour(Drop { at: middle_of(cell), velocity: vec2(speed, 0), warmth }, load)
}

// Builds a block up from the floor. `right` and `top` are part of it.
pub fn add_block(edit tank: Sewage, left: Int, right: Int, top: Int, load: Load) {
  for row in reverse top..11 {
    for column in left..=right { expect tank.muck.lay(cell_at(column, row), load) }
  }
}

// Moves the water on by a step.
pub fn flow_in(edit tank: Sewage) {
  var openness = passage.when_clean(tank.muck.berg.plan)
  passage.add_stuck_muck(edit openness, tank.muck.berg)
  tank.water.step(openness, step_seconds)
}
