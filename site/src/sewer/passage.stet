// How freely water passes through each cell, from 0 for a solid one to 1 for a clear one. Water
// keeps that share of its speed at each step, so even 0.9 is a heavy drag.
import ../rules/berg { Berg }
import ../rules/grid { Direction, cell_count }
import ../rules/ground { Plan, is_by_wall }
import ./layout { drain_clearance, middle_of }

const in_drain: F32 = 0.9
const beside_brick: F32 = 0.99
const beside_fat: F32 = 0.978
const through_rag: F32 = 0.92

// The sewer with nothing in it.
pub fn when_clean(plan: Plan) -> List<F32> {
  List.filled_by(cell_count, cell => match plan[cell] {
    :wall => F32(0)
    :tunnel if is_by_wall(plan, cell) => beside_brick
    :waterway if drain_clearance(middle_of(cell)) > 0 => in_drain
    else => 1
  })
}

pub fn add_stuck_muck(edit openness: List<F32>, berg: Berg) {
  for cell, load in berg.stuck {
    if load.fiber > 0 { narrow(edit openness, cell, through_rag) }
    if load.fat == 0 { continue }
    openness[cell] = 0
    for direction in Direction.all { narrow(edit openness, cell + direction.offset, beside_fat) }
  }
}

pub fn narrow(edit openness: List<F32>, cell: Int, most: F32) {
  openness[cell] = min(openness[cell], most)
}
