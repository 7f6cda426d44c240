// Whether a chunk is small enough to get away, so that the player can be warned if it isn't.
import ../rules/grid { Cell, Direction, cell_count }
import ../rules/ground { Plan, takes_chunks }

// Whether a chunk in these cells could reach the outlet, if there were no other muck in its way.
pub fn can_escape(plan: Plan, cells: [Cell]) -> Bool {
  first = cells.first() else return true

  // A position is known by the cell that the first piece would be in.
  var is_tried = List.filled(cell_count, false), waiting: List<Cell> = [first]
  while waiting.pop() is some(position) {
    shift = position - first
    if not cells.all(cell => takes_chunks(plan, cell + shift)) { continue }
    if cells.all(cell => plan[cell + shift] == :outlet) { return true }
    for direction in Direction.all {
      next = Cell.of(position + direction.offset) else continue
      if not replace(edit is_tried[next], true) { waiting.push(next) }
    }
  }

  false
}
