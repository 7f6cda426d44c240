// Whether a chunk can get away, so that the player can be warned if it can't. This ignores other
// loose chunks, and the water.
//
// `stuck` says of each cell whether stuck muck is in it. A place that a chunk could be in is known
// by the cell that its first piece would be in.
import ../rules/chains { is_joined }
import ../rules/grid { Cell, cell_count, columns }
import ../rules/ground { Plan, takes_chunks }
import ./layout { downstream, middle_of }

pub table Prospect | label: Str {
  gets_away        | "can get away"
  blocked          | "blocked"
  too_big          | "too big"
}

const nothing_stuck = List.filled(cell_count, false)

// Whether the walls and the stuck muck leave room for all of the chunk in this place.
pub spec fn has_room(plan: Plan, stuck: [Bool], cells: [Cell], place: Int) -> Bool {
  every cell in cells {
    moved = cell + place - cells[0]
    0 <= moved < cell_count and plan[moved] is :tunnel | :outlet and not stuck[moved]
  }
}

spec fn places_with_room(plan: Plan, stuck: [Bool], cells: [Cell]) -> [Bool] {
  List.filled_by(cell_count, place => has_room(plan, stuck, cells, place))
}

spec fn only(start: Cell) -> [Bool] { List.filled_by(cell_count, place => place == start) }

// Whether the chunk could slide to this place a cell at a time, without turning.
pub spec fn can_reach(plan: Plan, stuck: [Bool], cells: [Cell], place: Int) -> Bool {
  is_joined(places_with_room(plan, stuck, cells), only(cells[0]), place)
}

spec fn is_out(plan: Plan, cells: [Cell], place: Int) -> Bool {
  every cell in cells { plan.get(cell + place - cells[0]) == :outlet }
}

pub spec fn has_way_out(plan: Plan, stuck: [Bool], cells: [Cell]) -> Bool {
  any place in 0..cell_count {
    can_reach(plan, stuck, cells, place) and is_out(plan, cells, place)
  }
}

pub fn prospect_of(plan: Plan, stuck: [Bool], cells: [Cell]) -> Prospect {
  require stuck.size == cell_count and cells.size > 0
  claim (result == :gets_away) == has_way_out(plan, stuck, cells)
  claim (result == :too_big) == not has_way_out(plan, nothing_stuck, cells)

  if confines(plan, stuck, cells) is none { return :gets_away }
  if clears_the_walls(plan, cells) { :blocked } else { :too_big }
}

// Whether a chunk in these cells could reach the outlet, if there were no other muck in its way.
pub fn clears_the_walls(plan: Plan, cells: [Cell]) -> Bool {
  require cells.size > 0
  claim result == has_way_out(plan, nothing_stuck, cells)

  confines(plan, nothing_stuck, cells) is none
}

// The cells that a chunk would jam in, or none if it has a way out. Of the places that it could
// reach, that's the furthest along the tunnel, by the sum of its cells' `distances`.
pub fn jam_of(plan: Plan, stuck: [Bool], cells: [Cell], distances: [Int]) -> List<Cell>? {
  places = try confines(plan, stuck, cells)
  furthest = places.max_by(place => cells.sum(cell => distances[cell + place - cells[0]]))
    else panic("a chunk has room where it is")
  cells.map(cell => Cell(cell + furthest - cells[0]))
}

// Every place that a chunk could reach, or none if it has a way out.
fn confines(plan: Plan, stuck: [Bool], cells: [Cell]) -> List<Cell>? {
  require stuck.size == cell_count and cells.size > 0
  claim (result is none) == has_way_out(plan, stuck, cells)
  claim if result is some(places) {
    every place: Cell { places.has(place) == can_reach(plan, stuck, cells, place) }
  }

  var is_tried = List.filled(cell_count, false), waiting = List<Cell>(), places = List<Cell>()
  try_later(edit is_tried, edit waiting, cells[0])
  while waiting.pop() is some(place) {
    shift = place - cells[0]
    if not cells.all(cell => takes_chunks(plan, cell + shift) and not stuck[cell + shift]) {
      continue
    }

    if cells.all(cell => plan[cell + shift] == :outlet) { return none }
    places.push(place)

    // The last of these is tried first. Going with the stream soon finds a way, if there is one.
    ahead = if downstream(middle_of(place)).x > 0 { 1 } else { -1 }
    try_later(edit is_tried, edit waiting, place - ahead)
    try_later(edit is_tried, edit waiting, place - columns)
    try_later(edit is_tried, edit waiting, place + columns)
    try_later(edit is_tried, edit waiting, place + ahead)
  }

  places
}

fn try_later(edit is_tried: List<Bool>, edit waiting: List<Cell>, place: Int) {
  if 0 <= place < cell_count and not is_tried[place] {
    is_tried[place] = true
    waiting.push(place)
  }
}
