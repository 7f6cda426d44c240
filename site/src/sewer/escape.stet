// Whether a chunk has a way out, and so what its Prospect is. The water is no part of this.
//
// `obstacles` says of each cell whether any muck is in the chunk's way there. A Prospect goes by
// the `stuck` muck alone, but the winch counts the other loose chunks too. A chunk's `shape` has
// the offset of each of its cells from the first, and its `place` is the cell that the first is in.
import ../rules/chains { is_joined }
import ../rules/grid { Cell, are_neighbors, cell_count, columns }
import ../rules/ground { Plan, takes_chunks }
import ./layout { outfall }

part lemmas/escape

pub table Prospect | label: Str {
  gets_away        | "can get away"
  blocked          | "blocked"
  too_big          | "too big"
}

const nothing_stuck = List.filled(cell_count, false)

// From this cell on, the water runs to the left.
const lower_gallery = outfall.top.to_int_clamped() * columns

// Whether the walls and the obstacles leave room for all of a chunk in this place.
spec fn has_room(plan: Plan, obstacles: [Bool], shape: [Int], place: Int) -> Bool {
  every offset in shape {
    cell = place + offset
    0 <= cell < cell_count and plan[cell] is :tunnel | :outlet and obstacles.get(cell) == false
  }
}

spec fn places_with_room(plan: Plan, obstacles: [Bool], shape: [Int]) -> [Bool] {
  List.filled_by(cell_count, place => has_room(plan, obstacles, shape, place))
}

spec fn places_in_outlet(plan: Plan, shape: [Int]) -> [Bool] {
  List.filled_by(cell_count, place => every offset in shape { plan.get(place + offset) == :outlet })
}

// Whether a chunk could slide from this place until all of it is in the outlet, a cell at a time
// and without turning.
pub spec fn has_way_out(plan: Plan, obstacles: [Bool], shape: [Int], place: Cell) -> Bool {
  is_joined(places_with_room(plan, obstacles, shape), places_in_outlet(plan, shape), place)
}

spec fn only(start: Cell) -> [Bool] { List.filled_by(cell_count, place => place == start) }

// Whether it could slide from one place to another.
spec fn can_reach(plan: Plan, obstacles: [Bool], shape: [Int], start: Cell, place: Cell) -> Bool {
  is_joined(places_with_room(plan, obstacles, shape), only(start), place)
}

pub spec fn prospect_at(plan: Plan, stuck: [Bool], shape: [Int], place: Cell) -> Prospect {
  if has_way_out(plan, stuck, shape, place) { return :gets_away }
  if has_way_out(plan, nothing_stuck, shape, place) { :blocked } else { :too_big }
}

pub fn shape_of(cells: [Cell]) -> List<Int> {
  claim result.size == cells.size and every i, cell in cells { result[i] == cell - cells[0] }

  cells.map(cell => cell - cells[0])
}

// Every place that a chunk with no way out could reach.
pub data DeadEnd { shape: List<Int>, places: List<Cell>, prospect: Prospect }

// The cells that a chunk with no way out would end up in.
pub data Jam { cells: List<Cell>, prospect: Prospect }

// It jams at its furthest place along the tunnel, going by the sum of its cells' `distances`.
pub fn DeadEnd.jam(self, distances: [Int]) -> Jam {
  furthest = @places.max_by(place => @shape.sum(offset => distances[place + offset]))
    else panic("a chunk has room where it is")
  Jam { cells: @shape.map(offset => Cell(furthest + offset)), prospect: @prospect }
}

// Judges chunks, while the stuck muck stays as it is. It takes a long search to find that there's
// no way out, and fine chalk can leave hundreds of crumbs of one shape, so it remembers those.
pub type Scout {
  pub readonly plan: Plan,
  pub readonly stuck: List<Bool>,
  pub readonly dead_ends: List<DeadEnd> = [],
} where stuck.size == cell_count
  claim every end in @dead_ends {
    every place in end.places { end.prospect == prospect_at(@plan, @stuck, end.shape, place) }
  }
  claim every method { @plan == old @plan and @stuck == old @stuck }

pub fn Scout.new(plan: Plan, take stuck: List<Bool>) -> Scout { Scout { plan, stuck } }

pub fn Scout.judge(edit self, cells: [Cell]) -> Prospect {
  require cells.size > 0
  claim result == prospect_at(@plan, @stuck, shape_of(cells), cells[0])

  (shape, start) = (shape_of(cells), cells[0])
  for end in @dead_ends {
    if end.shape == shape and end.places.has(start) { return end.prospect }
  }

  places = confines(@plan, @stuck, shape, start) else return :gets_away
  prospect: Prospect = if prospect_if_clean(@plan, cells) == :too_big { :too_big } else { :blocked }
  proof way_is_shared(@plan, @stuck, @stuck, shape, start)
  proof way_is_shared(@plan, @stuck, nothing_stuck, shape, start)
  @dead_ends.push(DeadEnd { shape, places, prospect })
  prospect
}

// How a chunk in these cells would stand in a sewer with no stuck muck, where none is blocked.
pub fn prospect_if_clean(plan: Plan, cells: [Cell]) -> Prospect {
  require cells.size > 0
  claim result == prospect_at(plan, nothing_stuck, shape_of(cells), cells[0])

  if can_slide_out(plan, nothing_stuck, cells) { :gets_away } else { :too_big }
}

pub fn can_slide_out(plan: Plan, obstacles: [Bool], cells: [Cell]) -> Bool {
  require cells.size > 0 and obstacles.size == cell_count
  claim result == has_way_out(plan, obstacles, shape_of(cells), cells[0])

  confines(plan, obstacles, shape_of(cells), cells[0]) is none
}

// Every place that a chunk could reach, or none if it has a way out.
fn confines(plan: Plan, obstacles: [Bool], shape: [Int], start: Cell) -> List<Cell>? {
  require obstacles.size == cell_count
  claim (result is none) == has_way_out(plan, obstacles, shape, start)
  claim if result is some(places) {
    every place in 0..cell_count {
      places.has(place) == can_reach(plan, obstacles, shape, start, place)
    }
  }

  spec roomy = places_with_room(plan, obstacles, shape)
  spec outs = places_in_outlet(plan, shape)

  // The page is JavaScript, where a list of bytes is far quicker to make than one of Bools.
  var is_tried = List.filled(cell_count, u8(0)), waiting = List<Cell>(), places = List<Cell>()
  try_later(edit is_tried, edit waiting, start)
  while waiting.pop() is some(place) {
    invariant is_tried.size == cell_count and is_tried[start] != 0
    invariant every c in waiting { is_tried[c] != 0 }
    invariant every c in 0..cell_count {
      if is_tried[c] != 0 and roomy[c] {
        is_joined(roomy, only(start), c) and (waiting.has(c) or places.has(c))
      }
    }

    invariant every c in places {
      is_tried[c] != 0 and roomy[c] and not outs[c] and every next in 0..cell_count {
        if are_neighbors(c, next) { is_tried[next] != 0 }
      }
    }

    if not fits(plan, obstacles, shape, place) { continue }
    if is_in_outlet(plan, shape, place) {
      proof chains.root_is_joined(roomy, outs, place)
      proof way_is_shared(plan, obstacles, obstacles, shape, start)
      return none
    }

    places.push(place)
    prove every next in 0..cell_count {
      if are_neighbors(place, next) and roomy[next] { is_joined(roomy, only(start), next) }
    } by {
      chains.neighbor_is_joined(roomy, only(start), place, next)
    }

    // The last of these is tried first. Going with the stream soon finds a way, if there is one.
    ahead = if place < lower_gallery { 1 } else { -1 }
    try_later(edit is_tried, edit waiting, place - ahead)
    try_later(edit is_tried, edit waiting, place - columns)
    try_later(edit is_tried, edit waiting, place + columns)
    try_later(edit is_tried, edit waiting, place + ahead)
  }

  proof search_is_over(roomy, outs, start, places)
  places
}

fn fits(plan: Plan, obstacles: [Bool], shape: [Int], place: Cell) -> Bool {
  claim result == has_room(plan, obstacles, shape, place)

  for offset in shape {
    if not takes_chunks(plan, place + offset) or obstacles[place + offset] { return false }
  }

  true
}

fn is_in_outlet(plan: Plan, shape: [Int], place: Cell) -> Bool {
  for offset in shape {
    if plan[place + offset] != :outlet { return false }
  }

  true
}

fn try_later(edit is_tried: List<u8>, edit waiting: List<Cell>, place: Int) {
  if 0 <= place < cell_count and is_tried[place] == 0 {
    is_tried[place] = 1
    waiting.push(place)
  }
}
