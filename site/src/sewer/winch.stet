// The winch, which lifts a loose chunk up the manhole. What it lifts is hauled out.
import ../rules/berg { Berg, filled }
import ../rules/grid { Cell, cell_count, columns }
import ../rules/ground { Ground, Plan }
import ../rules/muck { Muck, is_hoisted }
import ../rules/pieces { Piece, fat_in_chunk }
import ./escape { can_slide_out, has_way_out, shape_of }
import ./layout { gate, middle_of, street_level }
import ./sewer { steps_per_second }

// A chunk of more cells than this is too heavy.
pub const most_cells = 30

pub const winding_seconds = 10
const winding_steps = winding_seconds * steps_per_second

// The cells before this one are above the street.
const underground = street_level.to_int_clamped() * columns

const is_gate = List.filled_by(cell_count, cell => gate.clearance(middle_of(cell)) > 0)

// Why the winch has nothing to lift.
pub type Snag = nothing_loose | too_heavy | no_way_up

// `load` is the chunk that it lifted last, which is only kept to be watched.
pub type Winch { pub readonly steps_left: Size = 0, pub readonly load: List<Piece> = [] }

pub fn Winch.new() -> Winch { Winch {} }

pub fn Winch.is_ready(self) -> Bool { @steps_left == 0 }

pub fn Winch.seconds_left(self) -> F32 { F32(@steps_left) / F32(steps_per_second) }

pub fn Winch.step(edit self) {
  if not @is_ready() { @steps_left -= 1 }
}

// Returns false if it lifts nothing.
pub fn Winch.lift(edit self, edit muck: Muck) -> Bool {
  claim result == ((old self).is_ready() and has_work((old muck).berg))
  claim if result {
    has_lifted_best(old muck, muck) and @steps_left == winding_steps
  } else {
    identical(muck, old muck) and identical(self, old self)
  }

  if not @is_ready() { return false }
  chunk = best_chunk(muck.berg) else return false
  (@load, @steps_left) = (muck.hoist(chunk), winding_steps)
  true
}

pub spec fn has_work(berg: Berg) -> Bool {
  any piece in berg.loose { can_lift(berg, piece.chunk) }
}

// Whether one chunk has been hauled out, which of all that could be lifted had the most fat.
pub spec fn has_lifted_best(before: Muck, after: Muck) -> Bool {
  any piece in before.berg.loose {
    is_best(before.berg, piece.chunk) and is_hoisted(before, after, piece.chunk)
  }
}

spec fn is_best(berg: Berg, chunk: Int) -> Bool {
  can_lift(berg, chunk) and every other in berg.loose {
    if can_lift(berg, other.chunk) {
      fat_in_chunk(berg.loose, other.chunk) <= fat_in_chunk(berg.loose, chunk)
    }
  }
}

// A chunk never passes a gap that it can't fit through, even on the winch.
spec fn can_lift(berg: Berg, chunk: Int) -> Bool {
  cells = berg.cells_of(chunk)
  0 < cells.size <= 30
    and has_way_out(hoistway(berg.plan), other_muck(berg, chunk), shape_of(cells), cells[0])
}

fn best_chunk(berg: Berg) -> Int? {
  claim (result is none) == not has_work(berg)
  claim if result is some(chunk) {
    is_best(berg, chunk) and any piece in berg.loose { piece.chunk == chunk }
  }

  plan = hoistway(berg.plan)
  chunks = Set.of(berg.loose.map(piece => piece.chunk))
  var best: Int? = none
  for chunk in chunks {
    invariant if best is some(found) {
      can_lift(berg, found) and any piece in berg.loose { piece.chunk == found }
    }

    invariant every piece in berg.loose {
      if not _rest.has(piece.chunk) and can_lift(berg, piece.chunk) {
        best is some(found)
          and fat_in_chunk(berg.loose, piece.chunk) <= fat_in_chunk(berg.loose, found)
      }
    }

    if best is some(other) and berg.fat_of(other) >= berg.fat_of(chunk) { continue }
    cells = berg.cells_of(chunk)
    if cells.size <= most_cells and can_slide_out(plan, other_muck(berg, chunk), cells) {
      best = chunk
    }
  }

  best
}

// The sewer as a chunk on the winch finds it. It can go in the waterways too, though not under the
// gate, and its way out is onto the street.
fn hoistway(plan: Plan) -> Plan {
  claim every cell in 0..cell_count {
    result[cell] != :waterway
      and (result[cell] == :wall) == (plan[cell] == :wall or is_gate[cell])
      and (result[cell] == :outlet) == (result[cell] != :wall and cell < underground)
  }

  List.filled_by(cell_count, cell => {
    if plan[cell] == :wall or is_gate[cell] { return Ground.wall }
    if cell < underground { :outlet } else { :tunnel }
  })
}

// Says of each cell whether it has stuck muck, or a piece of any other chunk.
fn other_muck(berg: Berg, chunk: Int) -> List<Bool> {
  claim result.size == cell_count
  claim every cell in 0..cell_count {
    result[cell]
      == (berg.is_stuck(cell)
        or any piece in berg.loose { piece.cell == cell and piece.chunk != chunk })
  }

  var is_taken = filled(berg.stuck)
  for piece in berg.loose {
    if piece.chunk != chunk { is_taken[piece.cell] = true }
  }

  is_taken
}

// This is for a berg in which the winch has found nothing.
pub fn snag_in(berg: Berg) -> Snag {
  if berg.loose.is_empty() { return :nothing_loose }
  is_any_light = berg.loose.any(piece => berg.cells_of(piece.chunk).size <= most_cells)
  if is_any_light { :no_way_up } else { :too_heavy }
}
