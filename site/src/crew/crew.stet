// A crew that does the work while the player watches. It has the player's tools and nothing more.
import shading { Vec2, direction }
import ../rules/grid { Cell }
import ../rules/muck { is_only_chalked }
import ../sewer/gauges { full_cistern }
import ../sewer/grease { soft_lump }
import ../sewer/layout { middle_of, street_level }
import ../sewer/sewer { Sewer, step_seconds }
import ./cuts

const pause_seconds: F32 = 0.3
const spray_seconds: F32 = 1.5

// A stranded chunk with fewer cells than this is left to float off or to set. A blocked street
// sheds such crumbs all the time, and the fat would grow faster than they could be cut up.
const crumb_cells = 8

// A flush would flood the street if the water were any higher than this.
const safe_level = street_level + 15

// `busy_seconds` is how long it will be until the crew looks for more to do. `spot` is where it's
// working.
pub type Crew { pub readonly spot: Vec2, is_spraying: Bool = false, busy_seconds: F32 = 0 }

pub fn Crew.new(spot: Vec2) -> Crew { Crew { spot } }

pub fn Crew.work(edit self, edit sewer: Sewer) {
  // It only sets the tools going. They do their work in the sewer's step, as they do for a player.
  claim is_only_chalked(old sewer.sewage.muck, sewer.sewage.muck)
  claim identical(sewer.sewage.water, old sewer.sewage.water)
  claim identical(sewer.chunks, old sewer.chunks)

  tend_gate(edit sewer)
  if sewer.sewage.muck.marks.first() is some(mark) {
    @spot = middle_of(mark.cell)
  } else {
    @busy_seconds -= step_seconds
  }

  if @busy_seconds < 0 { @find_work(edit sewer) }
  sewer.spray_at = if @is_spraying { @spot + direction(sewer.seconds() * 5) * 1.5 } else { none }
}

fn Crew.find_work(edit self, edit sewer: Sewer) {
  (@is_spraying, @busy_seconds) = (false, pause_seconds)
  if chunk_to_halve(sewer) is some(cells) { return sewer.chalk(cuts.halving(cells), :crew) }

  berg = sewer.sewage.muck.berg
  slab = cuts.best_slab(berg) else return
  is_soft =
    slab.edge.all(cell => berg.stuck[cell].fat <= soft_lump + 1 and berg.stuck[cell].fiber == 0)
  if is_soft and slab.edge.first() is some(cell) and middle_of(cell) != @spot {
    (@spot, @is_spraying, @busy_seconds) = (middle_of(cell), true, spray_seconds)
  } else {
    sewer.chalk(slab.edge, :crew)
  }
}

// A chunk that has been getting nowhere. One that isn't too big may yet move on, so it gets longer.
fn chunk_to_halve(sewer: Sewer) -> List<Cell>? {
  for number, chunk in sewer.chunks.by_number {
    patience: F32 = if chunk.if_clean == :too_big { 1 } else { 5 }
    if chunk.motion.idle_seconds < patience { continue }
    cells = sewer.sewage.muck.berg.cells_of(number)
    is_crumb = chunk.if_clean != :too_big and cells.size < crumb_cells
    if not cells.is_empty() and not is_crumb { return cells }
  }

  none
}

// Saves up a flush whenever there's room for one, and lets it go when the cistern is full.
fn tend_gate(edit sewer: Sewer) {
  if sewer.gate.is_shut {
    sewer.gate.is_shut = sewer.gauges.flush_saved() < full_cistern
  } else {
    is_needed = sewer.chunks.by_number.any((_, chunk) => chunk.motion.idle_seconds > 2)
    sewer.gate.is_shut =
      is_needed and sewer.gauges.manhole_level > safe_level and sewer.gauges.flush_saved() < 0.5
  }
}
