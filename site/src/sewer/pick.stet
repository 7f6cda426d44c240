// The pick. The player chalks a line, and the pick works along it a cell at a time. What it chips
// off is hauled out.
import shading { Vec2 }
import ../rules/aftermath { ends_the_same }
import ../rules/berg { Berg, is_cut }
import ../rules/chalk { Maker, Mark, has_mark }
import ../rules/grid { Cell, Direction }
import ../rules/load { Load }
import ../rules/muck { Muck, is_only_chalked, marks_left }
import ./layout { middle_of }

// How long a chip takes to be thrown up to the street.
pub const flight_seconds: F32 = 1.1

pub data Chip { from: Vec2, age: F32 = 0 }

// `swing` goes from 0 to 1 during a blow.
pub type Pick { pub readonly swing: F32 = 0, pub readonly chips: List<Chip> = [] }

pub fn Pick.new() -> Pick { Pick {} }

pub fn chalk(edit muck: Muck, cells: [Cell], maker: Maker) {
  claim has_chalked(muck, cells)
  claim is_only_chalked(old muck, muck) and (old muck.marks).is_prefix_of(muck.marks)
  claim every mark in muck.marks[(old muck.marks).size..] { mark.maker == maker }

  for cell in cells {
    targets: List<Cell> = if muck.berg.plan[cell] == :wall {
      beside_wall(muck.berg, cell)
    } else {
      [cell]
    }

    for target in targets { muck.mark(Mark { cell: target, maker }) }
  }
}

// Whether all the muck in these cells is marked, whether it's stuck or loose.
pub spec fn has_chalked(muck: Muck, cells: [Cell]) -> Bool {
  every cell in cells { not muck.berg.has_muck(cell) or has_mark(muck.marks, cell) }
}

// A line that strays onto the brickwork marks the muck next to it, so a wall is easy to follow.
// These are the nearest cells of the tunnel, of which a brick at a step has two.
fn beside_wall(berg: Berg, cell: Cell) -> List<Cell> {
  for distance in 1..=2 {
    near = Direction.all
      .filter_map(way => Cell.of(cell + way.offset * distance))
      .filter(other => berg.plan[other] == :tunnel)
    if not near.is_empty() { return near }
  }

  []
}

pub fn Pick.step(edit self, edit muck: Muck, seconds: F32) {
  spec before = (old muck).berg

  // The pick only cuts at the oldest mark, which goes only once its muck has.
  claim identical(muck, old muck)
    or ((old muck).marks.first() is some(oldest)
      and is_cut(before, muck.berg, oldest.cell, before.load_at(oldest.cell))
      and muck.marks == marks_left((old muck).marks, muck.berg, oldest.cell))

  // So it never changes the forecast.
  claim identical(muck, old muck) or ends_the_same(old muck, muck)

  for edit chip in @chips { chip.age += seconds }
  @chips.retain(chip => chip.age < flight_seconds)

  cell = muck.marks.first()?.cell else {
    @swing = 0
    return
  }

  load = muck.berg.load_at(cell)
  @swing += seconds / seconds_to_cut(load)
  if @swing < 1 { return }
  _ = muck.chip(cell, load)
  proof aftermath.a_blow_changes_no_end(old muck, muck, cell, load)
  @chips.push(Chip { from: middle_of(cell) })
  @swing = 0
}

// Hard fat takes longer, and so does sawing through a rag.
fn seconds_to_cut(load: Load) -> F32 {
  0.06 + F32(load.fat) * 0.017 + F32(min(load.fiber, 2)) * 0.06
}
