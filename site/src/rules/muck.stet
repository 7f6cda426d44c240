// Accounts for every unit of fat. Other modules can only change a Muck through these methods, so
// its rules hold whatever the water, the tools and the player do.
import ./berg { Berg, is_cut, keeps_stuck_muck, moves_nothing }
import ./chalk { Maker, Mark, are_distinct, has_mark }
import ./grid { Cell, Direction, cell_count }
import ./ground { Plan }
import ./load { Load }
import ./pieces { Piece, fat_in, fat_in_chunk, is_all_but, is_in, keep_their_bonds }

// `afloat` has what each drop of water carries. `marks` has the chalk, in the order that it's to be
// cut. The last three fields count units of fat.
pub type Muck {
  pub readonly berg: Berg,
  pub readonly afloat: List<Load> = [],
  pub readonly marks: List<Mark> = [],
  pub readonly poured: Int = 0,
  pub readonly hauled: Int = 0,
  pub readonly past_outlet: Int = 0,
}
  // Every unit of fat is floating, stuck, hauled out or past the outlet.
  claim @poured == @afloat.sum(load => load.fat) + @berg.fat() + @hauled + @past_outlet
  claim every method except [pour, lay] { @poured == old @poured }
  // Fat that has left the sewer never comes back.
  claim every method { goes_on_from(old self, self) }
  // It's hauled out only as a chip, a hoisted chunk or a spill, and passes the outlet only in a
  // drop or a chunk.
  claim every method except [chip, hoist, drain] { @hauled == old @hauled }
  claim every method except [discharge, drain] { @past_outlet == old @past_outlet }
  claim every method except [pour, drain, settle, scour] { @afloat == old @afloat }
  // Only a chip or a scour cuts, and nothing that's loose moves, splits or merges on the side.
  claim every method except [chip, scour] { keeps_stuck_muck(old @berg.stuck, @berg.stuck) }
  claim every method except [move_chunk] {
    moves_nothing(old @berg, @berg) and keep_their_bonds(old @berg.loose, @berg.loose)
  }
  // Each mark is on muck, and no muck is marked twice.
  claim every mark in @marks { @berg.has_muck(mark.cell) }
  claim are_distinct(@marks)
  // Each of these says what it does to the chalk.
  claim every method except [mark, rub_out, rub_out_by, scour, chip, move_chunk, discharge, hoist] {
    @marks == old @marks
  }

// The walls are the same, and nothing that was poured, hauled out or past the outlet is forgotten.
// Code that swapped a Muck for another could break this without calling any of its methods.
pub spec fn goes_on_from(before: Muck, after: Muck) -> Bool {
  after.berg.plan == before.berg.plan
    and after.poured >= before.poured
    and after.hauled >= before.hauled
    and after.past_outlet >= before.past_outlet
}

pub data Tally { floating: Int, stuck: Int, hauled: Int, past_outlet: Int }

// Where a drop of water leaves. What's spilled on the street is shoveled up and hauled away.
pub type Exit = outlet | street

pub fn Muck.new(plan: Plan) -> Muck { Muck { berg: Berg(plan) } }

// A loose chunk counts as floating.
pub fn Muck.tally(self) -> Tally {
  claim result.floating + result.stuck + result.hauled + result.past_outlet == @poured
  claim result.stuck == @berg.stuck.sum(load => load.fat)
  claim result.hauled == @hauled and result.past_outlet == @past_outlet

  Tally {
    floating: @afloat.sum(load => load.fat) + @berg.loose.sum(piece => piece.load.fat),
    stuck: @berg.stuck.sum(load => load.fat),
    hauled: @hauled,
    past_outlet: @past_outlet,
  }
}

// Puts muck straight on the wall, as if it had been poured long ago.
pub fn Muck.lay(edit self, cell: Cell, load: Load) -> Bool {
  claim @poured == old @poured + (if result { load.fat } else { 0 })

  if not @berg.stick(cell, load) { return false }
  @poured += load.fat
  true
}

// Adds a drop, which comes last in `afloat`.
pub fn Muck.pour(edit self, load: Load) {
  claim @poured == old @poured + load.fat and @afloat == old @afloat + [load]

  @afloat.push(load)
  @poured += load.fat
}

// Removes a drop. The last one takes its place in `afloat`.
pub fn Muck.drain(edit self, drop: Size, exit: Exit) {
  spec fat = (old @afloat)[drop].fat

  claim @hauled == old @hauled + (if exit == :street { fat } else { 0 })
  claim @past_outlet == old @past_outlet + (if exit == :outlet { fat } else { 0 })
  claim @afloat.size == old @afloat.size - 1
  claim every i, load in @afloat {
    load == (old @afloat)[if i == drop { Int(@afloat.size) } else { i }]
  }

  load = @afloat.swap_remove(drop)
  match exit {
    :outlet => @past_outlet += load.fat
    :street => @hauled += load.fat
  }
}

// Has a drop leave some of its load in a cell, if it can stick there.
pub fn Muck.settle(edit self, drop: Size, cell: Cell, wanted: Load) {
  claim @afloat == (old @afloat).with_item_at(drop, @afloat[drop])
  claim @berg.stuck == (old @berg.stuck).with_item_at(cell, @berg.stuck[cell])
  claim @berg.loose == old @berg.loose

  load = @afloat[drop].remove(wanted)
  if not @berg.stick(cell, load) { @afloat[drop].add(load) }
}

// Has a drop take a bite out of a cell, and carry it off.
pub fn Muck.scour(edit self, drop: Size, cell: Cell, bite: Load) {
  claim @afloat == (old @afloat).with_item_at(drop, @afloat[drop])
  claim is_cut(old @berg, @berg, cell, bite)
  claim @marks == marks_left(old @marks, @berg, cell)

  removed = cut(edit @berg, edit @marks, cell, bite)
  @afloat[drop].add(removed)
}

// Takes a bite out of a cell and hauls it out. Returns what there was.
pub fn Muck.chip(edit self, cell: Cell, bite: Load) -> Load {
  claim @hauled == old @hauled + result.fat
  claim is_cut(old @berg, @berg, cell, bite)
  claim @marks == marks_left(old @marks, @berg, cell)

  removed = cut(edit @berg, edit @marks, cell, bite)
  @hauled += removed.fat
  removed
}

// A mark goes at once with the last of its muck, before any other can take that cell.
fn cut(edit berg: Berg, edit marks: List<Mark>, cell: Cell, bite: Load) -> Load {
  removed = berg.cut(cell, bite)
  if berg.load_at(cell).is_empty() { marks.retain(mark => mark.cell != cell) }
  removed
}

// The marks that outlast a cut in this cell.
pub spec fn marks_left(marks: [Mark], after: Berg, cell: Cell) -> [Mark] {
  if after.has_muck(cell) { marks } else { marks.filter(mark => mark.cell != cell) }
}

// Whether a chunk has moved by this many cells with its marks, which keep their turns, and every
// other piece and mark is where it was.
pub spec fn has_drifted(before: Muck, after: Muck, chunk: Int, offset: Int) -> Bool {
  after.berg.loose.size == before.berg.loose.size
    and after.marks.size == before.marks.size
    and (every i, piece in before.berg.loose {
      after.berg.loose[i].cell == piece.cell + (if piece.chunk == chunk { offset } else { 0 })
        and after.berg.loose[i].chunk == piece.chunk
    })
    and every i, mark in before.marks {
      step = if is_in(before.berg.loose, chunk, mark.cell) { offset } else { 0 }
      after.marks[i].cell == mark.cell + step and after.marks[i].maker == mark.maker
    }
}

pub fn Muck.move_chunk(edit self, chunk: Int, direction: Direction) -> Bool {
  claim result == (old @berg).fits(chunk, direction.offset)
  claim has_drifted(old self, self, chunk, if result { direction.offset } else { 0 })
  claim @berg.stuck == old @berg.stuck

  cells = @berg.cells_of(chunk)
  if not @berg.move_chunk(chunk, direction) { return false }
  chalk.carry(edit @marks, cells, direction.offset)
  true
}

pub fn Muck.set_chunk(edit self, chunk: Int) -> Bool {
  claim every cell in 0..cell_count {
    @berg.stuck[cell] == (old @berg.stuck)[cell] or is_in(old @berg.loose, chunk, cell)
  }

  @berg.set_chunk(chunk)
}

// Lets a chunk go if all of it has reached the outlet, and returns its pieces.
pub fn Muck.discharge(edit self, chunk: Int) -> List<Piece> {
  claim @past_outlet == old @past_outlet + fat_in(result)
  claim every piece in result {
    (old @berg.loose).has(piece) and @berg.plan[piece.cell] == :outlet
  }

  claim @marks == (old @marks).filter(mark => not result.any(piece => piece.cell == mark.cell))

  gone = @berg.discharge(chunk)
  @marks.retain(mark => not gone.any(piece => piece.cell == mark.cell))
  @past_outlet += gone.sum(piece => piece.load.fat)
  gone
}

// Whether all of a chunk has been hauled out with its chalk, and nothing else has changed.
pub spec fn is_hoisted(before: Muck, after: Muck, chunk: Int) -> Bool {
  is_all_but(chunk, before.berg.loose, after.berg.loose)
    and after.hauled == before.hauled + fat_in_chunk(before.berg.loose, chunk)
    and after.berg.fat() == before.berg.fat() - fat_in_chunk(before.berg.loose, chunk)
    and after.marks == before.marks.filter(mark => not is_in(before.berg.loose, chunk, mark.cell))
    and after.berg.stuck == before.berg.stuck
    and after.afloat == before.afloat
    and after.past_outlet == before.past_outlet
}

// Hauls a chunk out, and returns its pieces.
pub fn Muck.hoist(edit self, chunk: Int) -> List<Piece> {
  claim is_hoisted(old self, self, chunk)

  gone = @berg.hoist(chunk)
  prove every mark in @marks {
    gone.any(piece => piece.cell == mark.cell) == is_in(old @berg.loose, chunk, mark.cell)
  }

  @marks.retain(mark => not gone.any(piece => piece.cell == mark.cell))
  @hauled += gone.sum(piece => piece.load.fat)
  gone
}

// Chalks the muck in a cell, unless there's none or it's already marked. A new mark waits behind
// the old ones.
pub fn Muck.mark(edit self, mark: Mark) {
  spec is_new = (old @berg).has_muck(mark.cell) and not has_mark(old @marks, mark.cell)

  claim is_only_chalked(old self, self)
  claim @marks == if is_new { old @marks + [mark] } else { old @marks }

  if @berg.load_at(mark.cell).is_empty() or @marks.any(other => other.cell == mark.cell) { return }
  @marks.push(mark)
}

pub fn Muck.rub_out(edit self) {
  claim is_only_chalked(old self, self) and @marks.is_empty()

  @marks.clear()
}

pub fn Muck.rub_out_by(edit self, maker: Maker) {
  claim is_only_chalked(old self, self)
  claim @marks == (old @marks).filter(mark => mark.maker != maker)

  @marks.retain(mark => mark.maker != maker)
}

// Whether nothing has changed but the chalk.
pub spec fn is_only_chalked(before: Muck, after: Muck) -> Bool {
  identical(after.berg, before.berg)
    and after.afloat == before.afloat
    and after.poured == before.poured
    and after.hauled == before.hauled
    and after.past_outlet == before.past_outlet
}
