// Holds the forecast up against what the pick really leaves, and against a slow search for a way
// out.
import ../rules/berg { Berg }
import ../rules/chalk { Mark }
import ../rules/grid { Direction, cell_at, cell_count }
import ../rules/ground { Plan }
import ../rules/sketch { everything, muck_of }
import ./chunks
import ./dice { Dice }
import ./pick { Pick }

const cave = """
  ##############
  #..~....~....#
  #.oooo.oooo..#
  #.oooo.oo~o..#
  #.o.oooo.oo..#
  #..........oo#
  #oo.......ooo#
  #####....#####
  #>>>>...o#
  #>>>>....#
  #>>>>....#
  ##########
  """

fn one_of<T: Copy>(items: [T], edit dice: Dice) -> T {
  items[(dice.roll() * F32(items.size)).to_int_clamped(0, items.size - 1)]
}

fn cells_with_muck(berg: Berg) -> List<Cell> {
  List
    .filled_by(cell_at(0, 12), cell => Cell(cell))
    .filter(cell => not berg.load_at(cell).is_empty())
}

fn drift(edit muck: Muck, edit dice: Dice) {
  for _ in 0..4 {
    if muck.berg.loose.is_empty() { return }
    _ = muck.move_chunk(one_of(muck.berg.loose, edit dice).chunk, one_of(Direction.all, edit dice))
  }
}

// Some of the cave's muck has already been cut loose and has drifted, and some is chalked.
fn chalked_cave(edit dice: Dice) -> Muck {
  var muck = muck_of(cave)
  for _ in 0..dice.about(dice.roll() * 8) {
    _ = muck.chip(one_of(cells_with_muck(muck.berg), edit dice), everything)
    drift(edit muck, edit dice)
  }

  for _ in 0..=dice.about(dice.roll() * 16) {
    muck.mark(Mark { cell: one_of(cells_with_muck(muck.berg), edit dice), maker: :stroke(1) })
  }

  muck
}

// A bit of muck is known by the cell that it was first in, wherever it has drifted to.
fn home_of(berg: Berg, cell: Cell) -> Cell {
  berg.loose.first_where(piece => piece.cell == cell)?.home else cell
}

fn homes_of(berg: Berg, groups: [List<Cell>]) -> List<List<Cell>> {
  groups.map(cells => cells.map(cell => home_of(berg, cell)).sorted()).sorted()
}

// Slides the whole shape about, and returns its cells in each place that it gets to.
fn slide(plan: Plan, is_in_the_way: fn(Cell) -> Bool, cells: List<Cell>) -> List<List<Cell>> {
  var shapes: List<List<Cell>> = [cells], done = 0
  while done < shapes.size {
    shape = copy shapes[done]
    for way in Direction.all {
      moved = shape.map(cell => Cell(cell + way.offset))
      if moved.all(cell => plan[cell] != :wall and not is_in_the_way(cell)) {
        shapes.push_unique(moved)
      }
    }

    done += 1
  }

  shapes
}

fn gets_out(plan: Plan, shapes: [List<Cell>]) -> Bool {
  shapes.any(shape => shape.all(cell => plan[cell] == :outlet))
}

// In the cave, a cell counts as further along the later it comes in reading order.
const distances = List.filled_by(cell_count, cell => cell)

test "finishing the chalk leaves just what was forecast, however the chunks drift meanwhile" {
  set_time_limit(5m)
  var kinds = List<Prospect>()
  for seed in 0..300 {
    var dice = Dice(seed), pick = Pick()
    before = chalked_cave(edit dice)
    forecast = Forecast(before)

    // A step of a second is a whole blow.
    var muck = copy before
    while not muck.marks.is_empty() {
      drift(edit muck, edit dice)
      pick.step(edit muck, 1)
    }

    berg = muck.berg
    loose = chunks.prospects(berg).keys().map(chunk => berg.cells_of(chunk))
    expect homes_of(berg, loose) == homes_of(before.berg, forecast.chunks.map(chunk => chunk.cells))
    expect forecast.stuck == List.filled_by(cell_count, cell => berg.is_stuck(cell))

    var fat_left = muck.tally().stuck, jams = List<List<Cell>>()
    for chunk in forecast.chunks {
      reached = slide(berg.plan, cell => berg.is_stuck(cell), chunk.cells)
      gets_away = gets_out(berg.plan, reached)
      expect (chunk.prospect == :gets_away) == gets_away
      expect (chunk.prospect == :too_big)
        == not gets_out(berg.plan, slide(berg.plan, _ => false, chunk.cells))
      if not gets_away {
        fat_left += chunk.cells.sum(cell => before.berg.load_at(cell).fat)
      }

      if not gets_away and reached.max() is some(furthest) { jams.push_unique(furthest) }
      kinds.push(chunk.prospect)
    }

    expect forecast.fat_left(before) == fat_left
    expect forecast.dead_ends.map(end => end.jam(distances).cells) == jams
  }

  // Every kind came up.
  expect Prospect.all.all(kind => kinds.count(other => other == kind) >= 30)
}
