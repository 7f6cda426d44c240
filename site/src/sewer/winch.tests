import ../rules/grid { cell_at, row_of }
import ../rules/load { Load }
import ../rules/sketch { everything }
import ./street { Street }

const rag = Load { fiber: 1 }

// A loose chunk, whose top left is in this column and row. `shape` has an o for each of its cells.
data Lump { column: Int, row: Int, shape: Text, fat: Size = 1 }

fn block(width: Int, height: Int) -> Text { "{"o".repeat(width)}\n".repeat(height) }

fn Lump.cells(self) -> List<Cell> {
  var cells = List<Cell>()
  for down, line in @shape.lines() {
    for across, mark in line.bytes {
      if mark == 'o' { cells.push(cell_at(@column + across, @row + down)) }
    }
  }

  cells
}

// Hangs each lump from the roof of a clean street by a rope of rags, and then cuts the rope away.
fn street_with(lumps: [Lump], street: Street = :dripping_lane) -> Muck {
  var muck = Muck(layout.plan(street.rings()))
  for lump in lumps {
    var rope = List<Cell>(), above: Cell = lump.cells()[0] - columns
    while muck.berg.plan[above] == :tunnel {
      rope.insert(0, above)
      above -= columns
    }

    for cell in rope { expect muck.lay(cell, rag) }
    var waiting = lump.cells()
    for _ in lump.cells() {
      waiting.retain(cell => not muck.lay(cell, Load { fat: lump.fat }))
    }

    for cell in rope { _ = muck.chip(cell, everything) }
  }

  expect muck.berg.loose.size == lumps.sum(lump => Int(lump.cells().size))
  muck
}

// The fat that one lift hauls out, or else why there's none.
fn haul_from(take muck: Muck) -> (Int, Snag?) {
  var winch = Winch()
  is_lifted = winch.lift(edit muck)
  expect winch.is_ready() != is_lifted
  (muck.hauled, if is_lifted { none } else { snag_in(muck.berg) })
}

// Builds a wall of rags down a column of the upper gallery, with a gap in these rows.
fn dam(edit muck: Muck, column: Int, gap: [Int]) {
  cells = List.filled_by(20, k => cell_at(column, 27 + k)).filter(cell => not gap.has(row_of(cell)))
  for cell in cells + cells.reversed() { _ = muck.lay(cell, rag) }
}

test "it takes the chunk with the most fat, and not the one with the most cells" {
  lumps = [
    Lump { column: 50, row: 33, shape: block(3, 3), fat: 2 },
    Lump { column: 70, row: 33, shape: block(2, 2), fat: 5 },
    Lump { column: 90, row: 34, shape: block(1, 1), fat: 12 },
  ]

  expect haul_from(street_with(lumps)) == (20, none)
  expect haul_from(street_with(lumps.reversed())) == (20, none)
}

test "on a tie it takes just one" {
  twins = [50, 70].map(column => Lump { column, row: 33, shape: block(2, 2) })
  expect haul_from(street_with(twins)) == (4, none)
}

test "30 cells can be lifted in any street, and 31 are too heavy" {
  street = each(Street.all)
  light = Lump { column: 50, row: 32, shape: block(4, 7) + "oo" }
  heavy = Lump { column: 70, row: 33, shape: block(4, 7) + "ooo" }
  expect haul_from(street_with([heavy], street: street)) == (0, :too_heavy)
  expect haul_from(street_with([heavy, light], street: street)) == (30, none)
}

test "stuck muck is never lifted, and a loose rag is" {
  var muck = street_with([])
  dam(edit muck, 50, [])
  expect haul_from(muck) == (0, :nothing_loose)

  _ = muck.chip(cell_at(50, 34), everything)
  _ = muck.chip(cell_at(50, 37), everything)
  expect muck.berg.loose.size == 2 and haul_from(muck) == (0, none)
}

test "a chunk that's wider than the manhole stays, and a leaner one that fits goes instead" {
  plank = Lump { column: 70, row: 34, shape: block(5, 1), fat: 9 }
  expect haul_from(street_with([plank])) == (0, :no_way_up)
  expect haul_from(street_with([plank, Lump { column: 50, row: 34, shape: block(4, 1) }]))
    == (4, none)
}

test "a chunk passes stuck muck only by a gap that it fits through" {
  var narrow = street_with([Lump { column: 70, row: 33, shape: block(2, 3) }]), wide = copy narrow
  dam(edit narrow, 50, [37, 38])
  dam(edit wide, 50, [37, 38, 39])
  expect haul_from(narrow) == (0, :no_way_up) and haul_from(wide) == (6, none)
}

test "a chunk doesn't pass through another that's in its way" {
  var muck = street_with([
    Lump { column: 70, row: 33, shape: block(1, 1), fat: 9 },
    Lump { column: 48, row: 37, shape: block(5, 1) },
  ])

  dam(edit muck, 50, [37])
  expect haul_from(muck) == (0, :no_way_up)
}

test "a chunk is fetched from the bend, and from the lower gallery" {
  (column, row) = each((118, 47), (60, 57))
  expect haul_from(street_with([Lump { column, row, shape: block(2, 2) }])) == (4, none)
}

test "after a lift it does nothing for 600 steps" {
  var muck = street_with([50, 70].map(column => Lump { column, row: 33, shape: block(2, 2) }))
  var winch = Winch()
  expect winch.lift(edit muck)
  for _ in 0..600 {
    expect not winch.lift(edit muck) and muck.hauled == 4
    winch.step()
  }

  expect winch.lift(edit muck) and muck.hauled == 8
}
