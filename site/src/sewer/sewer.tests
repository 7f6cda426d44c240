import ../rules/grid { cell_at, column_of, row_of }
import ../rules/load { Load }
import ../rules/sketch { everything }

pub fn run(edit sewer: Sewer, seconds: Int) {
  for _ in 0..seconds * steps_per_second { sewer.step() }
}

// A sewer with water running through it, and no fatberg.
pub fn clean_sewer(street: Street) -> Sewer {
  var sewer = Sewer(street, 1)
  for cell, load in copy sewer.sewage.muck.berg.stuck {
    if not load.is_empty() { _ = sewer.sewage.muck.chip(cell, everything) }
  }

  sewer
}

// Hangs a block of hard fat from the roof of the upper gallery by a rag, and then cuts the rag.
pub fn drop_block(edit sewer: Sewer, width: Int, height: Int) {
  edit muck = sewer.sewage.muck
  for row in 30..33 { _ = muck.lay(cell_at(88, row), Load { fiber: 1 }) }
  for row in 33..33 + height {
    for column in 88..88 + width { expect muck.lay(cell_at(column, row), Load { fat: 12 }) }
  }

  for row in reverse 30..33 { _ = muck.chip(cell_at(88, row), everything) }
  expect muck.berg.loose.size == width * height
}

test "a small chunk rides round the bend and away to the river" {
  var sewer = clean_sewer(:dripping_lane)
  drop_block(edit sewer, 4, 4)
  run(edit sewer, 1)
  expect sewer.chunks.by_number.size == 1
    and sewer.chunks.by_number.all((_, chunk) => chunk.will_fit)

  for _ in 0..25 {
    if sewer.chunks.escaped == 0 { run(edit sewer, 1) }
  }

  expect sewer.chunks.runaways.any(runaway => runaway.pieces.size == 16)
  expect sewer.sewage.muck.past_outlet >= 16 * 12
}

test "a long chunk jams the bend, and sets there" {
  var sewer = clean_sewer(:dripping_lane)
  drop_block(edit sewer, 14, 5)
  run(edit sewer, 1)
  expect sewer.chunks.by_number.all((_, chunk) => not chunk.will_fit)

  run(edit sewer, 25)
  berg = sewer.sewage.muck.berg
  expect berg.loose.size < 70
  hard = List.filled_by(berg.stuck.size, cell => cell).filter(cell => berg.stuck[cell].fat >= 10)
  expect hard.count(cell => column_of(cell) > 100 and row_of(cell) < 52) >= 60
}
