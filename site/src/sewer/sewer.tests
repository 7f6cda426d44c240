import ../rules/grid { cell_at, column_of, row_of }
import ../rules/load { Load }
import ../rules/sketch { everything }

pub fn run(edit sewer: Sewer, seconds: Int) {
  for _ in 0..seconds * steps_per_second { sewer.step() }
}

// A sewer with water running through it, and no fatberg.
pub fn clean_sewer(street: Street) -> Sewer {
  var sewer = Sewer(street, 1)
  for cell, load in copy sewer.sewage.muck.berg.stuck {
    if not load.is_empty() { _ = sewer.sewage.muck.chip(cell, everything) }
  }

  sewer
}

// Hangs a block of hard fat from the roof of the upper gallery by a rag, and then cuts the rag.
pub fn drop_block(edit sewer: Sewer, width: Int, height: Int) {
  edit muck = sewer.sewage.muck
  for row in 30..33 { _ = muck.lay(cell_at(88, row), Load { fiber: 1 }) }
  for row in 33..33 + height {
    for column in 88..88 + width { expect muck.lay(cell_at(column, row), Load { fat: 12 }) }
  }

  for row in reverse 30..33 { _ = muck.chip(cell_at(88, row), everything) }
  expect muck.berg.loose.size == width * height
}

test "a small chunk rides round the bend and away to the river" {
  var sewer = clean_sewer(:dripping_lane)
  drop_block(edit sewer, 4, 4)
  run(edit sewer, 1)
  expect sewer.chunks.by_number.size == 1
    and sewer.chunks.by_number.all((_, chunk) => chunk.if_clean == :gets_away)

  for _ in 0..25 {
    if sewer.chunks.escaped == 0 { run(edit sewer, 1) }
  }

  expect sewer.chunks.runaways.any(runaway => runaway.pieces.size == 16)
  expect sewer.sewage.muck.past_outlet >= 16 * 12
}

test "a long chunk jams the bend, and sets there" {
  var sewer = clean_sewer(:dripping_lane)
  drop_block(edit sewer, 14, 5)
  run(edit sewer, 1)
  expect sewer.chunks.by_number.all((_, chunk) => chunk.if_clean == :too_big)

  run(edit sewer, 35)
  berg = sewer.sewage.muck.berg
  expect berg.loose.size < 70
  hard = List.filled_by(berg.stuck.size, cell => cell).filter(cell => berg.stuck[cell].fat >= 10)
  expect hard.count(cell => column_of(cell) > 100 and row_of(cell) < 52) >= 60
}

// How much water is going along a stretch of the upper gallery, in cells a second.
fn flow_in_gallery(sewer: Sewer) -> Int {
  in_gallery = sewer.sewage.water.drops.filter(drop => 35 < drop.at.x < 55 and 29 < drop.at.y < 46)
  in_gallery.sum(drop => drop.velocity.x.round().to_int_clamped(-99, 99)) / (20 * 3)
}

test "a shut gate saves up water without flooding the street, and opening it sends a surge" {
  var sewer = clean_sewer(:dripping_lane)
  run(edit sewer, 12)
  usual_flow = flow_in_gallery(sewer)
  expect sewer.gauges.flush_saved() < 0.6

  sewer.gate.is_shut = true
  run(edit sewer, 4)
  expect flow_in_gallery(sewer) < usual_flow / 2
  run(edit sewer, 12)
  expect sewer.gauges.flush_saved() > 0.95 and sewer.gauges.flooded_seconds == 0

  sewer.gate.is_shut = false
  run(edit sewer, 2)
  expect flow_in_gallery(sewer) > usual_flow * 2
}

test "left alone, the fatberg grows and the water climbs to the street" {
  set_time_limit(240s)
  var sewer = Sewer(:dripping_lane, each(1, 2, 3))
  at_first = sewer.sewage.muck.tally().stuck
  run(edit sewer, 30)
  expect sewer.gauges.flooded_seconds == 0 and sewer.sewage.muck.hauled == 0

  // When the flood comes is down to chance. It's most often in the second minute.
  while not (sewer.gauges.is_flooding() and sewer.sewage.muck.hauled > 0)
      and sewer.seconds() < 240 {
    run(edit sewer, 1)
  }

  expect sewer.sewage.muck.hauled > 0  // No pick has been swung, so that's what ran off the street.
  expect sewer.gauges.is_flooding() and sewer.sewage.muck.tally().stuck > at_first + 200
}

test "the duck sails through a clean sewer, and comes back at the inlet" {
  var sewer = clean_sewer(:dripping_lane)
  while sewer.duck.body.at.y < layout.river_level and sewer.seconds() < 45 { sewer.step() }
  expect sewer.duck.body.at.y >= layout.river_level

  run(edit sewer, 4)
  expect sewer.duck.body.at.y < layout.cistern.bottom + 1
}
