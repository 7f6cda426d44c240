import ../rules/grid { cell_at }
import ../rules/load { Load }
import ../rules/sketch { everything, lump, plan_of, sketch_of }
import ./sewer { step_seconds, steps_per_second }
import ./tank { empty_tank }

// A lump that has just been cut off the roof of a dry tank.
fn tank_with_chunk() -> Sewage {
  var tank = empty_tank()
  expect tank.muck.lay(cell_at(5, 1), lump) and tank.muck.lay(cell_at(5, 2), lump)
  _ = tank.muck.chip(cell_at(5, 1), everything)
  tank
}

test "a falling chunk is seen to move smoothly, and never by a whole cell at once" {
  var tank = tank_with_chunk(), chunks = Chunks(), last = vec2(5.5, 2.5)
  while tank.muck.berg.loose[0].cell != cell_at(5, 10) {
    chunks.step(edit tank, step_seconds)
    at = chunks.sightings(tank.muck.berg)[0].at
    expect at.x == 5.5 and last.y < at.y < last.y + 0.5
    last = at
  }
}

test "however long a step is, a chunk moves by one cell at most" {
  var tank = tank_with_chunk(), chunks = Chunks()
  chunks.step(edit tank, 1)
  expect tank.muck.berg.loose[0].cell == cell_at(5, 3)
  expect chunks.sightings(tank.muck.berg)[0].at == vec2(5.5, 3.5)
}

fn run(edit chunks: Chunks, edit tank: Sewage, seconds: F32) {
  for _ in 0..(seconds * F32(steps_per_second)).round().to_int_clamped() {
    chunks.step(edit tank, step_seconds)
  }
}

// Two lumps side by side in the second row, which have just been cut off the roof.
fn tank_with_slab(sketch: Str) -> Sewage {
  var tank = Sewage(plan_of(sketch))
  expect tank.muck.lay(cell_at(2, 1), Load { fiber: 1 })
  expect tank.muck.lay(cell_at(2, 2), lump) and tank.muck.lay(cell_at(3, 2), lump)
  _ = tank.muck.chip(cell_at(2, 1), everything)
  expect tank.muck.berg.loose.size == 2
  tank
}

const box = """
  ######
  #....#
  #....#
  #....#
  ######
  """

test "a chunk that gets nowhere sets where it lies after 14 seconds, and no sooner" {
  var tank = tank_with_slab(box), chunks = Chunks()
  run(edit chunks, edit tank, 13.9)
  expect sketch_of(tank.muck.berg, 6, 5) == "######\n#....#\n#....#\n#.aa.#\n######"

  run(edit chunks, edit tank, 0.2)
  expect sketch_of(tank.muck.berg, 6, 5) == "######\n#....#\n#....#\n#.oo.#\n######"
  expect chunks.by_number.is_empty()
}

test "cutting a piece off a chunk starts its 14 seconds again" {
  var tank = tank_with_slab(box), chunks = Chunks()
  run(edit chunks, edit tank, 10)
  _ = tank.muck.chip(cell_at(3, 3), everything)
  run(edit chunks, edit tank, 13.9)
  expect tank.muck.berg.loose.size == 1

  run(edit chunks, edit tank, 0.2)
  expect tank.muck.berg.is_stuck(cell_at(2, 3))
}

test "a chunk with nothing to stick to stays loose, and sets as soon as it has something" {
  var tank = tank_with_slab("######\n#....#\n#....#\n#||||#\n######"), chunks = Chunks()
  run(edit chunks, edit tank, 40)
  expect tank.muck.berg.loose.size == 2

  expect tank.muck.lay(cell_at(1, 2), lump)
  chunks.step(edit tank, step_seconds)
  expect sketch_of(tank.muck.berg, 6, 5) == "######\n#....#\n#ooo.#\n#||||#\n######"
}

test "a chunk that's partly in the outlet neither sets nor leaves" {
  var tank = tank_with_slab("######\n#....#\n#....#\n#..>>#\n######"), chunks = Chunks()
  run(edit chunks, edit tank, 40)
  expect sketch_of(tank.muck.berg, 6, 5) == "######\n#....#\n#....#\n#.aa>#\n######"
  expect tank.muck.tally().floating == 8 and chunks.escaped == 0
}

// A place in a block that's three cells wide and high.
type Within = Int where 0 <= it <= 2

test "the parts of a chunk that's cut in flight keep the place and the speed that they had" (
  cuts: [(Within, Within); 3],
  push: i8,
  cut_at: Within,
) {
  var whole = empty_tank(), chunks = Chunks()
  expect whole.muck.lay(cell_at(14, 1), lump)
  for k in 0..9 { expect whole.muck.lay(cell_at(14 + k % 3, 2 + k / 3), lump) }
  _ = whole.muck.chip(cell_at(14, 1), everything)
  chunks.step(edit whole, step_seconds)
  chunks.shove(whole.muck.berg.loose[0].chunk, vec2(F32(push) / 10, 0))
  for _ in 0..cut_at * 5 { chunks.step(edit whole, step_seconds) }

  var cut = copy whole, parts = copy chunks
  for (across, down) in cuts {
    home = cell_at(14 + across, 2 + down)
    piece = cut.muck.berg.loose.first_where(piece => piece.home == home) else continue
    _ = cut.muck.chip(piece.cell, everything)
  }

  // Parts that meet at a corner may hold each other up at the next cell, so no time passes here.
  parts.step(edit cut, 0)
  speed = chunks.by_number.values()[0].motion.velocity
  expect parts.by_number.all((_, part) => part.motion.velocity == speed)

  uncut = chunks.sightings(whole.muck.berg)
  for seen in parts.sightings(cut.muck.berg) {
    twin = uncut.first_where(other => other.piece.home == seen.piece.home) else panic("it has all")
    expect seen.at == twin.at
  }
}

test "what's drawn on a falling chunk keeps up with it, and what's on the wall stays put" {
  var tank = tank_with_chunk(), chunks = Chunks()
  expect tank.muck.lay(cell_at(1, 1), lump)
  run(edit chunks, edit tank, 0.1)
  seen = chunks.sightings(tank.muck.berg)[0]
  expect seen.at != middle_of(seen.piece.cell)
  expect chunks.places_of(tank.muck.berg, [cell_at(1, 1), seen.piece.cell])
    == [vec2(1.5, 1.5), seen.at]
}
