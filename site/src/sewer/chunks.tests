import ../rules/grid { cell_at }
import ../rules/sketch { everything, lump }
import ./tank { empty_tank }

const step_seconds: F32 = 1.0 / 60.0

// A lump that has just been cut off the roof of a dry tank.
fn tank_with_chunk() -> Sewage {
  var tank = empty_tank()
  expect tank.muck.lay(cell_at(5, 1), lump) and tank.muck.lay(cell_at(5, 2), lump)
  _ = tank.muck.chip(cell_at(5, 1), everything)
  tank
}

test "a falling chunk is seen to move smoothly, and never by a whole cell at once" {
  var tank = tank_with_chunk(), chunks = Chunks(), last = vec2(5.5, 2.5)
  while tank.muck.berg.loose[0].cell != cell_at(5, 10) {
    chunks.step(edit tank, step_seconds)
    at = chunks.sightings(tank.muck.berg)[0].at
    expect at.x == 5.5 and last.y < at.y < last.y + 0.5
    last = at
  }
}

test "however long a step is, a chunk moves by one cell at most" {
  var tank = tank_with_chunk(), chunks = Chunks()
  chunks.step(edit tank, 1)
  expect tank.muck.berg.loose[0].cell == cell_at(5, 3)
  expect chunks.sightings(tank.muck.berg)[0].at == vec2(5.5, 3.5)
}
