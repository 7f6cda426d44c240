import ../rules/grid { Direction, cell_at, cell_count }
import ../rules/sketch { everything }
import ./layout { middle_of }
import ./sewer { Sewer, step_seconds }
import ./street { Street }
import ./tank { add_block, empty_tank }

fn spray(edit tank: Sewage, target: Vec2, steps: Int) -> Jet {
  var jet = Jet(), chunks = Chunks(), dice = Dice(1)
  for _ in 0..steps {
    jet.aim(tank.muck.berg, target)
    jet.step(edit tank, edit chunks, edit dice, step_seconds)
  }

  jet
}

test "the jet washes fat into the water, and leaves the rag" {
  var tank = empty_tank()
  add_block(edit tank, 15, 15, 10, Load { fat: 12, fiber: 1 })
  _ = spray(edit tank, vec2(15.5, 10.5), 300)
  expect tank.muck.berg.stuck[cell_at(15, 10)] == Load { fiber: 1 }
  expect tank.muck.tally().floating == 12 and tank.water.drops.size > 100
}

test "the nozzle stands on whichever side is open" {
  var tank = empty_tank()
  add_block(edit tank, 1, 15, 1, Load { fat: 12 })
  jet = spray(edit tank, vec2(14.5, 5.5), 1)
  expect jet.nozzle.x > 19 and jet.heading.x < -0.7
}

test "the jet doesn't run when it's aimed deep in the earth" {
  var tank = empty_tank()
  expect not spray(edit tank, vec2(80, 50), 30).is_spraying and tank.water.drops.is_empty()
}

// How far half a second of spray moves a chunk along a dry floor, in cells.
fn distance_shoved(fat: Size) -> F32 {
  var tank = empty_tank(), jet = Jet(), chunks = Chunks(), dice = Dice(1)
  add_block(edit tank, 10, 15, 7, Load { fat })
  for column in 10..=15 { _ = tank.muck.chip(cell_at(column, 10), everything) }
  for step in 0..60 {
    if step >= 30 {
      jet.aim(tank.muck.berg, vec2(12, 9.5))
      jet.step(edit tank, edit chunks, edit dice, step_seconds)
    }

    chunks.step(edit tank, step_seconds)
  }

  front = chunks.sightings(tank.muck.berg).map(seen => seen.at.x).max() else panic("some is left")
  front - 15.5
}

test "the jet shoves a chunk, whether it's hard or soft" {
  expect distance_shoved(each(12, soft_lump)) > 1
}

// Whether any of the spray, as it's drawn, is in a wall. It's looked at every fiftieth of a cell.
fn meets_wall(jet: Jet, berg: Berg) -> Bool {
  jet.is_spraying and any k in 0..=(jet.reach * 50).to_int_clamped() {
    berg.plan[cell_under(jet.nozzle + jet.heading * (F32(k) / 50))] == :wall
  }
}

test "the jet washes the roof's fat just past a drain, and not through the drain's wall" {
  var sewer = Sewer(:dripping_lane, 1)
  expect sewer.sewage.muck.tally().stuck == 2097
  sewer.spray_at = middle_of(cell_at(each(69, 68), 30))
  for _ in 0..5 * 60 {
    sewer.step()
    expect sewer.jet.is_spraying and not meets_wall(sewer.jet, sewer.sewage.muck.berg)
  }

  expect sewer.sewage.muck.tally().stuck <= 2097 - 10
}

test "wherever the jet is held or dragged, its spray meets no wall" {
  set_time_limit(5m)
  berg = Sewer(each(Street.all), 1).sewage.muck.berg
  var jet = Jet(), dice = Dice(5), sprays = 0
  for cell in 0..cell_count {
    // It comes from the last cell or from afar, and the nozzle takes a few steps to follow.
    if dice.chance(0.2) { jet.aim(berg, middle_of(cell) + dice.scatter(20)) }
    target = middle_of(cell) + dice.scatter(if dice.chance(0.5) { 0.5 } else { 0 })
    for _ in 0..3 {
      jet.aim(berg, target)
      expect not meets_wall(jet, berg)
      if jet.reach > 1 and jet.is_spraying { sprays += 1 }
    }
  }

  expect sprays > 10_000
}

// Whether there's an open cell within ten of this one, along its row or its column, and no wall
// between them.
fn is_in_reach(berg: Berg, cell: Cell) -> Bool {
  for way in Direction.all {
    for distance in 1..=10 {
      near = cell + way.offset * distance
      if berg.plan[near] == :wall { break }
      if berg.stuck[near].fat == 0 { return true }
    }
  }

  false
}

fn fat_in_water(sewage: Sewage) -> Int { sewage.muck.afloat.sum(load => load.fat) }

test "held for a second on any fat that it can reach, the jet washes some away" {
  set_time_limit(10m)
  var sewer = Sewer(each(Street.all), 1), dice = Dice(6), tries = 0
  for _ in 0..each(0, 60) * 60 { sewer.step() }
  berg = sewer.sewage.muck.berg
  for cell in 0..cell_count {
    if berg.stuck[cell].fat == 0 or not is_in_reach(berg, cell) { continue }
    for target in [middle_of(cell), middle_of(cell) + dice.scatter(0.49)] {
      var sewage = copy sewer.sewage
      _ = spray(edit sewage, target, 60)
      expect fat_in_water(sewage) > fat_in_water(sewer.sewage)
      tries += 1
    }
  }

  expect tries > 500
}
