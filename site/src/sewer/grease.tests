import ../rules/grid { cell_at }
import ./sewer { step_seconds }
import ./tank { add_block, add_drop, empty_tank, flow_in }

// Holds the drops where they are, at their speeds, for this many steps.
fn hold(edit tank: Sewage, steps: Int, seed: Int = 1) {
  var dice = Dice(seed)
  drops = copy tank.water.drops
  for _ in 0..steps {
    step(edit tank, edit dice, step_seconds)
    tank.water.drops = copy drops
  }
}

fn fat_left_by(warmth: F32, speed: F32) -> Int {
  var tank = empty_tank()
  add_block(edit tank, 5, 5, 10, Load { fiber: 1 })
  add_drop(edit tank, cell_at(5, 9), Load { fat: 3 }, warmth: warmth, speed: speed)
  hold(edit tank, 600)
  tank.muck.tally().stuck
}

test "fat settles only from water that's both cool and slow" {
  expect fat_left_by(0, 0) == 3
  expect fat_left_by(0.5, 0) == 0
  expect fat_left_by(0, 15) == 0
}

test "rags catch far more fat than bare brick does" {
  var tank = empty_tank()
  add_block(edit tank, 1, 12, 10, Load { fiber: 1 })
  for column in 1..=12 {
    add_drop(edit tank, cell_at(column, 10), Load { fat: 1 })
    add_drop(edit tank, cell_at(column + 16, 10), Load { fat: 1 })
  }

  hold(edit tank, 20)
  stuck = tank.muck.berg.stuck
  expect stuck[cell_at(1, 10)..cell_at(14, 10)].sum(load => load.fat) >= 11
  expect stuck[cell_at(15, 10)..cell_at(30, 10)].sum(load => load.fat) <= 3
}

test "fiber snags on the wall, and not in open water" {
  var tank = empty_tank()
  add_drop(edit tank, cell_at(5, 10), Load { fiber: 1 })
  add_drop(edit tank, cell_at(15, 5), Load { fiber: 1 })
  hold(edit tank, 2000)
  expect tank.muck.afloat == [Load {}, Load { fiber: 1 }]
}

test "a flush wears away soft fat, but not hard fat or rag" {
  var tank = empty_tank()
  add_block(edit tank, 5, 5, 10, Load { fat: soft_lump, fiber: 1 })
  add_block(edit tank, 9, 9, 10, Load { fat: full_lump })
  for column in [5, 9] { add_drop(edit tank, cell_at(column, 9), Load {}, speed: 35) }
  hold(edit tank, 600)
  expect tank.muck.berg.stuck[cell_at(5, 10)] == Load { fiber: 1 }
  expect tank.muck.berg.stuck[cell_at(9, 10)] == Load { fat: full_lump }
}

test "hot water melts even hard fat" {
  var tank = empty_tank()
  add_block(edit tank, 9, 9, 10, Load { fat: full_lump })
  add_drop(edit tank, cell_at(9, 9), Load {}, warmth: 1)
  hold(edit tank, 3000)
  expect tank.muck.afloat == [Load { fat: full_lump }]
}

// Lets the water run for this many steps, and returns the cells that lost any fat meanwhile.
fn cells_worn(edit tank: Sewage, steps: Int) -> List<Int> {
  var dice = Dice(1), worn = List<Int>()
  for _ in 0..steps {
    before = copy tank.muck.berg.stuck[..cell_at(0, 11)]
    flow_in(edit tank)
    step(edit tank, edit dice, step_seconds)
    for cell, load in before {
      if tank.muck.berg.stuck[cell].fat < load.fat { worn.push(cell) }
    }
  }

  worn
}

test "a cold drop that's buried in fat doesn't wear away the fat around it" {
  var tank = empty_tank()
  add_block(edit tank, 5, 9, 6, Load { fat: soft_lump })
  expect tank.muck.lay(cell_at(7, 8), Load { fat: full_lump - soft_lump })
  add_drop(edit tank, cell_at(7, 8), Load { fat: 1 })
  expect cells_worn(edit tank, 300).is_empty()
}

// A drop somewhere inside a block of fat, whose cell may be soft, hard or hollow.
type Inside = Int where 0 <= it <= 2
type Lining = soft | hard | hollow
data Captive { across: Inside, down: Inside, lining: Lining, fat: Inside, speed: i8 }

test "cold water that's shut inside fat wears none of it away" (captives: [Captive; 3]) {
  set_time_limit(120s)
  var tank = empty_tank()
  add_block(edit tank, 5, 11, 4, Load { fat: soft_lump })
  for captive in captives {
    cell = cell_at(7 + captive.across, 6 + captive.down)
    match captive.lining {
      :soft => {}
      :hard => _ = tank.muck.lay(cell, Load { fat: full_lump })
      :hollow => _ = tank.muck.chip(cell, Load { fat: 99 })
    }

    add_drop(edit tank, cell, Load { fat: captive.fat }, speed: F32(captive.speed) / 10)
  }

  expect cells_worn(edit tank, 150).is_empty()
}
