import ./grid { cell_at }
import ./sketch { everything, lump, plan_of }

fn channel() -> Muck { Muck(plan_of("######\n#...>#\n#...>#\n######")) }

test "fat is followed from the sink to the wall, the skip and the river" {
  var muck = channel()
  muck.pour(Load { fat: 10, fiber: 1 })
  muck.settle(0, cell_at(2, 1), Load { fat: 7 })
  expect muck.tally() == Tally { floating: 3, stuck: 7, hauled: 0, past_outlet: 0 }

  expect muck.chip(cell_at(2, 1), Load { fat: 2 }) == Load { fat: 2 }
  muck.scour(0, cell_at(2, 1), Load { fat: 1 })
  expect muck.tally() == Tally { floating: 4, stuck: 4, hauled: 2, past_outlet: 0 }

  muck.drain(0, :outlet)
  expect muck.tally() == Tally { floating: 0, stuck: 4, hauled: 2, past_outlet: 4 }
}

test "a drop keeps what can't stick, and a spill is hauled away" {
  var muck = channel()
  muck.pour(lump)
  muck.settle(0, cell_at(4, 1), everything)
  expect muck.afloat == [lump]

  muck.drain(0, :street)
  expect muck.tally() == Tally { floating: 0, stuck: 0, hauled: 4, past_outlet: 0 }
}

test "a chunk is floating until all of it is in the outlet" {
  var muck = Muck(plan_of("#####\n#..>#\n#..>#\n#..>#\n#####"))
  expect muck.lay(cell_at(1, 2), lump) and muck.lay(cell_at(2, 2), lump)
  _ = muck.chip(cell_at(1, 2), everything)
  chunk = muck.berg.loose[0].chunk
  expect muck.discharge(chunk).is_empty() and muck.tally().floating == 4

  expect muck.move_chunk(chunk, :right) and muck.discharge(chunk).size == 1
  expect muck.tally() == Tally { floating: 0, stuck: 0, hauled: 4, past_outlet: 4 }
}
