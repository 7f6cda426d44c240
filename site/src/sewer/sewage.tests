import shading { Vec2, vec2 }
import ../rules/muck { Tally }
import ../rules/sketch { plan_of }
import ./dice { Dice }
import ./street { Street }
import ./tank { flow_in }

fn drop_at(x: F32, y: F32, luck: F32 = 0) -> Drop {
  Drop { at: vec2(x, y), velocity: Vec2.zero(), luck }
}

test "a drop leaves by the river or by a gutter, and nowhere else" {
  expect exit_of(drop_at(12, 69)) == :outlet
  expect exit_of(drop_at(12, 17)) == :street and exit_of(drop_at(70, 17, luck: 0.99)) == :street

  expect exit_of(drop_at(30, 17)) is none  // It's over the manhole, and may go back down.
  expect exit_of(drop_at(12, 60)) is none  // It's falling toward the river.
  expect exit_of(drop_at(12, 30)) is none and exit_of(drop_at(70, 58)) is none
}

test "a flood is hauled out, the river is past the outlet, and the other drops keep their loads" {
  var sewage = Sewage(layout.plan(Street.dripping_lane.rings()))
  sewage.pour(drop_at(70, 17), Load { fat: 1 })
  sewage.pour(drop_at(50, 38), Load { fat: 20 })
  sewage.pour(drop_at(12, 69), Load { fat: 300 })
  sewage.pour(drop_at(5, 17), Load { fat: 4000 })
  sewage.pour(drop_at(60, 58), Load { fat: 50_000 })
  sewage.drain()

  expect sewage.muck.tally() == Tally { floating: 50_020, stuck: 0, hauled: 4001, past_outlet: 300 }
  expect sewage.water.drops.size == 2
  for index, drop in sewage.water.drops {
    expect sewage.muck.afloat[index].fat == if drop.at.x == 50 { 20 } else { 50_000 }
  }
}

// Runs a tap into the top of a hollow that has no way out, and returns how many drops got in.
fn drops_taken(sketch: Str, seconds: Int) -> Int {
  var hollow = Sewage(plan_of(sketch)), dice = Dice(1)
  for _ in 0..seconds * 60 {
    hollow.admit(Drop { at: vec2(2, 2) + dice.scatter(0.6), velocity: vec2(0, 2) })
    flow_in(edit hollow)
  }

  hollow.water.drops.size
}

test "a plugged drain stops taking water" {
  set_time_limit(120s)
  drain = "#\n" + "#..\n".repeat(12)
  expect drops_taken(drain, 60) < drops_taken(drain, 30) + 20
}

test "a sealed hollow fills up, and takes no more than six times its fill" {
  set_time_limit(240s)

  // It's a pipe that ends in a cave.
  (pipe, width, height) = (each(2, 7, 12), each(1, 3, 5), each(1, 3, 5))
  cells = pipe * 2 + width * height
  sketch = "#\n" + "#..\n".repeat(pipe) + "#{".".repeat(width)}\n".repeat(height)

  // The tap gives 60 drops a second, so it offers twenty times the fill.
  expect cells * 2 <= drops_taken(sketch, cells) <= cells * 3 * 6
}
