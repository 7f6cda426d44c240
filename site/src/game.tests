import ./play/player { drag, run }
import ./sewer/layout

// This lets goal.tests move the goal.
pub fn replace_goal(edit game: Game, goal: Goal) { game.goal = goal }

test "changing tools rubs out the chalk, and the jet runs only while it's held" {
  var game = Game(:dripping_lane, 1)
  drag(edit game, [vec2(72, 28), vec2(72, 46)])
  game.obey(:choose(:jet))
  game.obey(:press(vec2(92, 34)))
  run(edit game, 1)
  expect game.sewer.jet.is_spraying and game.report().tally.hauled == 0

  game.obey(:release)
  game.step()
  expect not game.sewer.jet.is_spraying
}

test "a new street starts with all of its fatberg" {
  var game = Game(:dripping_lane, 1)
  game.obey(:swing_gate)
  game.obey(:begin(:tallow_row))
  report = game.report()
  expect report.street == :tallow_row and report.fat_left == 100
  expect not report.is_gate_shut and report.outcome is none
}

test "a press takes the tools back from the crew" {
  var game = Game(:dripping_lane, 1)
  game.obey(:call_crew)
  game.step()
  expect game.report().has_crew and not game.sewer.chalked().is_empty()

  game.obey(:press(vec2(10, 10)))
  expect not game.report().has_crew and game.sewer.chalked().is_empty()
}

test "a game that was paused goes on just as one that wasn't" (meanwhile: List<Order>) {
  set_time_limit(120s)
  var game = Game(:dripping_lane, 1)
  for order in [Order.swing_gate, :call_crew] { game.obey(order) }
  for _ in 0..3 { game.step() }
  var twin = copy game

  game.obey(:pause)
  for order in meanwhile.filter(order => order is not :resume) {
    game.obey(order)
    game.step()
  }

  game.obey(:resume)
  game.step()
  twin.step()
  expect game == twin
}

test "a jet that's let go during a pause is off afterward" {
  var game = Game(:dripping_lane, 1)
  for order in [Order.choose(:jet), :press(vec2(92, 34)), :pause] { game.obey(order) }
  for order in [Order.release, :resume] { game.obey(order) }
  game.step()
  expect not game.sewer.jet.is_spraying
}

test "no place is too far out to point at, with either tool" (tool: Tool, x: i16, y: i16) {
  set_time_limit(120s)
  var game = Game(:dripping_lane, 1)
  for order in [
    Order.choose(tool),
    :press(vec2(F32(x), F32(y)) / 100),
    :point(vec2(F32(y), F32(x)) / 200),
  ] {
    game.obey(order)
    for _ in 0..3 { game.step() }
  }

  expect game.sewer.sewage.water.drops.size == game.sewer.sewage.muck.afloat.size
}

test "through a shift, each drop has a load and stays out of the walls" {
  var game = Game(:lard_street, 2)
  game.obey(:call_crew)
  for _ in 0..30 {
    run(edit game, 1)
    sewage = game.sewer.sewage
    expect sewage.water.drops.size == sewage.muck.afloat.size
    expect sewage.water.drops.all(
      drop => sewage.muck.berg.plan[layout.cell_under(drop.at)] != :wall
    )
  }
}
