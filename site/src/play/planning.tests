// What waits while the player plans, and what starting and ending a plan do.
import shading { vec2 }
import ../game { Game, Order }
import ./player { Stroke, drag, planned, run }

test "starting to plan keeps my chalk" {
  var game = Game(:dripping_lane, 1)
  drag(edit game, [vec2(72, 28), vec2(72, 46)])
  mine = game.sewer.chalked()
  game.obey(:plan)
  expect mine.size > 0 and game.sewer.chalked() == mine
}

test "starting to plan sends the crew away with its chalk, and a new street ends planning" {
  var game = Game(:lard_street, 1)
  for order in [Order.choose(:jet), :call_crew] { game.obey(order) }
  while game.sewer.chalked().is_empty() { game.step() }
  crews = game.sewer.chalked()
  game.obey(:undo)
  expect game.sewer.chalked() == crews and not game.report().can_undo

  game.obey(:plan)
  expect not game.report().has_crew and game.sewer.chalked().is_empty() and game.tool == :pick

  game.obey(:begin(:tallow_row))
  game.step()
  expect not game.is_planning and game.sewer.seconds() > 0
}

test "while I plan, time, the jet, the gate, the crew and the help change nothing" {
  var game = planned([:above_tail])
  before = copy game
  run(edit game, 75)
  for order in [Order.choose(:jet), :swing_gate, :call_crew, :pause, :plan, :resume] {
    game.obey(order)
    game.step()
  }

  expect game == before and game.is_planning and game.sewer.chalked().size == 10

  game.obey(:plan)
  run(edit game, 1)
  expect (game.report().day.hours * 60 - (10 * 60 + 10)).abs() < 0.1
  expect game.report().tally.hauled > 0 and not game.sewer.chalked().has(Stroke.above_tail.from)
}

test "a game in which a plan was made and rubbed out goes on just as one in which none was" (
  meanwhile: List<Order>,
) {
  set_time_limit(120s)
  var game = Game(:dripping_lane, 1)
  game.obey(:swing_gate)
  for _ in 0..3 { game.step() }
  var twin = copy game

  game.obey(:plan)
  drag(edit game, [vec2(72, 28), vec2(72, 46)])
  for order in meanwhile.filter(order => order is not :plan | :begin(_)) {
    game.obey(order)
    game.step()
  }

  for order in [Order.resume, :choose(:pick), :plan] { game.obey(order) }
  game.step()
  twin.step()
  expect game.sewer == twin.sewer
}
