// When a street is clear, and when the crew moves on from it.
import shading { vec2 }
import ./advice { summary }
import ./game { Game, replace_goal }
import ./play/player { carry_out, drag, four_figures, planned, run, sliced_nose }
import ./sewer/dice { Dice }
import ./sewer/sewer { steps_per_second }
import ./sewer/street { Street }

// Makes it as if the street had begun with this much fat.
fn move_goal(edit game: Game, fat_at_first: Size) {
  moved = Goal { ..game.goal, fat_at_first }
  replace_goal(edit game, moved)
}

test "a slab that has been cut free still counts as fatberg" {
  var game = Game(:dripping_lane, 1)
  at_first = game.report().tally.stuck
  drag(edit game, [vec2(62, 29.6), vec2(84, 30.5)])
  run(edit game, 6)

  report = game.report()
  in_slab = game.sewer.sewage.muck.berg.loose.sum(piece => piece.load.fat)
  expect report.loose.has(:too_big) and in_slab > at_first / 10
  expect report.fat_left == ((report.tally.stuck + in_slab) * 100).ceil_div(at_first)
}

test "a lift that meets the goal clears the street at once" {
  var game = carry_out(planned(sliced_nose))

  // The chunk has 56 units, so this goal is just met, or missed by a hair.
  short_by = each(0, 1)
  move_goal(edit game, (solid_fat(game.sewer) - 56) * 5 - short_by)
  game.obey(:winch)
  expect game.report().fat_left == 20 + short_by
  expect game.report().outcome?.chunks == if short_by == 0 { 0 } else { none }
}

// ## With the crew

// The crew is called at the start, and this stops at the step that clears the street.
fn cleared_by_crew(street: Street) -> Game {
  var game = Game(street, 1)
  game.obey(:call_crew)
  while game.goal.outcome() is none and game.sewer.seconds() < 240 { game.step() }
  game
}

test "the crew's game in each street ends with just these figures" {
  set_time_limit(5m)
  (street, words, fat_left, figures) = each(
    (Street.dripping_lane, "It took 0:44, and 16 chunks got away.", 20, (463, 141, 1275, 1098)),
    (Street.lard_street, "It took 1:02, and 30 chunks got away.", 16, (813, 283, 1596, 1735)),
    (Street.tallow_row, "It took 0:58, and 33 chunks got away.", 20, (736, 480, 1819, 2060)),
  )
  game = cleared_by_crew(street)
  expect game.report().outcome.map(outcome => summary(outcome)) == "{words} The street stayed dry."
  expect game.report().fat_left == fat_left and four_figures(game) == figures
}

test "a crew that's dismissed and called again starts its 12 seconds again" {
  set_time_limit(5m)
  var game = cleared_by_crew(:dripping_lane)
  run(edit game, 10)
  for _ in 0..2 { game.obey(:call_crew) }
  for _ in 1..=12 * steps_per_second - 2 { game.step() }
  expect game.sewer.street == :dripping_lane

  for _ in 0..3 { game.step() }
  expect game.sewer.street == :lard_street
}

test "the crew can clear every street, and then moves on to the next" {
  set_time_limit(300s)
  var game = Game(:dripping_lane, 1)
  game.obey(:call_crew)
  for street in Street.all {
    while game.goal.outcome() is none and game.sewer.seconds() < 240 { run(edit game, 1) }
    report = game.report()
    expect report.street == street and report.outcome is some(outcome) and outcome.chunks >= 10
    expect report.tally.past_outlet > report.tally.hauled / 2

    run(edit game, 13)
    expect game.sewer.street == street.next()
  }
}

fn fat_left(game: Game) -> Int { game.goal.fat_left(game.sewer) }

// Moving the goal stands in for the fat's going and growing back, which would take minutes.
test "in drawn play, the crew moves on 12 seconds after it first sees the goal met, and only then" {
  set_time_limit(10m)
  var game = Game(:dripping_lane, 1), dice = Dice(7)
  var steps_since_met: Int? = none, moves = 0, calls_when_met = 0, calls_when_regrown = 0
  for _ in 0..400 * steps_per_second {
    if game.report().has_crew {
      if dice.chance(0.001) {
        game.obey(if dice.chance(0.5) { :call_crew } else { :press(vec2(9, 9)) })
      }
    } else if dice.chance(0.004) {
      game.obey(:release)
      game.obey(:call_crew)
      steps_since_met = if fat_left(game) <= 20 { 0 } else { none }
      if fat_left(game) <= 20 { calls_when_met += 1 }
      if fat_left(game) > 20 and game.goal.outcome() is not none { calls_when_regrown += 1 }
    }

    if dice.chance(0.002) {
      move_goal(edit game, solid_fat(game.sewer) * (if fat_left(game) > 20 { 6 } else { 1 }))
    }

    (street, banner) = (game.sewer.street, game.goal.outcome())
    game.step()
    steps_since_met = steps_since_met.map(steps => steps + 1)
    rested = if game.report().has_crew { steps_since_met else 0 } else { 0 }

    // Rounding may make it a step late.
    if game.sewer.street == street {
      expect rested <= 12 * 60 and (banner is none or game.goal.outcome() == banner)
      if steps_since_met is none and fat_left(game) <= 20 { steps_since_met = 0 }
    } else {
      expect rested >= 12 * 60
      (steps_since_met, moves) = (none, moves + 1)
    }
  }

  // Each case came up.
  expect moves >= 3 and calls_when_met >= 3 and calls_when_regrown >= 3
}
