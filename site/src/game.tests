import ./play/player { carry_out, drag, planned, run, sliced_nose }
import ./sewer/dice { Dice }
import ./sewer/layout

test "changing tools rubs out the chalk, and the jet runs only while it's held" {
  var game = Game(:dripping_lane, 1)
  drag(edit game, [vec2(72, 28), vec2(72, 46)])
  game.obey(:choose(:jet))
  game.obey(:press(vec2(92, 34)))
  run(edit game, 1)
  expect game.sewer.jet.is_spraying and game.report().tally.hauled == 0

  game.obey(:release)
  game.step()
  expect not game.sewer.jet.is_spraying
}

test "a new street starts with all of its fatberg" {
  var game = Game(:dripping_lane, 1)
  game.obey(:swing_gate)
  game.obey(:begin(:tallow_row))
  report = game.report()
  expect report.street == :tallow_row and report.fat_left == 100
  expect not report.is_gate_shut and report.outcome is none
}

test "a slab that has been cut free still counts as fatberg" {
  var game = Game(:dripping_lane, 1)
  at_first = game.report().tally.stuck
  drag(edit game, [vec2(62, 29.6), vec2(84, 30.5)])
  run(edit game, 6)

  report = game.report()
  in_slab = game.sewer.sewage.muck.berg.loose.sum(piece => piece.load.fat)
  expect report.is_jammed and in_slab > at_first / 10
  expect report.fat_left == ((report.tally.stuck + in_slab) * 100).ceil_div(at_first)
}

test "the crew can clear every street, and then moves on to the next" {
  set_time_limit(300s)
  var game = Game(:dripping_lane, 1)
  game.obey(:call_crew)
  for street in Street.all {
    while game.outcome is none and game.sewer.seconds() < 240 { run(edit game, 1) }
    report = game.report()
    expect report.street == street and report.outcome is some(outcome) and outcome.chunks >= 10
    expect report.tally.past_outlet > report.tally.hauled / 2

    run(edit game, 13)
    expect game.sewer.street == street.next()
  }
}

// Moving the goal stands in for the fat's going and growing back, which would take minutes.
test "in drawn play, the crew moves on 12 seconds after it first sees the goal met, and only then" {
  set_time_limit(10m)
  var game = Game(:dripping_lane, 1), dice = Dice(7)
  var steps_since_met: Int? = none, moves = 0, calls_when_met = 0, calls_when_regrown = 0
  for _ in 0..400 * sewer.steps_per_second {
    if game.crew is not none {
      if dice.chance(0.001) {
        game.obey(if dice.chance(0.5) { :call_crew } else { :press(vec2(9, 9)) })
      }
    } else if dice.chance(0.004) {
      game.obey(:release)
      game.obey(:call_crew)
      steps_since_met = if game.fat_left() <= 20 { 0 } else { none }
      if game.fat_left() <= 20 { calls_when_met += 1 }
      if game.fat_left() > 20 and game.outcome is not none { calls_when_regrown += 1 }
    }

    if dice.chance(0.002) {
      game.fat_at_first = solid_fat(game.sewer) * (if game.fat_left() > 20 { 6 } else { 1 })
    }

    (street, banner) = (game.sewer.street, game.outcome)
    game.step()
    steps_since_met = steps_since_met.map(steps => steps + 1)
    rested = if game.crew is none { 0 } else { steps_since_met else 0 }

    // Rounding may make it a step late.
    if game.sewer.street == street {
      expect rested <= 12 * 60 and (banner is none or game.outcome == banner)
      if steps_since_met is none and game.fat_left() <= 20 { steps_since_met = 0 }
    } else {
      expect rested >= 12 * 60
      (steps_since_met, moves) = (none, moves + 1)
    }
  }

  // Each case came up.
  expect moves >= 3 and calls_when_met >= 3 and calls_when_regrown >= 3
}

test "a press takes the tools back from the crew" {
  var game = Game(:dripping_lane, 1)
  game.obey(:call_crew)
  game.step()
  expect game.report().has_crew and not game.sewer.chalked().is_empty()

  game.obey(:press(vec2(10, 10)))
  expect not game.report().has_crew and game.sewer.chalked().is_empty()
}

test "a game that was paused goes on just as one that wasn't" (meanwhile: List<Order>) {
  set_time_limit(120s)
  var game = Game(:dripping_lane, 1)
  for order in [Order.swing_gate, :call_crew] { game.obey(order) }
  for _ in 0..3 { game.step() }
  var twin = copy game

  game.obey(:pause)
  for order in meanwhile.filter(order => order is not :resume) {
    game.obey(order)
    game.step()
  }

  game.obey(:resume)
  game.step()
  twin.step()
  expect game == twin
}

test "a jet that's let go during a pause is off afterward" {
  var game = Game(:dripping_lane, 1)
  for order in [Order.choose(:jet), :press(vec2(92, 34)), :pause] { game.obey(order) }
  for order in [Order.release, :resume] { game.obey(order) }
  game.step()
  expect not game.sewer.jet.is_spraying
}

test "no place is too far out to point at, with either tool" (tool: Tool, x: i16, y: i16) {
  set_time_limit(120s)
  var game = Game(:dripping_lane, 1)
  for order in [
    Order.choose(tool),
    :press(vec2(F32(x), F32(y)) / 100),
    :point(vec2(F32(y), F32(x)) / 200),
  ] {
    game.obey(order)
    for _ in 0..3 { game.step() }
  }

  expect game.sewer.sewage.water.drops.size == game.sewer.sewage.muck.afloat.size
}

test "through a shift, each drop has a load and stays out of the walls" {
  var game = Game(:lard_street, 2)
  game.obey(:call_crew)
  for _ in 0..30 {
    run(edit game, 1)
    sewage = game.sewer.sewage
    expect sewage.water.drops.size == sewage.muck.afloat.size
    expect sewage.water.drops.all(
      drop => sewage.muck.berg.plan[layout.cell_under(drop.at)] != :wall
    )
  }
}

test "a lift that meets the goal clears the street at once" {
  var game = carry_out(planned(sliced_nose))

  // The chunk has 56 units, so this goal is just met, or missed by a hair.
  short_by = each(0, 1)
  game.fat_at_first = (solid_fat(game.sewer) - 56) * 5 - short_by
  game.obey(:winch)
  expect game.report().fat_left == 20 + short_by
  expect game.report().outcome?.chunks == if short_by == 0 { 0 } else { none }
}
