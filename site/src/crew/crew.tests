import ../game { Game }
import ../play/player { left_alone, run, stroke_at_random }
import ../sewer/dice { Dice }
import ../sewer/street { Street }

// Calls the crew, and says whether it clears the street within five minutes.
fn is_rescued(take game: Game) -> Bool {
  game.obey(:call_crew)
  for _ in 0..300 {
    run(edit game, 1)
    if game.report().outcome is not none { return true }
  }

  false
}

test "the crew rescues Tallow Row after two minutes" {
  set_time_limit(20m)
  expect is_rescued(left_alone(:tallow_row, each(1, 2, 3), 120))
}

test "the crew rescues Lard Street after two minutes" {
  set_time_limit(10m)
  expect is_rescued(left_alone(:lard_street, 2, 120))
}

test "what has left a flooded street stays counted while the crew clears it" {
  set_time_limit(10m)
  var game = left_alone(:tallow_row, 1, 160)
  expect game.sewer.gauges.flooded_seconds > 60
  game.obey(:call_crew)
  var before = game.report()
  expect before.tally.hauled > 0 and before.tally.past_outlet > 0
  while before.outcome is none {
    game.step()
    now = game.report()
    expect now.tally.hauled >= before.tally.hauled
    expect now.tally.past_outlet >= before.tally.past_outlet
    expect game.sewer.seconds() < 160 + 300
    before = now
  }
}

test "the crew rescues any street from whatever two minutes of drawn play have left" {
  set_time_limit(20m)
  street = each(Street.all)
  var game = Game(street, Int(street) + 4), dice = Dice(Int(street) + 88)
  for step in 0..120 * 60 {
    if step % (20 * 60) == 0 { stroke_at_random(edit game, edit dice) }
    game.step()
  }

  game.obey(:release)
  expect is_rescued(game)
}
