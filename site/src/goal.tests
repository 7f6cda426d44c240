// When a street is clear, and when the crew moves on from it.
import ./advice { summary }
import ./game { Game }
import ./play/player { four_figures, run }
import ./sewer/sewer { steps_per_second }
import ./sewer/street { Street }

// The crew is called at the start, and this stops at the step that clears the street.
fn cleared_by_crew(street: Street) -> Game {
  var game = Game(street, 1)
  game.obey(:call_crew)
  while game.report().outcome is none and game.sewer.seconds() < 240 { game.step() }
  game
}

test "the crew's game in each street ends with just these figures" {
  set_time_limit(5m)
  (street, words, fat_left, figures) = each(
    (Street.dripping_lane, "It took 0:44, and 16 chunks got away.", 20, (463, 141, 1275, 1098)),
    (Street.lard_street, "It took 1:02, and 30 chunks got away.", 16, (813, 283, 1596, 1735)),
    (Street.tallow_row, "It took 0:58, and 33 chunks got away.", 20, (736, 480, 1819, 2060)),
  )
  game = cleared_by_crew(street)
  expect game.report().outcome.map(outcome => summary(outcome)) == "{words} The street stayed dry."
  expect game.report().fat_left == fat_left and four_figures(game) == figures
}

test "a crew that's dismissed and called again starts its 12 seconds again" {
  set_time_limit(5m)
  var game = cleared_by_crew(:dripping_lane)
  run(edit game, 10)
  for _ in 0..2 { game.obey(:call_crew) }
  for _ in 1..=12 * steps_per_second - 2 { game.step() }
  expect game.sewer.street == :dripping_lane

  for _ in 0..3 { game.step() }
  expect game.sewer.street == :lard_street
}
