import ../game { Game }
import ../sewer/sewer { steps_per_second }
import ../sewer/street { Street }

pub fn left_alone(street: Street, seed: Int, seconds: Int) -> Game {
  var game = Game(street, seed)
  for _ in 0..seconds * steps_per_second { game.step() }
  game
}

// Calls the crew, and says whether it clears the street within five minutes.
pub fn is_rescued(take game: Game) -> Bool {
  game.obey(:call_crew)
  for _ in 0..300 {
    for _ in 0..steps_per_second { game.step() }
    if game.report().outcome is not none { return true }
  }

  false
}

test "the crew rescues Tallow Row after two minutes" {
  set_time_limit(20m)
  expect is_rescued(left_alone(:tallow_row, each(1, 2, 3), 120))
}

test "the crew rescues Lard Street after two minutes" {
  set_time_limit(10m)
  expect is_rescued(left_alone(:lard_street, 2, 120))
}
