// Checks that the crew clears nine games of ten within five minutes, when it's called to a street
// that has been left alone for two. That's too slow for the gate, so README.md says how to run it.
import ../site/src/game { Game }
import ../site/src/sewer/sewer { steps_per_second }
import ../site/src/sewer/street { Street }

fn run(edit game: Game, seconds: Int) {
  for _ in 0..seconds * steps_per_second { game.step() }
}

fn seconds_to_rescue(street: Street, seed: Int) -> Int? {
  var game = Game(street, seed)
  run(edit game, 120)
  game.obey(:call_crew)
  for seconds in 1..=300 {
    run(edit game, 1)
    if game.report().outcome is not none { return seconds }
  }

  none
}

fn main() -> u8 {
  var status: u8 = 0
  for street in Street.all {
    times = List.filled_by(10, k => k + 11).filter_map(seed => seconds_to_rescue(street, seed))
    Console.print(
      "{street.title}: {times.size} of 10, in {times.map(time => "{time}").join(", ")} s"
    )
    if times.size < 9 { status = 1 }
  }

  status
}
