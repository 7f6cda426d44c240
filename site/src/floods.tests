// When the player is told that the street is flooding.
import ./advice { advice, has_advice }
import ./game { Game }
import ./rules/grid { cell_at }
import ./sewer/layout { middle_of }
import ./sewer/sewer { steps_per_second }
import ./sewer/street { Street }

fn run_until(edit game: Game, seconds: F32) {
  while game.sewer.seconds() < seconds { game.step() }
}

// Whether the player is warned, on which "Water" and the advice have to agree.
fn is_warned(game: Game) -> Bool {
  report = game.report()
  is_advised = has_advice(report) and advice(report).starts_with("The street is flooding!")
  expect is_advised == report.is_flooding
  is_advised
}

fn hold_jet(edit game: Game, column: Int, row: Int) {
  game.obey(:choose(:jet))
  game.obey(:press(middle_of(cell_at(column, row))))
}

test "a flood has no break while water gushes from the manhole, and all of it is counted" {
  set_time_limit(10m)
  (street, seed, from, to) =
    each((Street.lard_street, 2, 150, 165), (Street.tallow_row, 1, 91, 112))
  var game = Game(street, seed)
  run_until(edit game, F32(from))
  before = game.sewer.flooded_seconds
  for _ in from * steps_per_second..to * steps_per_second {
    game.step()
    expect is_warned(game)
  }

  expect (game.sewer.flooded_seconds - before - F32(to - from)).abs() < 0.01
}

test "a flood ends once the water has sunk, though it leaves drops on the street" {
  set_time_limit(10m)
  var game = Game(:dripping_lane, 1)
  run_until(edit game, 116)
  expect is_warned(game)

  run_until(edit game, 123)
  expect not is_warned(game) and game.sewer.sewage.water.drops.any(drop => drop.at.y < 18)

  run_until(edit game, 128)
  flooded = game.sewer.flooded_seconds
  while game.sewer.seconds() < 140 {
    game.step()
    expect not is_warned(game) and 0.7 < game.report().headroom < 1
  }

  expect game.sewer.flooded_seconds == flooded
}

test "the jet's spray in the manhole is no flood, and isn't taken for the sewer's water" {
  set_time_limit(5m)
  var game = Game(:dripping_lane, 1)
  hold_jet(edit game, each(30, 31), 20)
  while game.sewer.seconds() < 20 {
    game.step()
    expect not is_warned(game) and game.report().headroom > 2.5
  }

  expect game.sewer.flooded_seconds == 0
}
