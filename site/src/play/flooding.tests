// When the player is told that the street is flooding.
import ../advice { advice, words_for }
import ../game { Game }
import ../rules/grid { cell_at }
import ../sewer/dice { Dice }
import ../sewer/layout { middle_of }
import ../sewer/sewer { steps_per_second }
import ../sewer/street { Street }
import ./player { four_figures, left_alone, run }

// Whether the player is warned, on which "Water" and the advice have to agree.
fn is_warned(game: Game) -> Bool {
  report = game.report()
  is_advised = advice(report)?.text.starts_with("The street is flooding!") == true
  expect is_advised == report.is_flooding
  is_advised
}

fn hold_jet(edit game: Game, column: Int, row: Int) {
  game.obey(:choose(:jet))
  game.obey(:press(middle_of(cell_at(column, row))))
}

test "left alone, Lard Street's water climbs, and then floods it" {
  set_time_limit(5m)
  var game = left_alone(:lard_street, 1, 50)
  expect game.report().headroom.to_fixed(1) == "2.0"
  expect words_for(game.report())
    == "That barred chunk is blocked by stuck fat. Clear its way before it sets."

  run(edit game, 5)
  expect game.report().headroom.to_fixed(1) == "1.0" and not is_warned(game)

  run(edit game, 15)
  expect is_warned(game) and four_figures(game) == (550, 3959, 161, 52)
}

test "while I plan, the flood warning stays, but the time isn't counted as flooded" {
  set_time_limit(5m)
  var game = left_alone(:lard_street, 1, 70)
  expect game.sewer.gauges.flooded_seconds.to_fixed(1) == "10.7"
  for (seconds, flooded) in [(30, "10.7"), (10, "20.7")] {
    game.obey(:plan)
    run(edit game, seconds)
    expect is_warned(game) and game.sewer.gauges.flooded_seconds.to_fixed(1) == flooded
  }
}

test "a flush, and then the jet on the fatberg, bring the water halfway up the manhole" {
  var game = Game(:dripping_lane, 1)
  game.obey(:swing_gate)
  run(edit game, 10)
  expect words_for(game.report()) == "The cistern is full. Flush!"

  game.obey(:swing_gate)
  hold_jet(edit game, 80, 33)
  run(edit game, 10)
  expect four_figures(game) == (385, 2251, 0, 19) and game.report().headroom.to_fixed(1) == "1.6"
}

test "a flood has no break while water gushes from the manhole, and all of it is counted" {
  set_time_limit(10m)
  (street, seed, from, to) =
    each((Street.lard_street, 2, 150, 165), (Street.tallow_row, 1, 91, 112))
  var game = left_alone(street, seed, from)
  before = game.sewer.gauges.flooded_seconds
  for _ in from * steps_per_second..to * steps_per_second {
    game.step()
    expect is_warned(game)
  }

  expect (game.sewer.gauges.flooded_seconds - before - F32(to - from)).abs() < 0.01
}

test "a flood ends once the water has sunk, though it leaves drops on the street" {
  set_time_limit(10m)
  var game = left_alone(:dripping_lane, 1, 116)
  expect is_warned(game)

  run(edit game, 7)
  expect not is_warned(game) and game.sewer.sewage.water.drops.any(drop => drop.at.y < 18)

  run(edit game, 5)
  flooded = game.sewer.gauges.flooded_seconds
  while game.sewer.seconds() < 140 {
    game.step()
    expect not is_warned(game) and 0.7 < game.report().headroom < 1
  }

  expect game.sewer.gauges.flooded_seconds == flooded
}

test "the jet's spray in the manhole is no flood, and isn't taken for the sewer's water" {
  set_time_limit(5m)
  var game = Game(:dripping_lane, 1)
  hold_jet(edit game, each(30, 31), 20)
  while game.sewer.seconds() < 20 {
    game.step()
    expect not is_warned(game) and game.report().headroom > 2.5
  }

  expect game.sewer.gauges.flooded_seconds == 0
}

// The crew clears Tallow Row and is dismissed at once, and the street floods with the gate open.
fn cleared_and_flooded() -> Game {
  var game = Game(:tallow_row, 1)
  game.obey(:call_crew)
  while game.report().outcome is none and game.sewer.seconds() < 300 { game.step() }
  game.obey(:call_crew)
  if game.sewer.gate.is_shut { game.obey(:swing_gate) }
  while not game.sewer.gauges.is_flooding() and game.sewer.seconds() < 600 { game.step() }
  expect game.sewer.gauges.is_flooding() and game.report().outcome is not none
  game
}

test "I'm warned when a clear street floods" {
  set_time_limit(10m)
  expect is_warned(cleared_and_flooded())
}

test "a crew that's called to a clear street works there, and moves on 12 seconds after it's done" {
  set_time_limit(10m)
  var game = cleared_and_flooded()
  (banner, called_at) = (game.report().outcome, game.sewer.seconds())
  game.obey(:call_crew)
  expect game.report().fat_left > 20
  while game.report().fat_left > 20 {
    game.step()
    expect game.sewer.street == :tallow_row and game.sewer.seconds() < called_at + 300
  }

  for _ in 1..12 * steps_per_second { game.step() }
  expect game.sewer.street == :tallow_row and game.report().outcome == banner
  for _ in 0..2 { game.step() }
  expect game.sewer.street == :dripping_lane and game.report().has_crew
}

// ## Against the drops themselves

// It follows the drops at the manhole's mouth. `rising` has how many a second were going up through
// it, less those going down, at each step.
data Lookout { rising: List<F32> = [], steps_since_spill: Int = 9999 }

// Returns whether water is plainly coming out: there's a body of it over the mouth, and on the
// whole it has been rising for half a second. A spill is anything more than a drop or two.
fn Lookout.sees_flood(edit self, game: Game) -> Bool {
  near = game.sewer.sewage.water.drops.filter(drop => 28 <= drop.at.x < 32 and drop.at.y < 18.5)
  @rising.push(near.filter(drop => drop.at.y >= 17.5).sum(drop => -drop.velocity.y))
  rate = @rising[max(@rising.size - 30, 0)..].sum() / 30
  over = near.count(drop => drop.at.y < 18)
  @steps_since_spill = if over >= 3 and rate > 0 { 0 } else { @steps_since_spill + 1 }
  over >= 10 and rate > 15
}

test "I'm warned whenever water is coming out of the manhole, and never 5 seconds after that" {
  set_time_limit(20m)
  var floods_ended = 0, steps_flooding = 0
  for seed in 2..8 {
    var game = Game(Street.all[(seed + 1) % 3], seed), dice = Dice(seed + 55), lookout = Lookout {}
    var was_warned = false, steps_warned = 0
    for _ in 0..160 * steps_per_second {
      // Half of the games have a flush now and then.
      if seed > 4 and dice.chance(0.0015) { game.obey(:swing_gate) }
      game.step()
      (is_flooding, is_warned_now) = (lookout.sees_flood(game), is_warned(game))
      expect is_warned_now or not is_flooding
      expect not is_warned_now or lookout.steps_since_spill <= 5 * steps_per_second

      if is_flooding { steps_flooding += 1 }
      if is_warned_now { steps_warned += 1 }
      if was_warned and not is_warned_now { floods_ended += 1 }
      was_warned = is_warned_now
    }

    expect (game.sewer.gauges.flooded_seconds - F32(steps_warned) / 60).abs() < 0.05
  }

  // Both cases came up.
  expect steps_flooding > 100 * steps_per_second and floods_ended >= 3
}

// The sewer's water is in the gallery, over 2.2 m down, for the first 20 seconds of this street. A
// shut gate soon adds a fall from the weir to the jet's spray.
test "wherever the jet is held in or near the manhole, it neither floods the street nor seems to" {
  set_time_limit(10m)
  is_gate_shut = each(false, true)
  var start = Game(:dripping_lane, 1)
  if is_gate_shut { start.obey(:swing_gate) }
  run(edit start, 10)
  for row in 15..28 {
    for column in 27 + row % 2..33 by 2 {
      var game = copy start
      hold_jet(edit game, column, row)
      while game.sewer.seconds() < 15 {
        game.step()
        expect not is_warned(game) and game.report().headroom > 1.8
      }
    }
  }
}
