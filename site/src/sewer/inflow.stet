// What comes into the sewer: cold water from upstream, and whatever the buildings pour away.
import shading { Vec2, vec2 }
import ../rules/load { Load }
import ../rules/muck { goes_on_from }
import ./day { Day }
import ./dice { Dice }
import ./flow { drops_per_cell }
import ./layout { Building }
import ./sewage { Sewage }
import ./water { Drop }

// Where the main from upstream empties into the cistern.
pub const inlet = vec2(4.6, 25)

// In cells of water a second.
const dry_weather_flow: F32 = 30
const storm_flow: F32 = 36
const drain_flow: F32 = 7

// What a building's waste is like. `fat` and `fiber` are the units in an average drop.
data Waste { warmth: F32, fat: F32, fiber: F32 }

table waste_from(building: Building) -> Waste {
  :chip_shop  => Waste { warmth: 1, fat: 1.2, fiber: 0 }
  :flats      => Waste { warmth: 0.5, fat: 0.3, fiber: 0.04 }
  :kebab_shop => Waste { warmth: 1, fat: 1.1, fiber: 0.01 }
  :laundry    => Waste { warmth: 0.9, fat: 0, fiber: 0.04 }
}

pub fn pour_in(edit sewage: Sewage, edit dice: Dice, day: Day, seconds: F32) {
  claim goes_on_from(old sewage.muck, sewage.muck)

  main_flow = dry_weather_flow + storm_flow * day.rain()
  for _ in 0..dice.about(main_flow * drops_per_cell * seconds) {
    drop = Drop {
      at: inlet + dice.scatter(1.2),
      velocity: vec2(11, 2),
      foam: 0.3,
      luck: dice.roll(),
    }

    sewage.admit(drop, Load { fat: dice.about(0.03), fiber: dice.about(0.002) })
  }

  for building in Building.all {
    waste = waste_from(building)
    warm_pipe(edit sewage, building, waste.warmth * day.bustle(building))
    for _ in 0..dice.about(day.bustle(building) * drain_flow * drops_per_cell * seconds) {
      at = vec2(building.drain, 20) + dice.scatter(0.6)
      drop = Drop { at, velocity: vec2(0, 2), warmth: waste.warmth, luck: dice.roll() }
      sewage.admit(drop, Load { fat: dice.about(waste.fat), fiber: dice.about(waste.fiber) })
    }
  }
}

// A running drain stays hot even if it's backed up, so it melts its way through a plug of fat.
fn warm_pipe(edit sewage: Sewage, building: Building, warmth: F32) {
  if warmth == 0 { return }
  for edit drop in sewage.water.drops {
    is_in_pipe = (drop.at.x - building.drain).abs() < 1 and layout.street_level < drop.at.y < 31
    if is_in_pipe { drop.warmth = max(drop.warmth, warmth) }
  }
}
