// Random numbers that a seed repeats. They're much cheaper in a browser than 64-bit ones.
import shading { Vec2, random, vec2 }

pub type Dice { rolls: Int }

pub fn Dice.new(seed: Int) -> Dice { Dice { rolls: seed * 1_000_003 } }

// At least 0, and less than 1.
pub fn Dice.roll(edit self) -> F32 {
  @rolls = (@rolls + 1) % 2_000_000_000
  random(@rolls)
}

pub fn Dice.chance(edit self, probability: F32) -> Bool { @roll() < probability }

// A whole number that's `mean` on average.
pub fn Dice.about(edit self, mean: F32) -> Size { (mean + @roll()).to_int_clamped(0, 1000) }

// An offset of up to `reach` along each axis.
pub fn Dice.scatter(edit self, reach: F32) -> Vec2 { (vec2(@roll(), @roll()) * 2 - 1) * reach }
