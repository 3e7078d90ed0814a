// Random numbers that a seed repeats. They're 32-bit, which a browser works out quickly.
import math { tau }
import shading { Vec2, direction, random }

pub type Dice { rolls: u32 }

// Seeds that are close together start far apart in the sequence.
pub fn Dice.new(seed: u32) -> Dice { Dice { rolls: seed *% 0x9e3779b9 } }

// A number that's at least 0.0 and less than 1.0.
pub fn Dice.roll(edit self) -> F32 {
  @rolls = @rolls +% 1
  random(@rolls)
}

pub fn Dice.between(edit self, low: F32, high: F32) -> F32 { low + (high - low) * @roll() }

// A whole number from `low` to `high`, including both.
pub fn Dice.pick(edit self, low: Size, high: Size) -> Size {
  @between(F32(low), F32(high) + 1).to_int_clamped(low, high)
}

pub fn Dice.chance(edit self, odds: F32) -> Bool { @roll() < odds }

pub fn Dice.direction(edit self) -> Vec2 { direction(@roll() * tau) }
