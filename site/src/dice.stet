// Random numbers that a seed repeats, and that are cheap enough to draw for every grain.
import shading { Vec2, random, vec2 }

pub data Dice { seed: u32 }

// From 0.0 up to 1.0.
pub fn Dice.roll(edit self) -> F32 {
  @seed = @seed +% 1
  random(@seed)
}

// From -reach up to reach.
pub fn Dice.spread(edit self, reach: F32) -> F32 { (@roll() * 2 - 1) * reach }

// A point near the origin. They're densest in the middle, so that a jet of sand has soft edges.
pub fn Dice.scatter(edit self, reach: F32) -> Vec2 {
  vec2(@roll() - @roll(), @roll() - @roll()) * reach
}

// Rounds up or down, so that the average of many calls is `amount`.
pub fn Dice.round(edit self, amount: F32) -> Int { (amount + @roll()).to_int_clamped(0, 1_000_000) }

// A whole number from `least` to `most`.
pub fn Dice.between(edit self, least: Int, most: Int) -> Int {
  require least <= most
  claim least <= result <= most

  least + (@roll() * F32(most - least + 1)).to_int_clamped(0, most - least)
}
