// How a grain that has been dug flies over to the bucket.
import shading { Vec2, vec2 }
import ./bucket { bucket_radius }
import ./dice { Dice }
import ./layout { step_seconds }
import ./sand { Countdown, Fate, Motion }

// A grain lies still while the spade goes in, and leaves it at some time during the flick.
pub const thrust_steps = 9
pub const flick_steps = 14
const flight_steps = 56

// This makes an arc that clears the toddlers' heads.
const toss_gravity: F32 = 2200

pub fn tossed(at: Vec2, edit dice: Dice) -> Motion {
  steps_left = thrust_steps + dice.between(0, flick_steps) + flight_steps
  Motion { at, velocity: Vec2.zero(), travel: :tossed(steps_left) }
}

// The bucket moves, so the grain takes aim again at every step.
pub fn fly(
  edit motion: Motion,
  edit dice: Dice,
  steps_left: Countdown,
  rim: Vec2,
  is_upright: Bool,
) -> Fate {
  // It counts down to the bucket, and only then goes in, unless that's tipped.
  claim if steps_left > 1 {
    motion.travel == :tossed(steps_left - 1) and result is :stays_loose
  } else {
    motion.travel == :dropping
      and result == if is_upright { :lands_in_bucket } else { :stays_loose }
  }

  if steps_left == 1 {
    // If the bucket can't take it, it bounces off.
    at = rim + vec2(dice.spread(bucket_radius), 0)
    motion = Motion { at, velocity: vec2(dice.spread(70), dice.roll() * 110), travel: :dropping }
    return if is_upright { :lands_in_bucket } else { :stays_loose }
  }

  motion.travel = :tossed(steps_left - 1)
  if steps_left <= flight_steps {
    seconds = F32(steps_left) * step_seconds
    aim = (rim - motion.at) / seconds + vec2(0, toss_gravity * seconds / 2)
    motion.velocity = aim + dice.scatter(260)
    motion.at += motion.velocity * step_seconds
  }

  :stays_loose
}
