// Every grain in the world, wherever it is. These are the grains that are drawn, and not a tally
// kept beside them. Other modules decide how grains move, but can only move them through these
// methods, so they can't make one, lose one or change its color.
import shading { Vec2 }
import ./dunes { Dunes, Tone }
import ./layout { Child, Column, child_count, grains_per_child, plank_end, plank_start }

pub const bucket_capacity = 16_000

// A loose grain falls through the air, slides on the plank, tumbles down the dunes, is blown across
// them by the breeze, is tossed to the bucket by the spade, or is homing back to its toddler. Once
// it's falling beneath or past the plank, it's dropping, and misses it.
pub type Travel = falling | dropping | sliding | tumbling | blown | tossed(Countdown) | homing

// The steps until a tossed grain reaches the bucket, which it has to do within two seconds.
pub type Countdown = Int where 1 <= it < 2 * 60

pub data Motion { at: Vec2, velocity: Vec2, travel: Travel = :falling }
pub data Grain { child: Child, motion: Motion }

// What becomes of a loose grain after it has moved.
pub type Fate = stays_loose | settles(column: Column) | lands_in_bucket | is_pocketed

pub type Sand {
  pub readonly pockets: List<Size>,
  pub readonly loose: List<Grain> = [],
  pub readonly bucket: List<Child> = [],
  pub readonly dunes: Dunes,
} where pockets.size == child_count and bucket.size <= bucket_capacity
  // Sand never appears or vanishes, in any of its colors.
  claim every child in 0..child_count {
    @pockets[child]
        + count_loose(@loose, child)
        + @bucket.count(owner => owner == child)
        + @dunes.count(child)
      == grains_per_child
  }
  claim @pockets.sum() + @loose.size + @bucket.size + @dunes.heights.sum()
    == child_count * grains_per_child

  // A sliding grain weighs on the plank, so it has to be between the plank's ends.
  claim every grain in @loose { slides_only_on_plank(grain.motion) }

pub spec fn slides_only_on_plank(motion: Motion) -> Bool {
  motion.travel != :sliding or plank_start <= motion.at.x <= plank_end
}

// Whether no grain is on its way back to a toddler.
pub spec fn Sand.is_windless(self) -> Bool {
  every grain in @loose { grain.motion.travel != :homing }
}

// Whether all that has happened is that grains of this child's color have fallen out of it.
pub spec fn Sand.leaked_from(self, before: Sand, child: Child) -> Bool {
  lost = before.pockets[child] - @pockets[child]
  lost >= 0
    and @loose.size == before.loose.size + lost
    and (every k in 0..before.loose.size { identical(@loose[k], before.loose[k]) })
    and (every k in before.loose.size..@loose.size {
      @loose[k].child == child and @loose[k].motion.travel == :falling
    })
    and (every other in 0..child_count {
      other == child or @pockets[other] == before.pockets[other]
    })
    and @bucket == before.bucket
    and identical(@dunes, before.dunes)
}

// How many of a child's grains are out of it.
pub spec fn Sand.fallen(self, child: Child) -> Int {
  count_loose(@loose, child) + @bucket.count(owner => owner == child) + @dunes.count(child)
}

spec fn count_loose(grains: [Grain], child: Int) -> Int {
  grains.count(grain => grain.child == child)
}

pub fn Sand.new() -> Sand {
  claim every child in 0..child_count { result.pockets[child] == grains_per_child }

  Sand { pockets: List.filled(child_count, grains_per_child), dunes: Dunes() }
}

pub fn Sand.are_toddlers_empty(self) -> Bool {
  claim result == every pocket in @pockets { pocket == 0 }

  @pockets.sum() == 0
}

pub fn Sand.are_toddlers_full(self) -> Bool { @pockets.sum() == child_count * grains_per_child }

// Lets one grain fall out of a child, if it has any left.
pub fn Sand.leak(edit self, child: Child, motion: Motion) {
  proved require motion.travel == :falling
  claim if old @pockets[child] > 0 {
    @loose.size == old @loose.size + 1 and @loose[@loose.size - 1].child == child
  }

  // The child gets lighter by exactly what falls out, and nobody else does.
  claim old @pockets[child] - @pockets[child] == @loose.size - old @loose.size
  claim every other in 0..child_count { other == child or @pockets[other] == (old @pockets)[other] }
  claim @leaked_from(old self, child)

  if @pockets[child] == 0 { return }
  @pockets[child] -= 1
  @loose.push(Grain { child, motion })
}

// Lets the top grain out of the bucket, if there is one.
pub fn Sand.pour(edit self, motion: Motion) {
  proved require motion.travel != :sliding
  claim @pockets == old @pockets
  claim identical(@dunes, old @dunes)
  claim if (old self).is_windless() and motion.travel != :homing { @is_windless() }

  child = @bucket.pop() else return
  @loose.push(Grain { child, motion })
}

// Knocks the top grain off a column of the dunes, if there is one.
pub fn Sand.loosen(edit self, column: Column, motion: Motion) {
  proved require motion.travel != :sliding
  claim @pockets == old @pockets
  claim @dunes.wore_from(old @dunes)
  claim every other in 0..layout.column_count {
    @dunes.heights[other] == max((old @dunes.heights)[other] - Int(other == column), 0)
  }

  claim if (old self).is_windless() and motion.travel != :homing { @is_windless() }

  child = @dunes.remove(column) else return
  @loose.push(Grain { child, motion })
}

// Raises each sliding grain by as much as the plank has risen at its x.
pub fn Sand.lift_sliding(edit self, rise: fn(F32) -> F32) {
  claim identical(self, Sand { ..old self, loose: @loose })
  claim @loose.size == old @loose.size
  claim every k, grain in @loose {
    before = (old @loose)[k]
    grain.child == before.child
      and grain.motion.travel == before.motion.travel
      and identical(grain.motion.at.x, before.motion.at.x)
  }

  for edit grain in @loose {
    if grain.motion.travel == :sliding { grain.motion.at.y += rise(grain.motion.at.x) }
  }
}

// Has `move` move each loose grain, and puts the grain where that says. One that's sent somewhere
// full stays loose. Those that stay keep their order, since heaps on the plank are stacked by it.
pub fn Sand.advance(edit self, tone: Tone, move: fn(Child, edit Motion, Dunes) -> Fate) {
  claim every child in 0..child_count { @pockets[child] >= (old @pockets)[child] }
  claim @dunes.grew_from(old @dunes, tone)

  // Only a homing grain goes back into its toddler.
  claim if (old self).is_windless() { @pockets == old @pockets }

  moving = replace(edit @loose, [])
  for done, grain in moving {
    invariant @pockets.sum()
        + @loose.size
        + @bucket.size
        + @dunes.heights.sum()
        + moving.size
        - done
      == child_count * grains_per_child
    invariant every child in 0..child_count {
      @pockets[child] >= (old @pockets)[child]
        and @pockets[child]
            + count_loose(@loose, child)
            + @bucket.count(owner => owner == child)
            + @dunes.count(child)
            + count_loose(moving[done..], child)
          == grains_per_child
    }

    child = grain.child
    var motion = grain.motion
    match move(child, edit motion, @dunes) {
      :is_pocketed => @pockets[child] += 1
      :lands_in_bucket if @bucket.size < bucket_capacity => @bucket.push(child)
      :settles(column) => if not @dunes.add(column, child, tone) {
        @loose.push(Grain { child, motion })
      }
      else => @loose.push(Grain { child, motion })
    }
  }
}
