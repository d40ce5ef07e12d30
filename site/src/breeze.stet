// The breeze that gets the teacher her tea when the toddlers have run out of sand too soon. It
// skims the dunes, and tops up the tallest one that's under the plank's heavier end.
import shading { Vec2, mix, vec2 }
import ./dice { Dice }
import ./dunes { Dunes, Height, repose, tallest }
import ./layout {
  Column, Pivot, column_at, column_count, gravity, plank_end, plank_start, step_seconds,
}
import ./sand { Fate, Motion, Sand }
import ./seesaw { is_heavier_end_on_dune, least_leverage, level_height }

// In each step it lifts this share of what the heap lacks, so it dies down as the job gets done.
const eagerness: F32 = 1.0 / 240.0
const most_lifted: F32 = 100
const wind_speed: F32 = 340

// `crest` is the tallest column that could prop the heavier end, and `other_crest` the lighter's.
pub data Breeze { crest: Column, other_crest: Column }

pub fn Breeze.new(heights: [Height], pivot: Pivot, moment: Int) -> Breeze {
  require heights.size == column_count

  // The crest is under the heavier end, and raising it to the axle is just what the plank needs.
  claim if moment < 0 {
    plank_start <= result.crest <= pivot - 90
  } else {
    pivot + 90 <= result.crest <= plank_end
  }

  claim if moment != 0 {
    (heights[result.crest] >= level_height) == is_heavier_end_on_dune(heights, pivot, moment)
  }

  // Whatever could prop either end is no taller than that end's crest.
  claim every column in plank_start..=plank_end {
    is_under_heavier_end = (column < pivot) == (moment < 0)
    crest = if is_under_heavier_end { result.crest } else { result.other_crest }
    (column - pivot).abs() < 90
      or ((crest < pivot) == (column < pivot) and heights[column] <= heights[crest])
  }

  theirs = tallest(heights, plank_start, pivot - least_leverage)
  hers = tallest(heights, pivot + least_leverage, plank_end)
  if moment < 0 {
    Breeze { crest: theirs, other_crest: hers }
  } else {
    Breeze { crest: hers, other_crest: theirs }
  }
}

pub fn Breeze.blow(self, edit sand: Sand, edit dice: Dice, dampness: F32) {
  claim sand.pockets == old sand.pockets and sand.bucket == old sand.bucket
  claim if (old sand).is_windless() { sand.is_windless() }

  // It only skims, by at most a grain from the top of each column.
  spec before = old sand.dunes.heights
  claim sand.dunes.wore_from(old sand.dunes)
  claim every column in 0..column_count { 0 <= before[column] - sand.dunes.heights[column] <= 1 }

  // It takes nothing once the heap is tall enough, and never takes away what props either end.
  claim if before[@crest] >= level_height { identical(sand, old sand) }
  claim sand.dunes.heights[@crest] >= min(before[@crest], level_height)
  claim sand.dunes.heights[@other_crest] >= min(before[@other_crest], level_height)

  steepness = steepness_of(dampness)
  on_the_way = sand.loose.count(grain => grain.motion.travel == :blown)
  lacking = @shortfall(sand.dunes.heights, steepness) - on_the_way
  if lacking <= 0 { return }

  // Each column gives the same share of what it can spare, so small dunes aren't swept away.
  spares = List.filled_by(column_count, column => @spare(sand.dunes.heights, column, steepness))
  share = (F32(lacking) * eagerness).clamp(1, most_lifted) / F32(max(spares.sum(), 1))
  for column, spare in spares {
    // Only the columns that are done have lost a grain.
    invariant every k in 0..column_count {
      0 <= before[k] - sand.dunes.heights[k] <= Int(k < column)
    }

    if spare > 0 and dice.roll() < F32(spare) * share {
      at = vec2(F32(column) + 0.5, sand.dunes.surface(column))
      sand.loosen(column, Motion { at, velocity: vec2(0, hop(edit dice)), travel: :blown })
    }
  }
}

// How many grains a heap's flank drops in ten columns. Poured sand stands a little steeper than
// this, so the outline takes in all of the real heap.
fn steepness_of(dampness: F32) -> Int { (repose(dampness) * 10 + 4).to_int_clamped(0, 100) }

// How tall a column is in a heap that just reaches the level plank at `crest`.
fn outline(crest: Column, column: Column, steepness: Int) -> Int {
  max(level_height - (column - crest).abs() * steepness / 10, 0)
}

// About how many more grains the heap needs. No part of it has to rise by more than its crest does.
fn Breeze.shortfall(self, heights: [Height], steepness: Int) -> Int {
  gap = max(level_height - heights[@crest], 0)
  var total = 0
  for column, height in heights {
    total += (outline(@crest, column, steepness) - height).clamp(0, gap)
  }

  total
}

// The lighter end's heap is left alone too. Otherwise, while the teacher shuffles to and fro, the
// breeze would keep robbing one heap to build the other. Even dry, the two outlines only hold about
// 700,000 grains, so there's always some to spare.
fn Breeze.spare(self, heights: [Height], column: Column, steepness: Int) -> Int {
  kept = max(outline(@crest, column, steepness), outline(@other_crest, column, steepness))
  max(heights[column] - kept, 0)
}

fn hop(edit dice: Dice) -> F32 { 70 + dice.roll() * 130 }

// A blown grain hops over the dunes until it lands on the crest, or the breeze drops.
pub fn carry(edit motion: Motion, edit dice: Dice, dunes: Dunes, breeze: Breeze?) -> Fate {
  proved require motion.travel == :blown
  claim result is :stays_loose

  // It never lands on the plank, or sets off back to its toddler.
  claim if breeze is none {
    motion.travel == :dropping
  } else {
    motion.travel is :blown | :tumbling
  }

  crest = breeze?.crest else {
    motion.travel = :dropping
    return :stays_loose
  }

  to_crest = F32(crest) + 0.5 - motion.at.x
  motion.velocity.x = mix(motion.velocity.x, (to_crest * 4).clamp(-wind_speed, wind_speed), 0.2)
  motion.velocity.y -= gravity * step_seconds
  motion.at += motion.velocity * step_seconds

  ground = dunes.surface(column_at(motion.at.x))
  if motion.at.y > ground { return :stays_loose }
  motion.at.y = ground
  if to_crest.abs() < 6 {
    (motion.travel, motion.velocity) = (:tumbling, Vec2.zero())
  } else {
    motion.velocity.y = hop(edit dice)
  }

  :stays_loose
}
