// How loose grains move: through the air, along the plank and down the dunes.
import shading { Vec2, mix, random, sign, vec2 }
import ./breeze { Breeze }
import ./bucket { bucket_radius }
import ./dice { Dice }
import ./dunes { Dunes, Height, repose }
import ./gust
import ./layout {
  Column, Shift, column_at, column_count, grains_per_unit, gravity, plank_end, plank_start,
  step_seconds,
}
import ./sand { Fate, Motion, Sand, bucket_capacity }
import ./seesaw { Seesaw }
import ./shade { Shade }
import ./toss

// Sand runs along the plank more eagerly than it falls, so that a small tilt shows.
const plank_pull: F32 = 1500

// What the grains meet in one step. `dampness` runs from 0.0 to 1.0, and `rim` is the middle of
// the bucket's rim.
pub data Surroundings {
  seesaw: Seesaw,
  shift: Shift = 0,
  dampness: F32 = 0,
  rim: Vec2 = Vec2.zero(),
  is_bucket_upright: Bool = false,
  breeze: Breeze? = none,
  is_gusty: Bool = false,
}

// `depths` counts the grains on each column of the plank, and `banks` is the slope of those heaps.
// `crowds` counts the grains that have tumbled from each column of the dunes in this step.
// `last_seesaw` is the plank that the grains met a step ago.
pub type Flow {
  dice: Dice,
  depths: List<F32>,
  banks: List<F32>,
  crowds: List<Size>,
  last_seesaw: Seesaw,
  pub readonly shade: Shade,
}

pub fn Flow.new(seed: u32) -> Flow {
  flat = List.filled(column_count, F32(0))
  level = Seesaw { pivot: layout.first_pivot }
  Flow {
    dice: Dice { seed },
    depths: flat,
    banks: flat,
    crowds: List.filled(column_count, 0),
    last_seesaw: level,
    shade: Shade(),
  }
}

pub fn Flow.step(edit self, edit sand: Sand, around: Surroundings) {
  claim @shade == (old @shade).following(around.seesaw)
  claim sand.dunes.keep_stripes_of(old sand.dunes, @shade.tone())
  claim every column in 0..column_count {
    sand.dunes.heights[column] <= around.seesaw.ceiling(column)
  }

  claim identical(@last_seesaw, around.seesaw)
  claim every child in 0..layout.child_count { sand.pockets[child] >= (old sand.pockets)[child] }

  // Without a gust, no grain goes back into its toddler, or sets off to.
  claim if (old sand).is_windless() and not around.is_gusty {
    sand.is_windless() and sand.pockets == old sand.pockets
  }

  // In a gust, the dunes only wear down.
  claim if around.is_gusty { sand.dunes.wore_from(old sand.dunes) }

  // So no column grows. The prover can't get from cells to heights by itself, and World needs the
  // heights to show that the dunes stay bare once a gust has cleared them.
  claim every column, height in sand.dunes.heights {
    if around.is_gusty { height <= (old sand.dunes.heights)[column] }
  }

  // Tossed sand makes for the bucket, and is only caught while that's upright.
  claim before toss.fly(_, _, _, rim, is_upright) {
    identical(rim, around.rim) and is_upright == around.is_bucket_upright
  }

  @shade = @shade.following(around.seesaw)
  @measure_heaps()
  @crowds.fill(0)
  is_bucket_full = sand.bucket.size == bucket_capacity
  sand.advance(@shade.tone(), (child, edit motion, dunes) => match motion.travel {
    :homing => gust.fly_home(edit motion, edit @dice, child, around.shift, around.seesaw)
    :blown => breeze.carry(edit motion, edit @dice, dunes, around.breeze)
    :tossed(steps_left) =>
      toss.fly(edit motion, edit @dice, steps_left, around.rim, around.is_bucket_upright)
    :falling | :dropping => @fall(edit motion, dunes, around)
    :sliding => @slide(edit motion, around, is_bucket_full)
    :tumbling => @tumble(edit motion, dunes, around)
  })

  @crumble(edit sand, around)
  @last_seesaw = around.seesaw
}

// Friction takes `loss` from a speed, but never reverses it.
fn slowed(speed: F32, loss: F32) -> F32 {
  if speed > loss { speed - loss } else if speed < -loss { speed + loss } else { 0 }
}

// Sand stops at the edges of the ground.
fn fenced(x: F32) -> F32 { x.clamp(0, column_count - 1) }

// ## In the air

fn Flow.fall(edit self, edit motion: Motion, dunes: Dunes, around: Surroundings) -> Fate {
  proved require motion.travel is :falling | :dropping
  claim motion.travel != :homing and result is :stays_loose

  // A grain only starts to weigh once it's on top of the plank.
  claim if motion.travel == :sliding { motion.at.y == around.seesaw.top(motion.at.x).y }

  // It never gets there from beneath, now or later. And one that was above the plank never falls
  // through it, however fast the plank has risen.
  spec from = old motion.at
  claim if old motion.travel == :falling
      and (from.y > @last_seesaw.top(from.x).y or from.y > around.seesaw.top(from.x).y) {
    has_met_plank =
      plank_start <= motion.at.x <= plank_end and motion.at.y <= around.seesaw.top(motion.at.x).y
    motion.travel != :dropping and (motion.travel == :sliding) == has_met_plank
  } else {
    motion.travel is :dropping | :tumbling
  }

  // The plank may have risen past it since the last step.
  if not (is_above(motion.at, @last_seesaw) or is_above(motion.at, around.seesaw)) {
    motion.travel = :dropping
  }

  motion.velocity.y -= gravity * step_seconds
  motion.at += motion.velocity * step_seconds
  motion.at.x = fenced(motion.at.x)

  (x, y) = (motion.at.x, motion.at.y)
  plank = around.seesaw.top(x).y
  if motion.travel == :falling and plank_start <= x <= plank_end and y <= plank {
    motion.travel = :sliding
    motion.velocity = vec2(motion.velocity.x * 0.6 + @dice.spread(25), 0)
    motion.at.y = plank
  } else if y <= dunes.surface(column_at(x)) {
    motion.travel = :tumbling
    splash = mix(150, 45, around.dampness)
    motion.velocity = vec2(motion.velocity.x * 0.8 + @dice.spread(splash), 0)
  }

  :stays_loose
}

fn is_above(at: Vec2, seesaw: Seesaw) -> Bool { at.y > seesaw.top(at.x).y }

// ## On the plank

// How worn the plank's edge is at each column. Most sand leaves by the notches, in thin streams.
const wear: List<F32> = List.filled_by(column_count, column => {
  notch = random(column / 44) * 36
  if notch <= F32(column % 44) < notch + 3 { 3.2 } else { 0.02 }
})

fn Flow.measure_heaps(edit self) {
  for column in plank_start..=plank_end {
    var rise: F32 = 0
    for reach in 1..=6 { rise += @depths[column + reach] - @depths[column - reach] }

    // Those six spans are 42 columns long in all.
    @banks[column] = mix(@banks[column], rise / (42 * grains_per_unit), 0.5)
  }

  @depths.fill(0)
}

fn Flow.slide(edit self, edit motion: Motion, around: Surroundings, is_bucket_full: Bool) -> Fate {
  proved require motion.travel == :sliding
  claim (motion.travel == :homing) == around.is_gusty
  claim result is :stays_loose | :lands_in_bucket

  // One that leaves the plank can't land on it again.
  claim motion.travel != :falling

  // One that slides on is lying on the plank, or as high as the grains that were under it.
  spec heap = old @depths[column_at(motion.at.x)] / grains_per_unit + 1
  claim if motion.travel == :sliding and result is :stays_loose {
    identical(motion.at.y, around.seesaw.top(motion.at.x).y + heap)
  }

  // It only goes into the bucket when it's at the bucket.
  claim if result is :lands_in_bucket {
    around.is_bucket_upright and (motion.at.x - around.rim.x).abs() < bucket_radius
  }

  column = column_at(motion.at.x)
  depth = @depths[column]
  @depths[column] = depth + 1

  downhill = around.seesaw.slope() - @banks[column] * 0.2
  grip = mix(0.012, 0.15, around.dampness * around.dampness)
  speed = motion.velocity.x + (downhill * plank_pull - motion.velocity.x * 0.9) * step_seconds
  motion.velocity.x = slowed(speed, grip * plank_pull * step_seconds)
  x = motion.at.x + motion.velocity.x * step_seconds + @topple(column)
  motion.at = around.seesaw.top(x)

  if around.is_gusty {
    motion = gust.lifted(motion.at)
  } else if not (plank_start <= x <= plank_end) {
    motion.travel = :dropping
    motion.velocity.y = -around.seesaw.slope() * motion.velocity.x + @dice.spread(12)
  } else if around.is_bucket_upright and (x - around.rim.x).abs() < bucket_radius - 6 {
    if not is_bucket_full { return :lands_in_bucket }
    @spill(edit motion)
  } else if @dice.roll() < (wear[column] + depth * 0.006) * step_seconds {
    @spill(edit motion)
  } else {
    motion.at.y += depth / grains_per_unit + 1
  }

  :stays_loose
}

// Which way a grain falls off the top of a spike on the plank, or 0.0 if it isn't on one.
fn Flow.topple(self, column: Column) -> F32 {
  (left, right) = (@depths[column - 1], @depths[column + 1])
  if @depths[column] - min(left, right) < 7 { 0 } else if left < right { -1 } else { 1 }
}

// Drops a grain over the plank's side.
fn Flow.spill(edit self, edit motion: Motion) {
  motion.travel = :dropping
  motion.at.y -= 7
  motion.velocity = vec2(motion.velocity.x * 0.3 + @dice.spread(3), -40 * @dice.roll())
}

// ## On the dunes

// A grain on a dune skids until friction stops it, and then tumbles downhill to a place to rest.
fn Flow.tumble(edit self, edit motion: Motion, dunes: Dunes, around: Surroundings) -> Fate {
  // A gust doesn't wait for it to come to rest.
  claim if around.is_gusty {
    motion.travel == :homing and result is :stays_loose
  } else {
    motion.travel == old motion.travel
  }

  // It comes to rest on the column that it's over, or four further for each 32 grains ahead of it.
  spec from = column_at(old motion.at.x)
  claim result is :stays_loose | :settles(_)
  claim if result is :settles(place) { (place - from).abs() <= (old @crowds)[from] / 32 * 4 }

  // However big the crowd, a grain that settles on another column has gone downhill.
  claim if result is :settles(place) { place == from or dunes.heights[place] < dunes.heights[from] }

  column = column_at(motion.at.x)
  if around.is_gusty {
    motion = gust.lifted(motion.at)
  } else if is_full(dunes, column, around.seesaw) {
    @roll(edit motion, dunes, @run_on(column, motion.velocity.x))
  } else {
    speed = skid(dunes, column, motion.velocity.x, around.dampness)
    if speed == 0 { return @seek_rest(edit motion, dunes, around) }
    @roll(edit motion, dunes, speed)
  }

  :stays_loose
}

fn is_full(dunes: Dunes, column: Column, seesaw: Seesaw) -> Bool {
  dunes.heights[column] >= seesaw.ceiling(column)
}

// A grain that's on the move bounces up to this far above the dune.
const bounce_height: F32 = 2.5

// Moves a grain over the dune's surface for one step.
fn Flow.roll(edit self, edit motion: Motion, dunes: Dunes, speed: F32) {
  x = fenced(motion.at.x + speed * step_seconds)
  motion.velocity.x = speed
  motion.at = vec2(x, dunes.surface(column_at(x)) + @dice.roll() * bounce_height)
}

const run_on_speed: F32 = 240

// The speed at which a grain leaves a column that has no room for it. It keeps to the way that it
// was going, or picks one if it was nearly still. At the edges of the ground, it turns back.
fn Flow.run_on(edit self, column: Column, speed: F32) -> F32 {
  onward = sign(speed + @dice.spread(1))
  way: F32 = if column == 0 { 1 } else if column == column_count - 1 { -1 } else { onward }
  way * run_on_speed
}

// In each step of a skid, a slope of one in one adds `skid_pull` to a grain's speed. Friction takes
// some off, and more if the sand stands steeper. The slope is felt this many columns either way.
const skid_pull: F32 = 3
const least_friction: F32 = 3
const friction_per_repose: F32 = 1.5
const skid_reach = 3

// A grain's speed after one more step of skidding.
fn skid(dunes: Dunes, column: Column, speed: F32, dampness: F32) -> F32 {
  drop = dunes.surface(column - skid_reach) - dunes.surface(column + skid_reach)
  friction = least_friction + repose(dampness) * friction_per_repose
  slowed(speed + drop / (2 * skid_reach) * skid_pull, friction)
}

// A deep stream runs faster: a grain takes one more tumble in a step for each so many that have
// gone ahead of it. Otherwise a crowd would all make for a hollow that the first few fill, and then
// all for the next, and take minutes to settle.
const crowd_per_tumble = 32

// A tumbling grain passes over a hollow that's no more than this many grains deep.
const tumble_slack: F32 = 0.7

// Tumbles a grain that has stopped skidding into a hollow, or settles it if there's none nearby.
fn Flow.seek_rest(edit self, edit motion: Motion, dunes: Dunes, around: Surroundings) -> Fate {
  column = column_at(motion.at.x)
  ahead = @crowds[column]
  @crowds[column] = ahead + 1

  var place = column
  for tumbles in 0..=ahead / crowd_per_tumble {
    invariant (place - column).abs() <= tumbles * 4

    // Each tumble takes it lower, so it can't go back and forth for ever.
    invariant place == column or dunes.heights[place] < dunes.heights[column]

    hollow = hollow_near(dunes, place, @footing(around.dampness), tumble_slack)
    if hollow == place { return :settles(place) }
    place = hollow
    if is_full(dunes, place, around.seesaw) { break }
  }

  motion.at.x = F32(place) + 0.5
  @roll(edit motion, dunes, 0)
  :stays_loose
}

// The slope that one grain can rest on. By luck, it's from 0.8 to 1.3 times the sand's.
fn Flow.footing(edit self, dampness: F32) -> F32 {
  claim not (result < 0)

  repose(dampness) * (0.8 + @dice.roll() * 0.5)
}

// One tumble takes a grain up to this many columns either way.
const tumble_reach = 4

// The nearby column that's furthest below a slope running down from this one, if any is more than
// `slack` grains below it. Otherwise it's the column itself.
fn hollow_near(dunes: Dunes, column: Column, slope: F32, slack: F32) -> Column {
  proved require not (slope < 0) and slack >= 0
  claim (result - column).abs() <= 4
  claim result == column or dunes.heights[result] < dunes.heights[column]

  var hollow = column, lowest = F32(dunes.heights[column]) - slack
  for other in max(column - tumble_reach, 0)..min(column + tumble_reach + 1, column_count) {
    invariant lowest <= F32(dunes.heights[column])
    invariant hollow == column or dunes.heights[hollow] < dunes.heights[column]

    level = up_slope(dunes.heights[other], slope, (other - column).abs())
    if level < lowest { (hollow, lowest) = (other, level) }
  }

  hollow
}

// How high a slope that starts at `height` has risen, so many columns away.
fn up_slope(height: Height, slope: F32, columns: Column) -> F32 {
  claim slope < 0 or not (result < F32(height))

  F32(height) + slope * F32(columns)
}

// Sets grains tumbling wherever a dune is too steep for its dampness, or the plank has swatted it.
fn Flow.crumble(edit self, edit sand: Sand, around: Surroundings) {
  claim sand.dunes.wore_from(old sand.dunes)
  claim every column in 0..column_count {
    sand.dunes.heights[column] <= around.seesaw.ceiling(column)
  }

  claim sand.pockets == old sand.pockets
  claim if (old sand).is_windless() { sand.is_windless() }

  too_steep = repose(around.dampness) * 1.3
  for column in 0..column_count {
    // Loosening only lowers a column, so those that are done stay under their ceilings.
    invariant every done in 0..column { sand.dunes.heights[done] <= around.seesaw.ceiling(done) }

    if sand.dunes.heights[column] == 0 { continue }
    hollow = hollow_near(sand.dunes, column, too_steep, 4)
    excess = sand.dunes.heights[column] - around.seesaw.ceiling(column)
    for loosened in 0..max(excess, Int(hollow != column)) {
      invariant every done in 0..column { sand.dunes.heights[done] <= around.seesaw.ceiling(done) }
      invariant sand.dunes.heights[column]
        <= around.seesaw.ceiling(column) + max(excess - loosened, 0)

      at = vec2(F32(hollow) + 0.5, sand.dunes.surface(column))
      sand.loosen(column, Motion { at, velocity: vec2(@dice.spread(20), 0), travel: :tumbling })
    }
  }
}
