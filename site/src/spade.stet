// The spade, which takes sand off the top of the dunes and tosses it toward the bucket.
import shading { Vec2, vec2 }
import ./camera
import ./dice { Dice }
import ./dunes { Dunes, Height, row_count, tallest }
import ./layout { Column, column_count }
import ./sand { Sand }
import ./toss { tossed }

const spadeful = 4000
const strip_width = 50

// Every window shows the whole strip around any column from 265 to 1615.
const first_in_sight = camera.shown_from + strip_width / 2
const last_in_sight = camera.shown_to - strip_width / 2

// Where to dig. The tallest point in sight is looked for when its turn comes, after any earlier
// digs.
pub type Spot = column(Column) | tallest

// A dig that's still being shown. `age` is in steps.
pub data Stroke { at: Vec2, age: Int = 0 }
pub const stroke_steps = 84

// `asked` has a spot for each press since the last step.
pub type Spade { pub readonly asked: List<Spot> = [], pub readonly strokes: List<Stroke> = [] }

pub fn Spade.new() -> Spade { Spade {} }

pub fn Spade.is_at_work(self) -> Bool { not @strokes.is_empty() }

pub fn Spade.ask(edit self, spot: Spot) { @asked.push(spot) }

pub fn Spade.forget(edit self) { @asked.clear() }

pub fn Spade.step(edit self, edit sand: Sand, edit dice: Dice) {
  claim sand.pockets == old sand.pockets and sand.dunes.wore_from(old sand.dunes)
  claim if (old sand).is_windless() { sand.is_windless() }

  // The dunes only wore down, so no column grew. The prover can't get from cells to heights by
  // itself, and World needs the heights to show that the dunes are still clear of the plank.
  claim every column, height in sand.dunes.heights { height <= (old sand.dunes.heights)[column] }

  // With no press, it changes nothing else in the world, not even its luck.
  claim if (old @asked).is_empty() { identical(sand, old sand) and dice == old dice }

  // Each press has one turn, and takes a spadeful at most.
  claim @asked.is_empty() and dig_at.calls.size == old @asked.size
  claim taken(old sand, sand) <= 4000 * old @asked.size

  // Each digs in its own place, as the earlier ones have left the dunes.
  claim before dig_at(_, _, spot) { (old @asked).get(dig_at.calls.size) == spot }

  for edit stroke in @strokes { stroke.age += 1 }
  @strokes.retain(stroke => stroke.age < stroke_steps)

  for spot in replace(edit @asked, []) {
    if dig_at(edit sand, edit dice, spot) is some(stroke) { @strokes.push(stroke) }
  }
}

// Returns the stroke to show, if the spade found any sand.
fn dig_at(edit sand: Sand, edit dice: Dice, spot: Spot) -> Stroke? {
  claim before dig(dug, _, middle) { is_meant_by(spot, middle, dug.dunes.heights) }

  // It digs once, unless it's to find the tallest point and there's no sand in sight.
  spec is_bare = every column, height in old sand.dunes.heights {
    not is_in_sight(column) or height == 0
  }

  claim if spot == :tallest and is_bare {
    identical(sand, old sand) and result is none
  } else {
    dig.calls.size == 1
  }

  middle = match spot {
    :column(column) => column
    :tallest => try tallest_in_sight(sand.dunes)
  }

  (top, loose_before) = (vec2(F32(middle), sand.dunes.surface(middle)), sand.loose.size)
  dig(edit sand, edit dice, middle)
  if sand.loose.size > loose_before { Stroke { at: top } } else { none }
}

// It's none if there's no sand in sight.
fn tallest_in_sight(dunes: Dunes) -> Column? {
  column = tallest(dunes.heights, first_in_sight, last_in_sight)
  if dunes.heights[column] > 0 { column } else { none }
}

spec fn is_meant_by(spot: Spot, middle: Int, heights: [Height]) -> Bool {
  match spot {
    :column(column) => middle == column
    :tallest => is_in_sight(middle)
      and middle < heights.size
      and heights[middle] > 0
      and every column, height in heights {
        not is_in_sight(column)
          or height < heights[middle]
          or (height == heights[middle] and middle <= column)
      }
  }
}

spec fn is_in_sight(column: Int) -> Bool { 265 <= column <= 1615 }

spec fn taken(was: Sand, now: Sand) -> Int { was.dunes.heights.sum() - now.dunes.heights.sum() }

spec fn is_in_strip(column: Int, middle: Int) -> Bool { middle - 25 <= column < middle + 25 }

// Skims the strip a layer at a time, so that each column gives the same until it runs out.
fn dig(edit sand: Sand, edit dice: Dice, middle: Column) {
  claim sand.pockets == old sand.pockets and sand.dunes.wore_from(old sand.dunes)
  claim if (old sand).is_windless() { sand.is_windless() }

  // It only takes from its own strip.
  spec before = old sand.dunes.heights
  claim every column, height in sand.dunes.heights {
    if is_in_strip(column, middle) { height <= before[column] } else { height == before[column] }
  }

  // It takes 4,000 grains, or fewer if that leaves the strip bare.
  claim taken(old sand, sand) <= 4000
  claim every column, height in sand.dunes.heights {
    if is_in_strip(column, middle) and height > 0 { taken(old sand, sand) == 4000 }
  }

  // A column that has any left gave at most a grain less than any other.
  claim every column, height in sand.dunes.heights {
    every other, other_height in sand.dunes.heights {
      if is_in_strip(column, middle) and height > 0 {
        before[other] - other_height <= before[column] - height + 1
      }
    }
  }

  // All that it takes is tossed.
  claim sand.loose.size == old sand.loose.size + taken(old sand, sand)
  claim every k in old sand.loose.size..sand.loose.size {
    sand.loose[k].motion.travel is :tossed(_)
  }

  (first, end) = (max(middle - strip_width / 2, 0), min(middle + strip_width / 2, column_count))
  var room = spadeful
  for layer in 0..row_count {
    invariant 0 < room == 4000 - taken(old sand, sand)

    for column in first..end {
      invariant every k, height in sand.dunes.heights {
        height == max(before[k] - (if first <= k < end { layer + Int(k < column) } else { 0 }), 0)
      }

      if sand.dunes.heights[column] == 0 { continue }
      sand.loosen(column, tossed(vec2(F32(column) + 0.5, sand.dunes.surface(column)), edit dice))
      room -= 1
      if room == 0 { return }
    }
  }
}
