// The plank, which is turned by what weighs on it, and stopped by the ground and the dunes.
import shading { Vec2, vec2 }
import ./dunes { Height, row_count }
import ./layout {
  Column, Pivot, axle_height, column_count, grains_per_unit, plank_end, plank_start,
  plank_thickness,
}

// Tilts are kept in millionths, so that resting on a dune is exact.
const tilt_scale = 1_000_000

// A slope of up to 0.05 either way counts as level enough for tea.
pub const safe_tilt = 50_000

// A column with this many grains reaches the level plank.
pub const level_height = axle_height * grains_per_unit

// Sand this close to the pivot has too little leverage to prop the plank.
pub const least_leverage = 90

// The pivot has a spring in it, against which this moment would hold a slope of one in one.
const stiffness: F32 = 140_000_000
const liveliness: F32 = 2.2
const friction: F32 = 1.1
const bounce: F32 = 0.25

// `tilt` is how far the plank drops for each unit toward the teacher. `spin` is how fast that slope
// is changing, and `is_resting` says that the heavier end is lying on sand or on the ground.
pub data Seesaw { pivot: Pivot, tilt: Int = 0, spin: F32 = 0, is_resting: Bool = false }

// The tilts that the dunes leave room for.
pub data Leeway { least: Int, most: Int }

// Whether the plank's underside is at or above a column's firm sand. Any sand that's higher than
// the axle, or close to the pivot, is loose, and is pushed aside.
pub spec fn clears(heights: [Height], pivot: Int, tilt: Int, column: Int) -> Bool {
  if not (0 <= column < heights.size) or (column - pivot).abs() < 90 { return true }
  underside = axle_height * tilt_scale - tilt * (column - pivot)
  underside * grains_per_unit >= min(heights[column], level_height) * tilt_scale
}

// Whether the plank's underside is at or above all of a column's sand, firm or loose.
pub spec fn clears_all(heights: [Height], pivot: Int, tilt: Int, column: Int) -> Bool {
  if not (0 <= column < heights.size) { return true }
  underside = axle_height * tilt_scale - tilt * (column - pivot)
  max(underside, 0) * grains_per_unit >= heights[column] * tilt_scale
}

// Whether one of these columns is as tall as the axle.
spec fn has_prop(heights: [Height], first: Int, last: Int) -> Bool {
  any column in 0..heights.size {
    first <= column <= last and heights[column] >= axle_height * grains_per_unit
  }
}

// Whether a dune as tall as the axle is under the heavier end, well away from the pivot. If the
// ends weigh just the same, either will do.
pub spec fn is_heavier_end_on_dune(heights: [Height], pivot: Int, moment: Int) -> Bool {
  (moment <= 0 and has_prop(heights, plank_start, pivot - 90))
    or (moment >= 0 and has_prop(heights, pivot + 90, plank_end))
}

// The steepest tilt at which the plank clears a column that's this far from the pivot.
fn room_above(height: Height, distance: Int) -> Int {
  require distance > 0
  claim result >= 0
  claim result * distance * grains_per_unit <= max(level_height - height, 0) * tilt_scale
  claim if distance <= column_count { (result == 0) == (height >= level_height) }

  max(level_height - height, 0) * (tilt_scale / grains_per_unit) / distance
}

pub fn leeway(heights: [Height], pivot: Pivot) -> Leeway {
  require heights.size == column_count

  // However the dunes grow, they never stop the plank from coming level.
  claim result.least <= 0 <= result.most
  claim every tilt in result.least..=result.most {
    every column in plank_start..=plank_end { clears(heights, pivot, tilt, column) }
  }

  // An end can't dip at all just when there's a tall dune under it.
  claim (result.least == 0) == has_prop(heights, plank_start, pivot - 90)
  claim (result.most == 0) == has_prop(heights, pivot + 90, plank_end)

  var least = -tilt_scale, most = tilt_scale
  for column in plank_start..=plank_end {
    if column <= pivot - least_leverage {
      least = max(least, -room_above(heights[column], pivot - column))
    } else if column >= pivot + least_leverage {
      most = min(most, room_above(heights[column], column - pivot))
    }
  }

  Leeway { least, most }
}

// The slope at which a moment would hold the plank, if nothing were in the way.
pub fn lean_of(moment: Int) -> F32 { F32(moment) / stiffness }

// A dune that grows under the low end lifts it, so the dunes close in on the plank until it's
// level.
pub fn Seesaw.step(edit self, moment: Int, heights: [Height], seconds: F32) {
  require heights.size == column_count
  claim every column in plank_start..=plank_end { clears(heights, @pivot, @tilt, column) }

  // It's never propped level on thin air, and a dune that does hold it always counts.
  claim @is_propped_level() == (@tilt == 0 and is_heavier_end_on_dune(heights, @pivot, moment))

  // From level and still, the heavier end goes down unless a dune holds it. A million is about what
  // the teacher adds by sliding two grains' widths.
  claim if old @tilt == 0 and old @spin == 0 and 0.016 <= seconds <= 1 and not @is_propped_level() {
    (if moment >= 1_000_000 { @tilt > 0 }) and (if moment <= -1_000_000 { @tilt < 0 })
  }

  @spin += ((lean_of(moment) - @slope()) * liveliness - @spin * friction) * seconds
  turn = (@spin * seconds * tilt_scale).to_int_clamped(-tilt_scale, tilt_scale)
  prove if old @tilt == 0 and old @spin == 0 and 0.016 <= seconds <= 1 {
    (if moment >= 1_000_000 { turn > 0 }) and (if moment <= -1_000_000 { turn < 0 })
  }

  wanted = if turn == 0 and @is_a_hair_short(moment) { 0 } else { @tilt + turn }
  room = leeway(heights, @pivot)
  @tilt = wanted.clamp(room.least, room.most)
  @is_resting = (@tilt == room.least and moment <= 0) or (@tilt == room.most and moment >= 0)
  if F32(wanted - @tilt) * @spin > 0 {
    @spin = if @spin.abs() > 0.03 { @spin * -bounce } else { 0 }
  }
}

// A turn of less than a millionth is lost, so the heavier end can stall just above level. It has to
// be helped the rest of the way, or a dune under it could never prop it.
fn Seesaw.is_a_hair_short(self, moment: Int) -> Bool {
  (-40 <= @tilt < 0 and moment >= 0) or (0 < @tilt <= 40 and moment <= 0)
}

// How many grains a column has room for. Firm sand packs in and lifts the plank, and the rest has
// to fit beneath it.
pub fn Seesaw.ceiling(self, column: Column) -> Height {
  if column < plank_start or column > plank_end { return row_count }
  distance = column - @pivot
  beneath = (axle_height * tilt_scale - @tilt * distance) * grains_per_unit / tilt_scale
  beneath.clamp(if distance.abs() < least_leverage { 0 } else { level_height }, row_count)
}

pub fn Seesaw.is_propped_level(self) -> Bool { @is_resting and @tilt == 0 }

pub fn Seesaw.excess_tilt(self) -> Int { max(@tilt.abs() - safe_tilt, 0) }

pub fn Seesaw.slope(self) -> F32 { F32(@tilt) / tilt_scale }

// The plank's angle in radians, counterclockwise.
pub fn Seesaw.angle(self) -> F32 { -@slope().atan() }

// What's on the plank keeps its x as the plank tilts, so its distance from the pivot is the true
// length of its lever. The price is a plank that's drawn a few percent longer when it's steep.
pub fn Seesaw.underside(self, x: F32) -> F32 { axle_height - @slope() * (x - F32(@pivot)) }

pub fn Seesaw.top(self, x: F32) -> Vec2 { vec2(x, @underside(x) + plank_thickness) }
