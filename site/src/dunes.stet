// The sand that has come to rest on the ground. Every grain is kept, in the order that it landed,
// which is what makes the stripes.
import shading { mix }
import ./layout { Child, Column, child_count, column_count }

pub const row_count = 960
pub const tone_count = 16

// How the plank was swinging when a grain landed, from the toddlers dipping to the teacher dipping.
pub type Tone = Int where 0 <= it < tone_count
pub type Height = Int where 0 <= it <= row_count

// A cell is one byte, which holds a grain's owner and its tone.
const empty: u8 = 0

fn cell_of(child: Child, tone: Tone) -> u8 {
  claim owner(result) == child and tone_of(result) == tone

  u8((child + 1) * tone_count + tone)
}

// Whose grain is in a cell. It's -1 for an empty one.
pub fn owner(cell: u8) -> Int { Int(cell) / tone_count - 1 }

pub fn tone_of(cell: u8) -> Tone { Int(cell) % tone_count }

// `landings` counts the grains that have ever landed on each column, which tells a painter how far
// down it may have changed.
pub type Dunes {
  pub readonly cells: List<u8>,
  pub readonly heights: List<Height>,
  pub readonly landings: List<Int>,
}
  where cells.size == column_count * row_count
    and heights.size == column_count
    and landings.size == column_count
  // Each column is solid up to its height, and has nothing floating above that.
  claim every k in 0..@cells.size {
    if k % row_count < @heights[k / row_count] {
      0 <= owner(@cells[k]) < child_count
    } else {
      @cells[k] == empty
    }
  }

pub fn Dunes.new() -> Dunes {
  claim every child in 0..child_count { result.count(child) == 0 }

  Dunes {
    cells: List.filled(column_count * row_count, empty),
    heights: List.filled(column_count, 0),
    landings: List.filled(column_count, 0),
  }
}

// How many of the grains are this child's.
pub fn Dunes.count(self, child: Int) -> Int { @cells.count(cell => owner(cell) == child) }

pub spec fn Dunes.are_bare(self) -> Bool {
  every height in @heights { height == 0 }
}

// Whether every grain is where it was, with its color and its tone, and any new ones have `tone`.
pub spec fn Dunes.grew_from(self, before: Dunes, tone: Int) -> Bool {
  every k in 0..@cells.size {
    @cells[k] == before.cells[k] or (before.cells[k] == empty and tone_of(@cells[k]) == tone)
  }
}

// Whether every grain that's left is where it was, with its color and its tone.
pub spec fn Dunes.wore_from(self, before: Dunes) -> Bool {
  every k in 0..@cells.size { @cells[k] == before.cells[k] or @cells[k] == empty }
}

// Whether they grew and then wore down, as they do in one step.
pub spec fn Dunes.keep_stripes_of(self, before: Dunes, tone: Int) -> Bool {
  every k in 0..@cells.size {
    @cells[k] == before.cells[k]
      or @cells[k] == empty
      or (before.cells[k] == empty and tone_of(@cells[k]) == tone)
  }
}

// Puts a grain on top of a column, unless that's full.
pub fn Dunes.add(edit self, column: Column, child: Child, tone: Tone) -> Bool {
  claim result == (old @heights[column] < row_count)
  claim @heights.sum() == old @heights.sum() + Int(result)
  claim every other in 0..child_count {
    @count(other) == (old self).count(other) + Int(result and other == child)
  }

  // It lands on top with its color and its tone, and nothing else changes.
  spec top = column * row_count + old @heights[column]
  claim if result { owner(@cells[top]) == child and tone_of(@cells[top]) == tone }
  claim every k in 0..@cells.size { (result and k == top) or @cells[k] == (old @cells)[k] }

  height = @heights[column]
  if height == row_count { return false }
  @cells[column * row_count + height] = cell_of(child, tone)
  @heights[column] = height + 1
  @landings[column] += 1
  true
}

// Takes the top grain off a column, and says whose it is.
pub fn Dunes.remove(edit self, column: Column) -> Child? {
  claim (result is none) == (old @heights[column] == 0)
  claim @heights.sum() == old @heights.sum() - Int(result is not none)
  claim every other in 0..child_count {
    @count(other) == (old self).count(other) - Int(result == some(other))
  }

  // Only the top grain goes, and nothing else changes.
  spec top = column * row_count + old @heights[column] - 1
  claim every k in 0..@cells.size {
    @cells[k] == if result is not none and k == top { empty } else { (old @cells)[k] }
  }

  height = @heights[column]
  if height == 0 { return none }
  top = column * row_count + height - 1
  child = owner(@cells[top])
  @cells[top] = empty
  @heights[column] = height - 1
  child
}

// The height of the sand's surface, in the world's units. Past either edge, it's the edge's.
pub fn Dunes.surface(self, column: Int) -> F32 {
  F32(@heights[column.clamp(0, column_count - 1)]) / layout.grains_per_unit
}

// The slope that the sand will stand at, in grains for each column.
pub fn repose(dampness: F32) -> F32 {
  claim not (result < 1)

  mix(1.25, 5.6, dampness * dampness)
}

// The tallest column from `first` to `last`, or the leftmost if several tie.
pub fn tallest(heights: [Height], first: Column, last: Column) -> Column {
  require first <= last < heights.size
  claim first <= result <= last
  claim every column in first..=last { heights[column] <= heights[result] }
  claim every column in first..result { heights[column] < heights[result] }

  var best = first
  for column in first..=last {
    if heights[column] > heights[best] { best = column }
  }

  best
}
