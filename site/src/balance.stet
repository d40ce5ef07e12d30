// What weighs on the seesaw. Weights are counted in grains, so the sums are exact.
import shading { Vec2 }
import ./bucket { grain_offset, tipped_rim }
import ./layout { Child, Perch, Pivot, Shift, bucket_column, child_count, column_at, seat }
import ./sand { Grain, Sand }

pub const grains_per_kilogram = 8000
const toddler_weight = 14 * grains_per_kilogram
const teacher_weight = 60 * grains_per_kilogram

pub fn child_weight(sand: Sand, child: Child) -> Int { toddler_weight + sand.pockets[child] }

// How hard everything on the plank turns it. It's positive when the teacher's end is the heavier.
// `tip` is how far she has tipped the bucket.
pub fn moment(sand: Sand, shift: Shift, pivot: Pivot, teacher: Perch, tip: F32) -> Int {
  claim result == turning_force(sand, shift, pivot, teacher, tip)

  var total = teacher_weight * (teacher - pivot) + bucket_moment(sand, pivot, teacher, tip)
  for child in 0..child_count {
    total += child_weight(sand, child) * (seat(child, shift) - pivot)
  }

  total + sand.loose.sum(grain => grain_moment(grain, pivot))
}

// The sum of weight times distance, over the riders and every grain that they or the plank carry.
pub spec fn turning_force(sand: Sand, shift: Shift, pivot: Pivot, teacher: Perch, tip: F32) -> Int {
  teacher_weight * (teacher - pivot)
    + range_list(0, child_count).sum(child => rider_moment(sand, shift, child, pivot))
    + sand.loose.sum(grain => grain_moment(grain, pivot))
    + bucket_distances(sand, pivot, teacher, tip)
}

spec fn rider_moment(sand: Sand, shift: Shift, child: Int, pivot: Int) -> Int {
  if not (0 <= child < child_count) { return 0 }
  distance = seat(child, shift) - pivot
  toddler_weight * distance + sand.pockets[child] * distance
}

fn grain_moment(grain: Grain, pivot: Pivot) -> Int {
  claim if grain.motion.travel == :sliding { pivot + result == column_at(grain.motion.at.x) }

  // Sand that has left the plank can't go on tipping it.
  claim grain.motion.travel == :sliding or result == 0

  match grain.motion.travel {
    :sliding => column_at(grain.motion.at.x) - pivot
    :falling | :dropping | :tumbling | :blown | :tossed(_) | :homing => 0
  }
}

spec fn bucket_distances(sand: Sand, pivot: Pivot, teacher: Perch, tip: F32) -> Int {
  rim = tipped_rim(Vec2.zero(), tip)
  range_list(0, sand.bucket.size).sum(k => bucket_column(teacher) + grain_offset(rim, k) - pivot)
}

fn bucket_moment(sand: Sand, pivot: Pivot, teacher: Perch, tip: F32) -> Int {
  claim result == bucket_distances(sand, pivot, teacher, tip)

  // Wherever she and the pivot are, sand in the bucket only ever pulls her end down.
  claim result >= sand.bucket.size

  rim = tipped_rim(Vec2.zero(), tip)
  var total = 0
  for k in 0..sand.bucket.size {
    total += bucket_column(teacher) + grain_offset(rim, k) - pivot
  }

  total
}
