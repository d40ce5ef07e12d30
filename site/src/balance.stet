// What weighs on the seesaw. Weights are counted in grains, so the sums are exact.
import ./layout { Child, Perch, Pivot, bucket_column, child_count, column_at, seat }
import ./sand { Grain, Sand }

pub const grains_per_kilogram = 8000
const toddler_weight = 14 * grains_per_kilogram
const teacher_weight = 60 * grains_per_kilogram

pub fn child_weight(sand: Sand, child: Child) -> Int { toddler_weight + sand.pockets[child] }

// How hard everything on the plank turns it. It's positive when the teacher's end is the heavier.
pub fn moment(sand: Sand, pivot: Pivot, teacher: Perch) -> Int {
  claim result
    == teacher_weight * (teacher - pivot)
      + range_list(0, child_count).sum(child => rider_moment(sand, child, pivot))
      + sand.loose.sum(grain => grain_moment(grain, pivot))
      + sand.bucket.size * (bucket_column(teacher) - pivot)

  var total = teacher_weight * (teacher - pivot) + bucket_moment(sand, pivot, teacher)
  for child in 0..child_count { total += child_weight(sand, child) * (seat(child) - pivot) }
  total + sand.loose.sum(grain => grain_moment(grain, pivot))
}

spec fn rider_moment(sand: Sand, child: Int, pivot: Int) -> Int {
  if not (0 <= child < child_count) { return 0 }
  distance = seat(child) - pivot
  toddler_weight * distance + sand.pockets[child] * distance
}

fn grain_moment(grain: Grain, pivot: Pivot) -> Int {
  claim if grain.motion.travel == :sliding { pivot + result == column_at(grain.motion.at.x) }

  // Sand that has left the plank can't go on tipping it.
  claim grain.motion.travel == :sliding or result == 0

  match grain.motion.travel {
    :sliding => column_at(grain.motion.at.x) - pivot
    :falling | :tumbling | :homing => 0
  }
}

fn bucket_moment(sand: Sand, pivot: Pivot, teacher: Perch) -> Int {
  // Wherever she and the pivot are, sand in the bucket only ever pulls her end down.
  claim result >= sand.bucket.size

  sand.bucket.size * (bucket_column(teacher) - pivot)
}
