// Where things are, and how many. Places are measured in grain widths: x runs to the right, toward
// the teacher, and y runs up from the ground.

pub const child_count = 9
pub const grains_per_child = 96_000

// A toddler, counted from the left. Each has its own color of sand.
pub type Child = Int where 0 <= it < child_count

// The ground is divided into columns, each one grain wide.
pub const column_count = 1920
pub type Column = Int where 0 <= it < column_count

// Grains settle closely, so it takes this many to raise a column by one unit.
pub const grains_per_unit = 4

pub const plank_start = 360
pub const plank_end = 1560
pub const plank_thickness = 14

// The height of the plank's underside when it's level.
pub const axle_height = 190

pub const first_pivot = 780
pub const last_pivot = 980
pub type Pivot = Int where first_pivot <= it <= last_pivot

// The teacher can slide between the last toddler and the end of the plank.
pub const first_perch = 1150
pub const last_perch = 1520
pub type Perch = Int where first_perch <= it <= last_perch

// How far the toddlers have scooted from their usual seats, toward the teacher.
pub const most_shift = 20
pub type Shift = Int where -most_shift <= it <= most_shift

pub fn seat(child: Child, shift: Shift) -> Column {
  claim result == 406 + child * 74 + shift

  plank_start + 46 + child * 74 + shift
}

// She holds the bucket out on the toddlers' side, where the sand comes from.
pub fn bucket_column(teacher: Perch) -> Column { teacher - 72 }

pub fn column_at(x: F32) -> Column {
  claim if 0 <= x < column_count { F32(result) == x.floor() }

  x.to_int_clamped(0, column_count - 1)
}

// The world always moves on by steps of this length.
pub const step_seconds: F32 = 1.0 / 60.0

// What falls gains this many widths a second, each second.
pub const gravity: F32 = 460
