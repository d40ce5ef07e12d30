// The bucket's shape, and where each grain lies in it. Both the drawing and the weighing go by
// this.
import shading { Vec2, mix }
import ./placement { Placement }
import ./sand { bucket_capacity }

pub const bucket_radius: F32 = 34
pub const depth = 64

// Its bottom is narrower than its rim by this share.
pub const taper: F32 = 0.2

// However it's tipped, no grain is further than this from where she holds it.
const reach = 80

// The middle of the rim, for a bucket that's held `at` a place. `tip` runs from 0.0 to 1.0.
pub fn tipped_rim(at: Vec2, tip: F32) -> Placement {
  Placement { origin: at }.moved(tip * -14, tip * 16).turned(tip * 1.9)
}

// It fills in rows from the bottom, and `k` counts the grains that ran in before this one.
pub fn grain_at(rim: Placement, k: Int) -> Vec2 {
  row_size = bucket_capacity / depth
  (row, across) = (F32(k / row_size), F32(k % row_size) / F32(row_size) * 2 - 1)
  rim.point(across * (bucket_radius - 3) * mix(1 - taper, 1, row / depth), row - depth)
}

// A grain's x in whole widths, in a bucket that's held at the origin.
pub fn grain_offset(rim: Placement, k: Int) -> Int {
  grain_at(rim, k).x.round().to_int_clamped(-reach, reach)
}
