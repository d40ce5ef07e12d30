// The part of the world that the canvas shows.
import shading { Camera2d, Vec2, vec2 }
import ./layout { plank_end, plank_start }

// Any window shows at least this much, which takes in the whole plank.
const least_width = 1400
const least_size = vec2(least_width, 680)
const middle = (plank_start + plank_end) / 2 - 20

// So any window shows the ground from 240 to 1640.
pub const shown_from = middle - least_width / 2
pub const shown_to = middle + least_width / 2

// The camera's height is negative, so that y runs up.
pub fn framing(aspect: F32) -> Camera2d {
  height = max(least_size.y, least_size.x / aspect)
  below_ground = 50 + (height - least_size.y) * 0.25

  // Dry dunes can reach the world's left edge, so a very wide window doesn't look past that.
  left = max(middle - height * aspect / 2, 0)
  Camera2d { top_left: vec2(left, height - below_ground), size: vec2(height * aspect, -height) }
}

// `uv` runs from (0, 0) at the canvas's top left to (1, 1).
pub fn to_world(framing: Camera2d, uv: Vec2) -> Vec2 { framing.top_left + uv * framing.size }

pub fn to_canvas(framing: Camera2d, at: Vec2) -> Vec2 { (at - framing.top_left) / framing.size }
