// The shape of the stand that the plank turns on. Both the drawing and the hand go by this. Places
// are measured from the ground below the axle, and it's the same on either side.
import shading { Vec2, saturate, vec2 }
import ./layout { axle_height, plank_thickness }

// Each leg runs from its foot up to the middle of the plank.
pub const leg_foot = vec2(46, 6)
const leg_top = vec2(0, axle_height + plank_thickness / 2)
pub const leg_thickness: F32 = 11

pub const wheel_hub = vec2(46, 5)
pub const wheel_width: F32 = 30

pub const level_middle = vec2(0, axle_height / 2)
pub const level_size = vec2(84, 22)
pub const level_corner: F32 = 7

// With a dune behind it, a press can miss the stand by this much, and any further off digs. With
// none, there's nothing else to press, so it keeps a wide box around its middle.
const near_miss: F32 = 20
const box_middle = vec2(0, axle_height / 2)
const box_reach = vec2(65, 110)

pub fn keeps_press(place: Vec2, has_dune_behind: Bool) -> Bool {
  if has_dune_behind { return distance_to(place) <= near_miss }
  off_middle = (place - box_middle).abs()
  off_middle.x <= box_reach.x and off_middle.y <= box_reach.y
}

// How far a place is from the legs, the wheels and the spirit level. It's negative on any of those,
// or between the legs.
fn distance_to(place: Vec2) -> F32 {
  at = vec2(place.x.abs(), place.y)
  to_wheel = (at - wheel_hub).length() - wheel_width / 2
  beyond_level = (at - level_middle).abs() - level_size / 2 + level_corner
  to_level = beyond_level.max(Vec2.zero()).length() - level_corner
  min(distance_outside_leg(at), min(to_wheel, to_level))
}

fn distance_outside_leg(at: Vec2) -> F32 {
  (leg, from_foot) = (leg_top - leg_foot, at - leg_foot)
  nearest = leg * saturate(from_foot.dot(leg) / leg.length_squared())
  is_between_legs = leg.cross(from_foot) > 0
  (if is_between_legs { 0 } else { (from_foot - nearest).length() }) - leg_thickness / 2
}
